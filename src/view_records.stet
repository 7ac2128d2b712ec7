// The page on which staff look up a record that has been saved.
part of view

// The ids give way to a row's former name, if there's no room for both.
fn record_columns(entries: [Entry], found: [Found], width: Size) -> List<ui.TableColumn> {
  widths = found.filter_map(each => {
    unicode.display_width(
      listed_name(entries[each.index], try each.formerly).map(run => run.text).join("")
    )
  })

  room = width - 2 - (widths.max() else 0)
  [
    ui.TableColumn { title: "Full name" },
    ui.TableColumn { title: "Record", width: :fixed(room.clamp(0, 34)) },
  ]
}

fn records_page(edit app: App, folder: Path) {
  entries = app.entries
  ui.panel("Saved records", height: :fill, gap: 1, padding: (1, 0), () => {
    is_entered = ui.text_input(
      "search",
      edit app.query,
      placeholder: "Search by any version of a name. Enter opens a record.",
    )
    if ui.has_changed("query", app.query) { app.row = 0 }
    found = archive.search(entries, app.query)
    ui.with_size((width, _) => {
      columns = record_columns(entries, found, width)
      app.row = ui.table_list(
        "records",
        columns,
        found.size,
        app.row,
        takes_focus: false,
        (row, column) => {
          entry = entries[found[row].index]
          if column == 0 {
            ui.styled_text(listed_name(entry, found[row].formerly), wraps: false)
          } else {
            ui.label(entry.id)
          }
        },
      )
    })

    if is_entered and found.get(app.row) is some(selected) {
      app.open_record(folder, entries[selected.index].id)
    }
  })
}

// The mark comes first, so that a long name can't push it out of sight.
fn listed_name(entry: Entry, formerly: Text?) -> List<Run> {
  summary = entry.summary else return [Run { text: "This record can't be read", style: caution }]
  var runs = List<Run>()
  if entry.is_replaced { runs.push(Run { text: "(replaced) ", style: caution }) }
  runs.push(Run { text: summary.full, style: Style {} })
  if formerly is some(earlier) {
    runs.push(Run { text: ", formerly {earlier}", style: muted })
  }

  runs
}

fn record_dialog(edit state: App, folder: Path, id: Str, saved: Saved, standing: Standing) {
  dialog(edit state, "Record {id}", (edit app) => {
    if standing is :replaced(current) {
      ui.column(height: :at_most(4), () => ui.text(replaced_text(current), style: caution))
    }

    // Only this scrolls, so that the keys and any notice stay in sight.
    ui.scroll("record", height: :fit, () => record_details(saved))
    if ui.is_pressed(:char(' '), help: "scroll") { ui.scroll_by("record", 3) }
    if ui.is_pressed(:char('c'), help: if standing is :current { "correct" } else { "" }) {
      app.correct(folder, id, may_discard: false)
      ui.focus(full_name_title)
    }

    if saved.record.replaces is some(earlier) and ui.is_pressed(:left, help: "earlier") {
      app.open_record(folder, earlier)
    }

    if standing is :replaced(_) and ui.is_pressed(:right, help: "later") {
      app.open_record(folder, history.id_after(id))
    }
  })
}

table replaced_text(current: Text?) -> Text {
  some(full) => "Replaced. The current full name is {full}"
  none       => "Replaced. The current record can't be read."
}

fn record_details(saved: Saved) {
  record = saved.record
  name_details(record.name)
  ui.text("Saved at {saved.saved_at}")
  ui.separator()
  for each in record.documents { ui.text("{each.document.title}: {each.document.shown}") }
  for version in record.versions { ui.text("{version.format.title}: {version.text}") }
  ui.separator()
  if record.replaces is not none {
    ui.text("Changes that the customer accepted", style: strong)
    bullets(record.accepted_changes)
  }

  if record.accepted_differences.is_empty() {
    ui.text("There were no differences to accept.")
  } else {
    ui.text("Differences that the customer accepted", style: strong)
    bullets(record.accepted_differences)
  }
}
