// The page on which staff look up a record that has been saved.
part of view

const record_columns = [
  ui.TableColumn { title: "Full name" },
  ui.TableColumn { title: "Record", width: :fixed(34) },
]

fn records_page(edit app: App, folder: Path) {
  entries = app.entries
  ui.panel("Saved records", height: :fill, gap: 1, padding: (1, 0), () => {
    is_entered = ui.text_input(
      "search",
      edit app.query,
      placeholder: "Search by any version of a name. Enter opens a record.",
    )
    if ui.has_changed("query", app.query) { app.row = 0 }
    found = archive.search(entries, app.query)
    app.row = ui.table_list(
      "records",
      record_columns,
      found.size,
      app.row,
      takes_focus: false,
      (row, column) => {
        entry = entries[found[row].index]
        match (column, entry.summary) {
          (0, some(summary)) => listed_name(summary.full, entry.is_replaced, found[row].formerly)
          (0, none) => ui.label("This record can't be read", style: caution)
          else => ui.label(entry.id)
        }
      },
    )
    if is_entered and found.get(app.row) is some(selected) {
      app.open_record(folder, entries[selected.index].id)
    }
  })
}

// The mark comes first, so that a long name can't push it out of sight.
fn listed_name(full: Str, is_replaced: Bool, formerly: Text?) {
  var runs = List<Run>()
  if is_replaced { runs.push(Run { text: "(replaced) ", style: caution }) }
  runs.push(Run { text: full, style: Style {} })
  if formerly is some(earlier) {
    runs.push(Run { text: ", formerly {earlier}", style: muted })
  }

  ui.styled_text(runs, wraps: false)
}

fn record_dialog(edit state: App, id: Str, saved: Saved) {
  dialog(edit state, "Record {id}", (edit _app) => {
    record = saved.record
    name_details(record.name)
    ui.text("Saved at {saved.saved_at}")
    ui.separator()
    for each in record.documents { ui.text("{each.document.title}: {each.document.shown}") }
    for version in record.versions { ui.text("{version.format.title}: {version.text}") }
    ui.separator()
    if record.accepted_differences.is_empty() {
      ui.text("There were no differences to accept.")
    } else {
      ui.text("Differences that the customer accepted", style: strong)
      bullets(record.accepted_differences)
    }
  })
}
