// The page on which staff edit the spelling tables.
part of view

const entry_columns = [
  ui.TableColumn { title: "Letters", width: :fixed(12) },
  ui.TableColumn { title: "Written instead, where a system lacks them" },
]

const spelling_title = "Written instead"

fn tables_page(edit app: App, folder: Path) {
  title = app.shown_table
  entries =
    (app.setup.tables.by_title.get(title) else panic("the table that's shown exists")).entry_list()
  ui.row(height: :fill, () => {
    ui.panel(
      "Tables",
      width: :fixed(20),
      padding: (1, 0),
      () => for each, _ in app.setup.tables.by_title {
        ui.label(each, style: Style { bold: each == title, underline: each == title })
      },
    )
    ui.panel(title, width: :fill, padding: (1, 0), () => {
      app.row = ui.table_list("entries", entry_columns, entries.size, app.row, (row, column) => {
        entry = entries[row]
        ui.label(if column == 0 { entry.key[..] } else { spelling_text(entry.value) })
      })
    })
  })

  if ui.is_pressed(:char('l'), help: "next table") {
    (app.shown_table, app.row) = (app.table_after(title), 0)
  }

  if ui.is_pressed(:char('n'), help: "new table") { app.dialog = :new_table("") }
  if ui.is_pressed(:char('a'), help: "add") { app.dialog = :entry("", "", is_new: true) }
  if entries.get(app.row) is some(entry) {
    if ui.is_pressed(:enter, help: "edit") {
      app.dialog = :entry(entry.key, entry.value, is_new: false)
    }

    if ui.is_pressed(:delete, help: "remove") { app.dialog = :remove_entry(entry.key, entry.value) }
  } else if ui.is_pressed(:delete, help: "remove the table") {
    app.change_tables(folder, :remove_empty_table(title))
  }
}

table spelling_text(spelling: Str) -> Str {
  ""   => "(nothing)"
  " "  => "(a space)"
  else => spelling
}

fn new_table_dialog(edit state: App, folder: Path, so_far: Str) {
  dialog(edit state, "A new spelling table", (edit app) => {
    var typed: Text = so_far
    is_entered = field("Title", edit typed, "Such as Serbian")
    app.dialog = :new_table(typed)
    if is_entered { app.change_tables(folder, :add_table(unicode.trim(typed))) }
  })
}

fn entry_dialog(edit state: App, folder: Path, letters: Str, spelling: Str, is_new: Bool) {
  dialog(edit state, "An entry in the {state.shown_table} table", (edit app) => {
    var from: Text = letters, to: Text = spelling
    if not is_new {
      ui.text("For “{letters}”")
    } else if field("Letters", edit from, "Such as ü") {
      ui.focus(spelling_title)
    }

    is_entered = field(spelling_title, edit to, "Leave it empty to drop them")
    app.dialog = :entry(from, to, is_new)
    if is_entered {
      app.change_tables(folder, :set_entry(app.shown_table, from, to))
    }
  })
}

fn remove_entry_dialog(edit state: App, folder: Path, letters: Str, spelling: Str) {
  dialog(edit state, "This changes the whole branch's spelling", (edit app) => {
    ui.text("Remove the entry for “{letters}” from the {app.shown_table} table?")
    ui.text("{spelling_title}: {spelling_text(spelling)}")
    if ui.is_pressed(:char('y'), help: "remove") {
      app.change_tables(folder, :remove_entry(app.shown_table, letters))
    }

    if ui.is_pressed(:char('n'), help: "keep") { app.dialog = none }
  })
}
