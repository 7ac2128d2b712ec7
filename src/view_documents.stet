// The page for the documents that the customer has brought.
part of view

const document_columns = [
  ui.TableColumn { title: "Document", width: :fixed(24) },
  ui.TableColumn { title: "The name on it" },
]

const shown_title = "The name, exactly as it appears there"

fn documents_page(edit app: App) {
  if app.form.documents.is_empty() {
    ui.panel("Documents", height: :fill, padding: (1, 0), () => {
      ui.text("There are none yet, and none is required. Add one to see how its name differs.")
    })
  } else {
    document_list(edit app)
  }

  if ui.is_pressed(:char('a'), help: "add") {
    app.dialog = :document(Document { title: "", shown: "" }, is_new: true)
  }
}

fn document_list(edit app: App) {
  all = app.form.documents
  ui.panel("Documents", height: :fixed(min(all.size, 5) + 3), padding: (1, 0), () => {
    app.row = ui.table_list("documents", document_columns, all.size, app.row, (row, column) => {
      ui.label(if column == 0 { all[row].title } else { all[row].shown })
    })
  })

  selected = all[app.row]
  _ = detail_panel("How it differs from {app.form.name.full}", app.row, () => {
    list_differences(app.form.compare(selected, app.setup.tables).differences)
  })

  if ui.is_pressed(:enter, help: "edit") { app.dialog = :document(selected, is_new: false) }
  if ui.is_pressed(:delete, help: "remove") { _ = app.form.documents.remove(app.row) }
}

fn document_dialog(edit state: App, so_far: Document, is_new: Bool) {
  dialog(edit state, "A document", (edit app) => {
    var typed = so_far
    if field("Which document", edit typed.title, "Such as Passport") { ui.focus(shown_title) }
    is_entered = field(shown_title, edit typed.shown, "")
    app.dialog = :document(typed, is_new)
    if is_entered { app.enter_document(typed, is_new) }
  })
}
