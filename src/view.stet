// The frame around every page, and the keys that work on all of them.
import unicode
import extra/term_ui as ui
import extra/tui { Run, Style }
import ./app { App, Discard, Page, Standing }
import ./archive { Entry, Found }
import ./documents { Document }
import ./form { Item, Row }
import ./formats { Format }
import ./history
import ./storage { Saved }
import ./versions { Obstacle }
import ./name { Choice, Details, Part, Role }
import ./visible
import ./wording { choice_text, shortening }

part view_discard, view_documents, view_name, view_records, view_review, view_tables

const muted = Style { dim: true }
const strong = Style { bold: true }
const good = Style { color: :green }
const caution = Style { color: :yellow, bold: true }

pub fn show(edit app: App, folder: Path) {
  ui.intercept_keys(event => {
    app.clear_notices()
    event is :key(:char('c'), :ctrl) and ask_before_interrupting(edit app)
  })

  page_bar(app.page)
  correction_banner(app)
  current_page(edit app, folder)
  if app.dialog is none and app.questions.is_empty() { footer(app) }

  page_keys(edit app, folder)
  leaving_keys(edit app)
  current_dialog(edit app, folder)

  // A dialog keeps its focus and cursor only while it's drawn, so this goes over it.
  if app.questions.last() is some(discard) { discard_dialog(edit app, folder, discard) }
}

fn correction_banner(app: App) {
  if app.page.is_of_form and app.form.corrects is some(original) {
    ui.label(
      "This is a correction, which Ctrl-N abandons, of {original.record.name.full}",
      style: caution,
    )
  }
}

fn current_page(edit app: App, folder: Path) {
  page_key = "{app.page.name} {app.form_number}"
  ui.column(height: :fill, () => ui.component(page_key, () => match app.page {
    :full_name => name_page(edit app, folder)
    :parts => parts_page(edit app)
    :documents => documents_page(edit app)
    :review => review_page(edit app, folder)
    :tables => tables_page(edit app, folder)
    :records => records_page(edit app, folder)
  }))
}

fn current_dialog(edit app: App, folder: Path) {
  open = app.dialog else return
  match open {
    :document(document, is_new) => document_dialog(edit app, document, is_new)
    :choices(format, part) => choices_dialog(edit app, format, part)
    :written_form(format, part, typed) => written_form_dialog(edit app, format, part, typed)
    :new_table(title) => new_table_dialog(edit app, folder, title)
    :entry(letters, spelling, is_new) => entry_dialog(edit app, folder, letters, spelling, is_new)
    :remove_entry(letters, spelling) => remove_entry_dialog(edit app, folder, letters, spelling)
    :record(id, saved, standing) => record_dialog(edit app, folder, id, saved, standing)
    :split(after) => split_dialog(edit app, after)
    :own_spelling(typed) => own_spelling_dialog(edit app, typed)
  }
}

fn footer(app: App) {
  if not app.notice.is_empty() { ui.text(app.notice, style: caution) }
  ui.key_help()
}

fn page_bar(current: Page) {
  runs = Page.all.map(page => Run {
    text: " F{Int(page) + 1} {page.title} ",
    style: Style { bold: page == current, reverse: page == current },
  })

  ui.styled_text(runs, wraps: false)
}

// If that ends on the Name page, as it does with no name yet, the cursor is in the full name.
fn go_to(edit app: App, page: Page, folder: Path) {
  app.go_to(page, folder)
  ui.focus(full_name_title)
}

// Digits and arrows do as well as function keys, except in a text field.
fn page_keys(edit app: App, folder: Path) {
  for index, page in Page.all {
    number = u8(index + 1)
    if ui.is_pressed(:function(number)) { go_to(edit app, page, folder) }
    if ui.is_pressed(:char(Char('0' + number))) { go_to(edit app, page, folder) }
  }

  if Page.all.get(Int(app.page) + 1) is some(next) and ui.is_pressed(:right, help: "next page") {
    go_to(edit app, next, folder)
  }

  if Page.all.get(Int(app.page) - 1) is some(previous) {
    if ui.is_pressed(:left) { go_to(edit app, previous, folder) }
    if ui.is_pressed(:escape) { go_to(edit app, previous, folder) }
  }
}

fn dialog(edit app: App, title: Str, children: fn(edit App)) {
  ui.dialog(title, title, width: :percent(90), () => {
    children(edit app)
    if ui.is_pressed(:escape, help: "close") { app.close_topmost() }
    footer(app)
  })
}

// What's left of a screen of 20 columns. It holds a bullet, the scrollbar and the widest letter.
const least_detail_columns = 16

// A panel about the selected row. If it's too long, Space scrolls it, or Tab and the arrows do.
// Returns whether the screen leaves it the room for all of it to be read that way.
fn detail_panel(title: Str, row: Size, children: fn()) -> Bool {
  var columns = 0, rows = 0
  ui.panel(title, height: :fill, padding: (1, 0), () => ui.with_size((width, height) => {
    (columns, rows) = (width, height)
    ui.scroll("detail {row}", children)
  }))

  if ui.is_pressed(:char(' '), help: "scroll") { ui.scroll_by("detail {row}", min(rows, 3)) }
  rows > 0 and columns >= least_detail_columns
}

fn list_differences(differences: [Text]) {
  if differences.is_empty() { ui.text("It's the same as the full name.") }
  bullets(differences)
}

fn bullets(lines: [Text]) {
  for line in lines {
    ui.row(gap: 1, () => {
      ui.label("•", width: :fixed(1))
      ui.text(line, width: :fill)
    })
  }
}

// Returns true when Enter is pressed in the field.
fn field(title: Str, edit value: Text, hint: Str) -> Bool {
  var is_entered = false
  ui.panel(title, padding: (1, 0), () => {
    is_entered = ui.text_input(title, edit value, placeholder: hint)
  })

  is_entered
}
