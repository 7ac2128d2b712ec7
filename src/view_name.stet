// The pages for the full name and for its parts.
part of view

const full_name_title = "Full name"
const greeting_title = "Preferred greeting"

fn name_page(edit app: App, folder: Path) {
  ui.column(
    padding: (1, 1),
    () => ui.text(
      "Type the name as the customer writes it, in their own script and order. "
        + "It's kept exactly as entered. Enter goes on."
    ),
  )

  if field(full_name_title, edit app.typed_name, "One name is enough") { ui.focus(greeting_title) }
  if field(greeting_title, edit app.form.name.greeting, "Leave it empty to use the full name") {
    go_to(edit app, :parts, folder)
  }
}

const part_columns = [
  ui.TableColumn { title: "Part" },
  ui.TableColumn { title: "What it is", width: :fixed(16) },
  ui.TableColumn { title: "Shortening", width: :fixed(17) },
  ui.TableColumn { title: "Own spelling" },
]

table role_key(role: Role) -> (Char, Str) {
  :given    => ('g', "given")
  :middle   => ('m', "middle")
  :family   => ('f', "family")
  :parental => ('p', "parent's")
  :other    => ('t', "title")
  :unstated => ('n', "name")
}

fn parts_page(edit app: App) {
  ui.panel("Parts of {app.form.name.full}", height: :fill, padding: (1, 0), () => {
    parts = app.form.name.parts
    app.row = ui.table_list("parts", part_columns, parts.size, app.row, (row, column) => {
      ui.label(part_cell(parts[row], column))
    })

    ui.text(
      "Say what it is:  "
        + Role.all.map(role => "{role_key(role).0} {role_key(role).1}").join("  "),
      style: muted,
    )
    part_keys(edit app)
    if ui.is_pressed(:char('l'), help: "spelling table") {
      app.form.name.language = app.table_after(app.form.name.language)
    }
  })

  title = "Versions so far, with the {app.form.name.language} spelling table"
  ui.panel(
    title,
    height: :at_most(8),
    padding: (1, 0),
    () => for format in app.setup.formats {
      ui.row(gap: 1, () => {
        ui.label(format.title, width: :fixed(16))
        row_text(app.form.version_row(format, app.setup.tables))
      })
    },
  )
}

fn part_cell(part: Part, column: Size) -> Str {
  match column {
    0 => part.text
    1 => part.role.label
    2 => shortening(part.is_essential)
    else => part.own_spelling
  }
}

fn part_keys(edit app: App) {
  row = app.row
  part = app.form.name.parts[row]
  has_next = row + 1 < app.form.name.parts.size
  for role in Role.all {
    if ui.is_pressed(:char(role_key(role).0)) { app.form.name.set_role(row, role) }
  }

  if ui.is_pressed(:char('e'), help: "essential") {
    app.form.name.set_essential(row, not part.is_essential)
  }

  if ui.is_pressed(:char('o'), help: "own spelling") {
    app.dialog = :own_spelling(part.own_spelling)
  }

  if unicode.grapheme_count(part.text) > 1 and ui.is_pressed(:char('x'), help: "split") {
    app.dialog = :split(1)
  }

  if has_next and ui.is_pressed(:char('j'), help: "join next") { app.form.name.join_with_next(row) }

  if row > 0 and ui.is_pressed(:char('<'), help: "earlier") {
    app.form.name.swap_with_next(row - 1)
    app.row = row - 1
  }

  if has_next and ui.is_pressed(:char('>'), help: "later") {
    app.form.name.swap_with_next(row)
    app.row = row + 1
  }
}

fn split_dialog(edit state: App, after: Size) {
  dialog(edit state, "Where does the first part end?", (edit app) => {
    part = app.form.name.parts[app.row]
    (before, rest) = part.halves(after)
    ui.text("{before} │ {rest}", style: strong, align: :center)
    if ui.is_pressed(:left, help: "earlier") and after > 1 { app.dialog = :split(after - 1) }
    if ui.is_pressed(:right, help: "later") and after + 1 < unicode.grapheme_count(part.text) {
      app.dialog = :split(after + 1)
    }

    if ui.is_pressed(:enter, help: "split") {
      app.form.name.split(app.row, after)
      app.dialog = none
    }
  })
}

fn own_spelling_dialog(edit state: App, so_far: Str) {
  dialog(edit state, "The customer's own spelling", (edit app) => {
    ui.text(
      "How do they spell “{app.form.name.parts[app.row].text}” where it can't be written that way?"
    )
    var typed: Text = so_far
    is_entered = field("Spelling", edit typed, "Leave it empty to use the spelling tables")
    if is_entered { app.form.name.set_own_spelling(app.row, typed) }
    app.dialog = if is_entered { none } else { :own_spelling(typed) }
  })
}
