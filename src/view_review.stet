// The page on which the customer reviews everything, and chooses how their name is shortened.
part of view

const review_columns = [
  ui.TableColumn { title: "", width: :fixed(16) },
  ui.TableColumn { title: "For", width: :fixed(16) },
  ui.TableColumn { title: "Written as" },
]

fn review_page(edit app: App, folder: Path) {
  rows = app.form.rows(app.setup)
  accepted = rows.count(row => app.form.is_accepted(row))
  title = "For the customer to review: {accepted} of {rows.size} accepted"
  ui.panel(title, height: :fixed(min(rows.size, 7) + 3), padding: (1, 0), () => {
    app.row = ui.table_list("review", review_columns, rows.size, app.row, (index, column) => {
      row = rows[index]
      match column {
        0 if app.form.is_accepted(row) => ui.label("✓ accepted", style: good)
        0 if row is :blocked(_, _) => ui.label("! needs a choice", style: caution)
        0 => ui.label("  to review")
        1 => ui.label(row_title(row))
        else => row_text(row)
      }
    })
  })

  row = rows[app.row]
  can_be_read = detail_panel(row_title(row), app.row, () => match row {
    :ready(item) => item_details(item)
    :blocked(_, obstacle) => {
      ui.text(describe(obstacle), style: caution)
      ui.text(advice(obstacle))
    }
  })

  // A notice could be off the screen, or take the last of the room itself, so this floats.
  if app.was_too_small and not can_be_read {
    ui.overlay(:bottom_left, width: :fill, () => {
      ui.text("The screen is too small. Enlarge it.", style: caution)
    })
  }

  is_accepted = app.form.is_accepted(row)
  help = if row is :ready(_) and not is_accepted { "accept" } else { "" }
  if ui.is_pressed(:char('a'), help: help) {
    if not can_be_read {
      app.was_too_small = true
    } else if row is :ready(item) and not is_accepted {
      app.accept(item)
    }
  }

  if row is :ready(item) and is_accepted and ui.is_pressed(:char('u'), help: "undo accepting") {
    app.form.withdraw(item)
  }

  if row_format(row) is some(format) and ui.is_pressed(:char('c'), help: "choose") {
    app.dialog = :choices(format, 0)
  }

  if ui.is_pressed(:char('s'), help: "save") { app.save(folder) }
}

fn row_format(row: Row) -> Format? {
  match row {
    :ready(:details(_) | :document(_) | :changes(_)) => none
    :ready(:version(version)) => version.format
    :blocked(format, _) => format
  }
}

fn row_title(row: Row) -> Str {
  match row {
    :ready(:details(_)) => "Full name"
    :ready(:document(comparison)) => comparison.document.title
    :ready(:version(version)) => version.format.title
    :ready(:changes(_)) => "Changes"
    :blocked(format, _) => format.title
  }
}

fn row_text(row: Row) {
  match row {
    :ready(:details(details)) => ui.label(details.full)
    :ready(:document(comparison)) => ui.label(comparison.document.shown)
    :ready(:version(version)) => ui.label(version.text)
    :ready(:changes(lines)) =>
      ui.label(if lines.is_empty() { "None so far" } else { "How this differs from the record" })
    :blocked(_, obstacle) => ui.label(describe(obstacle), style: caution)
  }
}

fn describe(obstacle: Obstacle) -> Text {
  match obstacle {
    :no_spelling(part) => "No spelling for “{part}”"
    :too_long(excess) => "Too long by {excess.with_noun("character", "characters")}"
    :nothing_left => "Every part is left out"
  }
}

table advice(obstacle: Obstacle) -> Str {
  :no_spelling(_) => "On the Parts page, enter the customer's own spelling or pick a spelling table. Or press c to choose how it's written here."
  :too_long(_)    => "The form won't shorten any more by itself. Press c for the customer to choose."
  :nothing_left   => "Press c to bring a part back."
}

fn item_details(item: Item) {
  match item {
    :details(details) => name_details(details)
    :document(comparison) => {
      ui.text(comparison.document.shown, style: strong)
      list_differences(comparison.differences)
    }
    :version(version) => {
      version_heading(version.text, version.format)
      list_differences(version.differences)
    }
    :changes(lines) => if lines.is_empty() {
      ui.text("It's the same as the record.")
    } else {
      bullets(lines)
    }
  }
}

fn version_heading(text: Str, format: Format) {
  ui.styled_text([
    Run { text, style: strong },
    Run { text: "  ({text.char_count()} of {format.max_length} characters)", style: muted },
  ])
}

fn name_details(details: Details) {
  ui.text(details.full, style: strong)
  ui.text("Greeting: {details.greeting_or_full()}")
  for index, part in details.parts {
    own: Text = if part.own_spelling.is_empty() { "" } else { ", also spelled {part.own_spelling}" }
    ui.text("{index + 1}. {part.text}: {part.role.label}, {shortening(part.is_essential)}{own}")
  }

  ui.text("Spelling table: {details.language}")
}

const choice_columns = [
  ui.TableColumn { title: "Part" },
  ui.TableColumn { title: "Shortening", width: :fixed(17) },
  ui.TableColumn { title: "The customer's choice" },
]

const choice_keys: List<(Char, Text, Choice?)> = [
  ('w', "whole", some(:whole)),
  ('i', "initial", some(:initial)),
  ('l', "leave out", some(:left_out)),
  ('n', "none", none),
]

fn choices_dialog(edit state: App, format: Format, selected: Size) {
  dialog(edit state, "The customer's choices for: {format.title}", (edit app) => {
    parts = app.form.name.parts
    height: ui.Length = :fixed(min(parts.size, 8) + 1)
    index = ui.table_list(
      "choices",
      choice_columns,
      parts.size,
      selected,
      height: height,
      (row, column) => {
        part = parts[row]
        match column {
          0 => ui.label(part.text)
          1 => ui.label(shortening(part.is_essential))
          else => ui.label(choice_text(part.choices.get(format.title)))
        }
      },
    )
    app.dialog = :choices(format, index)

    ui.separator()
    result = app.form.version_row(format, app.setup.tables)
    if result is :ready(:version(version)) {
      version_heading(version.text, format)
    } else {
      row_text(result)
    }

    ui.separator()

    for (key, help, choice) in choice_keys {
      if ui.is_pressed(:char(key), help: help) { app.form.name.choose(index, format.title, choice) }
    }

    if ui.is_pressed(:char('t'), help: "type it") {
      part = parts[index]
      so_far = if part.choices.get(format.title) is some(:written(text)) {
        text
      } else {
        part.other_spelling()
      }

      app.dialog = :written_form(format, index, so_far)
    }

    if ui.is_pressed(:enter) { app.dialog = none }
  })
}

fn written_form_dialog(edit state: App, format: Format, index: Size, so_far: Str) {
  dialog(edit state, "The customer's own form for: {format.title}", (edit app) => {
    ui.text("How do they want “{app.form.name.parts[index].text}” to be written here?")
    var typed: Text = so_far
    is_entered = field("Written as", edit typed, "Leave it empty for no choice")
    app.dialog = :written_form(format, index, typed)
    if is_entered {
      form = visible.trim(typed)
      app.form.name.choose(
        index,
        format.title,
        if form.is_empty() { none } else { some(:written(form)) },
      )
      app.dialog = :choices(format, index)
    }
  })
}
