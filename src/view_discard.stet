// The keys that leave a form, and the question that's asked first if it hasn't been saved.
part of view

// Returns whether it has asked. If it hasn't, Ctrl-C is let through and quits, as it does at that
// question.
fn ask_before_interrupting(edit app: App) -> Bool {
  must_ask = app.has_unsaved_work() and app.questions.last() != :to_quit
  if must_ask { app.questions.push(:to_quit) }
  must_ask
}

// Unlike Ctrl-C, these don't work while a dialog is open.
fn leaving_keys(edit app: App) {
  if ui.is_pressed(:char('n'), mods: :ctrl, help: if app.is_form_new() { "" } else { "new form" }) {
    if app.has_unsaved_work() { app.questions.push(:to_start_again) } else { app.start_again() }
  }

  if ui.is_pressed(:char('q'), mods: :ctrl, help: "quit") {
    if app.has_unsaved_work() { app.questions.push(:to_quit) } else { ui.quit() }
  }
}

table question(discard: Discard) -> Str {
  :to_quit        => "Discard it and quit?"
  :to_start_again => "Discard it and start a new one?"
  :to_correct(_)  => "Discard it and start a correction?"
}

fn discard_dialog(edit state: App, folder: Path, discard: Discard) {
  dialog(edit state, "This form hasn't been saved", (edit app) => {
    ui.text(question(discard))
    if ui.is_pressed(:char('y'), help: "discard") {
      if discard is :to_correct(id) {
        app.correct(folder, id, may_discard: true)
      } else {
        app.start_again()
      }

      ui.focus(full_name_title)
      if discard is :to_quit { ui.quit() }
    }

    if ui.is_pressed(:char('n'), help: "keep") { app.close_topmost() }
  })
}
