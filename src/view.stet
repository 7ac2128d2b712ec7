// The screen, and the keys that work on every page.
import extra/term_ui as ui
import ./app { App }

pub fn show(edit app: App) {
  ui.column(height: :fill, padding: (1, 0), () => name_page(edit app))
  if ui.is_pressed(:char('q'), mods: :ctrl, help: "quit") { ui.quit() }
  ui.key_help()
}

fn name_page(edit app: App) {
  ui.panel("Full name, exactly as the customer writes it", padding: (1, 0), () => {
    if ui.text_input("full name", edit app.typed_name, placeholder: "One name is enough") {
      app.name.set_full(app.typed_name)
      ui.focus("greeting")
    }
  })

  ui.panel("Preferred greeting", padding: (1, 0), () => {
    _ = ui.text_input("greeting", edit app.name.greeting, placeholder: "The full name")
  })
}
