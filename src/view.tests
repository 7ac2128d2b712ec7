// A Session runs the view with no terminal.
fn after_typing(keys: Str) -> App {
  var app = App {}, session = ui.Session.new((80, 24))
  session.send_keys(keys)
  _ = session.render((edit provider) => with ui.View = edit provider { show(edit app) })
  app
}

test "the full name is kept exactly as it's typed" {
  typed = each(" de la  Cruz ", "Rene\u{301}e", "Renée", "王秀英", "علی\u{200c}رضا", "k.d. lang")
  expect after_typing("{typed}\r").name.full == typed
}

test "the greeting is the full name unless the customer gives one" {
  expect after_typing("Sukarno\r").name.greeting_or_full() == "Sukarno"
  expect after_typing("Sukarno\rBung Karno").name.greeting_or_full() == "Bung Karno"
}
