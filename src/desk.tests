// Runs the view with no terminal. Its branch's folder is "data", as in branch.tests.
import extra/term_ui as ui
import ./app { App }
import ./form { Record }
import ./keyboard { f6 }
import ./samples { setup }
import ./storage
import ./view

// The keys that open the review and accept its five rows.
pub const all_accepted = "4aaaaa"

// The keys that start a correction of the first record that's listed.
pub const correct_first = "{f6}\rc"

pub data Desk { app: App, session: ui.Session }

pub fn Desk.new() -> Desk {
  Desk { app: App { setup: setup() }, session: ui.Session.new((80, 24)) }
}

// Types the keys, and returns the text on the screen.
pub fn Desk.press(edit self, keys: Str) -> Text {
  @session.send_keys(keys, uses_alt: false)
  edit app = @app
  @session
    .render((edit provider) => with ui.View = edit provider { view.show(edit app, "data") })
    .text()
}

pub fn after_typing(keys: Str) -> App {
  var desk = Desk.new()
  _ = desk.press(keys)
  desk.app
}

pub fn screen_after(keys: Str) -> Text { Desk.new().press(keys) }

// The text of the screen with no frames or spaces, since a long line is wrapped.
pub fn printed(text: Str) -> Text {
  Text.from_chars(text.char_list().filter(char => not char.is_space() and char != '│'))
}

pub fn saved_records() -> List<Record> {
  storage.record_ids("data").map(id => storage.read_record("data", id).record)
}
