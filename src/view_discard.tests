import system { FakeDisk }
import ./branch { save_history }
import ./desk { Desk, after_typing, all_accepted, correct_first, saved_records, screen_after }
import ./form { Form }
import ./keyboard {
  backspace, ctrl_a, ctrl_c, ctrl_n, ctrl_q, ctrl_u, ctrl_y, delete, down, end, escape, f1, f6,
  right, undo,
}
import ./samples { setup }

with Fs, Disk, FileInfo, FileControl = FakeDisk.new()

// From the Parts page, the keys that lead to each dialog and each page with a field.
const openings: List<Text> = [
  "1",
  "1\r",
  "x",
  "o",
  "3a",
  "3a\r",
  "4{down}c",
  "4{down}ct",
  "5n",
  "5a",
  "5\r",
  "5{delete}",
  "6",
  "6\r",
  "6\rc",
  ctrl_n,
]

// Asking first

test "a form is discarded only after y, and then nothing of it is left" {
  key = each(ctrl_n, ctrl_q, ctrl_c)
  expect screen_after("Ana{key}").contains("This form hasn't been saved")
  expect after_typing("Ana\rHi\r4a{key}n").form.accepted.size == 1
  expect after_typing("Ana\rHi\r4a{key}y") == App { setup: setup(), form_number: 2 }
}

test "c asks before it discards a form" {
  save_history("first", ["Ana García"])
  var desk = Desk.new()
  expect desk.press("Eva\rHi{correct_first}").contains("Discard it and start a correction?")
  expect desk.press(each("n", escape)).contains("Record first") and desk.app.typed_name == "Eva"
  _ = desk.press("cys")
  expect desk.app.typed_name == "Ana Garcías" and desk.app.form.name.greeting.is_empty()
}

test "Ctrl-N does nothing until a dialog is closed" {
  var desk = Desk.new()
  before = desk.press("Ana Roy\r\r3aPassport")
  expect desk.press(ctrl_n) == before
  _ = desk.press(escape)
  expect desk.press(ctrl_n).contains("Discard it and start a new one?")
}

test "whatever is pressed, a form goes only by the answer to a question that says what follows" (
  choices: List<u8>,
) {
  save_history("first", ["Eva"])
  var desk = Desk.new()
  var screen = desk.press("Ana Paz\r\r{each(openings)}")
  keys: List<Text> = [ctrl_c, ctrl_q, ctrl_n, "c", "y", "n", escape]
  for choice in choices.first_items(8) {
    if desk.app.typed_name.is_empty() { return }
    key = if choice < 192 { keys[choice % keys.size] } else { "" }
    events = desk.session.active_events().filter(event => event is not :key(:char('y'), _))
    if key.is_empty() { desk.session.send_event(events[choice % events.size]) }
    asked = replace(edit screen, desk.press(key))
    if desk.session.has_quit() {
      expect asked.contains("Discard it and quit?") and (key == "y" or key == ctrl_c)
      return
    }

    if desk.app.form_number > 1 {
      expect asked.contains("Discard it and start") and key == "y"
      return
    }
  }
}

// A form that's kept

test "a form that's kept after Ctrl-C still has its dialog, and all that was typed there" {
  var desk = Desk.new()
  screen = desk.press("Ana Paz\r\r3aPassport\rAna Pa{ctrl_c}{each("n", escape)}")
  expect screen.contains("│ Passport ") and screen.contains("│ Ana Pa ")
  expect desk.press("z\r").contains("It's the same as the full name.")
  expect desk.app.form.documents == [Document { title: "Passport", shown: "Ana Paz" }]
}

test "wherever Ctrl-C is taken back, the next key does what it would have" (choices: List<u8>) {
  _ = storage.open("data")
  _ = after_typing("Eva\r\r{all_accepted}s")
  keys: List<Text> = ["a", "n", "\t", ctrl_a, backspace, right, down, escape]
  var calm = Desk.new(), interrupted = Desk.new()

  // Otherwise each would draw a random stamp of its own.
  calm.app.stamp = storage.Stamp.new()
  interrupted.app.stamp = calm.app.stamp
  start = "Ana Paz\r\r{each(openings)}"
  expect interrupted.press(start) == calm.press(start)
  for choice in choices.first_items(6) {
    expect interrupted.press(ctrl_c).contains("Discard it and quit?")
    _ = interrupted.press(if choice < 128 { "n" } else { escape })
    key = keys[choice % keys.size]
    expect interrupted.press(key) == calm.press(key)
    expect interrupted.app == calm.app
  }
}

// The new form

const clear_name = "{f1}{ctrl_u}"

test "the next customer's name goes in the full name after a form is discarded" {
  app = after_typing("Ana\rHi{ctrl_n}ySukarno")
  expect app.typed_name == "Sukarno" and app.form.name.greeting.is_empty()
}

test "Ctrl-N abandons a correction, even one whose name has been cleared" {
  save_history("first", ["Ana García"])
  expect after_typing("{correct_first}{each("", ctrl_u)}{ctrl_n}y")
    == App { setup: setup(), form_number: 3 }
  expect storage.record_ids("data") == ["first"]
}

test "Ctrl-N after the name is cleared takes away the table and the choices" {
  _ = storage.open("data")
  var desk = Desk.new()
  expect desk.press("Anna Müller\r\rl4{down.repeat(3)}c{down}i\r").contains("ANNA M ")
  expect desk.press(clear_name).contains("ctrl+n")
  screen = desk.press("{ctrl_n}Gül Müller\r\r")
  expect screen.contains("with the General spelling table") and screen.contains("GUL MULLER")
  expect desk.press("{all_accepted}s").contains("Saved as")
  expect not saved_records()[0].accepted_differences.any(line => line.contains("customer chose"))
}

test "an own spelling outlasts retyping the name, but not Ctrl-N" {
  (key, own) = each(("", "Chan"), (ctrl_n, ""))
  app = after_typing("陳 美玲\r\roChan\r{clear_name}{key}陳 志明\r\r")
  expect app.form.name.parts.map(part => part.own_spelling) == [own, ""]
}

// Whatever a customer can leave on a form, and the ways to take it off by hand.
table Trace    | keys: Str {
  greeting     | "{f1}\rHi\r"
  no_greeting  | "{f1}\r{ctrl_u}\r"
  language     | "2l"
  settings     | "2fe"
  own_spelling | "2oMiller\r"
  split        | "2x\r"
  document     | "3aPassport\rA\r"
  no_document  | "3{delete}"
  choice       | "4{end}ci\r"
  accepted     | "4a"
  withdrawn    | "4u"
}

test "whatever was left on a form, Ctrl-N gives one that acts just like the first" (
  traces: List<Trace>,
) {
  _ = storage.open("data")
  var desk = Desk.new(), first = Desk.new()
  _ = desk.press("Müller\r\r{traces.first_items(5).map(each => each.keys).join("")}")
  clearing = each("", ctrl_u, "{ctrl_u}\rHi{ctrl_u}", "{ctrl_u}\r\r", "{ctrl_u}{f6}")
  screen = desk.press("1{clearing}")
  expect screen.contains("ctrl+n") == (desk.app.form != Form {})

  has_work = clearing.is_empty()
    or not desk.app.form.name.greeting.is_empty()
    or not desk.app.form.documents.is_empty()
  expect desk.press(ctrl_n).contains("Discard it and start a new one?") == has_work
  if has_work { _ = desk.press("y") }

  // A field's own keys could bring a name back: Ctrl-_ undoes, and Ctrl-Y puts back what was cut.
  for keys in ["", undo, ctrl_y, "Müller\r", undo, ctrl_y, "\r"] {
    expect desk.press(keys) == first.press(keys)
    expect (desk.app.form, desk.app.stamp) == (first.app.form, first.app.stamp)
  }
}
