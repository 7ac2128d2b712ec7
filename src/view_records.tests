import system { FakeDisk }
import ./branch { save_history }
import ./changes
import ./desk { Desk, all_accepted, correct_first, printed, saved_records, screen_after }
import ./keyboard { ctrl_u, down, f6, left, page_down, paste, right, up }
import ./samples { setup }

with Fs, Disk, FileInfo, FileControl = FakeDisk.new()

// Reading a record

test "a row has room for both the current name and the former one" {
  save_history("first", ["Elizabet Smith", "Elizabeth Roberts"])
  var desk = Desk.new()
  desk.session.resize((56, 24))
  expect desk.press(f6).contains("first+1")
  expect desk.press("smith").contains("Elizabeth Roberts, formerly Elizabet Smith")
}

test "the arrows open a record's history, and a replaced record gives the current name" {
  save_history("first", ["Ana García", "Ana Paz", "Ana Roy"])
  var desk = Desk.new()
  current = desk.press("{f6}\r")
  expect current.contains("Full name: “Ana Paz” → “Ana Roy”") and not current.contains("Replaced")
  expect desk.press(right) == current

  first = desk.press(left.repeat(each(2, 3)))
  expect first.contains("Replaced. The current full name is Ana Roy")
  expect first.contains("Card: “García” is spelled “GARCIA”.") and not first.contains("Changes")
  expect desk.press(right).contains("Full name: “Ana García” → “Ana Paz”")
  expect desk.press(right) == current
}

test "a long record scrolls to the end of its note" {
  save_history("first", ["Zoë Núñez", "Éva Zoé Röy"])
  var desk = Desk.new()
  last = "Older system: It's written in capitals."
  expect not desk.press("{f6}\r").contains(last)
  expect desk.press(each(" ", page_down).repeat(9)).contains(last)
}

test "an arrow to a record that can't be read says so, and stays" {
  save_history("first", ["Ana García", "Ana Paz"])
  Fs.files["data/records/first+1.json"] = copy "\{".bytes
  screen = screen_after("{f6}{down}\r{right}")
  expect screen.contains("Replaced. The current record can't be read.")
  expect screen.contains("Record first+1 can't be read") and screen.contains("Card: ANA GARCIA")
}

// Correcting one

test "c starts a correction on the Name page, and the form's pages say so" {
  save_history("first", ["Ana García"])
  var desk = Desk.new()
  banner = "This is a correction, which Ctrl-N abandons, of Ana García"
  expect desk.press(correct_first).contains(banner) and desk.app.page is :full_name
  for keys in ["s\r\r", "3", "4"] { expect desk.press(keys).contains(banner) }
  expect desk.app.form.name.full == "Ana Garcías"
  for keys in ["5", "6"] { expect not desk.press(keys).contains("correction") }
}

test "a record that's replaced while it's open refuses c, and the form is kept" {
  save_history("first", ["Ana García"])
  var desk = Desk.new()
  (before, after) = each(("", "c"), ("c", "y"))
  _ = desk.press("Eva{f6}\r{before}")
  expect screen_after("{correct_first}{ctrl_u}Ana Paz\r\r4aaaaaas").contains("Saved as first+1")
  screen = desk.press(after)
  expect screen.contains("can't be corrected") and screen.contains("current full name is Ana Paz")
  expect desk.app.typed_name == "Eva" and desk.app.form.corrects is none
}

test "a correction has the tables as another terminal has left them" {
  _ = storage.open("data")
  var desk = Desk.new()
  saved = screen_after("Peña\r\r5nSpanish\rañ\rny\r2llllll4aaaaas{f6}\r")
  expect saved.contains("Card: PENYA")
  expect desk.press("{correct_first}\r\r4s").contains("Nothing has changed.")
}

test "a correction starts with the tables that it had, if their file has been damaged" {
  save_history("first", ["Ana García"])
  Fs.files["data/spelling.json"] = copy "oops".bytes
  screen = screen_after(correct_first)
  expect screen.contains("This is a correction") and screen.contains("may be out of date")
}

test "a correction with no edit has nothing to save, however odd its name" {
  _ = storage.open("data")
  full = each("Ana\tRuiz ", "\u{200f} Ana", "Rene\u{301}e\u{a0}Roy", "Jo JoJo")
  var desk = Desk.new()
  _ = desk.press(
    "{paste(full)}\r {paste("Hi\t")}\r{each("", "x\r>", "j")}3aPassport\rAna\r4aaaaaas"
  )
  before = copy Fs.files
  expect desk.press("{correct_first}\r\r4").contains("6 of 7 accepted")
  expect desk.press("s").contains("Nothing has changed.")
  expect desk.press("{down.repeat(6)}as").contains("Nothing has changed.")
  expect Fs.files == before
}

test "a correction takes two like words in the full name's order, and shows what that changes" {
  _ = storage.open("data")
  var desk = Desk.new()
  _ = desk.press("Ali Hassan Ali\r\r>>4{down.repeat(3)}c{down}{down}l\r{all_accepted}s")
  card = saved_records()[0].versions[2]
  expect card.text == "HASSAN ALI" and not card.differences.any(line => line.contains("order"))

  _ = desk.press("{correct_first}\r\r4")
  expect desk.app.form.rows(setup())[5] == :ready(:changes([
    "Card: still “HASSAN ALI”, with the changes below",
    "Card, now: The parts are in a different order from the full name.",
  ]))
}

test "whatever is pressed in a correction, each change was on the screen when it was accepted" (
  choices: List<u8>,
) {
  _ = storage.open("data")
  var desk = Desk.new(), seen = List<Text>()
  desk.session.resize((160, 90))
  var screen = desk.press("Zoë Paz-Roy\rZo\r3aPassport\rZOE ROY\r4aaaaaas{correct_first}\r!\r4")
  last = "4{down.repeat(6)}"
  keys: List<Text> = [
    last,
    "a",
    "a",
    "u",
    up,
    "4{down.repeat(4)}cw\r",
    "2e4",
    "2l4",
    "2>4",
    "1{ctrl_u}Zoë Paz-Ray\r\r4",
    "3\r\rs\r4",
  ]
  var presses = choices.first_items(12).map(choice => keys[choice % keys.size])
  for row in 0..7 { presses.append(["4{down.repeat(row)}", "a"]) }
  for next in presses {
    (before, accepted) = (screen, desk.app.form.accepted.size)
    screen = desk.press(next)
    if desk.app.form.accepted.size > accepted { seen.push(printed(before)) }
  }

  expect desk.press("s").contains("Saved as")
  [later, earlier] =
    saved_records().sorted_by(record => record.replaces is none) else panic("there are two")
  lines = changes.between(earlier.contents(), later.contents())
  expect later.accepted_changes == lines
  expect seen.any(shown => lines.all(line => shown.contains(printed(line))))
}
