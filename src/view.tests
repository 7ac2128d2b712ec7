import system { FakeDisk }
import ./desk { Desk, after_typing, all_accepted, saved_records, screen_after }
import ./keyboard {
  backspace, ctrl_a, ctrl_c, ctrl_n, ctrl_u, delete, down, end, escape, f2, f5, left, paste, right,
}
import ./name { PartDetails, SavedSeam }
import ./samples { setup }

with Fs, Disk, FileInfo, FileControl = FakeDisk.new()

// The Name page

test "the full name is kept exactly as it's typed" {
  typed = each(" de la  Cruz ", "Rene\u{301}e", "Renée", "王秀英", "علی\u{200c}رضا", "k.d. lang")
  expect after_typing("{typed}\r\r").form.name.full == typed
}

test "a name that's pasted is kept exactly too" {
  pasted = each("Ana\tRuiz ", "\u{200f}علی\u{200c}رضا", "Rene\u{301}e\u{a0}Roy")
  expect after_typing("{paste(pasted)}\r\r").form.name.full == pasted
}

test "a pasted line break is a space, or nothing at the end, and isn't taken for Enter" {
  _ = storage.open("data")
  var desk = Desk.new()
  line_break = each("\n", "\r", "\r\n")
  _ = desk.press(paste("Ana{line_break}Roy{line_break}"))
  expect desk.app.page is :full_name
  expect desk.press("\r\r{all_accepted}s").contains("Saved as")
  record = saved_records()[0]
  expect record.name.full == "Ana Roy" and record.name.greeting.is_empty()
  expect record.versions[0].differences.is_empty()
}

test "an invisible mark that's pasted beside a space blocks no version, and is saved" {
  _ = storage.open("data")
  pasted = each("Ana \u{200e} García", "\u{200f} Ana García")
  expect screen_after("{paste(pasted)}\r\r{all_accepted}s").contains("Saved as")
  record = saved_records()[0]
  expect record.name.full == pasted and record.name.parts.size == 2
  expect record.versions.map(version => version.text)
    == ["Ana García", "Ana Garcia", "ANA GARCIA", "ANA GARCIA"]
  expect record.versions[0].differences == ["An invisible mark that stands by itself is left out."]
}

test "the greeting is the full name unless the customer gives one" {
  expect after_typing("Sukarno\r\r").form.name.details().greeting_or_full() == "Sukarno"
  expect after_typing("Sukarno\rBung Karno\r").form.name.details().greeting_or_full()
    == "Bung Karno"
}

test "the form doesn't go on without a name" {
  expect screen_after("  \r\r").contains("Enter the customer's name first.")
}

test "whenever the form asks for a name, that's where the next keys go" {
  _ = storage.open("data")
  pages: List<Text> = ["", "\r", "\r\r", "\r\r3", "\r\r4", "\r\r5", "\r\r6"]
  discarded = pages.map(keys => "Ana{keys}{ctrl_n}y")
  refused: List<Text> = ["\r\r", "\rHi\r", f2, "\r{f2}"]
  keys = each(discarded + refused + ["Ana\r\r{all_accepted}s"])
  expect after_typing("{keys}Sukarno").typed_name == "Sukarno"
}

test "correcting a given name leaves the same word essential as a family name" {
  var desk = Desk.new()
  expect desk.press("Mohamed Abdelrahman Mohamed\r\rge{down}m{down}f").contains("M ABDELRAHMAN")
  _ = desk.press("1{ctrl_a}{right.repeat(5)}m\r\r")
  expect desk.app.form.name.full == "Mohammed Abdelrahman Mohamed"
  expect desk.app.form.name.parts[2].is_essential
  expect desk.app.form.version_row(setup().formats[2], setup().tables) is :blocked(_, :too_long(7))
}

// The Parts page

test "parts are labeled, joined and moved by single keys" {
  app = after_typing("Ana de la Cruz\r\rge{down}jjf<")
  expect app.form.name.details().parts == [
    PartDetails { text: "de la Cruz", role: :family },
    PartDetails { text: "Ana", role: :given, is_essential: false },
  ]
  expect app.form.name.full == "Ana de la Cruz" and app.row == 0
}

test "a part is split, and given the customer's own spelling" {
  expect after_typing("欧阳修\r\rx{right}{right}\roOuyang\r").form.name.details().parts == [
    PartDetails { text: "欧阳", own_spelling: "Ouyang", seams: [SavedSeam { number: 6, at: 6 }] },
    PartDetails { text: "修", seams: [SavedSeam { number: 6, at: 0 }] },
  ]
}

test "a double name is split at its hyphen, and the screen shows its versions" {
  var desk = Desk.new()
  split = "x{right.repeat(each(4, 5))}\r"
  screen = desk.press("Elizabeth Smith-Robertson\r\rg{down}f{split}{down}e")
  expect screen.contains("ELIZABETH SMITH-R ") and screen.contains("SMITH R ELIZABETH")
  expect desk.press("4aaac{down}{down}l\r").contains("The hyphen after “Smith” is left out.")
}

test "the parts page shows the versions, with the table that's chosen" {
  expect screen_after("Müller\r\r").contains("MULLER")
  expect screen_after("Müller\r\rl").contains("MUELLER")
  expect screen_after("Müller\r\rllllll").contains("with the General spelling table")
}

// The Documents page

test "a document is added, explained, corrected and removed" {
  var desk = Desk.new()
  expect desk.press("Ana Ruiz\r\r3aPassport\rAna Rui\r").contains("“Ruiz” is shortened to “Rui”.")
  expect desk.press("\r\rz\r").contains("It's the same as the full name.")
  expect desk.press("aLicence\rA Ruiz\r").contains("“Ana” is only the initial “A”.")
  expect desk.press(delete).contains("It's the same as the full name.")
  expect desk.app.form.documents == [Document { title: "Passport", shown: "Ana Ruiz" }]
  expect desk.press(delete).contains("There are none yet")
}

test "a document needs a title and a name" {
  var desk = Desk.new()
  expect desk.press("Ana\r\r3aPassport\r\r").contains("Say which document it is")
  expect desk.app.form.documents.is_empty()
}

// The Spelling tables page

test "an edit to a table is saved, and the versions that it changes are reviewed again" {
  Fs.files["data/spelling.json"] = copy setup().tables.encode().bytes
  var desk = Desk.new()
  _ = desk.press("Peña\r\r4aaaaa5añ\rny\r")
  expect Fs.files["data/spelling.json"].contains(`"ñ": "ny"`)
  expect desk.press("4").contains("2 of 5 accepted") and desk.press("").contains("PENYA")
  expect desk.press("5{end}\r{backspace}h\r4").contains("PENHA")
  expect desk.press("5{end}{delete}y4").contains("5 of 5 accepted")
}

test "an entry needs letters" {
  _ = storage.open("data")
  before = copy Fs.files
  screen = screen_after("{f5}a \rx\r")
  expect screen.contains("An entry in the General table")
  expect screen.contains("Say which letters the entry is for.")
  expect Fs.files == before
}

test "a table is made and removed, and a customer who had it gets the general one" {
  Fs.files["data/spelling.json"] = copy `{}`.bytes
  var desk = Desk.new()
  expect desk.press("Ana\r\r5n \r").contains("A table needs a title.")
  expect desk.press("Tamil\r2l").contains("with the Tamil spelling table")
  expect desk.press("5{delete}2").contains("with the General spelling table")
  expect desk.press("5{delete}").contains("never the general one")
}

test "tables that have been damaged meanwhile aren't overwritten" {
  Fs.files["data/spelling.json"] = copy "oops".bytes
  expect screen_after("Ana\r\r5añ\rny\r").contains("Not changed: spelling.json can't be used")
  expect Fs.files["data/spelling.json"] == "oops"
}

test "whatever is pressed, an entry goes only by y to a question that shows it" (
  choices: List<u8>,
) {
  var desk = Desk.new(), before = storage.open("data").tables
  var screen = desk.press("Ana\r\r5")
  keys: List<Text> = [delete, delete, "y", "y", "n", escape, "\r", down, "l", "a", ctrl_c]
  for choice in choices.first_items(25) {
    key = keys[choice % keys.size]
    asked = replace(edit screen, desk.press(key))
    after = storage.open("data").tables
    for title, entries in before.by_title {
      for letters, written in entries {
        if after.by_title.get(title)?.has(letters) == true { continue }
        expect key == "y" and not asked.contains("Discard it")
        expect asked.contains("“{letters}” from the {title} table?")
        expect asked.contains("Written instead: {spelling_text(written)}")
      }
    }

    if not desk.app.has_unsaved_work() { return }
    before = after
  }
}

// Every page

test "Esc closes a dialog and changes nothing" {
  app = after_typing("王\r\roWang{escape}")
  expect app.form.name.details().parts == [PartDetails { text: "王" }]
    and app.dialog is none
    and app.page is :parts
}

test "invisible marks and spaces are no name, greeting, spelling or form" {
  blank = paste(each("\u{200b}", " \u{200e}\u{feff}\u{a0}\u{ad}"))
  expect screen_after("{blank}\r\r").contains("Enter the customer's name first.")
  expect screen_after("Ana\r{blank}\r4").contains("Greeting: Ana")
  expect screen_after("Ana\r\r3aPassport\r{blank}\r").contains("and the name that it shows")
  for keys in ["o", "4{down}ct{ctrl_u}"] {
    expect after_typing("Ana\r\r{keys}{blank}\r").form.name.details().parts
      == [PartDetails { text: "Ana" }]
  }
}

test "whatever is pressed, the name is as it was typed, on a screen of any size" (
  choices: List<u8>,
  columns: u8,
  rows: u8,
) {
  _ = storage.open("data")
  var desk = Desk.new()
  _ = desk.press("Zoë de la Cruz\r\r3aPassport\rZOE CRUZ\r2")
  desk.session.resize((Int(columns), Int(rows)))
  for choice in choices.first_items(40) {
    events = desk.session.active_events()
    desk.session.send_event(events[choice % events.size])
    _ = desk.press("")
    expect desk.app.page is :full_name or desk.app.form.name.full == desk.app.typed_name
  }
}
