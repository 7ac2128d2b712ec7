import system { FakeDisk }
import ./branch { save_history }
import ./desk { Desk, all_accepted, correct_first, printed, saved_records, screen_after }
import ./form { Record }
import ./keyboard { ctrl_u, delete, down, f1, up }
import ./samples { setup }

with Fs, Disk, FileInfo, FileControl = FakeDisk.new()

// Accepting

test "the customer sees each row's differences, and accepts it with one key" {
  var desk = Desk.new()
  expect desk.press("Zoë Núñez\rZo\r4").contains("Greeting: Zo")
  expect desk.press("aa").contains("“Núñez” is spelled “Nunez”.")
  expect desk.press("aaa").contains("5 of 5 accepted")
  expect desk.press("{up}u").contains("4 of 5 accepted")
}

test "a version that's too long can't be accepted until the customer has chosen" {
  var desk = Desk.new()
  screen = desk.press("Venkatanarasimha Subramaniam\r\r4aaaaaa")
  expect screen.contains("3 of 5 accepted") and screen.contains("Too long by 7 characters")
  expect desk.press("ci").contains("V SUBRAMANIAM  (13 of 21 characters)")
  expect desk.press("t{ctrl_u}Venkat\r").contains("VENKAT SUBRAMANIAM  (18 of 21 characters)")
  expect desk.press("\r").contains("is written “VENKAT”, as the customer chose")
  expect desk.press("ac{down}l\ra").contains("5 of 5 accepted")
  expect desk.app.form.finish(setup()).versions[3].text == "VENKATANARASIMHA"
}

test "going back to correct the name takes back what was accepted" {
  expect screen_after("Ana\r\r4aaaaa1").contains("Preferred greeting")
  expect screen_after("Ana\r\r4aaaaa1\r\r4").contains("5 of 5 accepted")
  expect screen_after("Ana\r\r4aaaaa1s\r\r4").contains("0 of 5 accepted")
}

test "whatever is pressed, all that's saved was on the screen when it was accepted" (
  choices: List<u8>,
) {
  _ = storage.open("data")
  var desk = Desk.new(), seen = List<Text>()
  desk.session.resize((120, 60))
  var screen = desk.press("Zoë Paz-Roy\rZo\r3aPassport\rZOE ROY\r4")
  changes: List<Text> = [
    "a",
    "u",
    up,
    down,
    "ci\r",
    "cn\r",
    "2e4",
    "2l4",
    "2>4",
    "1\rx\r4",
    "3\r\rs\r4",
  ]
  var presses = choices.first_items(12).map(choice => changes[choice % changes.size])
  for row in 0..6 { presses.append(["4{down.repeat(row)}", "a"]) }
  for keys in presses {
    (before, accepted) = (screen, desk.app.form.accepted.size)
    screen = desk.press(keys)
    if desk.app.form.accepted.size > accepted { seen.push(printed(before)) }
  }

  expect desk.press("s").contains("Saved as")
  record = storage.read_record("data", storage.record_ids("data")[0]).record
  var rows: List<List<Text>> = [[record.name.full, "Greeting: {record.name.greeting}"]]
  for each in record.documents { rows.push([each.document.shown] + each.differences) }
  for version in record.versions { rows.push([version.text] + version.differences) }
  for lines in rows {
    expect seen.any(shown => lines.all(line => shown.contains(printed(line))))
  }
}

// The size of the screen

const too_small = "screen is too small"
const with_passport = "Ana Roy\r\r3aPassport\rAnna Roy\r4"

// A correction of the record "first", which has the most rows to show.
fn long_review() -> Text {
  "{correct_first}{ctrl_u}Zoë Paz-Roy\rZo\r3aPassport\r王秀英 ZOE ROY\raVisa\rVenkatanarasimharaju\r4"
}

test "Space scrolls a long list of differences" {
  var desk = Desk.new()
  full = List.filled_by(12, index => "Zoë{index}").join(" ")
  expect not desk.press("{full}\r\r4").contains("Spelling table: General")
  expect desk.press("  ").contains("Spelling table: General")
}

test "a screen that's too small accepts nothing and says so, until it's enlarged" {
  _ = storage.open("data")
  var desk = Desk.new()
  _ = desk.press(with_passport)
  before = copy desk.app.form
  desk.session.resize((40, 6))
  for _ in 0..6 { expect desk.press("a").contains(too_small) }
  _ = desk.press("s")
  expect desk.app.form == before and saved_records().is_empty()

  desk.session.resize((80, 24))
  expect desk.press("").contains("0 of 6 accepted")
  expect desk.press("aaaaaas").contains("Saved as")
}

test "rows that were accepted can be saved after the screen has shrunk" {
  _ = storage.open("data")
  var desk = Desk.new()
  _ = desk.press("Ana Roy\r\r{all_accepted}")
  desk.session.resize((40, 6))
  _ = desk.press("s")
  expect saved_records().map(record => record.name.full) == ["Ana Roy"]
}

test "a document isn't accepted on 12 rows, which have no room for its differences" {
  var desk = Desk.new()
  desk.session.resize((each(80, 40), 12))
  expect not desk.press("{with_passport}{down}").contains("seems to be spelled")
  expect desk.press("a").contains(too_small) and desk.app.form.accepted.is_empty()
}

test "the sizes in README.md are the smallest at which every review can be accepted" {
  save_history("first", ["Eva"])
  (width, height, is_enough) = each(
    (80, 24, true),
    (80, 17, true),
    (80, 16, false),
    (40, 18, true),
    (40, 17, false),
    (20, 20, true),
    (20, 19, false),
    (19, 60, false),
  )
  var desk = Desk.new()
  desk.session.resize((width, height))
  _ = desk.press("{long_review()}aaaaaaaas")
  expect (saved_records().size == 2) == is_enough
}

test "at 80 by 24, a notice leaves the room to accept a row" {
  save_history("first", ["Eva"])
  expect screen_after("{long_review()}{"sa".repeat(8)}").contains("8 of 8 accepted")
}

// The rows inside the review's second panel, which is about the selected row.
fn detail_rows(screen: Str) -> List<Text> {
  panel = screen.split_text("╭").get(2) else return []
  panel.lines().filter(line => line.starts_with("│")).map(line => printed(line.replace("┃", "")))
}

fn to_be_read(item: Item) -> List<Text> {
  match item {
    :details(details) => [details.full, details.greeting, details.language]
    :document(comparison) => [comparison.document.shown] + comparison.differences
    :version(version) => [version.text] + version.differences
    :changes(lines) => lines
  }
}

test "on a screen of any size, a row is accepted only if Space shows all of it" (
  columns: u8,
  rows: u8,
  selected: u8,
  is_correction: Bool,
) {
  save_history("first", ["Eva"])
  var desk = Desk.new()
  _ = desk.press(
    "{if is_correction { long_review() } else { with_passport }}{down.repeat(selected % 8)}"
  )
  :ready(item) = desk.app.form.rows(setup())[desk.app.row] else panic("no row waits")

  // A screen that's as wide but very tall shows what there is to read.
  (width, height) = (80 - columns % 80, 24 - rows % 24)
  desk.session.resize((width, 900))
  all = detail_rows(desk.press("")).filter(row => not row.is_empty())
  desk.session.resize((width, height))
  var seen = List<Text>(), screen = desk.press("")
  for _ in 0..=all.size {
    seen.append(detail_rows(screen))
    if all.all(row => seen.has(row)) { break }
    screen = desk.press(" ")
  }

  screen = desk.press("a")
  if desk.app.form.accepted.has(item) {
    expect to_be_read(item).all(line => all.join("").contains(printed(line)))
    expect all.all(row => seen.has(row))
  } else if width >= 40 or (width >= 10 and height >= 5) {
    expect printed(screen).contains(printed(too_small))
  }
}

// Saves that fail

test "a record that reached the disk isn't replaced by the next customer's" {
  _ = storage.open("data")
  var desk = Desk.new()
  _ = desk.press("Ana\r\r{all_accepted}")

  // The file is synced and named, and then its folder can't be synced.
  Fs.syncs_before_failure = 1
  expect desk.press("s").contains("Saving failed")
  Fs.syncs_before_failure = none
  expect desk.press("6").contains("Ana")
  expect desk.press("{f1}{ctrl_u}Sukarno\r\r{all_accepted}s").contains("Saved as")
  expect saved_records().map(record => record.name.full).sorted() == ["Ana", "Sukarno"]
}

table Retouch | keys: Str {
  nothing     | ""
  ana         | "1{ctrl_u}Ana\r\r"
  sukarno     | "1{ctrl_u}Sukarno\r\r"
  greeting    | "1\rx\r"
  document    | "3aPassport\rA\r"
  no_document | "3{delete}"
}

// A save takes two syncs. If just the second fails, the record is on the disk all the same, and
// a retry needs only that one.
data Attempt { before: Retouch, good_syncs: Int where 0 <= it <= 2 }

test "whichever saves fail, a record on the disk never changes, and a retry adds no copy" (
  attempts: List<Attempt>,
) {
  _ = storage.open("data")
  var desk = Desk.new(), seen = Map<Text, Record>(), is_on_disk = false

  // The records of this form that reached the disk, though their saves were said to fail.
  var unconfirmed = List<Record>()
  for attempt in attempts.first_items(5) {
    if desk.app.typed_name.is_empty() { _ = desk.press("Ana\r\r") }
    _ = desk.press("{attempt.before.keys}4")
    for row in 0..desk.app.form.rows(setup()).size { _ = desk.press("4{down.repeat(row)}a") }
    record_now = desk.app.form.finish(setup())
    syncs = if unconfirmed.has(record_now) { 1 } else { 2 }
    Fs.syncs_before_failure = attempt.good_syncs
    is_saved = desk.press("s").contains("Saved as")
    expect is_saved == (attempt.good_syncs >= syncs)

    ids = storage.record_ids("data")
    if is_on_disk and attempt.before is :nothing { expect ids.size == seen.size }
    for id, record in seen { expect storage.read_record("data", id).record == record }
    for id in ids { seen[id] = storage.read_record("data", id).record }
    is_on_disk = attempt.good_syncs == syncs - 1
    if is_on_disk { unconfirmed.push(record_now) }
    if is_saved { unconfirmed.clear() }
  }
}
