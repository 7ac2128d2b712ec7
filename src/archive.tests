import io
import system { FakeDisk }
import ./branch { corrected, save, save_history }
import ./documents { Document }
import ./form { Form }
import ./samples { accept_all, named, setup }

with Fs, Disk, FileInfo, FileControl = FakeDisk.new()

fn entry_for(customer: Form) -> Entry {
  record = customer.finish(setup())
  summary = Summary { saved_at: Moment.epoch(), full: record.name.full, keys: keys_of(record) }
  Entry { id: "one", summary }
}

test "a name with a dash by itself is found by its full name" {
  var customer = Form { name: named("Ana Paz - Roy") }
  customer.name.choose(2, "Older system", :left_out)
  accept_all(edit customer)
  expect search([entry_for(customer)], "Ana Paz - Roy") == [Found { index: 0 }]
}

table Piece | text: Str {
  letter    | "a"
  accented  | "É"
  accent    | "\u{301}"
  han       | "王"
  space     | " "
  hyphen    | "-"
  ampersand | "&"
  joiner    | "\u{200c}"
}

test "a record is found by any name that it holds, and not if a word is added" (
  pieces: List<Piece>,
) {
  shown = pieces.first_items(8).map(piece => piece.text).join("")
  var customer = Form { name: named("Zoë"), documents: [Document { title: "Passport", shown }] }
  accept_all(edit customer)
  entries = [entry_for(customer)]
  for query in [shown[..], "Zoë", "ZOE"] {
    expect search(entries, query) == [Found { index: 0 }]
    expect search(entries, "{query} Roy").is_empty()
  }
}

fn damage(id: Str) { io.save("data/records/{id}.json", "\{") }

fn listed(query: Str) -> List<Text> {
  entries = load("data")
  search(entries, query).map(found => {
    entry = entries[found.index]
    summary = entry.summary else return "unreadable"
    formerly: Text = if found.formerly is some(full) { ", formerly {full}" } else { "" }
    "{summary.full}{if entry.is_replaced { ", replaced" } else { "" }}{formerly}"
  })
}

test "a current record is found once, through any single record in its history" {
  save_history("ana", ["Ana García", "Ana Paz", "Ana Roy"])
  expect listed(each("", "ana")) == ["Ana Roy"]
  expect listed("garcia") == ["Ana Roy, formerly Ana García"]
  expect listed(each("garcia paz", "garcia roy")).is_empty()
}

test "the former name is the latest that matches, however long the history is" {
  save_history("ana", List.filled_by(11, at => "Ana {"x".repeat(at + 1)}") + ["Eva"])
  expect listed("ana") == ["Eva, formerly Ana {"x".repeat(11)}"]
}

test "the last saved comes first, whatever its id" {
  for (id, full) in [("b", "Bo"), ("c", "Cy"), ("a", "Al")] { save_history(id, [full]) }
  save("key", corrected("b", "Bob"))
  expect listed("") == ["Bob", "Al", "Cy"]
}

test "a replaced record is listed itself if its correction can't be read" {
  save_history("ana", ["Ana García", "Ana Paz", "Ana Roy"])
  damage("ana+1")
  expect listed("") == ["unreadable", "Ana Roy", "Ana García, replaced"]
  expect listed("garcia") == ["unreadable", "Ana Roy, formerly Ana García", "Ana García, replaced"]
}

type Fate = whole | damaged | deleted

test "whatever is damaged, just the last record is current, and each readable one is found" {
  names: List<Text> = ["Al", "Bo", "Cy", "Di"]
  save_history("x", names)
  fates = [each(Fate.all), each(Fate.all), each(Fate.all), each(Fate.whole, Fate.damaged)]
  for corrections, fate in fates {
    id = history.Position { first: "x", corrections }.id()
    if fate is :damaged { damage(id) }
    if fate is :deleted { io.remove("data/records/{id}.json") }
  }

  rows = listed("")
  expect rows.count(row => row == "unreadable") == fates.count(fate => fate is :damaged)
  expect rows.filter(row => names.has(row)) == if fates[3] is :whole { names[3..] } else { [] }
  for at, full in names {
    expect listed(full).any(row => row.contains(full)) == (fates[at] is :whole)
  }
}
