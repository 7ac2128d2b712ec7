import json
import ./name { SavedCut, SavedSeam }
import ./samples { Mark, PartEdit, named, tables, texts_for, with_marks }

// Each part's own spelling is its position.
fn edited(full: Str, edits: [PartEdit]) -> Name {
  var customer = named(full)
  for change in edits.first_items(20) { change.apply(edit customer, 6) }

  for index in 0..customer.parts.size {
    customer.set_own_spelling(index, "{index}")
    customer.set_essential(index, index % 2 == 0)
    customer.choose(index, "Card", :written("{index}"))
  }

  customer
}

test "a name comes back as it was saved, however its parts were made" (
  edits: List<PartEdit>,
  marks: List<(u8, Mark)>,
) {
  customer = edited(with_marks("Jo JoJo Jo-Jo Jo-Jo A\u{200e}b\u{200e}", marks), edits)
  restored = Name.restored(json.decode<Details>(json.encode(customer.details())))
  expect restored.details().without_splits() == customer.details().without_splits()
  expect texts_for(restored, tables()) == texts_for(customer, tables())
}

test "splits that weren't recorded are found again, wherever the pieces were moved" (
  edits: List<PartEdit>,
) {
  customer = edited("Ab-Cde 王秀英 Fg Hijk", edits)
  expect Name.restored(customer.details().without_splits()) == customer
}

fn older(full: Str, texts: [Text]) -> Name {
  parts = List.filled_by(texts.size, at => PartDetails { text: texts[at], own_spelling: "{at}" })
  Name.restored(Details { full, parts })
}

fn spellings_of(customer: Name) -> List<Text> {
  customer.parts.map(part => "{part.text}={part.own_spelling}")
}

test "an older record's pieces go by their order, even if one reads like another word" {
  customer = older("JoAnn Jo", ["Jo", "Ann", "Jo"])
  expect customer.parts[0].runs_into(customer.parts[1])
  expect texts_for(customer, tables())[0] == "JoAnn Jo"
  expect spellings_of(older("Joann Joe", ["Jo", "e", "J", "oann"]))
    == ["Jo=0", "e=1", "J=2", "oann=3"]
}

test "an older record's hyphen goes to the first half" {
  expect spellings_of(older("García-López", ["García", "-López"])) == ["García-=0", "López=1"]
  expect spellings_of(older("García-López", ["García", "-", "López"])) == ["García-=0", "López=2"]
  expect texts_for(older("García-López", ["García", "-López"]), tables())[0] == "García-López"
}

test "an older record's blank part goes, and a mark that was split off goes back to its word" {
  mark = each(Mark.all).text
  expect spellings_of(older("A {mark} B", ["A", mark, "B"])) == ["A=0", "B=2"]
  expect spellings_of(older("A {mark} B", ["B", "{mark} A"])) == ["B=0", "A=1"]
  expect spellings_of(older("{mark}A B{mark}", [mark, "A", "B", mark]))
    == ["{mark}A=1", "B{mark}=2"]
}

test "two words that an older record ran together start again" {
  expect spellings_of(older("Ann Jo JoAnn", ["JoAnn", "JoAnn"])) == ["Ann=", "Jo=", "JoAnn=0"]
}

test "whatever a record says of its parts, they come back with just the full name's letters" (
  drawn: List<(u8, List<SavedCut>, List<SavedSeam>)>,
) {
  texts: List<Text> = ["Jo", "Ann", "JoAnn", "Jo Ann", "-", "Ann-", "", " ", "\u{200e}", "é"]
  parts = drawn.first_items(8).map(((text, cuts, seams)) => PartDetails {
    text: texts[text % texts.size],
    cuts: cuts.map(cut => SavedCut { ..cut, number: cut.number % 2, at: cut.at % 4 }),
    seams: seams.map(seam => SavedSeam { number: seam.number % 2, at: seam.at % 4 }),
  })

  restored = Name.restored(Details { full: "Ann-Jo Jo JoAnn", parts })
  expect restored.parts.flat_map(part => part.text.char_list()).filter(char => char != ' ').sorted()
    == "Ann-JoJoJoAnn".char_list().sorted()
}
