import ./documents { Document }
import ./name { Role, SavedSeam }
import ./samples { card, letter, mainframe, named }

fn document(title: Str, shown: Str) -> Comparison {
  Comparison { document: Document { title, shown }, differences: [] }
}

fn ana() -> Contents {
  Contents {
    name: named("Ana Paz").details(),
    documents: [document("Passport", "Ana Paz"), document("Passport", "Anna Paz")],
    versions: [
      Written { format: letter(), text: "Ana Paz", differences: [] },
      Written { format: card(), text: "ANA PAZ", differences: ["It's written in capitals."] },
    ],
  }
}

fn told(change: fn(edit Contents)) -> List<Text> {
  var after = ana()
  change(edit after)
  between(ana(), after)
}

test "the name's details are told, old beside new" {
  expect told((edit it) => it.name = named("Ana Roy").details()) == [
    "Full name: “Ana Paz” → “Ana Roy”",
    "Part 2 removed: “Paz” (name, essential)",
    "Part 2 added: “Roy” (name, essential)",
  ]
  expect told((edit it) => it.name.greeting = "Señora") == ["Greeting: none → “Señora”"]
  expect told((edit it) => it.name.language = "Greek") == ["Spelling table: “General” → “Greek”"]
}

test "a part's settings, choices and place are told" {
  expect told((edit it) => it.name.parts[0].choices["Card"] = :whole)
    == ["Part 1: “Ana” (name, essential) → “Ana” (name, essential, Card: whole)"]
  expect told((edit it) => it.name.parts.swap(0, 1)) == [
    "Part 1, now in place 2: still “Ana” (name, essential)",
    "Part 2, now in place 1: still “Paz” (name, essential)",
  ]

  part = PartDetails { text: "Paz", role: Role.family, is_essential: false, own_spelling: "Pas" }
  expect told((edit it) => it.name.parts[1] = part) == [
    "Part 2: “Paz” (name, essential) → “Paz” (family name, may be shortened, also spelled “Pas”)",
  ]
}

test "the way that a split is recorded is no change" {
  expect told((edit it) => it.name.parts[0].seams = [SavedSeam { number: 1, at: 0 }]).is_empty()
}

test "a change that can't be seen is pointed out" {
  full = each("Ana Paz ", "Ana\u{a0}Paz", "Ana\u{200e} Paz")
  expect told((edit it) => it.name.full = full) == [
    "Full name: “Ana Paz” → “{full}”, with other spacing, invisible marks or way of storing accents",
  ]
}

test "a document that's removed, added or changed is told with what it shows" {
  expect told((edit it) => { _ = it.documents.remove(0) }) == ["Passport removed: “Ana Paz”"]
  expect told((edit it) => it.documents.push(document("Visa", "A Paz"))) == ["Visa added: “A Paz”"]
  expect told((edit it) => it.documents[1].document.shown = "Ann Paz")
    == ["Passport: “Anna Paz” → “Ann Paz”"]
}

test "a version's text, format and differences are told" {
  expect told((edit it) => it.versions[0].text = none) == ["Letter: “Ana Paz” → needs a choice"]
  expect told((edit it) => it.versions[1].format.max_length = 19) == [
    "Card: still “ANA PAZ”, with the changes below",
    "Card, no longer: The format has room for 21 characters.",
    "Card, now: The format has room for 19 characters.",
  ]
  expect told((edit it) => it.versions[1].differences = []) == [
    "Card: still “ANA PAZ”, with the changes below",
    "Card, no longer: It's written in capitals.",
  ]
}

test "a change to what follows the family name is told, even if the version stays the same" {
  var before = ana(), after = ana()
  before.versions[1].format = mainframe(:comma)
  after.versions[1].format = mainframe(:slash)
  expect between(before, after) == [
    "Mainframe: still “ANA PAZ”, with the changes below",
    "Mainframe, no longer: The format has “,” after the family name.",
    "Mainframe, now: The format has “/” after the family name.",
  ]
}
