import ./samples { card, letter, older_system, statement, tables }

test "letters that a system has are left alone, whatever the table says" {
  expect tables().spell("Müller", "German", statement()) == "Müller"
  expect tables().spell("Ольга", "Russian", letter()) == "Ольга"
  expect tables().spell("علی\u{200c}رضا", general, letter()) == "علی\u{200c}رضا"
}

test "the customer's table comes first, then the general one, and then accents go" {
  expect tables().spell("Müßé", "German", card()) == "MUESSE"
  expect tables().spell("Müßé", general, card()) == "MUSSE"
  expect tables().spell("Søren", "Nordic", statement()) == "Soeren"
  expect tables().spell("Søren", general, statement()) == "Soren"
  expect tables().spell("Nguyễn Đức", general, card()) == "NGUYEN DUC"
  expect tables().spell("İpek Işık", general, statement()) == "Ipek Isik"
  expect tables().spell("Ọ̀ṣun", general, card()) == "OSUN"
}

test "an accent that was typed by itself counts as part of its letter" {
  expect tables().spell("Mu\u{308}ller", "German", card()) == "MUELLER"
  expect tables().spell("Rene\u{301}e", general, statement()) == "Renée"
}

test "punctuation gives way as far as each system needs" {
  expect tables().spell("O’Neil-Roy,", general, statement()) == "O'Neil-Roy,"
  expect tables().spell("O’Neil-Roy,", general, card()) == "O'NEIL-ROY"
  expect tables().spell("O’Neil-Roy,", general, older_system()) == "ONEIL ROY"
  expect tables().spell("\u{200f}Ali\u{ad}reza", general, card()) == "ALIREZA"
}

test "the longest entry wins, and capitals are kept" {
  expect tables().spell("Παπαδόπουλος", "Greek", statement()) == "Papadopoulos"
  expect tables().spell("Щербак", "Ukrainian", statement()) == "Shcherbak"
  expect tables().spell("ЩЕРБАК", "Ukrainian", statement()) == "SHCHERBAK"
}

test "a letter that no table covers is neither dropped nor guessed at" {
  expect tables().spell("Li 王", general, card()) == "LI 王"
  expect tables().spell("Йосип", general, card()) == "Йосип"
  expect tables().spell("सुनील", general, card()) == "सुनील"
}

test "a table that was written by hand may use capitals, but not blanks or repeats" {
  expect Tables.decode(`{"Mine":{"Ñ":"ny"}}`).spell("Peña", "Mine", card()) == "PENYA"
  expect Tables.decode(`{"Mine":{" ":"x"}}`) fails BadEntry { .. }
  expect Tables.decode(`{"Mine":{"Ñ":"ny","ñ":"n"}}`) fails BadEntry { letters: "ñ", .. }
}

test "an entry is added, changed and removed, whatever capitals it's typed in" {
  var changed = tables()
  changed.apply(:set_entry("Spanish", " Ñ ", "NY"))
  expect changed.spell("Peña", "Spanish", statement()) == "Penya"
  changed.apply(:set_entry("Spanish", "n\u{303}", "nh"))
  changed.apply(:add_table("Spanish"))
  expect changed.spell("Peña", "Spanish", statement()) == "Penha"
  expect changed.apply(:remove_empty_table("Spanish")) fails Refusal.table_in_use
  changed.apply(:remove_entry("Spanish", "ñ"))
  changed.apply(:remove_empty_table("Spanish"))
  expect changed == tables()
}

test "tables read back as they were saved, after any changes" (changes: List<Change>) {
  var changed = Tables.decode("\{}")
  for change in changes {
    changed.apply(change) catch _ {}
  }

  expect Tables.decode(changed.encode()) == changed
}

test "a key is its own key, so a saved table always reads back" {
  for letters in ["İ", "İ\u{301}", "J\u{30c}", "Ϊ\u{301}", "ẞ", "W\u{30a}"] {
    expect entry_key(entry_key(letters)) == entry_key(letters)
  }
}

// A card has only the first two, and can drop the accent of just the third.
table Letter | text: Str | capital: Str | on_card: Str {
  plain      | "a"       | "A"          | "A"
  other      | "b"       | "B"          | "B"
  accented   | "é"       | "É"          | "E"
  cyrillic   | "ю"       | "Ю"          | "ю"
  han        | "王"      | "王"         | "王"
}

type Letters = List<Letter> where it.size <= 6
type FewLetters = List<Letter> where it.size <= 2

data Drawn { first: Letter, rest: FewLetters, spelling: FewLetters }

type Model = Map<List<Letter>, List<Letter>>

fn text_of(letters: [Letter]) -> Text { letters.map(letter => letter.text).join("") }

fn by_model(letters: [Letter], model: Model) -> List<Letter> {
  if letters.is_empty() { return [] }
  for size in reverse 1..=letters.size {
    is_needed = letters[..size].any(letter => letter is not :plain | :other)
    if is_needed and model.get(letters[..size]) is some(spelling) {
      return spelling + by_model(letters[size..], model)
    }
  }

  letters[..1] + by_model(letters[1..], model)
}

test "a word is spelled as a plain model of the tables spells it" (
  word: Letters,
  own: List<Drawn>,
  shared: List<Drawn>,
) {
  var branch = Tables.decode("\{}"), models: List<Model> = [Map(), Map()]
  for index, (title, entries) in [("Own", own), (general, shared)] {
    for entry in entries.first_items(6) {
      letters = [entry.first] + entry.rest
      models[index][letters] = entry.spelling
      branch.apply(:set_entry(title, text_of(letters), text_of(entry.spelling)))
    }
  }

  expected = by_model(by_model(by_model(word, models[0]), models[1]), models[1])
  on_card = expected.map(letter => letter.on_card).join("")
  expect branch.spell(text_of(word), "Own", card()) == on_card

  // A letter that stays unspelled may be in either case.
  in_capitals = branch.spell(word.map(letter => letter.capital).join(""), "Own", card())
  expect in_capitals.replace("Ю", "ю") == on_card
}

test "a name in capitals stays in capitals, though ß has none" {
  expect tables().spell("WEIß", general, statement()) == "WEISS"
  expect tables().spell("Weiß", general, statement()) == "Weiss"
}

// The last two have no capital.
table Lacking | text: Str {
  plain       | "a"
  cyrillic    | "ю"
  thorn       | "þ"
  sharp       | "ß"
  hyphen      | "-"
}

test "a word in capitals is spelled as the same word in small letters is, but in capitals" (
  drawn: List<Lacking>,
) {
  var branch = tables()
  branch.apply(:set_entry("Russian", "-ю", " yu"))
  small = "aю" + drawn.first_items(5).map(letter => letter.text).join("")
  capitals = Text.from_chars(small.char_list().map(unicode.upper_char))
  spelled = branch.spell(small, "Russian", statement())
  expect spelled == spelled.lower_ascii()
  expect branch.spell(capitals, "Russian", statement()) == spelled.upper_ascii()
}
