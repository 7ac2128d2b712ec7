import ./samples { named, split_after, tables }

fn explained(full: Str, shown: Str) -> List<Text> { differences(named(full), shown, tables()) }

test "a document that has the full name has no differences" {
  expect explained("Ana  García", "Ana  García").is_empty()
}

test "a licence with one of two family names" {
  expect explained("María Fernanda García López", "GARCIA,MARIA F") == [
    "“María” is “MARIA”, with different accents.",
    "“Fernanda” is only the initial “F”.",
    "“García” is “GARCIA”, with different accents.",
    "“GARCIA” has “,” after it.",
    "“López” doesn't appear.",
    "The parts are in a different order from the full name.",
    "It's written in capitals.",
  ]
}

test "a placeholder that a document gives someone with one name is pointed out" {
  expect explained("Sukarno", "FNU Sukarno") == ["It has “FNU”, which matches no part of the name."]
}

test "a spelling is traced to its table, or to the customer" {
  expect explained("Müller", "Mueller")
    == ["“Müller” is spelled “Mueller”, as in the German table."]
  expect explained("Mohammed", "Muhammad") == ["“Mohammed” seems to be spelled “Muhammad”."]
  expect explained("Christopher", "Chris") == ["“Christopher” is shortened to “Chris”."]
  var wang = named("王")
  wang.set_own_spelling(0, "Wong")
  expect differences(wang, "Wong", tables())
    == ["“王” is spelled “Wong”, which matches the customer's own spelling."]
}

test "small differences are told apart" {
  expect explained("McDonald", "Mcdonald") == ["“McDonald” is “Mcdonald”, with different capitals."]
  expect explained("Jean-Luc", "Jean Luc")
    == ["“Jean-Luc” is “Jean Luc”, with different spacing or punctuation."]
  expect explained("D'Côté", "dCote") == [
    "“D'Côté” is “dCote”, with different accents, and different capitals, and different spacing or punctuation.",
  ]
  expect explained("Roy Jr.", "Roy Jr") == ["“Jr” has no “.” after it."]
  expect explained("Ana Ruiz", "Ana-Ruiz") == ["“Ana” has “-” after it."]
  expect explained("Renée Roy", "Rene\u{301}e  Roy")
    == ["Only the spacing, or the way that accents are stored, is different."]
}

test "order is judged by the full name, even if its parts were moved" {
  var moved = named("Nagy Anna")
  moved.swap_with_next(0)
  expect differences(moved, "Anna Nagy", tables())
    == ["The parts are in a different order from the full name."]
  expect differences(moved, "NAGY ANNA", tables()) == ["It's written in capitals."]
}

test "a split on either side of a hyphen makes up no difference from a document" {
  var customer = named("Ana Paz-Roy")
  split_after(edit customer, each("Paz", "Paz-"))
  expect differences(customer, "ANA PAZ-ROY", tables()) == ["It's written in capitals."]
}

table Piece  | text: Str {
  a          | "a"
  capital    | "A"
  accented   | "á"
  accent     | "\u{301}"
  b          | "b"
  sharp      | "ß"
  soft       | "ь"
  han        | "王"
  space      | " "
  hyphen     | "-"
  apostrophe | "'"
  joiner     | "\u{200c}"
}

fn visible(text: Str) -> List<Char> { unicode.nfd(text).char_list().filter(c => not c.is_space()) }

test "a difference is called mere spacing only if that's all it is" (
  ours: List<Piece>,
  theirs: List<Piece>,
) {
  full = ours.first_items(8).map(piece => piece.text).join("")
  shown = theirs.first_items(8).map(piece => piece.text).join("")
  if explained(full, shown).all(sentence => sentence.starts_with("Only the spacing")) {
    expect visible(full) == visible(shown)
  }
}

test "any text can be compared" (full: Text, shown: Text) { _ = explained(full, shown) }

test "two halves are quoted with no gap at their hyphen" {
  var customer = named("Ana Paz-Roy")
  split_after(edit customer, "Paz")
  expect differences(customer, "Ana PazRoy", tables())
    == ["“Paz-Roy” is “PazRoy”, with different spacing or punctuation."]
}
