// What a format writes between the family names and the rest.
import ./drawn_names { Spacing }
import ./formats { Format, Separator }
import ./name { Choice, Name }
import ./samples {
  card, double_name, letter, mainframe, maria, named, older_system, split_after, tables, text_for,
  with_roles,
}
import ./spelling { Tables }
import ./versions { Obstacle, derive }

// A version's text, and whether it has the difference that quotes the format's after_family.
fn separated(customer: Name, format: Format) -> (Text, Bool) {
  version = derive(customer, format, tables())
  told = version.differences.filter(line => line.contains("is followed by"))
  if told.is_empty() { return (version.text, false) }
  separator = format.after_family else panic("it's told of a setting that the format lacks")
  expect told == ["The family name is followed by “{separator.text}”."]
  (version.text, true)
}

// One word, which is split into a family name and a given name.
fn family_then_given(full: Str, family: Str) -> Name {
  var customer = with_roles(full, [:given])
  split_after(edit customer, family)
  customer.set_role(0, :family)
  customer
}

test "after_family comes after the last family name" {
  var customer = maria()
  customer.set_essential(3, true)
  expect separated(customer, mainframe()) == ("GARCIA LOPEZ, MARIA FERNANDA", true)
  expect separated(customer, mainframe(:slash)) == ("GARCIA LOPEZ/MARIA FERNANDA", true)
  expect separated(customer, mainframe(:comma)) == ("GARCIA LOPEZ,MARIA FERNANDA", true)
  expect separated(customer, older_system()) == ("GARCIA LOPEZ MARIA", false)
}

test "after_family needs a family name, and something after it" {
  expect separated(with_roles("Sukarno", [:family]), mainframe()) == ("SUKARNO", false)
  expect separated(named("Ana Roy"), mainframe()) == ("ANA ROY", false)
}

test "after_family goes by the parts that the customer chooses to have" {
  cases: List<(Size, Choice?, Text, Bool)> = [
    (0, none, "ROY, ANA", true),
    (0, some(:initial), "ROY, A", true),
    (0, some(:left_out), "ROY", false),
    (1, some(:left_out), "ANA", false),
    (1, some(:initial), "R, ANA", true),
    (1, some(:written("Le Roy")), "LE ROY, ANA", true),
    (1, some(:written("Roy,")), "ROY, ANA", false),
  ]
  (index, choice, text, is_told) = each(cases)
  var ana = with_roles("Ana Roy", [:given, :family])
  ana.choose(index, "Mainframe", choice)
  expect separated(ana, mainframe()) == (text, is_told)
}

test "after_family leaves a hyphen between two family names alone" {
  customer = double_name("Elizabeth Smith-Robertson", each("Smith-", "Smith"))
  expect separated(customer, mainframe()) == ("SMITH-ROBERTSON, ELIZABETH", true)
}

test "after_family takes the place of a joining hyphen, which then needs no spelling" {
  kim = family_then_given("Kim-Minsu", each("Kim-", "Kim"))
  format = each(mainframe(), Format { ..mainframe(), characters: "IKMNSU ," })
  version = derive(kim, format, each(tables(), Tables.decode("\{}")))
  expect version.text == "KIM, MINSU"
  expect version.differences == [
    "The hyphen after “Kim” is left out.",
    "The family name is followed by “, ”.",
    "It's written in capitals.",
  ]
  expect text_for(kim, card()) == "KIM-MINSU"
}

test "after_family comes between two pieces of a word, and a space is told only if there is one" {
  var wang = family_then_given("王秀英", "王")
  wang.set_own_spelling(0, "Wang")
  wang.set_own_spelling(1, "Xiuying")
  expect separated(wang, mainframe()) == ("WANG, XIUYING", true)
  expect text_for(wang, letter()) == "王秀英"

  spaced = derive(wang, Format { ..mainframe(), characters: none }, tables())
  expect spaced.text == "王, 秀英"
  expect spaced.differences
    == ["A space is put between “王” and “秀英”.", "The family name is followed by “, ”."]
  slashed = derive(wang, Format { ..mainframe(:slash), characters: none }, tables())
  expect slashed.text == "王/秀英"
    and slashed.differences == ["The family name is followed by “/”."]
}

test "a family name that ends with the mark doesn't get it twice" {
  king = with_roles("Martin King, Jr.", [:given, :family, :other])
  expect separated(king, mainframe()) == ("KING, MARTIN JR.", false)
  expect separated(king, mainframe(:comma)) == ("KING,MARTIN JR.", true)
  expect separated(king, mainframe(:slash)) == ("KING,/MARTIN JR.", true)

  unspaced = family_then_given("King,Martin", "King,")
  expect separated(unspaced, mainframe(:comma)) == ("KING,MARTIN", false)
  expect derive(unspaced, mainframe(), tables()).differences
    == ["A space is put between “King,” and “Martin”.", "It's written in capitals."]

  pasted = with_roles("Martin King,\u{200d}", [:given, :family])
  expect separated(pasted, Format { ..mainframe(), characters: none })
    == ("KING,\u{200d} MARTIN", false)
}

test "after_family takes its own room, and never an essential part's" {
  var ana = with_roles("Ana Roy", [:given, :family])
  expect text_for(ana, Format { ..mainframe(:slash), max_length: 7 }) == "ROY/ANA"
  expect text_for(ana, Format { ..mainframe(), max_length: 7 }) fails Obstacle.too_long(1)
  ana.set_essential(0, false)
  for (max_length, text) in [
    (8, "ROY, ANA"),
    (7, "ROY, A"),
    (6, "ROY, A"),
    (5, "ROY"),
    (3, "ROY"),
  ] {
    expect separated(ana, Format { ..mainframe(), max_length }) == (text, text != "ROY")
  }
}

table Punctuated | text: Str {
  plain          | "Roy"
  comma          | "King,"
  respelled      | "Peña,"
  slash          | "Li/"
  inside         | "A/L"
  leading        | ",Jr."
  only_comma     | ","
}

test "after_family changes one gap, and is told just if that gains a mark or loses a space" {
  (first, second) = (each(Punctuated.all).text, each(Punctuated.all).text)
  var customer = named(first + each(Spacing.all).text + second)
  split_after(edit customer, first)
  customer.set_role(0, :family)
  separator = each(Separator.all)
  characters: Text = "ABCDEFGHIJKLMNOPQRSTUVWXYZ ,/.{each("", "-")}"
  plain = text_for(customer, Format { ..mainframe(none), characters })
  (text, is_told) = separated(customer, Format { ..mainframe(separator), characters })

  mark = separator.text.trim()
  (family, rest) = (text_for(named(first), mainframe()), text_for(named(second), mainframe()))
  expect text == "{family.trim_suffix(mark)}{separator.text}{rest}"
  expect is_told == (text.count(mark) > plain.count(mark) or text.count(" ") < plain.count(" "))
}
