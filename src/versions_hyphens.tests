// The versions of a name that has been split at a hyphen.
import unicode
import ./card_model { Joiner, least_card, readings, with_plain_gaps }
import ./drawn_names { DrawnPart, TwoOrMore, move_parts, name_of }
import ./formats { Format, Separator }
import ./name { Name, Role }
import ./samples {
  PartEdit, all_formats, card, double_name, letter, named, older_system, split_after, statement,
  tables, text_for, texts_for,
}
import ./spelling { Tables }
import ./versions { Obstacle, derive }

// The split alone changes nothing

test "a name that's split on either side of its hyphen keeps that hyphen, with no gap" {
  ana = double_name("Ana García-López", each("García-", "García"))
  expect all_formats().map(format => text_for(ana, format))
    == ["Ana García-López", "Ana Garcia-Lopez", "ANA GARCIA-LOPEZ", "GARCIA LOPEZ ANA"]
  expect derive(ana, letter(), tables()).differences.is_empty()
}

test "the hyphen between two halves counts as one character" {
  ana = double_name("Ana García-Villanueva", each("García-", "García"))
  expect text_for(ana, card()) == "ANA GARCIA-VILLANUEVA"
  expect text_for(ana, older_system()) fails Obstacle.too_long(3)
}

test "a split at a hyphen doesn't change how the name is respelled" {
  var branch = tables()
  branch.apply(:set_entry("Russian", "-оглы", " ogly"))
  (first, rest, text) = each(("Ю", "-ЛИ", "IU-LI"), ("Али", "-оглы", "Ali ogly"))
  var customer = named(first + rest)
  customer.language = "Russian"
  expect derive(customer, statement(), branch).text == text
  split_after(edit customer, first)
  expect derive(customer, statement(), branch).text == text
}

test "a split at a hyphen keeps the customer's own spelling of each half" {
  var customer = named("김-민-준")
  customer.set_own_spelling(0, "Kim-Min-jun")
  before = texts_for(customer, tables())
  expect before[2] == "KIM-MIN-JUN"
  for first in each(["김", "민-"], ["김-민", "김-"]) {
    split_after(edit customer, first)
    expect texts_for(customer, tables()) == before
  }

  expect customer.parts.map(part => part.own_spelling) == ["Kim", "Min", "jun"]
}

table Letter | text: Str {
  plain      | "a"
  capital    | "A"
  accented   | "e\u{301}"
  thorn      | "Þ"
  cyrillic   | "ю"
  large      | "Ю"
  han        | "王"
  period     | "."
  comma      | ","
}

table Between | text: Str {
  hyphen      | "-"
  no_break    | "‑"
  doubled     | "--"
  space       | " "
}

type Letters = List<Letter> where it.size <= 3

// A half that's spelled as nothing waits for the customer, so each has a letter.
type Initial = Letter where it is not :period | :comma

data Stretch { first: Initial, rest: Letters, between: Between, is_split_before: Bool }

type Stretches = List<Stretch> where 2 <= it.size <= 4

test "splitting essential parts at their hyphens changes the text of no version" (
  stretches: Stretches,
  role: Role,
  entries: List<(Letter, Bool)>,
  for_hyphen: Joiner,
  has_own_spelling: Bool,
) {
  var branch = tables()
  branch.apply(:set_entry(spelling.general, "-", for_hyphen.text))
  for (letter, is_before) in entries.first_items(2) {
    branch.apply(
      :set_entry("Russian", if is_before { "{letter.text}-" } else { "-{letter.text}" }, "q")
    )
  }

  // An own spelling is used only for a half that can't be written, so then each has such a letter.
  ending = if has_own_spelling { "英" } else { "" }
  words =
    stretches.map(each => each.first.text + each.rest.map(letter => letter.text).join("") + ending)
  var full = "", own = ""
  for index, word in words {
    full.add(word + stretches[index].between.text)
    own.add("Bo{"o".repeat(index)}{stretches[index].between.text}")
  }

  var customer = named("{full}Z{ending}")
  if has_own_spelling {
    for index, word in unicode.words(own + "Z") { customer.set_own_spelling(index, word) }
  }

  customer.language = "Russian"
  customer.set_role(customer.parts.size - 1, role)
  before = texts_for(customer, branch)
  for index, stretch in stretches {
    if stretch.between is :space { continue }
    hyphen = if stretch.is_split_before { "" } else { stretch.between.text }
    customer.split(index, unicode.grapheme_count(words[index] + hyphen))
    expect texts_for(customer, branch) == before
  }

  expect customer.parts.size == stretches.size + 1
}

// What's written for the hyphen

fn elizabeth() -> Name {
  var elizabeth = double_name("Elizabeth Smith-Robertson", each("Smith-", "Smith"))
  elizabeth.set_essential(2, false)
  elizabeth
}

test "a half that's an initial keeps the hyphen" {
  var customer = elizabeth()
  expect text_for(customer, card()) == "ELIZABETH SMITH-R"
  expect text_for(customer, older_system()) == "SMITH R ELIZABETH"
  customer.choose(1, "Card", :initial)
  expect text_for(customer, card()) == "ELIZABETH S-ROBERTSON"
}

test "a half that's left out takes the hyphen with it" {
  var customer = elizabeth()
  customer.choose(2, "Card", :left_out)
  version = derive(customer, card(), tables())
  expect version.text == "ELIZABETH SMITH"
  expect version.differences == [
    "“Robertson” is left out, as the customer chose.",
    "The hyphen after “Smith” is left out.",
    "It's written in capitals.",
  ]
}

test "halves that are reversed have no hyphen" {
  var jean = named("Jean-François Côté")
  split_after(edit jean, each("Jean-", "Jean"))
  jean.swap_with_next(0)
  expect jean.full == "Jean-François Côté"
  for (format, text) in [(letter(), "François Jean Côté"), (card(), "FRANCOIS JEAN COTE")] {
    version = derive(jean, format, tables())
    expect version.text == text
    expect version.differences.has("The parts are in a different order from the full name.")
    expect version.differences.has("The hyphen after “Jean” is left out.")
  }
}

test "a hyphen that's written as something else is a difference" {
  expect derive(elizabeth(), older_system(), tables()).differences
    .has("The hyphen after “Smith” is written as a space.")

  var customer = named("Smith‑Roy")
  split_after(edit customer, "Smith")
  customer.set_essential(1, false)
  expect text_for(customer, letter()) == "Smith‑Roy"
  version = derive(customer, statement(), tables())
  expect version.text == "Smith-Roy"
  expect version.differences == ["The hyphen after “Smith” is written “-”."]
}

test "a hyphen that no table covers waits for the customer" {
  var customer = elizabeth()
  customer.set_own_spelling(1, each("", "Smyth"))
  bare = Tables.decode("\{}")
  expect derive(customer, older_system(), bare) fails Obstacle.no_spelling("Smith-")
  customer.choose(1, "Older system", :written("Smith"))
  version = derive(customer, older_system(), bare)
  expect version.text == "SMITH R ELIZABETH"
  expect version.differences.has("The hyphen after “Smith” is left out.")
}

test "halves with their own spellings have one hyphen, and still do once they're joined" {
  var customer = named("민-준")
  split_after(edit customer, "민")
  customer.set_own_spelling(0, each("Min", "Min-"))
  customer.set_own_spelling(1, each("jun", "-jun"))
  expect text_for(customer, letter()) == "민-준" and text_for(customer, card()) == "MIN-JUN"
  customer.join_with_next(0)
  expect text_for(customer, letter()) == "민-준" and text_for(customer, card()) == "MIN-JUN"
}

test "a half that's joined to some other part leaves no loose hyphen" {
  var customer = named("Jean-Paul Paul")
  split_after(edit customer, "Jean")
  customer.swap_with_next(1)
  customer.join_with_next(0)
  version = derive(customer, letter(), tables())
  expect version.text == "Jean Paul Paul"
  expect version.differences == ["The hyphen after “Jean” is left out."]
}

test "a hyphen with a space beside it is left as it's written" {
  full = each("Smith- Roy", "Smith -Roy", "Smith - Roy")
  expect text_for(named(full), statement()) == full
}

test "a hyphen is between its own halves or else is said to be left out, and takes just its room" (
  drawn: TwoOrMore,
  moves: List<u8>,
  is_family_first: Bool,
  separator: Separator,
  joiner: Joiner,
  room: u8,
) {
  after_family = if is_family_first and each(false, true) { some(separator) } else { none }
  parts = with_plain_gaps(drawn)
  var customer = name_of(parts)
  var split_on_other_side = name_of(parts.map(part => DrawnPart {
    ..part,
    is_split_before_hyphen: not part.is_split_before_hyphen,
  }))

  var order = move_parts(edit customer, moves)
  _ = move_parts(edit split_on_other_side, moves)
  if is_family_first { order.sort_by(index => parts[index].role is not :family) }
  var branch = tables()
  branch.apply(:set_entry(spelling.general, "-", joiner.text))
  allowed = readings(parts, order, joiner, after_family)
  (longest, shortest) = (allowed[0].text, least_card(parts, order, joiner, after_family))

  // The lengths that matter most are those at which something only just fits.
  target = allowed[room % allowed.size].text.size
  for max_length in [60, longest.size, longest.size - 1, target, target - 1] {
    if max_length < 1 { continue }
    characters: Text = "ABCDEFGHIJKLMNOPQRSTUVWXYZ ',/{if joiner is :hyphen { "-" } else { "" }}"
    format = Format { ..card(), characters, max_length, is_family_first, after_family }
    version = derive(customer, format, branch) catch _ {
      expect longest.is_empty() or longest.size > max_length
      expect shortest.is_empty() or shortest.size > max_length
      continue
    }

    if longest.size <= max_length { expect version.text == longest }
    told = version.differences.count(each => each.contains("hyphen") and each.contains("left out"))
    expect allowed.any(each => each.text == version.text and each.lost_hyphens == told)
    expect derive(split_on_other_side, format, branch) == version
  }
}

test "however parts are split, moved and joined, each hyphen joins its halves or is told of" (
  edits: List<PartEdit>,
) {
  var customer = named("Ab-Cd-Ef G-H Ab")
  for change in edits.first_items(30) {
    change.apply(edit customer, 8)
    version = derive(customer, letter(), tables())
    hyphens = version.text.count("-")
    expect ["b-C", "d-E", "G-H"].count(pair => version.text.contains(pair)) == hyphens
    expect version.differences.count(each => each.starts_with("The hyphen")) == 3 - hyphens
    expect version.text.char_list().filter(unicode.is_letter).sorted() == "AACEGHbbdf".char_list()
  }
}
