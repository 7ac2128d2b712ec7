// How a version differs from the full name, and what it says of that.
import ./drawn_names {
  DrawnPart, DrawnParts, Pick, Sample, Spacing, choice_for, move_parts, name_of,
  with_distinct_words,
}
import ./name { Choice }
import ./samples {
  Mark, PartEdit, all_formats, card, described, formats_of_each_kind, letter, named, older_system,
  split_after, tables, text_for, with_marks, with_roles, without_positions,
}

// Order

const reordered = "The parts are in a different order from the full name."
const put_first = "The family name is put first."

// A version's text, and what its differences say of its order.
fn order_told(customer: Name, format: Format) -> (Text, List<Text>) {
  version = derive(customer, format, tables())
  (version.text, version.differences.filter(line => line == reordered or line == put_first))
}

test "a move is told even where the family name is put first too" {
  var customer = named("Ana Eva Roy")
  customer.set_role(2, :family)
  customer.swap_with_next(0)
  version = derive(customer, older_system(), tables())
  expect version.text == "ROY EVA ANA"
  expect version.differences == [
    "The parts are in a different order from the full name.",
    "The family name is put first.",
    "It's written in capitals.",
  ]
}

test "a family name that has no room isn't said to be put first" {
  customer =
    described("Maria Alexandrina Rajagopalan", [(:given, true), (:middle, true), (:family, false)])
  version = derive(customer, older_system(), tables())
  expect version.text == "MARIA ALEXANDRINA"
  expect version.differences == ["“Rajagopalan” is left out, to fit.", "It's written in capitals."]
}

test "a part that's left out has no place in the order, but an initial or a typed form has" {
  cases: List<(Size, Choice, Text, List<Text>)> = [
    (1, :left_out, "ANA", []),
    (0, :left_out, "ROY", []),
    (1, :initial, "R ANA", [put_first]),
    (1, :written("King"), "KING ANA", [put_first]),
  ]
  (index, choice, text, lines) = each(cases)
  var ana = with_roles("Ana Roy", [:given, :family])
  ana.choose(index, "Older system", choice)
  expect order_told(ana, older_system()) == (text, lines)
}

test "a part that's moved and left out makes no other order" {
  (format, text) = each((older_system(), "ANA"), (letter(), "Ana"))
  var ana = named("Ana Roy")
  ana.swap_with_next(0)
  ana.choose(0, format.title, :left_out)
  expect order_told(ana, format) == (text, [])
}

test "order goes by which of two like words is written, and by the letters if both are" {
  cases: List<(Size, Text, List<Text>)> = [
    (0, "ALI HASSAN", [put_first]),
    (1, "ALI ALI", []),
    (2, "ALI HASSAN", []),
  ]
  (index, text, lines) = each(cases)
  var ali = with_roles("Ali Hassan Ali", [:given, :middle, :family])
  ali.choose(index, "Older system", :left_out)
  expect order_told(ali, older_system()) == (text, lines)
}

test "each line about order is there just if it's true of the parts that are written" (
  drawn: DrawnParts,
  moves: List<u8>,
  room: u8,
) {
  parts = with_distinct_words(drawn)
  var customer = name_of(parts)
  moved = move_parts(edit customer, moves)
  for standard in formats_of_each_kind() {
    format = Format { ..standard, max_length: 60 - room % 50 }
    lines = derive(customer, format, tables()).differences catch e {
      expect e is :too_long(_) | :nothing_left
      continue
    }

    as_moved = moved.filter(
      at => not lines.any(line => line.starts_with("“{Sample.all[at].text}” is left out"))
    )
    written = as_moved.sorted_by(at => format.is_family_first and parts[at].role is not :family)
    expect lines.has(reordered) == (not written.is_sorted() and not as_moved.is_sorted())
    expect lines.has(put_first) == (not written.is_sorted() and written != as_moved)
  }
}

// Spacing

test "moved parts and lost spaces are differences too" {
  var moved = named("Nagy  Anna")
  expect derive(moved, letter(), tables()).differences
    == ["Only the spacing, or the way that accents are stored, is different."]
  moved.swap_with_next(0)
  expect derive(moved, letter(), tables()).differences == [
    "The parts are in a different order from the full name.",
    "The spacing, or the way that accents are stored, is different too.",
  ]
}

test "other spacing is told beside other differences" {
  var swapped = named("Jo JoJo")
  swapped.swap_with_next(0)
  for customer in [named("Nagy  Anna"), named("Nagy\u{a0}Anna"), swapped] {
    expect derive(customer, card(), tables()).differences == [
      "It's written in capitals.",
      "The spacing, or the way that accents are stored, is different too.",
    ]
  }
}

test "a move that leaves the written letters in order is told as other spacing" {
  var jo = with_roles("Jo Ann JoJo", [:given, :middle, :family])
  jo.choose(1, "Older system", :left_out)
  expect order_told(jo, older_system()) == ("JOJO JO", [])
  expect derive(jo, older_system(), tables()).differences.has(spacing_too)
}

test "a name that's written without spaces gets none, until it's respelled" {
  var wang = named("王秀英")
  wang.split(0, 1)
  wang.set_own_spelling(0, "Wang")
  wang.set_own_spelling(1, "Xiuying")
  expect text_for(wang, letter()) == "王秀英" and text_for(wang, card()) == "WANG XIUYING"
  expect derive(wang, letter(), tables()).differences.is_empty()
}

test "a space that the full name doesn't have is told" {
  var customer = named("Marieève")
  split_after(edit customer, "Marie")
  version = derive(customer, card(), tables())
  expect version.text == "MARIE EVE"
  expect version.differences == [
    "“ève” is spelled “EVE”.",
    "A space is put between “Marie” and “ève”.",
    "It's written in capitals.",
  ]
}

test "a new space is told even if a part that's left out was put between the two" {
  var customer = named("LiWeiRoy")
  for first in ["Li", "Wei"] { split_after(edit customer, first) }
  customer.swap_with_next(1)
  customer.choose(1, "Letter", :left_out)
  version = derive(customer, letter(), tables())
  expect version.text == "Li Wei"
  expect version.differences.has("A space is put between “Li” and “Wei”.")
}

test "two words stay apart, even if they run together elsewhere in the name" {
  var customer = named("Ann Jo JoAnn")
  customer.set_role(1, :family)
  version = derive(customer, older_system(), tables())
  expect version.text == "JO ANN JOANN"
  expect version.differences == ["The family name is put first.", "It's written in capitals."]
  expect text_for(named("Jo\u{a0}Ann JoAnn"), letter()) == "Jo Ann JoAnn"

  customer.swap_with_next(0)
  customer.join_with_next(0)
  expect customer.parts[0].text == "Jo Ann"
}

test "pieces that read like two other words still run together" {
  var customer = named("Ann Jo JoAnn")
  customer.split(2, 2)
  for format in all_formats() {
    version = derive(customer, format, tables())
    if format.is_in_capitals {
      expect version.text == "ANN JO JOANN" and version.differences == ["It's written in capitals."]
    } else {
      expect version.text == "Ann Jo JoAnn" and version.differences.is_empty()
    }
  }

  customer.set_role(1, :family)
  version = derive(customer, older_system(), tables())
  expect version.text == "JO ANN JOANN"
  expect version.differences == ["The family name is put first.", "It's written in capitals."]
}

// No message has any of these, so each stands for one place in a name.
const places = "αβγδεζηθ"

// A letter is x or y, so that a name has the same ones in many places.
data Place { is_x: Bool, before: Spacing where it is not :hyphen, is_split: Bool }

type Places = List<Place> where 2 <= it.size <= 8

fn with_repeats(text: Str, drawn: [Place]) -> Text {
  Text.from_chars(text.char_list().map(char => {
    at = places.char_list().find(char) else return char
    if drawn[at].is_x { 'x' } else { 'y' }
  }))
}

test "a word's pieces are spaced and told of by their places, whatever their letters" (
  drawn: Places,
  edits: List<PartEdit>,
  picks: List<Pick>,
) {
  var full = ""
  for at, place in drawn {
    full.add("{if at > 0 { place.before.text } else { "" }}{places.char_list()[at]}")
  }

  var distinct = named(full), repeated = named(with_repeats(full, drawn))
  for at, place in drawn {
    if not place.is_split { continue }
    char = places.char_list()[at]
    index = distinct.parts.find_where(part => part.text.contains("{char}")) else panic("it's lost")
    after = distinct.parts[index].text.cut_text("{char}").0.char_count()
    distinct.split(index, after)
    repeated.split(index, after)
  }

  for change in edits.first_items(6) {
    change.apply(edit distinct, 4)
    change.apply(edit repeated, 4)
  }

  // Two letters in a row have no space between them just if they have none in the full name.
  text = text_for(distinct, letter())
  written = text.char_list().filter(char => char != ' ')
  for at in 1..written.size {
    pair = Text.from_chars(written[at - 1..at + 1])
    expect text.contains(pair) == full.contains(pair)
  }

  for index, pick in picks.first_items(distinct.parts.size - 1) {
    distinct.choose(index, "Letter", choice_for(pick))
    repeated.choose(index, "Letter", choice_for(pick))
  }

  (model, version) = (derive(distinct, letter(), tables()), derive(repeated, letter(), tables()))
  expect version.text == with_repeats(model.text, drawn)

  // A move that leaves the written letters in their order can be seen only in the spacing.
  is_in_order = [distinct, repeated].map(
    customer => reading.is_written_order(
      customer,
      customer.parts.filter(part => part.choices.get("Letter") is not some(:left_out)),
    )
  )
  if is_in_order[0] == is_in_order[1] {
    expect version.differences == model.differences.map(line => with_repeats(line, drawn))
  }
}

// Capitals and invisible marks

test "capitals are told just if they change a letter" {
  capitals = Format { ..letter(), is_in_capitals: true }
  expect derive(named("ǅ"), capitals, tables()).differences == ["It's written in capitals."]
  expect derive(named("WEIß"), capitals, tables()).differences.is_empty()
}

test "a version is what it would be without the words that can't be seen, and says so" (
  marks: List<(u8, Mark)>,
  edits: List<PartEdit>,
  spacing: Spacing,
  family: u8,
) {
  full = "Zoë{spacing.text}Jo Li-Na Roy\u{200e}"
  var plain = named(full), marked = named(with_marks(full, marks))
  for change in edits.first_items(6) {
    change.apply(edit plain, 6)
    change.apply(edit marked, 6)
  }

  expect without_positions(marked) == without_positions(plain)
  plain.set_role(family % plain.parts.size, :family)
  marked.set_role(family % plain.parts.size, :family)
  told = "An invisible mark that stands by itself is left out."
  for standard in all_formats() {
    format = Format { ..standard, max_length: 60 }
    (model, version) = (derive(plain, format, tables()), derive(marked, format, tables()))
    expect version.text == model.text
    expect version.differences.has(told) == not marks.is_empty()
    expect version.differences.filter(line => line != told) == model.differences
  }
}

// All of the differences together

// The last of what a line quotes, or nothing if it says that something is left out.
fn last_quoted(line: Str) -> Str {
  if line.contains("left out") { return "" }
  line.split_text("“").last()?.cut_text("”").0 else panic("it quotes nothing")
}

// How the parts from `first` on are said to be written, and how many of them that covers, since
// hyphenated halves may be told of as one word.
fn word_as_told(first: Size, lines: [Text]) -> (Str, Size) {
  for count in 1..=Sample.all.size - first {
    ours = Sample.all[first..first + count].map(sample => sample.text).join("-")
    line = lines.first_where(each => each.starts_with("“{ours}” ")) else continue
    return (last_quoted(line), count)
  }

  (Sample.all[first].text, 1)
}

fn gap_as_told(entered: Spacing, after: Size, lines: [Text]) -> Str {
  first = Sample.all[after].text
  is_told = match entered {
    :space => false
    :two_spaces => lines.any(line => line.contains("he spacing"))
    :hyphen => lines.any(line => line.ends_with("{first}” is written as a space."))
    :nothing => lines.any(line => line.starts_with("A space") and line.contains("{first}” and"))
  }

  if is_told { " " } else { entered.text }
}

// What a customer would expect a version to be, from their full name and what they're told alone.
fn as_told(parts: [DrawnPart], order: [Size], lines: [Text]) -> Text {
  var text = "", last: Size? = none, at = 0
  while at < order.size {
    index = order[at]
    (word, count) = word_as_told(index, lines)
    at += count
    if word.is_empty() { continue }
    if last is some(previous) {
      follows = previous + 1 == index
      ends_family = parts[previous].role is :family and parts[index].role is not :family
      if ends_family and lines.first_where(each => each.contains("is followed by")) is some(line) {
        text.add(last_quoted(line))
      } else {
        text.add(if follows { gap_as_told(parts[previous].after, previous, lines) } else { " " })
      }
    }

    text.add(word)
    last = index + count - 1
  }

  if lines.has("It's written in capitals.") { unicode.upper(text) } else { text }
}

test "a version can be worked out from the full name and the differences alone" (
  drawn: DrawnParts,
  moves: List<u8>,
  room: u8,
) {
  parts = with_distinct_words(drawn)
  var customer = name_of(parts)
  moved = move_parts(edit customer, moves)
  for standard in formats_of_each_kind() {
    format = Format { ..standard, max_length: 60 - room % 50 }
    version = derive(customer, format, tables()) catch e {
      expect e is :too_long(_) | :nothing_left
      continue
    }

    lines = version.differences
    var order = moved.sorted()
    if lines.has(reordered) { order = copy moved }
    if lines.has(put_first) { order.sort_by(index => parts[index].role is not :family) }

    expect as_told(parts, order, lines) == version.text
  }
}
