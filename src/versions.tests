import ./card_model { least_card, tiers, with_plain_gaps }
import ./drawn_names {
  DrawnPart, DrawnParts, Pick, Sample, Spacing, TwoOrMore, choice_for, move_parts, name_of, unmoved,
  with_distinct_words,
}
import ./name { Choice }
import ./samples {
  Mark, PartEdit, all_formats, card, described, formats_of_each_kind, letter, maria, named,
  older_system, split_after, statement, tables, text_for, with_marks, with_roles, without_positions,
}

test "a name with two family names, in each format" {
  expect all_formats().map(format => text_for(maria(), format)) == [
    "María Fernanda García López",
    "Maria Fernanda Garcia Lopez",
    "MARIA F GARCIA LOPEZ",
    "GARCIA LOPEZ MARIA",
  ]
  expect derive(maria(), letter(), tables()).differences.is_empty()
  expect derive(maria(), older_system(), tables()).differences == [
    "“García” is spelled “GARCIA”.",
    "“López” is spelled “LOPEZ”.",
    "“María” is spelled “MARIA”.",
    "“Fernanda” is left out, to fit.",
    "The family name is put first.",
    "It's written in capitals.",
  ]
}

test "one name is enough in every format, whatever its role" {
  var one = named("Sukarno")
  one.set_role(0, each(Role.all))
  expect all_formats().map(format => text_for(one, format))
    == ["Sukarno", "Sukarno", "SUKARNO", "SUKARNO"]
}

test "an essential part that doesn't fit waits for a choice, which is for that format alone" {
  var long = named("Venkatanarasimha Subramaniam")
  expect text_for(long, card()) fails Obstacle.too_long(7)
  long.choose(0, "Card", :written("Venkat"))
  version = derive(long, card(), tables())
  expect version.text == "VENKAT SUBRAMANIAM"
  expect version.differences[0] == "“Venkatanarasimha” is written “VENKAT”, as the customer chose."
  expect text_for(long, older_system()) fails Obstacle.too_long(10)
  long.choose(0, "Card", :initial)
  expect text_for(long, card()) == "V SUBRAMANIAM"
  long.choose(0, "Card", none)
  expect text_for(long, card()) fails Obstacle.too_long(7)
}

test "the customer can keep a part whole that would have been shortened" {
  var customer = maria()
  customer.choose(1, "Card", :whole)
  expect text_for(customer, card()) == "FERNANDA GARCIA LOPEZ"
}

test "parts get their room by role, and among equals in their order" {
  (first, second) = (each(Role.all), each(Role.all))
  customer = described("Ana Eva", [(first, false), (second, false)])
  is_second_ahead =
    tiers.first_where(tier => tier.has(first) or tier.has(second))?.has(first) == false
  expected = match (is_second_ahead, first is :other or second is :other) {
    (false, false) => "Ana E"
    (false, true) => "Ana"
    (true, false) => "A Eva"
    (true, true) => "Eva"
  }

  expect text_for(customer, Format { ..letter(), max_length: 5 }) == expected
}

test "the form never reduces a name to initials, or to nothing" {
  var one = named("Venkatanarasimharajuvaripeta")
  one.set_essential(0, false)
  expect text_for(one, card()) fails Obstacle.too_long(7)
  one.choose(0, "Card", :left_out)
  expect text_for(one, card()) fails Obstacle.nothing_left
}

test "length is counted after respelling, and in characters" {
  var german = named("Jürgen Müllerhöfer")
  expect text_for(german, older_system()) == "JURGEN MULLERHOFER"
  german.language = "German"
  expect text_for(german, older_system()) fails Obstacle.too_long(3)
  expect text_for(named("é".repeat(35)), statement()).size == 70
}

test "a part with no spelling waits for the customer's own, even if it isn't essential" {
  var wang = named("王 Grace")
  wang.set_essential(0, false)
  expect text_for(wang, card()) fails Obstacle.no_spelling("王")
  wang.set_own_spelling(0, "Wong")
  expect text_for(wang, card()) == "WONG GRACE" and text_for(wang, letter()) == "王 Grace"
}

test "a name that's written without spaces gets none, until it's respelled" {
  var wang = named("王秀英")
  wang.split(0, 1)
  wang.set_own_spelling(0, "Wang")
  wang.set_own_spelling(1, "Xiuying")
  expect text_for(wang, letter()) == "王秀英" and text_for(wang, card()) == "WANG XIUYING"
  expect derive(wang, letter(), tables()).differences.is_empty()
}

test "a table can't spell a part away" {
  erasing = Tables.decode(`{"General":{"王":""}}`)
  expect derive(named("王 Grace"), card(), erasing) fails Obstacle.no_spelling("王")
  var halves = named("王-Grace")
  split_after(edit halves, "王")
  expect derive(halves, card(), erasing) fails Obstacle.no_spelling("王")
}

test "an initial is a letter, with its marks" {
  var customer = named("'t Ọ̀ṣun")
  for index in 0..2 { customer.choose(index, "Letter", :initial) }
  expect text_for(customer, letter()) == "t Ọ̀"
}

test "moved parts and lost spaces are differences too" {
  var moved = named("Nagy  Anna")
  expect derive(moved, letter(), tables()).differences
    == ["Only the spacing, or the way that accents are stored, is different."]
  moved.swap_with_next(0)
  expect derive(moved, letter(), tables()).differences == [
    "The parts are in a different order from the full name.",
    "The spacing, or the way that accents are stored, is different too.",
  ]
}

test "a card has the customer's parts in order, and nothing else" (
  drawn: List<DrawnPart>,
  room: u8,
) {
  parts = drawn.first_items(6).map(part => DrawnPart { ..part, pick: :no_choice, after: :space })
  customer = name_of(parts)
  format = Format { ..card(), max_length: Int(room) % 40 + 1 }
  text = text_for(customer, format) catch _ {
    least = least_card(parts, unmoved(parts.size), :hyphen)
    expect least.is_empty() or least.size > format.max_length
    return
  }

  expect text.size <= format.max_length
  expect can_be_read(text.split(' ').list(), parts)
}

fn can_be_read(words: [Str], parts: [DrawnPart]) -> Bool {
  part = parts.first() else return words.is_empty()
  whole = part.sample.on_card
  if not part.is_essential and can_be_read(words, parts[1..]) { return true }
  word = words.first() else return false
  (word == whole or (not part.is_essential and part.role is not :other and word == whole[..1]))
    and can_be_read(words[1..], parts[1..])
}

test "a move is told even where the family name is put first too" {
  var customer = named("Ana Eva Roy")
  customer.set_role(2, :family)
  customer.swap_with_next(0)
  version = derive(customer, older_system(), tables())
  expect version.text == "ROY EVA ANA"
  expect version.differences == [
    "The parts are in a different order from the full name.",
    "The family name is put first.",
    "It's written in capitals.",
  ]
}

test "a space that the full name doesn't have is told" {
  var customer = named("Marieève")
  split_after(edit customer, "Marie")
  version = derive(customer, card(), tables())
  expect version.text == "MARIE EVE"
  expect version.differences == [
    "“ève” is spelled “EVE”.",
    "A space is put between “Marie” and “ève”.",
    "It's written in capitals.",
  ]
}

test "a new space is told even if a part that's left out was put between the two" {
  var customer = named("LiWeiRoy")
  for first in ["Li", "Wei"] { split_after(edit customer, first) }
  customer.swap_with_next(1)
  customer.choose(1, "Letter", :left_out)
  version = derive(customer, letter(), tables())
  expect version.text == "Li Wei"
  expect version.differences.has("A space is put between “Li” and “Wei”.")
}

test "other spacing is told beside other differences" {
  var swapped = named("Jo JoJo")
  swapped.swap_with_next(0)
  for customer in [named("Nagy  Anna"), named("Nagy\u{a0}Anna"), swapped] {
    expect derive(customer, card(), tables()).differences == [
      "It's written in capitals.",
      "The spacing, or the way that accents are stored, is different too.",
    ]
  }
}

test "capitals are told just if they change a letter" {
  capitals = Format { ..letter(), is_in_capitals: true }
  expect derive(named("ǅ"), capitals, tables()).differences == ["It's written in capitals."]
  expect derive(named("WEIß"), capitals, tables()).differences.is_empty()
}

// The last of what a line quotes, or nothing if it says that something is left out.
fn last_quoted(line: Str) -> Str {
  if line.contains("left out") { return "" }
  line.split_text("“").last()?.cut_text("”").0 else panic("it quotes nothing")
}

// How the parts from `first` on are said to be written, and how many of them that covers, since
// hyphenated halves may be told of as one word.
fn word_as_told(first: Size, lines: [Text]) -> (Str, Size) {
  for count in 1..=Sample.all.size - first {
    ours = Sample.all[first..first + count].map(sample => sample.text).join("-")
    line = lines.first_where(each => each.starts_with("“{ours}” ")) else continue
    return (last_quoted(line), count)
  }

  (Sample.all[first].text, 1)
}

// What a customer would expect a version to be, from their full name and what they're told alone.
fn as_told(parts: [DrawnPart], order: [Size], lines: [Text]) -> Text {
  var text = "", last: Size? = none, at = 0
  while at < order.size {
    index = order[at]
    (word, count) = word_as_told(index, lines)
    at += count
    if word.is_empty() { continue }
    if last is some(previous) {
      follows = previous + 1 == index
      ends_family = parts[previous].role is :family and parts[index].role is not :family
      if ends_family and lines.first_where(each => each.contains("is followed by")) is some(line) {
        text.add(last_quoted(line))
      } else {
        text.add(if follows { gap_as_told(parts[previous].after, previous, lines) } else { " " })
      }
    }

    text.add(word)
    last = index + count - 1
  }

  if lines.has("It's written in capitals.") { unicode.upper(text) } else { text }
}

fn gap_as_told(entered: Spacing, after: Size, lines: [Text]) -> Str {
  first = Sample.all[after].text
  is_told = match entered {
    :space => false
    :two_spaces => lines.any(line => line.contains("he spacing"))
    :hyphen => lines.any(line => line.ends_with("{first}” is written as a space."))
    :nothing => lines.any(line => line.starts_with("A space") and line.contains("{first}” and"))
  }

  if is_told { " " } else { entered.text }
}

test "a version can be worked out from the full name and the differences alone" (
  drawn: DrawnParts,
  moves: List<u8>,
  room: u8,
) {
  parts = with_distinct_words(drawn)
  var customer = name_of(parts)
  moved = move_parts(edit customer, moves)
  for standard in formats_of_each_kind() {
    format = Format { ..standard, max_length: 60 - room % 50 }
    version = derive(customer, format, tables()) catch e {
      expect e is :too_long(_) | :nothing_left
      continue
    }

    lines = version.differences
    var order = moved.sorted()
    if lines.has("The parts are in a different order from the full name.") { order = copy moved }
    if lines.has("The family name is put first.") {
      order.sort_by(index => parts[index].role is not :family)
    }

    expect as_told(parts, order, lines) == version.text
  }
}

test "two words stay apart, even if they run together elsewhere in the name" {
  var customer = named("Ann Jo JoAnn")
  customer.set_role(1, :family)
  version = derive(customer, older_system(), tables())
  expect version.text == "JO ANN JOANN"
  expect version.differences == ["The family name is put first.", "It's written in capitals."]
  expect text_for(named("Jo\u{a0}Ann JoAnn"), letter()) == "Jo Ann JoAnn"

  customer.swap_with_next(0)
  customer.join_with_next(0)
  expect customer.parts[0].text == "Jo Ann"
}

test "pieces that read like two other words still run together" {
  var customer = named("Ann Jo JoAnn")
  customer.split(2, 2)
  for format in all_formats() {
    version = derive(customer, format, tables())
    if format.is_in_capitals {
      expect version.text == "ANN JO JOANN" and version.differences == ["It's written in capitals."]
    } else {
      expect version.text == "Ann Jo JoAnn" and version.differences.is_empty()
    }
  }

  customer.set_role(1, :family)
  version = derive(customer, older_system(), tables())
  expect version.text == "JO ANN JOANN"
  expect version.differences == ["The family name is put first.", "It's written in capitals."]
}

test "a typed form that can't be spelled is what's said to have no spelling" {
  var customer = named("Ana")
  customer.choose(0, "Card", :written("Ana2"))
  expect text_for(customer, card()) fails Obstacle.no_spelling("Ana2")
}

test "what's said to have no spelling would have none as a name by itself" {
  texts: List<Text> = ["Ana", "Zoë", "王", "Ana2", "'"]
  var customer = named(each(texts))
  customer.set_own_spelling(0, each(texts + [""]))
  choices: List<Choice?> = [none, some(:initial)]
  customer.choose(0, "Older system", each(choices + texts.map(text => some(Choice.written(text)))))
  _ = text_for(customer, older_system()) catch e {
    :no_spelling(blamed) = e else panic("it's short, and isn't left out")
    expect text_for(named(blamed), older_system()) fails Obstacle.no_spelling(_)
    return
  }
}

test "a split word takes room for a space, until it's joined again" {
  var customer = named("Venkatanarasimharajuv")
  split_after(edit customer, "Venkata")
  expect text_for(customer, card()) fails Obstacle.too_long(1)
  customer.join_with_next(0)
  expect text_for(customer, card()) == "VENKATANARASIMHARAJUV"
}

test "a title doesn't push out the only name, unless the customer chooses that" {
  doctor = described("Dr. Venkatanarasimharaju", [(:other, true), (:unstated, false)])
  expect text_for(doctor, card()) fails Obstacle.too_long(3)
  expect text_for(doctor, older_system()) fails Obstacle.too_long(5)

  var untitled = copy doctor, shortened = copy doctor
  untitled.choose(0, "Card", :left_out)
  expect text_for(untitled, card()) == "VENKATANARASIMHARAJU"
  shortened.choose(1, "Card", :initial)
  expect text_for(shortened, card()) == "DR. V"
}

test "beside a title, the name that gets its room first is kept whole" {
  var doctor =
    described("Dr. Priya Venkatanarasimhan", [(:other, true), (:given, false), (:family, false)])
  expect text_for(doctor, card()) == "DR. VENKATANARASIMHAN"
  expect text_for(doctor, older_system()) fails Obstacle.too_long(2)
  doctor.choose(0, "Older system", :left_out)
  expect text_for(doctor, older_system()) == "VENKATANARASIMHAN"
}

test "a card waits just if it has no room for a name beside what's essential or chosen" (
  drawn: TwoOrMore,
  titles: u8,
) {
  // About part of the parts are titles.
  var parts = with_plain_gaps(drawn)
  for index in 0..parts.size {
    if ((titles >> index) & 1) == 1 { parts[index].role = :other }
  }

  customer = name_of(parts)
  least = least_card(parts, unmoved(parts.size), :hyphen).size
  if least > 0 {
    expect text_for(customer, Format { ..card(), max_length: least }).size == least
  }

  if least > 1 {
    expect text_for(customer, Format { ..card(), max_length: least - 1 }) fails Obstacle.too_long(1)
  }
}

test "a name that's hyphenated to a title is still sure to be there" {
  (first, second) = each((Role.unstated, Role.other), (Role.other, Role.family))
  var customer = named("Venkatanarasimharaju Ali-Bey")
  split_after(edit customer, "Ali")
  customer.set_essential(0, false)
  customer.set_role(1, first)
  customer.set_role(2, second)
  expect text_for(customer, card()) == "V ALI-BEY"
}

test "a suffix that doesn't fit is left out, unless the customer chooses its initial" {
  var wood = described("Christopher Wood III", [(:given, false), (:family, true), (:other, false)])
  expect text_for(wood, card()) == "CHRISTOPHER WOOD III"
  version = derive(wood, older_system(), tables())
  expect version.text == "WOOD CHRISTOPHER"
  expect version.differences.has("“III” is left out, to fit.")
  wood.choose(2, "Older system", :initial)
  expect text_for(wood, older_system()) == "WOOD CHRISTOPHER I"
}

// No message has any of these, so each stands for one place in a name.
const places = "αβγδεζηθ"

// A letter is x or y, so that a name has the same ones in many places.
data Place { is_x: Bool, before: Spacing where it is not :hyphen, is_split: Bool }

type Places = List<Place> where 2 <= it.size <= 8

fn with_repeats(text: Str, drawn: [Place]) -> Text {
  Text.from_chars(text.char_list().map(char => {
    at = places.char_list().find(char) else return char
    if drawn[at].is_x { 'x' } else { 'y' }
  }))
}

test "a word's pieces are spaced and told of by their places, whatever their letters" (
  drawn: Places,
  edits: List<PartEdit>,
  picks: List<Pick>,
) {
  var full = ""
  for at, place in drawn {
    full.add("{if at > 0 { place.before.text } else { "" }}{places.char_list()[at]}")
  }

  var distinct = named(full), repeated = named(with_repeats(full, drawn))
  for at, place in drawn {
    if not place.is_split { continue }
    char = places.char_list()[at]
    index = distinct.parts.find_where(part => part.text.contains("{char}")) else panic("it's lost")
    after = distinct.parts[index].text.cut_text("{char}").0.char_count()
    distinct.split(index, after)
    repeated.split(index, after)
  }

  for change in edits.first_items(6) {
    change.apply(edit distinct, 4)
    change.apply(edit repeated, 4)
  }

  // Two letters in a row have no space between them just if they have none in the full name.
  text = text_for(distinct, letter())
  written = text.char_list().filter(char => char != ' ')
  for at in 1..written.size {
    pair = Text.from_chars(written[at - 1..at + 1])
    expect text.contains(pair) == full.contains(pair)
  }

  for index, pick in picks.first_items(distinct.parts.size - 1) {
    distinct.choose(index, "Letter", choice_for(pick))
    repeated.choose(index, "Letter", choice_for(pick))
  }

  (model, version) = (derive(distinct, letter(), tables()), derive(repeated, letter(), tables()))
  expect version.text == with_repeats(model.text, drawn)

  // A move that leaves the written letters in their order can be seen only in the spacing.
  is_in_order = [distinct, repeated].map(
    customer => customer.is_written_order(
      customer.parts.filter(part => part.choices.get("Letter") is not some(:left_out))
    )
  )
  if is_in_order[0] == is_in_order[1] {
    expect version.differences == model.differences.map(line => with_repeats(line, drawn))
  }
}

test "a version is what it would be without the words that can't be seen, and says so" (
  marks: List<(u8, Mark)>,
  edits: List<PartEdit>,
  spacing: Spacing,
  family: u8,
) {
  full = "Zoë{spacing.text}Jo Li-Na Roy\u{200e}"
  var plain = named(full), marked = named(with_marks(full, marks))
  for change in edits.first_items(6) {
    change.apply(edit plain, 6)
    change.apply(edit marked, 6)
  }

  expect without_positions(marked) == without_positions(plain)
  plain.set_role(family % plain.parts.size, :family)
  marked.set_role(family % plain.parts.size, :family)
  told = "An invisible mark that stands by itself is left out."
  for standard in all_formats() {
    format = Format { ..standard, max_length: 60 }
    (model, version) = (derive(plain, format, tables()), derive(marked, format, tables()))
    expect version.text == model.text
    expect version.differences.has(told) == not marks.is_empty()
    expect version.differences.filter(line => line != told) == model.differences
  }
}

const reordered = "The parts are in a different order from the full name."
const put_first = "The family name is put first."

// A version's text, and what its differences say of its order.
fn order_told(customer: Name, format: Format) -> (Text, List<Text>) {
  version = derive(customer, format, tables())
  (version.text, version.differences.filter(line => line == reordered or line == put_first))
}

test "a family name that has no room isn't said to be put first" {
  customer =
    described("Maria Alexandrina Rajagopalan", [(:given, true), (:middle, true), (:family, false)])
  version = derive(customer, older_system(), tables())
  expect version.text == "MARIA ALEXANDRINA"
  expect version.differences == ["“Rajagopalan” is left out, to fit.", "It's written in capitals."]
}

test "a part that's left out has no place in the order, but an initial or a typed form has" {
  cases: List<(Size, Choice, Text, List<Text>)> = [
    (1, :left_out, "ANA", []),
    (0, :left_out, "ROY", []),
    (1, :initial, "R ANA", [put_first]),
    (1, :written("King"), "KING ANA", [put_first]),
  ]
  (index, choice, text, lines) = each(cases)
  var ana = with_roles("Ana Roy", [:given, :family])
  ana.choose(index, "Older system", choice)
  expect order_told(ana, older_system()) == (text, lines)
}

test "a part that's moved and left out makes no other order" {
  (format, text) = each((older_system(), "ANA"), (letter(), "Ana"))
  var ana = named("Ana Roy")
  ana.swap_with_next(0)
  ana.choose(0, format.title, :left_out)
  expect order_told(ana, format) == (text, [])
}

test "order goes by which of two like words is written, and by the letters if both are" {
  cases: List<(Size, Text, List<Text>)> = [
    (0, "ALI HASSAN", [put_first]),
    (1, "ALI ALI", []),
    (2, "ALI HASSAN", []),
  ]
  (index, text, lines) = each(cases)
  var ali = with_roles("Ali Hassan Ali", [:given, :middle, :family])
  ali.choose(index, "Older system", :left_out)
  expect order_told(ali, older_system()) == (text, lines)
}

test "a move that leaves the written letters in order is told as other spacing" {
  var jo = with_roles("Jo Ann JoJo", [:given, :middle, :family])
  jo.choose(1, "Older system", :left_out)
  expect order_told(jo, older_system()) == ("JOJO JO", [])
  expect derive(jo, older_system(), tables()).differences.has(spacing_too)
}

test "each line about order is there just if it's true of the parts that are written" (
  drawn: DrawnParts,
  moves: List<u8>,
  room: u8,
) {
  parts = with_distinct_words(drawn)
  var customer = name_of(parts)
  moved = move_parts(edit customer, moves)
  for standard in formats_of_each_kind() {
    format = Format { ..standard, max_length: 60 - room % 50 }
    lines = derive(customer, format, tables()).differences catch e {
      expect e is :too_long(_) | :nothing_left
      continue
    }

    as_moved = moved.filter(
      at => not lines.any(line => line.starts_with("“{Sample.all[at].text}” is left out"))
    )
    written = as_moved.sorted_by(at => format.is_family_first and parts[at].role is not :family)
    expect lines.has(reordered) == (not written.is_sorted() and not as_moved.is_sorted())
    expect lines.has(put_first) == (not written.is_sorted() and written != as_moved)
  }
}
