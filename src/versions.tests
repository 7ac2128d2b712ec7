import ./card_model { least_card, tiers, with_plain_gaps }
import ./drawn_names { DrawnPart, TwoOrMore, name_of }
import ./name { Choice }
import ./samples {
  all_formats, card, described, letter, maria, named, older_system, split_after, statement, tables,
  text_for,
}

// Each format

test "a name with two family names, in each format" {
  expect all_formats().map(format => text_for(maria(), format)) == [
    "María Fernanda García López",
    "Maria Fernanda Garcia Lopez",
    "MARIA F GARCIA LOPEZ",
    "GARCIA LOPEZ MARIA",
  ]
  expect derive(maria(), letter(), tables()).differences.is_empty()
  expect derive(maria(), older_system(), tables()).differences == [
    "“García” is spelled “GARCIA”.",
    "“López” is spelled “LOPEZ”.",
    "“María” is spelled “MARIA”.",
    "“Fernanda” is left out, to fit.",
    "The family name is put first.",
    "It's written in capitals.",
  ]
}

test "one name is enough in every format, whatever its role" {
  var one = named("Sukarno")
  one.set_role(0, each(Role.all))
  expect all_formats().map(format => text_for(one, format))
    == ["Sukarno", "Sukarno", "SUKARNO", "SUKARNO"]
}

// Spelling

test "a part with no spelling waits for the customer's own, even if it isn't essential" {
  var wang = named("王 Grace")
  wang.set_essential(0, false)
  expect text_for(wang, card()) fails Obstacle.no_spelling("王")
  wang.set_own_spelling(0, "Wong")
  expect text_for(wang, card()) == "WONG GRACE" and text_for(wang, letter()) == "王 Grace"
}

test "respelling may drop a letter of an essential part, and waits for no choice" {
  var igor = named("Игорь Ильин")
  igor.language = "Russian"
  expect all_formats().map(format => text_for(igor, format))
    == ["Игорь Ильин", "Igor Ilin", "IGOR ILIN", "IGOR ILIN"]
  expect derive(igor, statement(), tables()).differences
    == ["“Игорь” is spelled “Igor”.", "“Ильин” is spelled “Ilin”."]
}

test "a table can't spell a part away" {
  erasing = Tables.decode(`{"General":{"王":""}}`)
  expect derive(named("王 Grace"), card(), erasing) fails Obstacle.no_spelling("王")
  var halves = named("王-Grace")
  split_after(edit halves, "王")
  expect derive(halves, card(), erasing) fails Obstacle.no_spelling("王")
}

test "a typed form that can't be spelled is what's said to have no spelling" {
  var customer = named("Ana")
  customer.choose(0, "Card", :written("Ana2"))
  expect text_for(customer, card()) fails Obstacle.no_spelling("Ana2")
}

test "what's said to have no spelling would have none as a name by itself" {
  texts: List<Text> = ["Ana", "Zoë", "王", "Ana2", "'"]
  var customer = named(each(texts))
  customer.set_own_spelling(0, each(texts + [""]))
  choices: List<Choice?> = [none, some(:initial)]
  customer.choose(0, "Older system", each(choices + texts.map(text => some(Choice.written(text)))))
  _ = text_for(customer, older_system()) catch e {
    :no_spelling(blamed) = e else panic("it's short, and isn't left out")
    expect text_for(named(blamed), older_system()) fails Obstacle.no_spelling(_)
    return
  }
}

// Room and shortening

test "length is counted after respelling, and in characters" {
  var german = named("Jürgen Müllerhöfer")
  expect text_for(german, older_system()) == "JURGEN MULLERHOFER"
  german.language = "German"
  expect text_for(german, older_system()) fails Obstacle.too_long(3)
  expect text_for(named("é".repeat(35)), statement()).size == 70
}

test "a split word takes room for a space, until it's joined again" {
  var customer = named("Venkatanarasimharajuv")
  split_after(edit customer, "Venkata")
  expect text_for(customer, card()) fails Obstacle.too_long(1)
  customer.join_with_next(0)
  expect text_for(customer, card()) == "VENKATANARASIMHARAJUV"
}

test "an essential part that doesn't fit waits for a choice, which is for that format alone" {
  var long = named("Venkatanarasimha Subramaniam")
  expect text_for(long, card()) fails Obstacle.too_long(7)
  long.choose(0, "Card", :written("Venkat"))
  version = derive(long, card(), tables())
  expect version.text == "VENKAT SUBRAMANIAM"
  expect version.differences[0] == "“Venkatanarasimha” is written “VENKAT”, as the customer chose."
  expect text_for(long, older_system()) fails Obstacle.too_long(10)
  long.choose(0, "Card", :initial)
  expect text_for(long, card()) == "V SUBRAMANIAM"
  long.choose(0, "Card", none)
  expect text_for(long, card()) fails Obstacle.too_long(7)
}

test "the customer can keep a part whole that would have been shortened" {
  var customer = maria()
  customer.choose(1, "Card", :whole)
  expect text_for(customer, card()) == "FERNANDA GARCIA LOPEZ"
}

test "an initial is a letter, with its marks" {
  var customer = named("'t Ọ̀ṣun")
  for index in 0..2 { customer.choose(index, "Letter", :initial) }
  expect text_for(customer, letter()) == "t Ọ̀"
}

test "parts get their room by role, and among equals in their order" {
  (first, second) = (each(Role.all), each(Role.all))
  customer = described("Ana Eva", [(first, false), (second, false)])
  is_second_ahead =
    tiers.first_where(tier => tier.has(first) or tier.has(second))?.has(first) == false
  expected = match (is_second_ahead, first is :other or second is :other) {
    (false, false) => "Ana E"
    (false, true) => "Ana"
    (true, false) => "A Eva"
    (true, true) => "Eva"
  }

  expect text_for(customer, Format { ..letter(), max_length: 5 }) == expected
}

test "the form never reduces a name to initials, or to nothing" {
  var one = named("Venkatanarasimharajuvaripeta")
  one.set_essential(0, false)
  expect text_for(one, card()) fails Obstacle.too_long(7)
  one.choose(0, "Card", :left_out)
  expect text_for(one, card()) fails Obstacle.nothing_left
}

fn can_be_read(words: [Str], parts: [DrawnPart]) -> Bool {
  part = parts.first() else return words.is_empty()
  whole = part.sample.on_card
  if not part.is_essential and can_be_read(words, parts[1..]) { return true }
  word = words.first() else return false
  (word == whole or (not part.is_essential and part.role is not :other and word == whole[..1]))
    and can_be_read(words[1..], parts[1..])
}

test "a card has the customer's parts in order, and nothing else" (
  drawn: List<DrawnPart>,
  room: u8,
) {
  parts = drawn.first_items(6).map(part => DrawnPart { ..part, pick: :no_choice, after: :space })
  customer = name_of(parts)
  format = Format { ..card(), max_length: Int(room) % 40 + 1 }
  text = text_for(customer, format) catch _ {
    least = least_card(parts, positions(parts), :hyphen)
    expect least.is_empty() or least.size > format.max_length
    return
  }

  expect text.size <= format.max_length
  expect can_be_read(text.split(' ').list(), parts)
}

// Titles and suffixes

test "a title doesn't push out the only name, unless the customer chooses that" {
  doctor = described("Dr. Venkatanarasimharaju", [(:other, true), (:unstated, false)])
  expect text_for(doctor, card()) fails Obstacle.too_long(3)
  expect text_for(doctor, older_system()) fails Obstacle.too_long(5)

  var untitled = copy doctor, shortened = copy doctor
  untitled.choose(0, "Card", :left_out)
  expect text_for(untitled, card()) == "VENKATANARASIMHARAJU"
  shortened.choose(1, "Card", :initial)
  expect text_for(shortened, card()) == "DR. V"
}

test "beside a title, the name that gets its room first is kept whole" {
  var doctor =
    described("Dr. Priya Venkatanarasimhan", [(:other, true), (:given, false), (:family, false)])
  expect text_for(doctor, card()) == "DR. VENKATANARASIMHAN"
  expect text_for(doctor, older_system()) fails Obstacle.too_long(2)
  doctor.choose(0, "Older system", :left_out)
  expect text_for(doctor, older_system()) == "VENKATANARASIMHAN"
}

test "a name that's hyphenated to a title is still sure to be there" {
  (first, second) = each((Role.unstated, Role.other), (Role.other, Role.family))
  var customer = named("Venkatanarasimharaju Ali-Bey")
  split_after(edit customer, "Ali")
  customer.set_essential(0, false)
  customer.set_role(1, first)
  customer.set_role(2, second)
  expect text_for(customer, card()) == "V ALI-BEY"
}

test "a suffix that doesn't fit is left out, unless the customer chooses its initial" {
  var wood = described("Christopher Wood III", [(:given, false), (:family, true), (:other, false)])
  expect text_for(wood, card()) == "CHRISTOPHER WOOD III"
  version = derive(wood, older_system(), tables())
  expect version.text == "WOOD CHRISTOPHER"
  expect version.differences.has("“III” is left out, to fit.")
  wood.choose(2, "Older system", :initial)
  expect text_for(wood, older_system()) == "WOOD CHRISTOPHER I"
}

test "a card waits just if it has no room for a name beside what's essential or chosen" (
  drawn: TwoOrMore,
  titles: u8,
) {
  // About part of the parts are titles.
  var parts = with_plain_gaps(drawn)
  for index in 0..parts.size {
    if ((titles >> index) & 1) == 1 { parts[index].role = :other }
  }

  customer = name_of(parts)
  least = least_card(parts, positions(parts), :hyphen).size
  if least > 0 {
    expect text_for(customer, Format { ..card(), max_length: least }).size == least
  }

  if least > 1 {
    expect text_for(customer, Format { ..card(), max_length: least - 1 }) fails Obstacle.too_long(1)
  }
}
