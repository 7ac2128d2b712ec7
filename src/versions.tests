import ./samples { all_formats, card, letter, named, older_system, split_after, statement, tables }

fn text_for(name: Name, format: Format) -> Text { derive(name, format, tables()).text }

// Only García is essential.
fn maria() -> Name {
  var maria = named("María Fernanda García López")
  for index, role in [Role.given, :middle, :family, :family] {
    maria.set_role(index, role)
    maria.set_essential(index, index == 2)
  }

  maria
}

test "a name with two family names, in each format" {
  expect all_formats().map(format => text_for(maria(), format)) == [
    "María Fernanda García López",
    "Maria Fernanda Garcia Lopez",
    "MARIA F GARCIA LOPEZ",
    "GARCIA LOPEZ MARIA",
  ]
  expect derive(maria(), letter(), tables()).differences.is_empty()
  expect derive(maria(), older_system(), tables()).differences == [
    "“García” is spelled “GARCIA”.",
    "“López” is spelled “LOPEZ”.",
    "“María” is spelled “MARIA”.",
    "“Fernanda” is left out, to fit.",
    "The family name is put first.",
    "It's written in capitals.",
  ]
}

test "one name is enough in every format, whatever its role" {
  var one = named("Sukarno")
  one.set_role(0, each(Role.all))
  expect all_formats().map(format => text_for(one, format))
    == ["Sukarno", "Sukarno", "SUKARNO", "SUKARNO"]
}

test "an essential part that doesn't fit waits for a choice, which is for that format alone" {
  var long = named("Venkatanarasimha Subramaniam")
  expect text_for(long, card()) fails Obstacle.too_long(7)
  long.choose(0, "Card", :written("Venkat"))
  version = derive(long, card(), tables())
  expect version.text == "VENKAT SUBRAMANIAM"
  expect version.differences[0] == "“Venkatanarasimha” is written “VENKAT”, as the customer chose."
  expect text_for(long, older_system()) fails Obstacle.too_long(10)
  long.choose(0, "Card", :initial)
  expect text_for(long, card()) == "V SUBRAMANIAM"
  long.choose(0, "Card", none)
  expect text_for(long, card()) fails Obstacle.too_long(7)
}

test "the customer can keep a part whole that would have been shortened" {
  var customer = maria()
  customer.choose(1, "Card", :whole)
  expect text_for(customer, card()) == "FERNANDA GARCIA LOPEZ"
}

test "the form never reduces a name to initials, or to nothing" {
  var one = named("Venkatanarasimharajuvaripeta")
  one.set_essential(0, false)
  expect text_for(one, card()) fails Obstacle.too_long(7)
  one.choose(0, "Card", :left_out)
  expect text_for(one, card()) fails Obstacle.nothing_left
}

test "length is counted after respelling, and in characters" {
  var german = named("Jürgen Müllerhöfer")
  expect text_for(german, older_system()) == "JURGEN MULLERHOFER"
  german.language = "German"
  expect text_for(german, older_system()) fails Obstacle.too_long(3)
  expect text_for(named("é".repeat(35)), statement()).size == 70
}

test "a part with no spelling waits for the customer's own, even if it isn't essential" {
  var wang = named("王 Grace")
  wang.set_essential(0, false)
  expect text_for(wang, card()) fails Obstacle.no_spelling("王")
  wang.set_own_spelling(0, "Wong")
  expect text_for(wang, card()) == "WONG GRACE" and text_for(wang, letter()) == "王 Grace"
}

test "a name that's written without spaces gets none, until it's respelled" {
  var wang = named("王秀英")
  wang.split(0, 1)
  wang.set_own_spelling(0, "Wang")
  wang.set_own_spelling(1, "Xiuying")
  expect text_for(wang, letter()) == "王秀英" and text_for(wang, card()) == "WANG XIUYING"
  expect derive(wang, letter(), tables()).differences.is_empty()
}

test "a table can't spell a part away" {
  erasing = Tables.decode(`{"General":{"王":""}}`)
  expect derive(named("王 Grace"), card(), erasing) fails Obstacle.no_spelling("王")
}

test "an initial is a letter, with its marks" {
  var customer = named("'t Ọ̀ṣun")
  for index in 0..2 { customer.choose(index, "Letter", :initial) }
  expect text_for(customer, letter()) == "t Ọ̀"
}

test "moved parts and lost spaces are differences too" {
  var moved = named("Nagy  Anna")
  expect derive(moved, letter(), tables()).differences
    == ["Only the spacing, or the way that accents are stored, is different."]
  moved.swap_with_next(0)
  expect derive(moved, letter(), tables()).differences
    == ["The parts are in a different order from the full name."]
}

// What each word should be on a card was worked out by hand.
table Sample | text: Str       | on_card: Str {
  short      | "Li"            | "LI"
  accented   | "Nguyễn"        | "NGUYEN"
  growing    | "Weiß"          | "WEISS"
  curly      | "O’Neil"        | "O'NEIL"
  long       | "Wojciechowski" | "WOJCIECHOWSKI"
}

data Drawn { sample: Sample, role: Role, is_essential: Bool }

test "a card has the customer's parts in order, and nothing else" (drawn: List<Drawn>, room: u8) {
  parts = drawn.first_items(6)
  var customer = named(parts.map(part => part.sample.text).join(" "))
  for index, part in parts {
    customer.set_role(index, part.role)
    customer.set_essential(index, part.is_essential)
  }

  format = Format { ..card(), max_length: Int(room) % 40 + 1 }
  essential = parts.filter(part => part.is_essential).map(part => part.sample.on_card).join(" ")
  text = text_for(customer, format) catch _ {
    expect essential.is_empty() or essential.size > format.max_length
    return
  }

  expect text.size <= format.max_length
  expect can_be_read(text.split(' ').list(), parts)
}

fn can_be_read(words: [Str], parts: [Drawn]) -> Bool {
  part = parts.first() else return words.is_empty()
  whole = part.sample.on_card
  if not part.is_essential and can_be_read(words, parts[1..]) { return true }
  word = words.first() else return false
  (word == whole or (not part.is_essential and word == whole[..1]))
    and can_be_read(words[1..], parts[1..])
}

// A given name, and then two family names that are split after `first_half`.
fn double_name(full: Str, first_half: Str) -> Name {
  var customer = named(full)
  customer.set_role(0, :given)
  customer.set_role(1, :family)
  split_after(edit customer, first_half)
  customer
}

test "a name that's split on either side of its hyphen keeps that hyphen, with no gap" {
  ana = double_name("Ana García-López", each("García-", "García"))
  expect all_formats().map(format => text_for(ana, format))
    == ["Ana García-López", "Ana Garcia-Lopez", "ANA GARCIA-LOPEZ", "GARCIA LOPEZ ANA"]
  expect derive(ana, letter(), tables()).differences.is_empty()
}

test "the hyphen between two halves counts as one character" {
  ana = double_name("Ana García-Villanueva", each("García-", "García"))
  expect text_for(ana, card()) == "ANA GARCIA-VILLANUEVA"
  expect text_for(ana, older_system()) fails Obstacle.too_long(3)
}

fn elizabeth() -> Name {
  var elizabeth = double_name("Elizabeth Smith-Robertson", each("Smith-", "Smith"))
  elizabeth.set_essential(2, false)
  elizabeth
}

test "a half that's an initial keeps the hyphen" {
  var customer = elizabeth()
  expect text_for(customer, card()) == "ELIZABETH SMITH-R"
  expect text_for(customer, older_system()) == "SMITH R ELIZABETH"
  customer.choose(1, "Card", :initial)
  expect text_for(customer, card()) == "ELIZABETH S-ROBERTSON"
}

test "a half that's left out takes the hyphen with it" {
  var customer = elizabeth()
  customer.choose(2, "Card", :left_out)
  version = derive(customer, card(), tables())
  expect version.text == "ELIZABETH SMITH"
  expect version.differences == [
    "“Robertson” is left out, as the customer chose.",
    "The hyphen after “Smith” is left out.",
    "It's written in capitals.",
  ]
}

test "halves that are reversed have no hyphen" {
  var jean = named("Jean-François Côté")
  split_after(edit jean, each("Jean-", "Jean"))
  jean.swap_with_next(0)
  expect jean.full == "Jean-François Côté"
  for (format, text) in [(letter(), "François Jean Côté"), (card(), "FRANCOIS JEAN COTE")] {
    version = derive(jean, format, tables())
    expect version.text == text
    expect version.differences.has("The parts are in a different order from the full name.")
    expect version.differences.has("The hyphen after “Jean” is left out.")
  }
}
