// Names that are built from drawn parts, for the tests of versions.
import ./lists { positions }
import ./name { Choice, Name, Role }
import ./samples { formats_of_each_kind, named }

// What each word should be on a card was worked out by hand.
pub table Sample | text: Str       | on_card: Str {
  short          | "Li"            | "LI"
  accented       | "Nguyễn"        | "NGUYEN"
  growing        | "Weiß"          | "WEISS"
  curly          | "O’Neil"        | "O'NEIL"
  long           | "Wojciechowski" | "WOJCIECHOWSKI"
}

pub table Spacing | text: Str {
  space           | " "
  two_spaces      | "  "
  hyphen          | "-"
  nothing         | ""
}

pub type Pick = no_choice | initial | left_out | typed | typed_with_hyphens

pub table choice_for(pick: Pick) -> Choice? {
  :no_choice                    => none
  :initial                      => some(:initial)
  :left_out                     => some(:left_out)
  :typed or :typed_with_hyphens => some(:written("Bo"))
}

pub data DrawnPart {
  sample: Sample,
  role: Role,
  is_essential: Bool,
  // The customer's choice, in every format.
  pick: Pick,
  // What follows it in the full name, unless it's the last.
  after: Spacing,
  is_split_before_hyphen: Bool,
}

pub type DrawnParts = List<DrawnPart> where 1 <= it.size <= 5

pub type TwoOrMore = List<DrawnPart> where 2 <= it.size <= 5

pub fn has_hyphen(parts: [DrawnPart], index: Size) -> Bool {
  parts[index].after is :hyphen and index + 1 < parts.size
}

// Gives each part a word of its own, so that a line that quotes a word is about just one part.
pub fn with_distinct_words(parts: DrawnParts) -> List<DrawnPart> {
  List.filled_by(parts.size, at => DrawnPart { ..parts[at], sample: Sample.all[at] })
}

// The name is split wherever two parts have no space between them.
pub fn name_of(parts: [DrawnPart]) -> Name {
  var full = ""
  for index, part in parts {
    if index > 0 { full.add(parts[index - 1].after.text) }
    full.add(part.sample.text)
  }

  var customer = named(full)
  formats = formats_of_each_kind()
  for index, part in parts {
    if part.after is :hyphen | :nothing {
      has_its_hyphen = has_hyphen(parts, index) and not part.is_split_before_hyphen
      customer.split(index, part.sample.text.char_count() + if has_its_hyphen { 1 } else { 0 })
    }

    customer.set_role(index, part.role)
    customer.set_essential(index, part.is_essential)
    for format in formats {
      customer.choose(index, format.title, choice_at(parts, index))
    }
  }

  customer
}

fn choice_at(parts: [DrawnPart], index: Size) -> Choice? {
  if parts[index].pick is not :typed_with_hyphens { return choice_for(parts[index].pick) }
  before = if index > 0 and has_hyphen(parts, index - 1) { "-" } else { "" }
  some(:written("{before}Bo{if has_hyphen(parts, index) { " -" } else { "" }}"))
}

// Swaps a few parts with the next. Returns the position that each part had before.
pub fn move_parts(edit customer: Name, moves: [u8]) -> List<Size> {
  var order = positions(customer.parts)
  if order.size < 2 { return order }
  for drawn in moves.first_items(3) {
    at = drawn % (order.size - 1)
    customer.swap_with_next(at)
    order.swap(at, at + 1)
  }

  order
}
