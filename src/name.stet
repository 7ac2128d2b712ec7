// A customer's name, as its owner uses it.
//
// The full name is only ever copied. Its parts begin as its words, and can be joined, split and
// moved but not retyped, so they can't gain a letter that the customer didn't write, or lose one.
import json { Json }
import unicode
import ./spelling

// What a part is to its owner. The form never guesses that.
pub table Role | label: Str {
  unstated     | "name"
  given        | "given name"
  middle       | "middle name"
  family       | "family name"
  parental     | "parent's name"
  other        | "title or suffix"
}

// How the customer has chosen to have a part written in one format.
pub type Choice = whole | initial | left_out | written(Text)

pub data Part {
  text: Text,
  role: Role = :unstated,
  // Only the customer knows which parts can be spared, so each is essential until they say so.
  is_essential: Bool = true,
  // The customer's own spelling, for systems that can't write `text`. It's empty if there's none.
  own_spelling: Text = "",
  // By the title of the format. A part that's joined, split or respelled in the full name has none.
  choices: Map<Text, Choice> = Map(),
}

pub type Name {
  pub readonly full: Text = "",
  pub readonly parts: List<Part> = [],
  pub greeting: Text = "",
  // The title of the spelling table that suits this name.
  pub language: Text = spelling.general,
}

pub Name is Json

pub fn Name.new() -> Name { Name {} }

// A customer who asks for no greeting is greeted by their full name, and never by a guess.
pub fn Name.greeting_or_full(self) -> Str {
  if unicode.trim(@greeting).is_empty() { @full } else { @greeting }
}

// Changes the full name, and divides it into parts again. A part whose words are still there keeps
// what was said about it.
pub fn Name.set_full(edit self, full: Str) {
  // Nothing is trimmed, capitalized or normalized.
  claim @full == full

  if full == @full { return }
  @parts = divide(full, @parts)
  @full = full
}

fn divide(full: Str, take earlier: List<Part>) -> List<Part> {
  words = unicode.words(full)
  var parts = List<Part>(), at = 0
  while at < words.size {
    if earlier.find_where(part => begins_with(words[at..], part)) is some(index) {
      part = earlier.remove(index)
      at += unicode.words(part.text).size
      parts.push(part)
    } else {
      parts.push(Part { text: words[at] })
      at += 1
    }
  }

  parts
}

fn begins_with(words: [Str], part: Part) -> Bool {
  wanted = unicode.words(part.text)
  not wanted.is_empty() and words.first_items(wanted.size) == wanted
}

// Whether these parts come in the same order as in the full name.
pub fn Name.is_written_order(self, parts: [Part]) -> Bool {
  parts.flat_map(part => letters(part.text)) == letters(@full)
}

fn letters(text: Str) -> List<Char> { text.char_list().filter(char => not char.is_space()) }

pub fn Name.set_role(edit self, index: Size, role: Role) {
  require index < @parts.size

  @parts[index].role = role
}

pub fn Name.set_essential(edit self, index: Size, is_essential: Bool) {
  require index < @parts.size

  @parts[index].is_essential = is_essential
}

pub fn Name.set_own_spelling(edit self, index: Size, spelling: Str) {
  require index < @parts.size

  @parts[index].own_spelling = unicode.trim(spelling)
}

// With none, the part is left to the form again.
pub fn Name.choose(edit self, index: Size, format_title: Str, choice: Choice?) {
  require index < @parts.size

  edit choices = @parts[index].choices
  if choice is some(chosen) {
    choices[format_title] = chosen
  } else {
    _ = choices.swap_remove(format_title)
  }
}

pub fn Name.without_choices(self) -> Name {
  Name { ..self, parts: @parts.map(part => Part { ..part, choices: Map() }) }
}

pub fn Name.swap_with_next(edit self, index: Size) {
  require index < @parts.size - 1

  @parts.swap(index, index + 1)
}

pub fn Name.join_with_next(edit self, index: Size) {
  require index < @parts.size - 1

  // Joining is no way around a part's being essential.
  claim @parts[index].is_essential
    == ((old @parts)[index].is_essential or (old @parts)[index + 1].is_essential)

  second = @parts.remove(index + 1)
  first = @parts[index]
  space = if @has_no_space_between(first, second) { "" } else { " " }
  has_spelling = not first.own_spelling.is_empty() or not second.own_spelling.is_empty()
  @parts[index] = Part {
    text: "{first.text}{space}{second.text}",
    role: if first.role is :unstated { second.role } else { first.role },
    is_essential: first.is_essential or second.is_essential,
    own_spelling: if has_spelling {
      "{first.other_spelling()} {second.other_spelling()}"
    } else {
      ""
    },
  }
}

pub fn Name.has_no_space_between(self, first: Part, second: Part) -> Bool {
  @full.contains("{first.text}{second.text}") and not @full.contains("{first.text} {second.text}")
}

// Splits a part after that many of its graphemes. It does nothing if a half would be blank.
pub fn Name.split(edit self, index: Size, after: Size) {
  require index < @parts.size

  part = @parts[index]
  (before, rest) = part.halves(after)
  if before.is_empty() or rest.is_empty() { return }
  first = Part { text: before, role: part.role, is_essential: part.is_essential }
  second = Part { ..first, text: rest }
  @parts[index] = first
  @parts.insert(index + 1, second)
}

pub fn Part.halves(self, after: Size) -> (Str, Str) {
  before = unicode.first_graphemes(@text, after)
  (unicode.trim(before), unicode.trim(@text[before.size..]))
}

// What to start from when a system can't write the part as it is.
pub fn Part.other_spelling(self) -> Str {
  if @own_spelling.is_empty() { @text } else { @own_spelling }
}
