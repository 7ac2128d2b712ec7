// A customer's name, as its owner uses it.
//
// The full name is only ever copied. Its parts begin as its visible words, and can be joined, split
// and moved but not retyped, so they can't gain a letter that the customer didn't write, or lose
// one.
import json { Json }
import unicode
import ./pieces { Piece }
import ./spelling
import ./visible { can_be_seen }

part name_divided, name_saved, name_splits

// What a part is to its owner. The form never guesses that.
pub table Role | label: Str {
  unstated     | "name"
  given        | "given name"
  middle       | "middle name"
  family       | "family name"
  parental     | "parent's name"
  other        | "title or suffix"
}

// How the customer has chosen to have a part written in one format.
pub type Choice = whole | initial | left_out | written(Text)

pub data Part {
  text: Text,
  role: Role = :unstated,
  // Only the customer knows which parts can be spared, so each is essential until they say so.
  is_essential: Bool = true,
  // The customer's own spelling, for systems that can't write `text`. It's empty if there's none.
  own_spelling: Text = "",
  // By the title of the format. A part that's joined, split or respelled in the full name has none.
  choices: Map<Text, Choice> = Map(),
  // In the order of the text.
  splits: List<Split> = [],
  // Where each byte of the text is in the full name, or none for a space that a join put there.
  places: List<Size?> = [],
}

pub type Name {
  pub readonly full: Text = "",
  pub readonly parts: List<Part> = [],
  pub greeting: Text = "",
  // The title of the spelling table that suits this name.
  pub language: Text = spelling.general,
}
  claim every part in @parts { part.is_from(@full) and can_be_seen(part.text) }

// The part is stretches of the full name with spaces between, and each split is at its own place.
pub spec fn Part.is_from(self, full: Str) -> Bool {
  @places.size == @text.size > 0
    and @places[0] is not none
    and @places[@places.size - 1] is not none
    and (every at, place in @places {
      @text.bytes.get(at) == if place is some(its) { full.bytes.get(its) } else { some(' ') }
    })
    and (every at in 1..@places.size {
      if @places[at - 1] is some(before) and @places[at] is some(place) { before + 1 == place }
    })
    and every split in @splits { @is_place_of(split.at, split.place) }
}

// Any letter that touches this position in the part touches that place in the full name.
spec fn Part.is_place_of(self, at: Int, place: Int) -> Bool {
  at <= @places.size
    and (if at > 0 and @places[at - 1] is some(before) { before + 1 == place })
    and if at < @places.size and @places[at] is some(after) { after == place }
}

pub fn Name.new() -> Name { Name {} }

spec fn Name.has_only_changed(self, earlier: Name, index: Size, part: Part) -> Bool {
  @has_replaced(earlier, index, 1, [part])
}

// That many parts have given way to these. The others are as they were, and so is the full name.
spec fn Name.has_replaced(self, earlier: Name, index: Size, count: Size, parts: [Part]) -> Bool {
  index + count <= earlier.parts.size
    and identical(@parts, earlier.parts[..index] + parts + earlier.parts[index + count..])
    and identical(self, Name { ..earlier, parts: @parts })
}

pub fn Name.set_role(edit self, index: Size, role: Role) {
  require index < @parts.size
  claim @has_only_changed(old self, index, Part { ..(old @parts)[index], role })

  @parts[index].role = role
}

pub fn Name.set_essential(edit self, index: Size, is_essential: Bool) {
  require index < @parts.size
  claim @has_only_changed(old self, index, Part { ..(old @parts)[index], is_essential })

  @parts[index].is_essential = is_essential
}

pub fn Name.set_own_spelling(edit self, index: Size, spelling: Str) {
  require index < @parts.size
  claim @has_only_changed(old self, index, Part {
    ..(old @parts)[index],
    own_spelling: visible.trim(spelling),
  })

  @parts[index].own_spelling = visible.trim(spelling)
}

// With none, the part is left to the form again.
pub fn Name.choose(edit self, index: Size, format_title: Str, choice: Choice?) {
  require index < @parts.size

  // A choice holds for one part in one format.
  claim @has_only_changed(old self, index, Part {
    ..(old @parts)[index],
    choices: @parts[index].choices,
  })

  claim every title: Text {
    @parts[index].choices.get(title)
      == if title == format_title { choice } else { (old @parts)[index].choices.get(title) }
  }

  edit choices = @parts[index].choices
  if choice is some(chosen) {
    choices[format_title] = chosen
  } else {
    _ = choices.swap_remove(format_title)
  }
}

pub fn Name.swap_with_next(edit self, index: Size) {
  require index < @parts.size - 1
  claim @has_replaced(old self, index, 2, [(old @parts)[index + 1], (old @parts)[index]])

  @parts.swap(index, index + 1)
}
