// Splits and joins a name's parts.
part of name

// One side of a place at which a word was split. Two parts are its two sides if they have the same
// `place`, since their text can't tell one Paul of Jean-Paul Paul from the other.
pub data Split {
  // Its position in the full name.
  place: Size,
  // Its position in the part's text. That's at one end, unless the part has since been joined.
  at: Size,
  // It's empty unless the split is at a hyphen, which then stays in the text of the first half.
  hyphen: Text,
  is_first_half: Bool,
}

pub fn Split.is_at_hyphen(self) -> Bool { not @hyphen.is_empty() }

// Whether the part's text has the split's hyphen, just before `at`.
pub fn Split.holds_hyphen(self) -> Bool { @is_first_half and @is_at_hyphen() }

spec fn Split.is_shifted(self, earlier: Split, distance: Int) -> Bool {
  @at == earlier.at + distance
    and @place == earlier.place
    and @hyphen == earlier.hyphen
    and @is_first_half == earlier.is_first_half
}

fn shifted(splits: [Split], distance: Int) -> List<Split> {
  splits.map(split => Split { ..split, at: split.at + distance })
}

// What a part's splits say

pub fn Part.hyphen_at_start(self) -> read Split? {
  @splits.first_where(split => split.is_at_hyphen() and split.at == 0)
}

fn Part.hyphen_at_end(self) -> read Split? {
  @splits.first_where(split => split.is_at_hyphen() and split.at == @text.size)
}

// The split between the two, if they're the halves of a hyphenated name in their written order.
pub fn Part.hyphen_before(self, next: Part) -> Split? {
  split = try @hyphen_at_end()
  if split.place == next.hyphen_at_start()?.place { split } else { none }
}

// Whether a word was split between the two, anywhere but at a hyphen. Their letters can't say, as
// in Ann Jo JoAnn.
pub fn Part.runs_into(self, next: Part) -> Bool {
  claim result == run_together(self, next)

  @splits.any(end => not end.is_at_hyphen() and @meets(next, end))
}

pub spec fn run_together(first: Part, second: Part) -> Bool {
  any end in first.splits {
    end.hyphen.size == 0
      and end.at == first.text.size
      and any start in second.splits { start.at == 0 and start.place == end.place }
  }
}

// Whether the part ends at this split of its own, and the next begins there.
fn Part.meets(self, next: Part, end: Split) -> Bool {
  end.at == @text.size and next.splits.any(start => start.at == 0 and start.place == end.place)
}

// The second begins just where the first ends in the full name, so there's no space between them.
pub spec fn are_side_by_side(first: Part, second: Part) -> Bool {
  first.places.last() is some(some(end))
    and second.places.first() is some(some(start))
    and end + 1 == start
}

pub proof fn halves_are_side_by_side(first: Part, second: Part, full: Str) {
  require first.is_from(full), second.is_from(full)
  require any end in first.splits {
    end.at == first.text.size
      and any start in second.splits { start.at == 0 and start.place == end.place }
  }

  claim are_side_by_side(first, second)
}

// The text without the hyphens at which the name was split. Those belong to neither half.
pub fn Part.bare_text(self) -> Text {
  claim if every split in @splits { not split.is_first_half or split.hyphen.size == 0 } {
    result == @text
  }

  claim result.size
    == @text.size - @splits.sum(split => if split.is_first_half { split.hyphen.size } else { 0 })

  var bare = "", from = 0
  for split in @splits {
    if not split.holds_hyphen() { continue }
    bare.add(@text[from..split.at - split.hyphen.size])
    from = split.at
  }

  bare + @text[from..]
}

// The customer may type a half with its hyphen or without, and it means the same.
pub fn Part.bare_form(self, typed: Str) -> Str {
  claim if every split in @splits { split.hyphen.size == 0 } { result == typed }

  var form = typed
  if @hyphen_at_start() is not none {
    form = unicode.split_prefix_where(form, is_hyphen_or_space).1
  }

  if @hyphen_at_end() is not none {
    form = unicode.split_suffix_where(form, is_hyphen_or_space).0
  }

  form
}

// What to start from when a system can't write the part as it is.
pub fn Part.other_spelling(self) -> Text {
  if @own_spelling.is_empty() { @bare_text() } else { @bare_form(@own_spelling) }
}

// The General table writes each of the others as the first.
fn is_hyphen(char: Char) -> Bool { char is '-' | '‐' | '‑' | '–' }

pub fn is_hyphen_or_space(char: Char) -> Bool { is_hyphen(char) or char.is_space() }

// Splitting

// Splits a part after that many of its graphemes, or after the hyphen that comes next. It does
// nothing if either side of the word would be blank.
pub fn Name.split(edit self, index: Size, after: Size) {
  require index < @parts.size
  claim identical(self, old self)
    or (@has_replaced(old self, index, 1, @parts[index..index + 2])
      and (old @parts)[index].is_split_into(@parts[index], @parts[index + 1]))

  @split_at(index, @parts[index].halves(after).0.size)
}

pub fn Part.halves(self, after: Size) -> (Str, Str) {
  before = unicode.first_graphemes(@text, after)
  (unicode.trim(before), unicode.trim(@text[before.size..]))
}

fn Name.split_at(edit self, index: Size, at: Size) {
  require index < @parts.size
  claim identical(self, old self)
    or (@has_replaced(old self, index, 1, @parts[index..index + 2])
      and (old @parts)[index].is_split_into(@parts[index], @parts[index + 1]))

  part = @parts[index]
  (hyphen, end) = part.hyphen_touching(at) else ("", at)
  (before, rest) = (part.text[..end], part.text[end..].trim_start_chars(" "))
  start = part.text.size - rest.size
  if visible.is_blank(before) or visible.is_blank(rest) { return }

  // A mark stays with the word that it touches, even if that's joined to another.
  if [before, rest].any(half => unicode.words(half).any(visible.is_blank)) { return }
  (some(_), some(place)) =
    (part.places[end - 1], part.places[start]) else panic("neither half has a space at the split")
  var first = Part {
    text: before,
    role: part.role,
    is_essential: part.is_essential,
    splits: part.splits.filter(split => split.at <= end),
    places: part.places[..end],
  }

  var second = Part {
    ..first,
    text: rest,
    splits: shifted(part.splits.filter(split => split.at > end), -start),
    places: part.places[start..],
  }

  if start == end {
    first.splits.push(Split { place, at: end, hyphen, is_first_half: true })
    second.splits.insert(0, Split { place, at: 0, hyphen, is_first_half: false })
    if not hyphen.is_empty() and part.own_spelling_of_halves(first) is some((of_first, of_second)) {
      first.own_spelling = of_first
      second.own_spelling = of_second
    }
  }

  @parts[index] = first
  @parts.insert(index + 1, second)
}

// Only spaces are lost. Neither half can be shortened unless the part could, or by an old choice.
// A split inside a word is recorded, and one at a space isn't.
spec fn Part.is_split_into(self, first: Part, second: Part) -> Bool {
  @text.starts_with(first.text)
    and second.text == @text[first.text.size..].trim_start_chars(" ")
    and (if first.text.size + second.text.size == @text.size {
      run_together(first, second)
        or any split in first.splits { split.hyphen.size > 0 and split.at == first.text.size }
    } else {
      every split in first.splits { @splits.has(split) }
    })
    and every half in [first, second] {
      can_be_seen(half.text) and half.is_essential == @is_essential and half.choices.is_empty()
    }
}

// The hyphen that touches this position and where it ends, if it has no space beside it in the full
// name. A doubled hyphen counts as one.
fn Part.hyphen_touching(self, at: Size) -> (Str, Size)? {
  (before, _) = unicode.split_suffix_where(@text[..at], is_hyphen)
  (_, rest) = unicode.split_prefix_where(@text[at..], is_hyphen)
  end = @text.size - rest.size
  is_after_letter = before.char_list().last() is some(char) and not char.is_space()
  is_before_letter = rest.char_list().first() is some(char) and not char.is_space()
  is_split = @splits.any(split => split.is_at_hyphen() and split.at == end)
  if before.size == end or not (is_split or (is_after_letter and is_before_letter)) { return none }
  (@text[before.size..end], end)
}

// An own spelling is divided at its matching hyphen. Unless it has as many as the part, which of
// its letters belong to each half would be a guess.
fn Part.own_spelling_of_halves(self, first: Part) -> (Text, Text)? {
  own = @bare_form(@own_spelling)
  if count_hyphenated(own) != count_hyphenated(@bare_text()) { return none }
  var rest = own
  for _ in 0..count_hyphenated(first.bare_text()) {
    rest = unicode.split_prefix_where(rest, is_hyphen).1
    rest = unicode.split_prefix_where(rest, char => not is_hyphen(char)).1
  }

  (own[..own.size - rest.size], unicode.split_prefix_where(rest, is_hyphen).1)
}

// How many pieces the text's hyphens divide it into.
fn count_hyphenated(text: Str) -> Size {
  unicode.split_where(text, is_hyphen).count(piece => not piece.is_empty())
}

// Joining

pub fn Name.join_with_next(edit self, index: Size) {
  require index < @parts.size - 1
  claim @has_replaced(old self, index, 2, [@parts[index]])
  claim any space in ["", " "] {
    @parts[index].text == (old @parts)[index].text + space + (old @parts)[index + 1].text
  }

  claim @parts[index].has_settings_of_both((old @parts)[index], (old @parts)[index + 1])

  // Only what was split apart is joined with no space.
  claim @parts[index].text == (old @parts)[index].text + " " + (old @parts)[index + 1].text
    or (old @parts)[index].hyphen_before((old @parts)[index + 1]) is not none
    or run_together((old @parts)[index], (old @parts)[index + 1])

  (first, second) = (@parts[index], @parts[index + 1])
  is_attached = first.hyphen_before(second) is not none or first.runs_into(second)
  @parts[index] = joined(first, if is_attached { "" } else { " " }, second)
  _ = @parts.remove(index + 1)
}

// Joining is no way around a part's being essential, and never lets a name pass for a title, or a
// title be cut short as a name.
spec fn Part.has_settings_of_both(self, first: Part, second: Part) -> Bool {
  match (first.role, second.role) {
    (:other, role) if role is not :other => @is_essential and @role == role
    (role, :other) if role is not :other => @is_essential and @role == role
    else => @is_essential == (first.is_essential or second.is_essential)
      and @role == if first.role is :unstated { second.role } else { first.role }
  }
}

pub fn joined(first: Part, space: Str, second: Part) -> Part {
  claim result.text == first.text + space + second.text
  claim result.has_settings_of_both(first, second)
  claim result.choices.is_empty()
  claim every full: Text {
    if first.is_from(full)
        and second.is_from(full)
        and (space == " " or (space == "" and are_side_by_side(first, second))) {
      result.is_from(full)
    }
  }

  claim are_splits_of(result.splits, first, second, first.text.size + space.size)
  claim if first.own_spelling.is_empty() and second.own_spelling.is_empty() {
    result.own_spelling.is_empty()
  }

  has_spelling = not first.own_spelling.is_empty() or not second.own_spelling.is_empty()
  Part {
    text: "{first.text}{space}{second.text}",
    role: joined_role(first.role, second.role),
    is_essential: first.is_essential
      or second.is_essential
      or (first.role is :other) != (second.role is :other),
    own_spelling: if has_spelling {
      between: Text = first.hyphen_before(second)?.hyphen else " "
      "{first.other_spelling()}{between}{second.other_spelling()}"
    } else {
      ""
    },
    splits: joined_splits(first, second, first.text.size + space.size),
    places: first.places + List<Size?>.filled(space.size, none) + second.places,
  }
}

table joined_role(first: Role, second: Role) -> Role {
  _                   | :other => first
  :other or :unstated | _      => second
  _                   | _      => first
}

// A split that's between the two is mended.
fn joined_splits(first: Part, second: Part, distance: Int) -> List<Split> {
  claim are_splits_of(result, first, second, distance)

  mended = first.splits.first_where(end => first.meets(second, end))?.place
  var splits = first.splits + shifted(second.splits, distance)
  splits.retain(split => split.place != mended)
  splits
}

// No split is made up, and none is lost unless both parts had it.
pub spec fn are_splits_of(splits: [Split], first: Part, second: Part, distance: Int) -> Bool {
  (every split in splits {
    first.splits.has(split) or any earlier in second.splits { split.is_shifted(earlier, distance) }
  })
    and (every split in first.splits { splits.has(split) or second.has_split(split.place) })
    and every earlier in second.splits {
      first.has_split(earlier.place) or any split in splits { split.is_shifted(earlier, distance) }
    }
}

spec fn Part.has_split(self, place: Int) -> Bool {
  any split in @splits { split.place == place }
}
