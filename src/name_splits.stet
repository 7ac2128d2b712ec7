// Splits and joins a name's parts.
part of name

// One side of a hyphen at which the name was split. The two sides have the same number, since their
// text can't tell one Paul of Jean-Paul Paul from the other.
pub data Cut {
  // The position of the split in the full name. Older records just counted their splits.
  number: Int,
  // It's in the text of the first half, whichever side of it the split was on.
  hyphen: Text,
  is_first_half: Bool,
  // The position in the part's text. It's at one end, unless the half was joined to another part.
  at: Size,
}

// One side of any other place at which a word was split. Its fields are as in a Cut.
pub data Seam { number: Int, at: Size }

pub spec fn Cut.is_moved(self, earlier: Cut, distance: Int) -> Bool {
  @at == earlier.at + distance
    and @number == earlier.number
    and @hyphen == earlier.hyphen
    and @is_first_half == earlier.is_first_half
}

fn moved(cuts: [Cut], distance: Int) -> List<Cut> {
  cuts.map(cut => Cut { ..cut, at: cut.at + distance })
}

spec fn Seam.is_moved(self, earlier: Seam, distance: Int) -> Bool {
  @at == earlier.at + distance and @number == earlier.number
}

fn moved_seams(seams: [Seam], distance: Int) -> List<Seam> {
  seams.map(seam => Seam { ..seam, at: seam.at + distance })
}

// What a part's splits say

pub fn Part.cut_at_start(self) -> read Cut? { @cuts.first_where(cut => cut.at == 0) }

pub fn Part.cut_at_end(self) -> read Cut? { @cuts.first_where(cut => cut.at == @text.size) }

// The cut between the two, if they're its halves in their written order.
pub fn Part.cut_before(self, next: Part) -> Cut? {
  cut = try @cut_at_end()
  if cut.number == next.cut_at_start()?.number { cut } else { none }
}

// Whether a word was split between the two, anywhere but at a hyphen. Their letters can't say, as
// in Ann Jo JoAnn.
pub fn Part.runs_into(self, next: Part) -> Bool {
  claim result == run_together(self, next)

  @seam_before(next) is not none
}

pub spec fn run_together(first: Part, second: Part) -> Bool {
  any end in first.seams {
    end.at == first.text.size and second.seams.has(Seam { ..end, at: 0 })
  }
}

// The number of the seam between the two, if they're its pieces in their written order.
fn Part.seam_before(self, next: Part) -> Int? {
  @seams.first_where(
    seam => seam.at == @text.size and next.seams.has(Seam { ..seam, at: 0 })
  )?.number
}

// The second begins just where the first ends in the full name, so there's no space between them.
pub spec fn are_side_by_side(first: Part, second: Part) -> Bool {
  first.places.last() is some(some(end))
    and second.places.first() is some(some(start))
    and end + 1 == start
}

pub proof fn halves_are_side_by_side(first: Part, second: Part, full: Str) {
  require first.is_from(full), second.is_from(full)
  require any end in first.cuts {
    end.at == first.text.size
      and any start in second.cuts { start.at == 0 and start.number == end.number }
  }

  claim are_side_by_side(first, second)
}

// The text without the hyphens at which the name was split. Those belong to neither half.
pub fn Part.bare_text(self) -> Text {
  claim if every cut in @cuts { not cut.is_first_half } { result == @text }
  claim result.size
    == @text.size - @cuts.sum(cut => if cut.is_first_half { cut.hyphen.size } else { 0 })

  var bare = "", from = 0
  for cut in @cuts {
    if not cut.is_first_half { continue }
    bare.add(@text[from..cut.at - cut.hyphen.size])
    from = cut.at
  }

  bare + @text[from..]
}

// The customer may type a half with its hyphen or without, and it means the same.
pub fn Part.bare_form(self, typed: Str) -> Str {
  claim if @cuts.is_empty() { result == typed }

  var form = typed
  if @cut_at_start() is not none {
    form = unicode.split_prefix_where(form, is_hyphen_or_space).1
  }

  if @cut_at_end() is not none {
    form = unicode.split_suffix_where(form, is_hyphen_or_space).0
  }

  form
}

// What to start from when a system can't write the part as it is.
pub fn Part.other_spelling(self) -> Text {
  if @own_spelling.is_empty() { @bare_text() } else { @bare_form(@own_spelling) }
}

// The General table writes each of the others as the first.
fn is_hyphen(char: Char) -> Bool { char is '-' | '‐' | '‑' | '–' }

pub fn is_hyphen_or_space(char: Char) -> Bool { is_hyphen(char) or char.is_space() }

// Splitting

// Splits a part after that many of its graphemes, or after the hyphen that comes next. It does
// nothing if either side of the word would be blank.
pub fn Name.split(edit self, index: Size, after: Size) {
  require index < @parts.size
  claim identical(self, old self)
    or (@has_replaced(old self, index, 1, @parts[index..index + 2])
      and (old @parts)[index].is_split_into(@parts[index], @parts[index + 1]))

  @split_at(index, @parts[index].halves(after).0.size)
}

pub fn Part.halves(self, after: Size) -> (Str, Str) {
  before = unicode.first_graphemes(@text, after)
  (unicode.trim(before), unicode.trim(@text[before.size..]))
}

fn Name.split_at(edit self, index: Size, at: Size) {
  require index < @parts.size
  claim identical(self, old self)
    or (@has_replaced(old self, index, 1, @parts[index..index + 2])
      and (old @parts)[index].is_split_into(@parts[index], @parts[index + 1]))

  part = @parts[index]
  (hyphen, end) = part.hyphen_at(at) else ("", at)
  (before, rest) = (part.text[..end], part.text[end..].trim_start_chars(" "))
  start = part.text.size - rest.size
  if visible.is_blank(before) or visible.is_blank(rest) { return }

  // A mark stays with the word that it touches, even if that's joined to another.
  if [before, rest].any(half => unicode.words(half).any(visible.is_blank)) { return }
  (some(_), some(number)) =
    (part.places[end - 1], part.places[start]) else panic("neither half has a space at the split")
  var first = Part {
    text: before,
    role: part.role,
    is_essential: part.is_essential,
    cuts: part.cuts.filter(cut => cut.at <= end),
    seams: part.seams.filter(seam => seam.at <= end),
    places: part.places[..end],
  }

  var second = Part {
    ..first,
    text: rest,
    cuts: moved(part.cuts.filter(cut => cut.at > end), -start),
    seams: moved_seams(part.seams.filter(seam => seam.at > end), -start),
    places: part.places[start..],
  }

  if start == end and not hyphen.is_empty() {
    first.cuts.push(Cut { number, hyphen, is_first_half: true, at: end })
    second.cuts.insert(0, Cut { number, hyphen, is_first_half: false, at: 0 })
    if part.own_spelling_of_halves(first) is some((of_first, of_second)) {
      first.own_spelling = of_first
      second.own_spelling = of_second
    }
  } else if start == end {
    first.seams.push(Seam { number, at: end })
    second.seams.insert(0, Seam { number, at: 0 })
  }

  @parts[index] = first
  @parts.insert(index + 1, second)
}

// Only spaces are lost. Neither half can be shortened unless the part could, or by an old choice.
// A split inside a word leaves a cut or a seam, and one at a space adds no seam.
spec fn Part.is_split_into(self, first: Part, second: Part) -> Bool {
  @text.starts_with(first.text)
    and second.text == @text[first.text.size..].trim_start_chars(" ")
    and (if first.text.size + second.text.size == @text.size {
      run_together(first, second) or any cut in first.cuts { cut.at == first.text.size }
    } else {
      every seam in first.seams { @seams.has(seam) }
    })
    and every half in [first, second] {
      can_be_seen(half.text) and half.is_essential == @is_essential and half.choices.is_empty()
    }
}

// The hyphen that touches this position and where it ends, if it has no space beside it in the full
// name. A doubled hyphen counts as one.
fn Part.hyphen_at(self, at: Size) -> (Str, Size)? {
  (before, _) = unicode.split_suffix_where(@text[..at], is_hyphen)
  (_, rest) = unicode.split_prefix_where(@text[at..], is_hyphen)
  end = @text.size - rest.size
  is_after_letter = before.char_list().last() is some(char) and not char.is_space()
  is_before_letter = rest.char_list().first() is some(char) and not char.is_space()
  is_cut = @cuts.any(cut => cut.at == end)
  if before.size == end or not (is_cut or (is_after_letter and is_before_letter)) { return none }
  (@text[before.size..end], end)
}

// An own spelling is divided at its matching hyphen. Unless it has as many as the part, which of
// its letters belong to each half would be a guess.
fn Part.own_spelling_of_halves(self, first: Part) -> (Text, Text)? {
  own = @bare_form(@own_spelling)
  if count_hyphenated(own) != count_hyphenated(@bare_text()) { return none }
  var rest = own
  for _ in 0..count_hyphenated(first.bare_text()) {
    rest = unicode.split_prefix_where(rest, is_hyphen).1
    rest = unicode.split_prefix_where(rest, char => not is_hyphen(char)).1
  }

  (own[..own.size - rest.size], unicode.split_prefix_where(rest, is_hyphen).1)
}

// How many pieces the text's hyphens divide it into.
fn count_hyphenated(text: Str) -> Size {
  unicode.split_where(text, is_hyphen).count(piece => not piece.is_empty())
}

// Joining

pub fn Name.join_with_next(edit self, index: Size) {
  require index < @parts.size - 1
  claim @has_replaced(old self, index, 2, [@parts[index]])
  claim any space in ["", " "] {
    @parts[index].text == (old @parts)[index].text + space + (old @parts)[index + 1].text
  }

  claim @parts[index].has_settings_of_both((old @parts)[index], (old @parts)[index + 1])

  // Only what was split apart is joined with no space.
  claim @parts[index].text == (old @parts)[index].text + " " + (old @parts)[index + 1].text
    or (old @parts)[index].cut_before((old @parts)[index + 1]) is not none
    or run_together((old @parts)[index], (old @parts)[index + 1])

  (first, second) = (@parts[index], @parts[index + 1])
  is_attached = first.cut_before(second) is not none or first.runs_into(second)
  @parts[index] = joined(first, if is_attached { "" } else { " " }, second)
  _ = @parts.remove(index + 1)
}

// Joining is no way around a part's being essential, and never lets a name pass for a title, or a
// title be cut short as a name.
spec fn Part.has_settings_of_both(self, first: Part, second: Part) -> Bool {
  match (first.role, second.role) {
    (:other, role) if role is not :other => @is_essential and @role == role
    (role, :other) if role is not :other => @is_essential and @role == role
    else => @is_essential == (first.is_essential or second.is_essential)
      and @role == if first.role is :unstated { second.role } else { first.role }
  }
}

pub fn joined(first: Part, space: Str, second: Part) -> Part {
  claim result.text == first.text + space + second.text
  claim result.has_settings_of_both(first, second)
  claim result.choices.is_empty()
  claim every full: Text {
    if first.is_from(full)
        and second.is_from(full)
        and (space == " " or (space == "" and are_side_by_side(first, second))) {
      result.is_from(full)
    }
  }

  claim every cut in result.cuts {
    first.cuts.has(cut)
      or any earlier in second.cuts { cut.is_moved(earlier, first.text.size + space.size) }
  }

  claim are_seams_of(result.seams, first, second, first.text.size + space.size)
  claim if first.own_spelling.is_empty() and second.own_spelling.is_empty() {
    result.own_spelling.is_empty()
  }

  mended = first.cut_before(second)
  var cuts = first.cuts + moved(second.cuts, first.text.size + space.size)
  cuts.retain(cut => cut.number != mended?.number)
  has_spelling = not first.own_spelling.is_empty() or not second.own_spelling.is_empty()
  Part {
    text: "{first.text}{space}{second.text}",
    role: joined_role(first.role, second.role),
    is_essential: first.is_essential
      or second.is_essential
      or (first.role is :other) != (second.role is :other),
    own_spelling: if has_spelling {
      "{first.other_spelling()}{mended?.hyphen else " "}{second.other_spelling()}"
    } else {
      ""
    },
    cuts,
    seams: joined_seams(first, second, first.text.size + space.size),
    places: first.places + List<Size?>.filled(space.size, none) + second.places,
  }
}

table joined_role(first: Role, second: Role) -> Role {
  _                   | :other => first
  :other or :unstated | _      => second
  _                   | _      => first
}

fn joined_seams(first: Part, second: Part, distance: Int) -> List<Seam> {
  claim are_seams_of(result, first, second, distance)

  mended = first.seam_before(second)
  (first.seams + moved_seams(second.seams, distance)).filter(seam => seam.number != mended)
}

// No seam is made up, and none is lost unless both parts had it.
pub spec fn are_seams_of(seams: [Seam], first: Part, second: Part, distance: Int) -> Bool {
  (every seam in seams {
    first.seams.has(seam) or any earlier in second.seams { seam.is_moved(earlier, distance) }
  })
    and (every seam in first.seams { seams.has(seam) or second.has_seam(seam.number) })
    and every earlier in second.seams {
      first.has_seam(earlier.number) or any seam in seams { seam.is_moved(earlier, distance) }
    }
}

spec fn Part.has_seam(self, number: Int) -> Bool {
  any seam in @seams { seam.number == number }
}
