// Divides a full name into parts as it was divided before, by making each split and join again.
part of name

// Changes the full name, and divides it into parts again. A word that's still there keeps its
// splits, and a part keeps what was said about it, unless they could be mistaken for another's.
pub fn Name.set_full(edit self, full: Str) {
  // Nothing is trimmed, capitalized or normalized.
  claim @full == full

  // That a part's settings come from the right one is only tested.
  claim identical(self, old self) or every part in @parts { part.is_kept_or_new(old @parts) }

  if full == @full { return }
  (earlier, found) = (@parts, pieces.after_retyping(self, full))
  self = Name { ..self, full, parts: words_as_parts(full) }
  @split_before(found)
  sources = @join_as(found)
  @parts = List.filled_by(@parts.size, at => {
    part = @parts[at]
    if sources[at] is some(index) and earlier[index].text == part.text {
      part.with_settings_of(earlier[index])
    } else {
      part.with_settings_of(Part { text: part.text })
    }
  })
}

// The name that was saved, with its parts made as they would be today.
pub fn Name.restored(saved: Details) -> Name {
  claim (result.full, result.greeting, result.language)
    == (saved.full, saved.greeting, saved.language)

  found = pieces.as_saved(saved)
  var name = Name {
    full: saved.full,
    parts: words_as_parts(saved.full),
    greeting: saved.greeting,
    language: saved.language,
  }

  name.split_before(found)
  if name.parts.all(part => part.owner_among(found) is not none) {
    name.parts.sort_by_int(part => part.owner_among(found) else panic("each has one"))
  }

  for at, source in name.join_as(found) {
    index = source else continue
    name.parts[at] = name.parts[at].with_settings_of(saved.parts[index].as_part())
  }

  name
}

// It has the settings of an earlier part with the same text, or else it's essential and has none.
spec fn Part.is_kept_or_new(self, earlier: [Part]) -> Bool {
  said = Part { ..self, splits: [], places: [] }
  identical(said, Part { text: @text, is_essential: true })
    or any kept in earlier { identical(said, Part { ..kept, splits: [], places: [] }) }
}

fn words_as_parts(full: Str) -> List<Part> {
  claim every part in result { part.is_from(full) and can_be_seen(part.text) }

  visible.placed_words(full).map(word => Part {
    text: word.text,
    places: List.filled_by(word.text.size, at => some(Size(word.start + at))),
  })
}

fn Part.with_settings_of(self, other: Part) -> Part {
  Part { ..other, text: @text, splits: @splits, places: @places }
}

// Splits the full name's words wherever a piece begins inside one.
fn Name.split_before(edit self, found: [Piece]) {
  claim identical(self, Name { ..old self, parts: @parts })

  for start in found.filter_map(piece => piece.start) {
    index = @parts.find_where(part => part.places[1..].has(start)) else continue
    @split_at(index, @parts[index].places.find(start) else panic("it was just found"))
  }
}

// Joins the pieces of each earlier part, if they're all there in a row. Returns the position of the
// earlier part that each part now stands for, if there is one.
fn Name.join_as(edit self, found: [Piece]) -> List<Size?> {
  claim identical(self, Name { ..old self, parts: @parts })

  owners = @parts.map(part => part.owner_among(found))
  var sources = List<Size?>(), at = 0
  while at < owners.size {
    source = pieces.part_in_row(found, owners[at..])
    count = if source is none { 1 } else { found.count(piece => piece.part == source) }
    for _ in 1..count { @join_with_next(sources.size) }
    sources.push(source)
    at += count
  }

  sources
}

// The piece that has the part's first visible letter.
fn Part.owner_among(self, found: [Piece]) -> Size? {
  marks = unicode.split_prefix_where(@text, unicode.is_default_ignorable).0
  place = try @places[marks.size]
  found.find_where(piece => piece.covers(place))
}
