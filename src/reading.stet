// Judges how a name's parts read beside its full name, in their order and their spacing.
//
// This goes by their letters, which are all that a reader can see. `Part.places` says where a part
// came from, and once it's moved, that may not be where it's read. The parts JoJo and Jo still
// spell Jo JoJo, though their places run backward. And a record has no places, so going by them
// would let a document's differences change just because the record was opened for a correction.
// So places are used only to say which of the letters are left out.
import unicode
import ./name { Name, Part, is_hyphen_or_space }
import ./spelling
import ./visible

// Whether these parts come in the same order as in the full name. They needn't be all of its parts.
pub fn is_written_order(name: Name, parts: [Part]) -> Bool {
  claim result
    == (parts.flat_map(part => part.text.char_list().filter(char => not char.is_space()))
      == with_only(name, parts).char_list().filter(char => not char.is_space()))

  parts.flat_map(part => without_spaces(part.text)) == without_spaces(with_only(name, parts))
}

// The full name, with spaces in place of whatever isn't in these parts.
fn with_only(name: Name, parts: [Part]) -> Text {
  claim result.size == name.full.size and every at, byte in name.full.bytes {
    result.bytes[at] == if any part in parts { part.places.has(some(at)) } { byte } else { ' ' }
  }

  var bytes = List<u8>.filled(name.full.size, ' ')
  places = parts.flat_map(part => part.places)
  for done, place in places {
    invariant bytes.size == name.full.size and every at, byte in name.full.bytes {
      bytes[at] == if places[..done].has(some(at)) { byte } else { ' ' }
    }

    if place is some(at) { bytes[at] = name.full.bytes[at] }
  }

  bytes.into_text() else panic("a part has whole characters")
}

// Whether the full name's own spacing or accents are lost when it's written from these parts. That
// can happen even to a tidy name, if a move leaves its letters in order, as it does in Jo JoJo.
pub fn has_other_spacing(name: Name, parts: [Part]) -> Bool {
  claim if spelling.tidy(name.full) != name.full { result }

  if spelling.tidy(name.full) != name.full { return true }
  var written = ""
  for index, part in parts {
    if index > 0 and not parts[index - 1].runs_into(part) { written.add(" ") }
    written.add(part.text)
  }

  is_written_order(name, parts) and between_gaps(written) != between_gaps(with_only(name, parts))
}

// What lies between the text's spaces and hyphens.
fn between_gaps(text: Str) -> List<Str> {
  unicode.split_where(text, is_hyphen_or_space).filter(piece => not piece.is_empty())
}

// The parts in the order of the full name. If moving and joining them has lost that, it's the full
// name's own words.
pub fn written_parts(name: Name) -> List<Part> {
  if is_written_order(name, name.parts) { return name.parts }
  all = visible_letters(name.full)
  var left = name.parts.map(part => (without_spaces(part.text), part))
  var ordered = List<Part>(), at = 0

  // The longest is tried first, since John would also match the start of Johnson.
  left.sort_by(((its, _)) => -its.size)
  while at < all.size {
    index = left.find_where(((its, _)) => all[at..].first_items(its.size) == its)
      else return visible.words(name.full).map(word => Part { text: word })
    (its, part) = left.remove(index)
    at += its.size
    ordered.push(part)
  }

  ordered
}

// Where each of these is read in the full name. They have to spell it, as `written_parts` do.
pub fn ranges_of(name: Name, parts: [Part]) -> List<(Size, Size)> {
  marks = visible.lone_marks(name.full)
  all = unicode.char_indices(name.full)
    .filter(((index, char)) => not char.is_space() and not marks.any(mark => mark.covers(index)))
  var ranges = List<(Size, Size)>(), at = 0
  for part in parts {
    start = all[at].0
    at += without_spaces(part.text).size
    (last, char) = all[at - 1]
    ranges.push((start, last + char.utf8_size()))
  }

  ranges
}

fn without_spaces(text: Str) -> List<Char> { text.char_list().filter(char => not char.is_space()) }

// The letters that a full name gives to its parts.
fn visible_letters(full: Str) -> List<Char> {
  visible.words(full).flat_map(word => word.char_list())
}
