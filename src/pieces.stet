// Finds the words of a name's parts in a full name, so that its splits and joins can be made again.
//
// This only proposes places. The edits in name.stet make the parts, so a wrong place can't give a
// name a letter or take a space from it.
import ./name { Name }
import ./visible { PlacedWord }

// A word of a part. It's a word of the full name too, or what a split has left of one.
pub data Piece {
  part: Size,
  text: Text,
  // Its position in the full name, or none if it isn't surely there.
  start: Size?,
}

// Whether the piece has the byte at that position of the full name.
pub fn Piece.covers(self, place: Size) -> Bool {
  @start is some(start) and start <= place < start + @text.size
}

// The part whose pieces are all at the start of the row, in their order. The row has positions in
// `pieces`.
pub fn part_in_row(pieces: [Piece], row: [Size?]) -> Size? {
  part = pieces[try row[0]].part
  its = positions(pieces).filter(at => pieces[at].part == part)
  if row.first_items(its.size) == its.map(at => some(at)) { part } else { none }
}

fn positions<T>(items: [T]) -> List<Size> { List.filled_by(items.size, at => Size(at)) }

// The name's pieces in the order of its parts, with their places in another full name.
pub fn after_retyping(name: Name, full: Str) -> List<Piece> {
  (before, after) = (visible.placed_words(name.full), visible.placed_words(full))
  is_in_order = name.is_written_order(name.parts)
  earlier = pieces_of(name)
  halves = earlier.filter(piece => not before.any(word => piece.is_all_of(word)))
  var pieces = earlier.map(piece => Piece { ..piece, start: none })
  texts: List<Text> = before.map(word => word.text)
  for index, word in before {
    // The second Ali is still the second only if no part has been moved, and no half reads the
    // same.
    can_count = is_in_order and not halves.any(half => half.text == word.text)
    same = counterpart(texts, index, after, can_count) else continue
    for at, piece in earlier {
      if piece.start is some(start) and word.covers(start) {
        pieces[at].start = same + start - word.start
      }
    }
  }

  if letters(before) == letters(after) { place_respaced(edit pieces, after, is_in_order) }
  pieces
}

fn pieces_of(name: Name) -> List<Piece> {
  var pieces = List<Piece>()
  for index, part in name.parts {
    for word in visible.placed_words(part.text) {
      pieces.push(Piece { part: index, text: word.text, start: part.places[word.start] })
    }
  }

  pieces
}

fn Piece.is_all_of(self, word: PlacedWord) -> Bool { @start == word.start and @text == word.text }

fn letters(words: [PlacedWord]) -> Text { words.map(word => word.text).join("") }

// A half is a word of its own if a space was put where it was split.
fn place_respaced(edit pieces: List<Piece>, words: [PlacedWord], is_in_order: Bool) {
  free = words.filter(word => not pieces.any(piece => piece.start == word.start))
  lost = positions(pieces).filter(at => pieces[at].start is none)
  texts: List<Text> = lost.map(at => pieces[at].text)
  for index, at in lost {
    pieces[at].start = counterpart(texts, index, free, is_in_order)
  }
}

// Where one of these texts begins among the words, if none like it has come or gone. Several that
// read the same can be told apart only by counting them.
fn counterpart(texts: [Text], index: Size, words: [PlacedWord], can_count: Bool) -> Size? {
  text = texts[index]
  like = words.filter(word => word.text == text)
  if like.size != texts.count(each => each == text) or (like.size > 1 and not can_count) {
    return none
  }

  like[texts[..index].count(each => each == text)].start
}
