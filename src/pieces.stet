// Finds the words of a name's parts in a full name, so that its splits and joins can be made again.
//
// This only proposes places. The edits in name.stet make the parts, so a wrong place can't give a
// name a letter or take a space from it.
import ./lists { positions }
import ./name { Details, Name, PartDetails }
import ./reading
import ./visible { PlacedWord }

// A word of a part. It's a word of the full name too, or what a split has left of one.
pub data Piece {
  part: Size,
  text: Text,
  // Its position in the full name, or none if it isn't surely there.
  start: Size?,
}

// Whether the piece has the byte at that position of the full name.
pub fn Piece.covers(self, place: Size) -> Bool {
  @start is some(start) and start <= place < start + @text.size
}

// The part whose pieces are all at the start of the row, in their order. The row has positions in
// `pieces`.
pub fn part_in_row(pieces: [Piece], row: [Size?]) -> Size? {
  part = pieces[try row[0]].part
  its = positions(pieces).filter(at => pieces[at].part == part)
  if row.first_items(its.size) == its.map(at => some(at)) { part } else { none }
}

// The name's pieces in the order of its parts, with their places in another full name.
pub fn after_retyping(name: Name, full: Str) -> List<Piece> {
  (before, after) = (visible.placed_words(name.full), visible.placed_words(full))
  is_in_order = reading.is_written_order(name, name.parts)
  earlier = pieces_of(name)
  halves = earlier.filter(piece => not before.any(word => piece.is_all_of(word)))
  var pieces = earlier.map(piece => Piece { ..piece, start: none })
  texts: List<Text> = before.map(word => word.text)
  for index, word in before {
    // The second Ali is still the second only if no part has been moved, and no half reads the
    // same.
    can_count = is_in_order and not halves.any(half => half.text == word.text)
    same = counterpart(texts, index, after, can_count) else continue
    for at, piece in earlier {
      if piece.start is some(start) and word.covers(start) {
        pieces[at].start = same + start - word.start
      }
    }
  }

  if concatenated(before) == concatenated(after) { place_respaced(edit pieces, after, is_in_order) }
  pieces
}

fn pieces_of(name: Name) -> List<Piece> {
  var pieces = List<Piece>()
  for index, part in name.parts {
    for word in visible.placed_words(part.text) {
      pieces.push(Piece { part: index, text: word.text, start: part.places[word.start] })
    }
  }

  pieces
}

fn Piece.is_all_of(self, word: PlacedWord) -> Bool { @start == word.start and @text == word.text }

fn concatenated(words: [PlacedWord]) -> Text { words.map(word => word.text).join("") }

// A half is a word of its own if a space was put where it was split.
fn place_respaced(edit pieces: List<Piece>, words: [PlacedWord], is_in_order: Bool) {
  free = words.filter(word => not pieces.any(piece => piece.start == word.start))
  lost = positions(pieces).filter(at => pieces[at].start is none)
  texts: List<Text> = lost.map(at => pieces[at].text)
  for index, at in lost {
    pieces[at].start = counterpart(texts, index, free, is_in_order)
  }
}

// Where one of these texts begins among the words, if none like it has come or gone. Several that
// read the same can be told apart only by counting them.
fn counterpart(texts: [Text], index: Size, words: [PlacedWord], can_count: Bool) -> Size? {
  text = texts[index]
  like = words.filter(word => word.text == text)
  if like.size != texts.count(each => each == text) or (like.size > 1 and not can_count) {
    return none
  }

  like[texts[..index].count(each => each == text)].start
}

// A piece of a saved part, with the splits at its start and at its end.
data SavedPiece { part: Size, text: Text, opening: SplitId?, closing: SplitId? }

// What pairs the two sides of a saved split. Older records counted their cuts and their seams
// separately.
type SplitId = cut(Int) | seam(Int)

// The visible pieces of a saved name, in the order of its parts. They have no places in the record,
// and an older one may not have its splits either, so what the splits don't say goes by the
// letters.
pub fn as_saved(details: Details) -> List<Piece> {
  var saved = List<SavedPiece>()
  for index, part in details.parts {
    for word in visible.all_words(part.text) {
      (opening, closing) =
        (split_id_at(part, word.start), split_id_at(part, word.start + word.text.size))
      saved.push(SavedPiece { part: index, text: word.text, opening, closing })
    }
  }

  runs = runs_of(saved)
  texts = runs.map(run => run.map(at => saved[at].text).join(""))
  words = visible.placed_words(details.full)
  starts = starts_in_order(texts, words) else starts_in_any_order(texts, words)
  var pieces = saved.map(piece => Piece { part: piece.part, text: piece.text, start: none })
  for index, run in runs {
    var start = starts[index] else continue
    for at in run {
      pieces[at].start = start
      start += pieces[at].text.size
    }
  }

  pieces.filter(piece => not visible.is_blank(piece.text))
}

fn split_id_at(part: PartDetails, at: Size) -> SplitId? {
  if part.cuts.first_where(cut => cut.at == at) is some(cut) { return :cut(cut.number) }
  :seam(try part.seams.first_where(seam => seam.at == at)?.number)
}

// The pieces that are recorded as following each other, by their positions.
fn runs_of(saved: [SavedPiece]) -> List<List<Size>> {
  var runs = List<List<Size>>()
  for first, piece in saved {
    if piece.opening is not none { continue }
    var run: List<Size> = [first], last = first
    while saved[last].closing is some(split) {
      last = saved.find_where(next => next.opening == split) else break

      // Only a damaged record can lead back.
      if run.has(last) { break }
      run.push(last)
    }

    runs.push(run)
  }

  runs
}

// Where each text begins, if they spell the words just as they come. A lone mark has no place.
fn starts_in_order(texts: [Text], words: [PlacedWord]) -> List<Size?>? {
  var starts = List<Size?>(), left = words, done = 0
  for text in texts {
    if left.first() is some(word) and word.text[done..].starts_with(text) {
      starts.push(word.start + done)
      done += text.size
      if done == word.text.size { (left, done) = (left[1..], 0) }
    } else if visible.is_blank(text) {
      starts.push(none)
    } else {
      return none
    }
  }

  if left.is_empty() { starts } else { none }
}

// The whole words are placed first, so only those that an older record split are searched for.
fn starts_in_any_order(texts: [Text], words: [PlacedWord]) -> List<Size?> {
  var starts = List<Size?>.filled(texts.size, none), left = List<PlacedWord>()
  for word in words {
    whole = positions(texts).first_where(at => starts[at] is none and texts[at] == word.text)
    if whole is some(at) { starts[at] = word.start } else { left.push(word) }
  }

  _ = spell_out(edit starts, texts, left, 0)
  starts
}

// Places texts that have no start yet so that they spell the words, of which `done` bytes are
// spelled already. If that can't be done, it places none.
fn spell_out(edit starts: List<Size?>, texts: [Text], words: [PlacedWord], done: Size) -> Bool {
  word = words.first() else return true
  if done == word.text.size { return spell_out(edit starts, texts, words[1..], 0) }
  var tried = Set<Text>()
  for at, text in texts {
    if starts[at] is none and word.text[done..].starts_with(text) and tried.add(text) {
      starts[at] = word.start + done
      if spell_out(edit starts, texts, words, done + text.size) { return true }
      starts[at] = none
    }
  }

  false
}
