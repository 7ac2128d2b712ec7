// Compares how two texts store their accents, which may be with their letters or apart from them.
import unicode
import ./matching

// A letter with its accents, as it's stored but with no capitals. Its key has no accents either.
data Letter { stored: Text, key: Text }

// `matched` has each stretch of our text that stands for one of theirs, with that one.
pub fn are_stored_differently(ours: Str, theirs: Str, matched: [(Str, Str)]) -> Bool {
  if is_composed(ours) or is_composed(theirs) { return is_composed(ours) != is_composed(theirs) }

  pairs = matched.flat_map(((our_words, their_words)) => same_letters(our_words, their_words))
  if pairs.any(pair => pair.0 != pair.1) { return true }

  // Each may also have an accent apart that the other doesn't have at all.
  in_both = pairs.count(pair => not is_composed(pair.0))
  count_apart(ours) > in_both and count_apart(theirs) > in_both
}

fn is_composed(text: Str) -> Bool { unicode.nfc(text) == text }

fn count_apart(text: Str) -> Size {
  letters_of(text).count(letter => not is_composed(letter.stored))
}

fn letters_of(text: Str) -> List<Letter> {
  unicode.graphemes(text)
    .map(each => Letter { stored: unicode.fold_simple(each), key: matching.bare_letters(each) })
    .filter(letter => not letter.key.is_empty())
}

// How each text stores the letters that read the same in both. Their second e goes with our second,
// counting from where theirs begins if it's just a piece of ours.
fn same_letters(our_words: Str, their_words: Str) -> List<(Text, Text)> {
  (ours, theirs) = (letters_of(our_words), letters_of(their_words))
  var left = copy ours[find_piece(ours, theirs) else 0..], pairs = List<(Text, Text)>()
  for their in theirs {
    at = left.find_where(letter => letter.key == their.key) else continue
    our = left.remove(at)
    if unicode.equals_no_case(unicode.nfd(our.stored), unicode.nfd(their.stored)) {
      pairs.push((our.stored, their.stored))
    }
  }

  pairs
}

fn find_piece(whole: [Letter], piece: [Letter]) -> Size? {
  (keys, wanted) = (whole.map(letter => letter.key), piece.map(letter => letter.key))
  for start in 0..keys.size {
    if keys[start..].first_items(wanted.size) == wanted { return start }
  }

  none
}
