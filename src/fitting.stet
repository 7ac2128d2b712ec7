// Fits the words of a name into a field of limited length.
import ./formats { Length }

// An empty word is a part that's left out.
pub type Word = List<Char>

pub data Slot {
  whole: Word,
  initial: Word,
  // If it's fixed, it's written whole or there's no version at all.
  is_fixed: Bool,
  // Words of a lower rank get their room first.
  rank: Int,
}

pub data TooLong { excess: Int }

// A word takes its own length and a space. The field is given one more place, for the last space.
fn room_for(word: [Char]) -> Int {
  if word.is_empty() { 0 } else { word.size + 1 }
}

// Returns a word for each slot. One that isn't fixed is whole if there's room, or else an initial,
// or else left out.
pub fn fit(slots: [Slot], max_length: Length) -> List<Word> {
  claim fails == (fixed_words(slots).sum(word => room_for(word)) - 1 > max_length)
  claim if succeeds {
    result.size == slots.size
      and result.sum(word => room_for(word)) - 1 <= max_length
      and every i, slot in slots { is_form_of(result[i], slot) }
  }

  // Nothing is shortened if everything fits.
  claim if succeeds and slots.sum(slot => room_for(slot.whole)) - 1 <= max_length {
    every i, slot in slots { result[i] == slot.whole }
  }

  if slots.sum(slot => room_for(slot.whole)) - 1 <= max_length {
    return slots.map(slot => slot.whole)
  }

  var words = fixed_words(slots)
  var used = words.sum(word => room_for(word)) - 1
  if used > max_length { fail TooLong { excess: used - max_length } }

  for index in by_rank(slots) {
    invariant used == words.sum(word => room_for(word)) - 1 and used <= max_length

    slot = slots[index]
    if slot.is_fixed or not words[index].is_empty() { continue }
    word = if used + room_for(slot.whole) <= max_length { slot.whole } else { slot.initial }
    if used + room_for(word) <= max_length {
      used += room_for(word)
      words[index] = word
    }
  }

  words
}

pub spec fn is_form_of(word: [Char], slot: Slot) -> Bool {
  word == slot.whole or (not slot.is_fixed and (word == slot.initial or word.size == 0))
}

fn fixed_words(slots: [Slot]) -> List<Word> {
  slots.map(slot => if slot.is_fixed { slot.whole } else { Word() })
}

// The slots' positions. Among equals, the earlier comes first.
fn by_rank(slots: [Slot]) -> List<Size> {
  List.filled_by(slots.size, index => Size(index)).sorted_by(index => slots[index].rank)
}

// Writes the words with a space before each, except the first and any that's attached.
pub fn join(words: [Word], is_attached: fn(Size) -> Bool) -> List<Char> {
  claim result.size <= max(words.sum(word => room_for(word)) - 1, 0)
  claim every char in result {
    char == ' ' or any word in words { word.has(char) }
  }

  claim every word in words { holds_run(result, word) }

  var line = List<Char>()
  for at, word in words {
    invariant room_for(line) <= words[..at].sum(each => room_for(each))
    invariant every each in words[..at] { holds_run(line, each) }

    if word.is_empty() { continue }
    if not line.is_empty() and not is_attached(at) { line.push(' ') }
    line.extend(word)
  }

  line
}

// The whole word is somewhere in the line, unbroken.
pub spec fn holds_run(line: [Char], word: [Char]) -> Bool {
  any at in 0..=line.size - word.size { line[at..at + word.size] == word }
}
