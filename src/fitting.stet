// Fits the words of a name into a field of limited length.
import unicode
import ./formats { Length, Separator }
import ./lists { positions }

// An empty word is a part that's left out.
pub type Word = List<Char>

pub data Slot {
  whole: Word,
  initial: Word,
  // If it's fixed, it's written whole or there's no version at all.
  is_fixed: Bool,
  // Words of a lower rank get their room first.
  rank: Int,
  link: Link? = none,
  // It follows the word if the next word's slot has none, in place of the space or the joiner.
  separator: Separator? = none,
}

// If a word comes right after that of the slot at `after`, the joiner takes the place of the space.
pub data Link { after: Size, joiner: Word }

pub data TooLong { excess: Int }

// What's written before each word. That's nothing for the first, and for one that's left out.
pub fn gaps(slots: [Slot], words: [Word]) -> List<Word> {
  claim result.size == words.size and every at, gap in result { is_gap(gap, slots, words, at) }

  List.filled_by(words.size, at => gap_before(slots, words, at))
}

// A separator takes the place of the usual gap.
pub spec fn is_gap(gap: [Char], slots: [Slot], words: [Word], at: Int) -> Bool {
  if not any before in 0..at { are_separated(slots, words, before, at) } {
    return is_usual_gap(gap, slots[at], words, at)
  }

  every before in 0..at {
    if are_neighbors(words, before, at) {
      slots[before].separator is some(separator) and gap == rest_of(separator, words[before])
    }
  }
}

pub spec fn are_separated(slots: [Slot], words: [Word], first: Int, second: Int) -> Bool {
  are_neighbors(words, first, second)
    and slots[first].separator is not none
    and slots[second].separator is none
}

// Between two words there's one space, or else their link's joiner. There's nothing anywhere else.
pub spec fn is_usual_gap(gap: [Char], slot: Slot, words: [Word], at: Int) -> Bool {
  if words[at].size == 0 or every before in 0..at { words[before].size == 0 } { return gap == [] }
  if slot.link is some(link) and are_neighbors(words, link.after, at) {
    gap == link.joiner
  } else {
    gap == [' ']
  }
}

// Both words are there, with none between them.
pub spec fn are_neighbors(words: [Word], first: Int, second: Int) -> Bool {
  0 <= first < second < words.size
    and words[first].size > 0
    and words[second].size > 0
    and every between in first + 1..second { words[between].size == 0 }
}

fn gap_before(slots: [Slot], words: [Word], at: Size) -> Word {
  claim is_gap(result, slots, words, at)

  separator_before(slots, words, at) else usual_gap(slots[at], words, at)
}

// What's written for a separator, if one comes before this word.
pub fn separator_before(slots: [Slot], words: [Word], at: Size) -> Word? {
  if words[at].is_empty() or slots[at].separator is not none { return none }
  before = try previous(words, at)
  rest_of(try slots[before].separator, words[before])
}

// A word that ends with the separator's mark doesn't get it twice.
fn rest_of(separator: Separator, word: [Char]) -> Word {
  claim every char in result { char == separator.mark or char == ' ' }

  last = word.last_where(char => not unicode.is_default_ignorable(char))
  all = separator.text.char_list()
  if last == separator.mark { copy all[1..] } else { all }
}

// What's written before the word if no separator is.
pub fn usual_gap(slot: Slot, words: [Word], at: Size) -> Word {
  claim is_usual_gap(result, slot, words, at)

  if words[at].is_empty() { return [] }
  if used_link(slot, words, at) is some(link) { return link.joiner }
  if previous(words, at) is none { [] } else { [' '] }
}

// The slot's link, if both of its words are there with none between them.
pub fn used_link(slot: Slot, words: [Word], at: Size) -> Link? {
  claim result
    == if slot.link is some(link) and are_neighbors(words, link.after, at) {
      slot.link
    } else {
      none
    }

  link = try slot.link
  if not words[at].is_empty() and previous(words, at) == link.after { link } else { none }
}

// The last word before this one that isn't left out.
pub fn previous(words: [Word], at: Size) -> Size? {
  words[..at].find_last_where(word => not word.is_empty())
}

pub fn length(slots: [Slot], words: [Word]) -> Int {
  claim result == size_of(words) + size_of(gaps(slots, words))
  claim if (every slot in slots { slot.link is none })
      and has_separators_first(slots)
      and size_of(words) > 0 {
    result <= spaced_size(words) + extra_room(slots, words, words.size)
      and if every slot in slots { slot.separator is none } { result == spaced_size(words) }
  } by {
    one_space_between(slots, words, gaps(slots, words), words.size)
  }

  words.sum(word => word.size) + gaps(slots, words).sum(gap => gap.size)
}

pub spec fn size_of(words: [Word]) -> Int { words.sum(word => word.size) }

pub spec fn spaced_size(words: [Word]) -> Int {
  size_of(words) + words.count(word => word.size > 0) - 1
}

// Then a line has one separator at most.
pub spec fn has_separators_first(slots: [Slot]) -> Bool {
  every at, slot in slots {
    slot.separator is none or every before in 0..at { slots[before].separator is not none }
  }
}

// What a separator among the first words may take, beyond the room for a space.
pub spec fn extra_room(slots: [Slot], words: [Word], end: Int) -> Int {
  is_needed = (any at in 0..end {
    words[at].size > 0 and slots[at].separator is some(:comma_and_space)
  }) and any at in 0..end { words[at].size > 0 and slots[at].separator is none }

  if is_needed { 1 } else { 0 }
}

proof fn one_space_between(slots: [Slot], words: [Word], between: [Word], end: Int) {
  require 0 <= end <= words.size, between.size == words.size, slots.size >= words.size
  require every at, gap in between { slots[at].link is none and is_gap(gap, slots, words, at) }
  require has_separators_first(slots)
  decreases end

  spec count = words[..end].count(word => word.size > 0)
  claim size_of(between[..end]) <= max(count - 1, 0) + extra_room(slots, words, end)
  claim if every slot in slots { slot.separator is none } {
    size_of(between[..end]) == max(count - 1, 0)
  }

  claim (count == 0) == every at in 0..end { words[at].size == 0 }
  claim (count == 0) == (size_of(words[..end]) == 0)

  if end > 0 { one_space_between(slots, words, between, end - 1) }
}

// Returns a word for each slot. One that isn't fixed is whole if there's room, or else an initial,
// or else left out.
pub fn fit(slots: [Slot], max_length: Length) -> List<Word> {
  claim fails
    == (length(slots, fixed_words(slots)) > max_length
      and length(slots, whole_words(slots)) > max_length)
  claim if succeeds {
    result.size == slots.size
      and size_of(result) + size_of(gaps(slots, result)) <= max_length
      and every i, slot in slots { is_form_of(result[i], slot) }
  }

  // Nothing is shortened if everything fits.
  claim if succeeds and length(slots, whole_words(slots)) <= max_length {
    every i, slot in slots { result[i] == slot.whole }
  }

  // With no links, that's when the words fit with a space between each two, and their separator.
  claim every wholes: List<Word> {
    if wholes.size == slots.size
        and (every at, slot in slots { slot.link is none and slot.whole == wholes[at] })
        and size_of(wholes) > 0
        and has_separators_first(slots)
        and spaced_size(wholes) + extra_room(slots, wholes, wholes.size) <= max_length {
      succeeds and result == wholes
    }
  }

  prove every wholes: List<Word> {
    if wholes.size == slots.size and (every at, slot in slots { slot.whole == wholes[at] }) {
      wholes == whole_words(slots)
    }
  }

  if length(slots, whole_words(slots)) <= max_length { return whole_words(slots) }

  var words = fixed_words(slots)
  excess = length(slots, words) - max_length
  if excess > 0 { fail TooLong { excess } }

  for index in by_rank(slots) {
    slot = slots[index]
    if slot.is_fixed or not words[index].is_empty() { continue }

    // A word can make or break a link between others, so the line is measured as a whole.
    words[index] = slot.whole
    if length(slots, words) > max_length { words[index] = slot.initial }
    if length(slots, words) > max_length { words[index] = [] }
  }

  words
}

pub spec fn is_form_of(word: [Char], slot: Slot) -> Bool {
  word == slot.whole or (not slot.is_fixed and (word == slot.initial or word.size == 0))
}

fn whole_words(slots: [Slot]) -> List<Word> { slots.map(slot => slot.whole) }

fn fixed_words(slots: [Slot]) -> List<Word> {
  slots.map(slot => if slot.is_fixed { slot.whole } else { Word() })
}

// The slots' positions. Among equals, the earlier comes first.
fn by_rank(slots: [Slot]) -> List<Size> { positions(slots).sorted_by(index => slots[index].rank) }

// Writes each word after its gap.
pub fn join(words: [Word], gaps: [Word]) -> List<Char> {
  require gaps.size == words.size

  claim result == line_of(words, gaps)
  claim result.size == size_of(words) + size_of(gaps)
  claim every char in result {
    (any gap in gaps { gap.has(char) }) or any word in words { word.has(char) }
  }

  var line = List<Char>()
  for at, word in words {
    line.extend(gaps[at])
    line.extend(word)
  }

  line
}

pub spec fn line_of(words: [Word], gaps: [Word]) -> [Char] {
  last = words.size - 1
  if last < 0 {
    []
  } else {
    line_of(words[..last], gaps) + (gaps.get(last) else []) + words[last]
  }
}
