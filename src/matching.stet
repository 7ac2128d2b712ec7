// Finds which words of a document stand for which parts of a name.
import unicode
import ./formats { Format }
import ./name { Name, Part }
import ./spelling { Tables }

// A word's range includes the punctuation after it. `letter` is none unless it's just one letter.
pub data Word { start: Size, end: Size, key: Text, letter: SingleLetter? = none }

// Any word of one letter may be an initial. Two kinds are likelier to be something else.
pub data SingleLetter {
  // Punctuation makes it a piece of a longer word, as in Min-A or O' Brien. So it isn't taken from
  // that word for another part's initial.
  is_tied: Bool,
  // It's a syllable that's built of several signs, as 민 is. So it's a shortening of a part that
  // begins with it.
  is_compound: Bool,
}

// One way to spell every part of the name, with a key for each part.
pub data Way { source: Source, keys: List<Text> }
pub type Source = as_written | own_spelling | table(Text)

pub type Likeness = same(Source) | shortened | similar | initial

// Parts from `part` up to `part_end` are shown as the words from `word` up to `word_end`.
pub data Match { part: Size, part_end: Size, word: Size, word_end: Size, likeness: Likeness }

// A table respells only the letters that a format lacks, so this one stands for a document in plain
// Latin letters. A document has no limit on its length.
const latin = Format {
  title: "Latin",
  max_length: Int.max_value(),
  characters: "ABCDEFGHIJKLMNOPQRSTUVWXYZabcdefghijklmnopqrstuvwxyz ",
}

// Punctuation that ends a word on a document. Passports write < for a space, and tickets write /.
pub fn is_word_break(char: Char) -> Bool { char is ',' | '.' | '/' | '<' | '-' | '‐' | '–' | '·' }

pub fn words_of(shown: Str) -> List<Word> {
  var words = List<Word>(), previous = ' '
  for (at, char) in unicode.char_indices(shown) {
    if not char.is_space() {
      if previous.is_space() or (is_word_break(previous) and not is_word_break(char)) {
        words.push(Word { start: at, end: at, key: "" })
      }

      words[words.size - 1].end = at + char.utf8_size()
    }

    previous = char
  }

  for edit word in words {
    word.key = key_of(shown[word.start..word.end])
    word.letter = single_letter(word, shown)
  }

  words
}

fn single_letter(word: Word, shown: Str) -> SingleLetter? {
  if word.key.char_count() != 1 { return none }
  ties_before = unicode.split_suffix_where(shown[..word.start], is_tie).1
  SingleLetter {
    is_tied: not ties_before.is_empty() or shown[word.start..word.end].chars.any(is_tie),
    is_compound: not word.key.is_ascii() and unicode.nfd(word.key) != word.key,
  }
}

fn is_tie(char: Char) -> Bool {
  unicode.is_punctuation_or_symbol(char) and char is not '.' | ',' | '/' | '<'
}

pub fn without_accents(text: Str) -> Text {
  Text.from_chars(unicode.nfd(text).char_list().filter(char => not spelling.is_accent(char)))
}

pub fn is_spelling(char: Char) -> Bool {
  not (char.is_space()
    or unicode.is_punctuation_or_symbol(char)
    or unicode.is_default_ignorable(char))
}

// Two texts have the same key if they differ only in capitals, accents, spaces and punctuation.
pub fn key_of(text: Str) -> Text {
  key = with_whole_syllables(bare_letters(text))
  if key.is_empty() { text } else { key }
}

// Taking accents off also takes Korean and Japanese syllables apart, but each counts as one letter.
fn with_whole_syllables(take letters: Text) -> Text {
  has_syllables = not letters.is_ascii()
    and letters.chars.any(char => unicode.script(char) is :hangul | :hiragana | :katakana)
  if has_syllables { unicode.nfc(letters) } else { letters }
}

// The text with no capitals, accents, spaces or punctuation, which may leave nothing.
pub fn bare_letters(text: Str) -> Text {
  Text.from_chars(unicode.fold_simple(without_accents(text)).char_list().filter(is_spelling))
}

// The likeliest ways come first. A document may follow any table, and not just the customer's.
pub fn ways_to_spell(name: Name, parts: [Part], tables: Tables) -> List<Way> {
  var ways: List<Way> = [
    Way { source: :as_written, keys: parts.map(part => key_of(part.text)) },
    Way { source: :own_spelling, keys: parts.map(part => key_of(part.other_spelling())) },
  ]
  for title in tables.by_title.keys().sorted_by(each => each != name.language) {
    keys = parts.map(part => key_of(tables.spell(part.text, title, latin)))
    if not ways.any(way => way.keys == keys) { ways.push(Way { source: :table(title), keys }) }
  }

  ways
}

type Search {
  matches: List<Match>,
  is_part_free: List<Bool>,
  is_word_free: List<Bool>,
  // A word that's set aside for an initial is matched only by itself.
  is_set_aside: List<Bool>,
}

// No part or word is in two matches. They come back in the parts' order.
pub fn find(parts: [Part], ways: [Way], words: [Word]) -> List<Match> {
  var search = Search.run(parts, ways, words, List.filled(words.size, false))
  while search.set_aside_initials(ways, words) {
    search = Search.run(parts, ways, words, search.is_set_aside)
  }

  in_order = search.matches.sorted_by(found => found.part)
  if in_order.map(found => found.word).is_sorted() { return in_order }
  read_in_order(search.matches, parts) else in_order
}

// The surest matches are made first.
fn Search.run(parts: [Part], ways: [Way], words: [Word], is_set_aside: [Bool]) -> Search {
  var search = Search {
    matches: [],
    is_part_free: List.filled(parts.size, true),
    is_word_free: List.filled(words.size, true),
    is_set_aside,
  }

  for way in ways {
    search.add_each((now, part, word) => now.same_letters(way, words, part, word))
  }

  own_words = parts.map(part => words_of(part.text))
  search.add_each((now, part, word) => now.shortened(own_words[part], ways, words, part, word))
  search.add_each((_, part, word) => single(part, word, :similar, ways.any(way => {
    is_similar(way.keys[part], words[word].key)
  })))

  search.add_each(
    (_, part, word) => single(part, word, :initial, is_initial(words[word], ways, part))
  )
  search
}

fn is_initial(word: Word, ways: [Way], part: Size) -> Bool {
  word.letter is not none and ways.any(way => way.keys[part].starts_with(word.key))
}

// A letter may have been read on with its neighbor, as Chris T is for Christopher. This sets one
// aside for each part that begins with it and has no match, and returns whether there were any.
fn Search.set_aside_initials(edit self, ways: [Way], words: [Word]) -> Bool {
  var letters = List<Size>()
  for found in @matches {
    if found.word_end == found.word + 1 { continue }
    for word in found.word..found.word_end {
      if words[word].letter is some(letter) and not letter.is_tied { letters.push(word) }
    }
  }

  count = letters.size
  for part, is_free in @is_part_free {
    if is_free and letters.find_where(word => is_initial(words[word], ways, part)) is some(at) {
      @is_set_aside[letters.remove(at)] = true
    }
  }

  letters.size < count
}

// Whether a match that ends just before this word can take it in.
fn Search.can_read_on(self, word: Size) -> Bool {
  @is_word_free.get(word) == true and not @is_set_aside[word - 1] and not @is_set_aside[word]
}

// A word may have been matched to the wrong one of two parts that read the same. This gives the
// matches to whichever of those keep the name's order, if any do.
fn read_in_order(matches: [Match], parts: [Part]) -> List<Match>? {
  texts = parts.map(part => part.text)
  var moved = List<Match>(), at = 0
  for found in matches.sorted_by(each => each.word) {
    ours = texts[found.part..found.part_end]
    while texts[at..].first_items(ours.size) != ours {
      if at == texts.size { return none }
      at += 1
    }

    moved.push(Match { ..found, part: at, part_end: at + ours.size })
    at += ours.size
  }

  moved
}

fn Search.add_each(edit self, attempt: fn(Search, Size, Size) -> Match?) {
  for part in 0..@is_part_free.size {
    for word in 0..@is_word_free.size {
      if not @is_part_free[part] { break }
      if not @is_word_free[word] { continue }
      found = attempt(self, part, word) else continue
      for index in found.part..found.part_end { @is_part_free[index] = false }
      for index in found.word..found.word_end { @is_word_free[index] = false }
      @matches.push(found)
    }
  }
}

fn single(part: Size, word: Size, likeness: Likeness, is_alike: Bool) -> Match? {
  if is_alike {
    Match { part, part_end: part + 1, word, word_end: word + 1, likeness }
  } else {
    none
  }
}

// A document may run parts together or break one up, so whichever side is shorter takes in its next
// neighbor, until they're the same or can't be.
fn Search.same_letters(self, way: Way, words: [Word], part: Size, word: Size) -> Match? {
  var ours = copy way.keys[part], theirs = copy words[word].key
  var part_end = part + 1, word_end = word + 1
  while ours != theirs {
    if theirs.starts_with(ours) and @is_part_free.get(part_end) == true {
      ours.add(way.keys[part_end])
      part_end += 1
    } else if ours.starts_with(theirs) and @can_read_on(word_end) {
      theirs.add(words[word_end].key)
      word_end += 1
    } else {
      return none
    }
  }

  Match { part, part_end, word, word_end, likeness: :same(way.source) }
}

// The words are the part's beginning, or some of its own words, as Cruz is of de la Cruz.
fn Search.shortened(
  self,
  own_words: [Word],
  ways: [Way],
  words: [Word],
  part: Size,
  word: Size,
) -> Match? {
  if words[word].letter is some(letter) and not letter.is_compound { return none }
  var theirs = copy words[word].key, word_end = word + 1
  is_inner = own_words.any(inner => inner.key == theirs)
  way = try ways.first_where(each => is_inner or each.keys[part].starts_with(theirs))
  while @can_read_on(word_end) and way.keys[part].contains(theirs + words[word_end].key) {
    theirs.add(words[word_end].key)
    word_end += 1
  }

  Match { part, part_end: part + 1, word, word_end, likeness: :shortened }
}

// A third of the letters may differ, as in Mohammed and Muhammad.
fn is_similar(ours: Str, theirs: Str) -> Bool {
  (first, second) = (ours.char_list(), theirs.char_list())
  edit_distance(first, second) * 3 <= max(first.size, second.size)
}

// The fewest letters to add, remove or replace, to turn one into the other.
fn edit_distance(first: [Char], second: [Char]) -> Int {
  var row = List.filled_by(second.size + 1, index => Int(index))
  for char in first {
    var diagonal = row[0]
    row[0] += 1
    for index, other in second {
      replaced = if char == other { diagonal } else { diagonal + 1 }
      diagonal = row[index + 1]
      row[index + 1] = min(replaced, min(row[index], row[index + 1]) + 1)
    }
  }

  row[second.size]
}
