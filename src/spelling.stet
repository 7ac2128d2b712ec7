// Spelling tables, which say what to write for letters that a system doesn't have.
import json
import unicode
import ./formats { Format }

// This table is used for everyone, after the one for the customer's language.
pub const general = "General"

// Both sides are in small letters, and take their capitals from the name.
pub type Table = Map<Text, Text>

pub type Tables { pub readonly by_title: Map<Text, Table> }

pub const standard_json: [u8] = embed "../defaults/spelling.json"

pub data BadEntry { table: Text, letters: Text }

// A file may have been edited by hand, so its entries may be in capitals, blank or repeated.
pub fn Tables.decode(source: [u8]) -> Tables {
  var by_title = Map<Text, Table>()
  by_title[general] = Map()
  for title, written in json.decode_strict<Map<Text, Table>>(source) {
    var entries = Map<Text, Text>()
    for letters, spelling in written {
      if entry_key(letters).is_empty() or entries.has(entry_key(letters)) {
        fail BadEntry { table: title, letters }
      }

      entries[entry_key(letters)] = unicode.lower_simple(spelling)
    }

    by_title[title] = entries
  }

  Tables { by_title }
}

pub fn Tables.encode(self) -> Text { json.pretty(json.encode(@by_title)) + "\n" }

// A change is applied to the tables as they are on the disk, where another terminal may have
// changed them too.
pub type Change =
  | add_table(title: Text)
  | remove_empty_table(title: Text)
  | set_entry(title: Text, letters: Text, spelling: Text)
  | remove_entry(title: Text, letters: Text)

pub table Refusal | message: Str {
  blank_title     | "A table needs a title."
  blank_letters   | "Say which letters the entry is for."
  table_in_use    | "Only an empty table can be removed, and never the general one."
}

pub fn Tables.apply(edit self, change: Change) {
  match change {
    :add_table(title) => {
      if title.is_empty() { fail Refusal.blank_title }
      _ = @by_title.get_or_insert(title, Map())
    }
    :remove_empty_table(title) => {
      if title == general or (@by_title.get(title) is some(entries) and not entries.is_empty()) {
        fail Refusal.table_in_use
      }

      @by_title.retain((each, _) => each != title)
    }
    :set_entry(title, letters, spelling) => {
      if entry_key(letters).is_empty() { fail Refusal.blank_letters }
      @by_title.get_or_insert(title, Map())[entry_key(letters)] = unicode.lower_simple(spelling)
    }
    :remove_entry(title, letters) => if edit @by_title.get(title) is some(entries) {
      entries.retain((each, _) => each != entry_key(letters))
    }
  }
}

pub fn entry_key(letters: Str) -> Text { key(unicode.trim(letters)) }

fn key(letters: Str) -> Text { unicode.nfc(unicode.lower_simple(unicode.nfc(letters))) }

// Writes the text in the format's characters, as far as the tables say how. A character that they
// don't cover is left in place and never guessed at, so the result may still not fit the format.
pub fn Tables.spell(self, text: Str, language: Str, format: Format) -> Text {
  claim result == tidy(@after_passes(text, language, format))

  tidy(@convert(text, language, format))
}

// What's written for a hyphen between two words. Unlike a word, that may be just a space.
pub fn Tables.spell_hyphen(self, hyphen: Str, language: Str, format: Format) -> List<Char> {
  // The brackets stand for the words, so that a space beside one isn't trimmed.
  enclosed = tidy("({@convert(hyphen, language, format)})")
  enclosed[1..enclosed.size - 1].char_list()
}

// Nothing touches the letters but these passes, each of which claims what it may change.
spec fn Tables.after_passes(self, text: Str, language: Str, format: Format) -> Text {
  own = @after_table(tidy(text).char_list(), language, format)
  chars = @after_table(@after_table(own, general, format), general, format)
  Text.from_chars(chars.flat_map(char => nearest_allowed(char, format)))
}

spec fn Tables.after_table(self, chars: [Char], title: Str, format: Format) -> [Char] {
  if @by_title.get(title) is some(entries) { respell(chars, entries, format) } else { chars }
}

fn Tables.convert(self, text: Str, language: Str, format: Format) -> Text {
  claim result == @after_passes(text, language, format)

  var chars = tidy(text).char_list()
  if @by_title.get(language) is some(entries) { chars = respell(chars, entries, format) }

  // Twice, since ’ becomes ', which some systems don't have either.
  if @by_title.get(general) is some(entries) {
    chars = respell(respell(chars, entries, format), entries, format)
  }

  Text.from_chars(chars.flat_map(char => nearest_allowed(char, format)))
}

// The text as it would be written if the format had every character.
pub fn unchanged(text: Str, format: Format) -> Text {
  // This doesn't call `tidy`, so that it also holds that to changing just spaces and accents' form.
  claim result.char_list()
    == unicode.nfc(unicode.words(text).join(" ")).char_list().map(char => cased(char, format))

  Text.from_chars(tidy(text).char_list().map(char => in_case(char, format)))
}

// The text with single spaces between its words, and its accents composed.
pub fn tidy(text: Str) -> Text { unicode.nfc(unicode.words(text).join(" ")) }

spec fn cased(char: Char, format: Format) -> Char {
  if format.is_in_capitals { unicode.upper_char(char) } else { char }
}

fn in_case(char: Char, format: Format) -> Char {
  if format.is_in_capitals { unicode.upper_char(char) } else { char }
}

fn can_write(char: Char, format: Format) -> Bool { format.allows(in_case(char, format)) }

// Some letters of a text, and what's written for them.
data Step { letters: List<Char>, written: List<Char> }

spec data Steps { all: List<Step> }

// The steps take in every letter. Each keeps its letters, or follows the table's entry for them.
spec fn is_respelling(
  steps: Steps,
  from: [Char],
  to: [Char],
  entries: Table,
  format: Format,
) -> Bool {
  steps.all.flat_map(step => step.letters) == from
    and steps.all.flat_map(step => step.written) == to
    and every step in steps.all {
      step.written == step.letters or follows_entry(step, entries, format)
    }
}

spec fn follows_entry(step: Step, entries: Table, format: Format) -> Bool {
  (any char in step.letters { not format.allows(cased(char, format)) })
    and entries.get(key(Text.from_chars(step.letters))) is some(spelling)
    and is_with_capitals(step.written, spelling.char_list())
}

spec fn is_with_capitals(written: [Char], small: [Char]) -> Bool {
  written.size == small.size
    and every i, char in small { written[i] == char or written[i] == unicode.upper_char(char) }
}

// At each place the longest entry wins, but none is used for letters that the format has.
fn respell(chars: [Char], entries: Table, format: Format) -> List<Char> {
  // No letter is lost, added or changed unless an entry says so.
  claim result == chars or any each: Steps { is_respelling(each, chars, result, entries, format) }

  if chars.all(char => can_write(char, format)) { return copy chars }
  longest = entries.map((letters, _) => letters.char_count()).max() else return copy chars

  // A word in capitals may have a letter that has none, such as ß.
  is_all_capitals =
    chars.count(unicode.is_upper) > 1 and chars.all(char => unicode.upper_char(char) == char)
  var out = List<Char>(), at = 0
  spec var steps = Steps { all: [] }
  while at < chars.size {
    invariant at <= chars.size and is_respelling(steps, chars[..at], out, entries, format)

    if longest_entry(chars[at..].first_items(longest), entries, format) is some((size, spelling)) {
      written = with_capitals(spelling, unicode.is_upper(chars[at]), is_all_capitals)
      spec steps = Steps { all: steps.all + [Step { letters: chars[at..at + size], written }] }
      out.extend(written)
      at += size
    } else {
      spec steps = Steps { all: steps.all + [Step { letters: [chars[at]], written: [chars[at]] }] }
      out.push(chars[at])
      at += 1
    }
  }

  out
}

fn with_capitals(spelling: Str, is_capital: Bool, is_all_capitals: Bool) -> List<Char> {
  claim is_with_capitals(result, spelling.char_list())

  var written = spelling.char_list()
  for index in 0..written.size {
    if is_all_capitals or (is_capital and index == 0) {
      written[index] = unicode.upper_char(written[index])
    }
  }

  written
}

fn longest_entry(ahead: [Char], entries: Table, format: Format) -> (Size, Text)? {
  claim if result is some((size, spelling)) {
    1 <= size <= ahead.size
      and (any char in ahead[..size] { not format.allows(cased(char, format)) })
      and entries.get(key(Text.from_chars(ahead[..size]))) == spelling
  }

  for size in reverse 1..=ahead.size {
    letters = ahead[..size]
    if letters.all(char => can_write(char, format)) { return none }
    if entries.get(key(Text.from_chars(letters))) is some(spelling) { return (size, spelling) }
  }

  none
}

// Only the accents of alphabets such as Latin. In Indic scripts a mark may be a whole vowel.
pub fn is_accent(char: Char) -> Bool { char is '\u{300}'..='\u{36f}' }

// The last resort for a character that the format lacks, which is to drop its accents, or all of it
// if it can't be seen.
fn nearest_allowed(char: Char, format: Format) -> List<Char> {
  // A letter that the format has is kept. Any other loses just its accents, or is left in place.
  claim if format.allows(cased(char, format)) {
    result == [cased(char, format)]
  } else {
    result == [char]
      or (result == [] and unicode.is_default_ignorable(char))
      or result
        == unicode.nfd("{char}")
          .char_list()
          .filter(each => not ('\u{300}' <= each <= '\u{36f}'))
          .map(each => cased(each, format))
  }

  if can_write(char, format) { return [in_case(char, format)] }
  if unicode.is_default_ignorable(char) { return [] }
  bare = unicode.nfd("{char}").char_list().filter(each => not is_accent(each))
  if bare.all(each => can_write(each, format)) {
    bare.map(each => in_case(each, format))
  } else {
    [char]
  }
}
