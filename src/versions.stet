// Derives the version of a name for one format, and says how that differs from the full name.
import json { Json }
import unicode
import ./fitting { Slot, Word, holds_run }
import ./formats { Format }
import ./name { Name, Part, Role }
import ./spelling { Tables }

pub type Version {
  pub readonly format: Format,
  pub readonly text: Text,
  pub readonly differences: List<Text>,
}
  // Every version fits the length and the characters of its format.
  claim 1 <= @text.char_list().size <= @format.max_length
  claim every char in @text.char_list() { @format.allows(char) }

pub Version is Json

// Why there's no version until the customer has made a choice.
pub type Obstacle = no_spelling(part: Text) | too_long(excess: Int) | nothing_left

// Parts that may be shortened get their room in this order.
table rank(role: Role) -> Int {
  :family             => 0
  :given or :unstated => 1
  :parental           => 2
  :middle             => 3
  :other              => 4
}

pub fn derive(name: Name, format: Format, tables: Tables) -> Version {
  claim if succeeds { result.format == format }
  claim if succeeds { keeps_essentials(result, name, tables) }

  // No version differs from the full name without saying so.
  claim if succeeds and result.text != name.full { result.differences.size > 0 }

  parts = arranged(name.parts, format)
  var slots = slots_for(parts, name.language, format, tables)
  keep_one_whole(edit slots)
  words = fitting.fit(slots, format.max_length) catch e { fail Obstacle.too_long(e.excess) }
  line = fitting.join(words, index => is_attached(name, format, parts, words, index))
  if line.is_empty() { fail Obstacle.nothing_left }

  text = Text.from_chars(line)
  prove text.char_list() == line
  prove every i, part in parts {
    if must_be_whole(part, format) { words[i] == spelled(part, name.language, format, tables) }
  }

  var differences = explain(name, format, parts, slots, words)
  if differences.is_empty() and text != name.full {
    differences.push("Only the spacing, or the way that accents are stored, is different.")
  }

  Version { format, text, differences }
}

// Each essential part is there in full, unless the customer has chosen otherwise for this format.
pub spec fn keeps_essentials(version: Version, name: Name, tables: Tables) -> Bool {
  every part in name.parts {
    if must_be_whole(part, version.format) {
      holds_run(version.text.char_list(), spelled(part, name.language, version.format, tables))
    }
  }
}

spec fn must_be_whole(part: Part, format: Format) -> Bool {
  part.is_essential and not part.choices.has(format.title)
}

spec fn can_write(slot: Slot, format: Format) -> Bool {
  slot.whole.all(char => format.allows(char)) and slot.initial.all(char => format.allows(char))
}

fn arranged(parts: [Part], format: Format) -> List<Part> {
  claim every part in parts {
    any moved in result { identical(moved, part) }
  }

  if not format.is_family_first { return copy parts }
  parts.filter(part => part.role is :family) + parts.filter(part => part.role is not :family)
}

// The part in full, as near as the format's characters allow.
fn spelled(part: Part, language: Str, format: Format, tables: Tables) -> Word {
  as_it_is = spelling.unchanged(part.text, format).char_list()
  if as_it_is.all(char => format.allows(char)) { return as_it_is }
  tables.spell(part.other_spelling(), language, format).char_list()
}

fn slots_for(parts: [Part], language: Str, format: Format, tables: Tables) -> List<Slot> {
  claim if succeeds {
    every slot in result { can_write(slot, format) }
  }

  claim if succeeds {
    result.size == parts.size and every i, part in parts {
      if must_be_whole(part, format) {
        result[i].is_fixed and result[i].whole == spelled(part, language, format, tables)
      }
    }
  }

  var slots = List<Slot>()
  for part in parts { slots.push(slot_for(part, language, format, tables)) }
  slots
}

fn slot_for(part: Part, language: Str, format: Format, tables: Tables) -> Slot {
  claim if succeeds { can_write(result, format) }

  choice = part.choices.get(format.title)
  if choice is some(:left_out) {
    return Slot { whole: [], initial: [], is_fixed: true, rank: 0 }
  }

  word = if choice is some(:written(text)) {
    tables.spell(text, language, format).char_list()
  } else {
    spelled(part, language, format, tables)
  }

  // A part is never dropped for want of a spelling, even if it isn't essential.
  if word.is_empty() or not word.all(char => format.allows(char)) {
    fail Obstacle.no_spelling(part.text)
  }

  initial = initial_of(word)
  Slot {
    whole: if choice is some(:initial) { initial } else { word },
    initial,
    is_fixed: part.is_essential or choice is not none,
    rank: rank(part.role),
  }
}

// The first letter, with any marks that belong to it.
fn initial_of(word: [Char]) -> Word {
  rest = word[word.find_where(unicode.is_letter) else 0..]
  copy rest.first_items(unicode.first_graphemes(Text.from_chars(rest), 1).char_count())
}

// Even if every part may be shortened, only the customer can reduce a name to its initials.
fn keep_one_whole(edit slots: List<Slot>) {
  claim slots.size == (old slots).size
  claim every i, slot in old slots {
    slots[i] == slot or slots[i] == Slot { ..slot, is_fixed: true }
  }

  if slots.any(slot => slot.is_fixed and not slot.whole.is_empty()) { return }
  first = slots.find_min_by(slot => (slot.is_fixed, slot.rank)) else return
  slots[first].is_fixed = true
}

// Parts that have no space between them in the full name get none here, if both are unchanged.
fn is_attached(name: Name, format: Format, parts: [Part], words: [Word], index: Size) -> Bool {
  index > 0
    and name.has_no_space_between(parts[index - 1], parts[index])
    and [index - 1, index].all(
      at => words[at] == spelling.unchanged(parts[at].text, format).char_list()
    )
}

fn explain(name: Name, format: Format, parts: [Part], slots: [Slot], words: [Word]) -> List<Text> {
  var differences = List<Text>()
  for index, part in parts {
    if explain_part(part, format, slots[index], words[index]) is some(difference) {
      differences.push(difference)
    }
  }

  if not name.is_written_order(parts) {
    differences.push(
      if parts == name.parts {
        "The parts are in a different order from the full name."
      } else {
        "The family name is put first."
      }
    )
  }

  if format.is_in_capitals and name.full.chars.any(unicode.is_lower) {
    differences.push("It's written in capitals.")
  }

  differences
}

fn explain_part(part: Part, format: Format, slot: Slot, word: [Char]) -> Text? {
  shown = Text.from_chars(word)
  if shown == spelling.unchanged(part.text, format) { return none }
  change: Text = match part.choices.get(format.title) {
    some(:left_out) => "is left out, as the customer chose"
    some(:initial) => "is shortened to “{shown}”, as the customer chose"
    some(:written(_)) => "is written “{shown}”, as the customer chose"
    _ if word.is_empty() => "is left out, to fit"
    _ if word != slot.whole => "is shortened to “{shown}”, to fit"
    _ if part.own_spelling.is_empty() => "is spelled “{shown}”"
    else => "is spelled “{shown}”, from the customer's own spelling"
  }

  "“{part.text}” {change}."
}
