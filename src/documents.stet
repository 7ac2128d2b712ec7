// Explains how the name on a document differs from the customer's full name.
import unicode
import ./accents
import ./matching { Match, Word }
import ./name { Name, Part }
import ./reading
import ./spelling { Tables }
import ./visible
import ./wording { in_capitals, only_spacing, other_order, spacing_too }

// `shown` is the name exactly as the document has it.
pub data Document { title: Text, shown: Text }

pub fn differences(name: Name, shown: Str, tables: Tables) -> List<Text> {
  claim result.is_empty() == (shown == name.full)

  if shown == name.full { return [] }
  found = explain(name, shown, tables)
  if found.is_empty() { [only_spacing] } else { found }
}

fn explain(name: Name, shown: Str, tables: Tables) -> List<Text> {
  parts = reading.written_parts(name)
  ranges = reading.ranges_of(name, parts)
  marks = visible.lone_marks(shown)
  words = matching.words_of(shown).filter(word => not marks.any(mark => mark.covers(word.start)))
  matches = matching.find(parts, matching.ways_to_spell(name, parts, tables), words)
  is_in_capitals = shown.chars.any(unicode.is_upper)
    and not shown.chars.any(unicode.is_lower)
    and name.full.chars.any(unicode.is_lower)

  var sentences = List<Text>(), matched = List<(Str, Str)>()
  for found in matches {
    ours = name.full[ranges[found.part].0..ranges[found.part_end - 1].1]
    theirs = shown[words[found.word].start..words[found.word_end - 1].end]
    sentences.append(explain_match(found, ours, theirs, is_in_capitals))
    matched.push((ours, theirs))
  }

  for index, part in parts {
    if not matches.any(found => found.part <= index < found.part_end) {
      sentences.push("“{part.text}” doesn't appear.")
    }
  }

  for index, word in words {
    if not matches.any(found => found.word <= index < found.word_end) {
      sentences.push("It has “{shown[word.start..word.end]}”, which matches no part of the name.")
    }
  }

  if not matches.map(found => found.word).is_sorted() { sentences.push(other_order) }

  our_marks = placed_marks(name.full, matches.map(found => ranges[found.part].0))
  their_marks = placed_marks(shown, matches.map(found => words[found.word].start))
  if our_marks != their_marks {
    sentences.push(explain_marks(not our_marks.is_empty(), not their_marks.is_empty()))
  }

  if is_in_capitals { sentences.push(in_capitals) }
  if not sentences.is_empty()
      and (margins(shown) != margins(name.full)
        or odd_gaps(shown) != odd_gaps(name.full)
        or accents.are_stored_differently(name.full, shown, matched)
        or has_other_gap(name, parts, shown, words, matches)) {
    sentences.push(spacing_too)
  }

  sentences
}

// Each mark that stands by itself, with how many of the matches begin before it.
fn placed_marks(text: Str, starts: [Size]) -> List<(Str, Size)> {
  visible.lone_marks(text).map(mark => (mark.text, Size(starts.count(start => start < mark.start))))
}

table explain_marks(is_in_name: Bool, is_on_document: Bool) -> Str {
  _     | false => "An invisible mark that stands by itself doesn't appear."
  false | true  => "It has an invisible mark that stands by itself."
  true  | true  => "Its invisible marks aren't the full name's, or aren't in the same places."
}

fn margins(text: Str) -> (Str, Str) {
  (
    unicode.split_prefix_where(text, char => char.is_space()).0,
    unicode.split_suffix_where(text, char => char.is_space()).1,
  )
}

// Each run of spaces that's anything but one plain space.
fn odd_gaps(text: Str) -> List<Str> {
  unicode.split_where(text, char => not char.is_space()).filter(gap => gap is not "" | " ")
}

// Whether two parts that are next to each other in both have other spaces between them. Punctuation
// that takes the place of a space has been told of already.
fn has_other_gap(name: Name, parts: [Part], shown: Str, words: [Word], matches: [Match]) -> Bool {
  ranges = reading.ranges_of(name, parts)
  for index in 1..matches.size {
    (first, second) = (matches[index - 1], matches[index])
    if first.part_end != second.part or first.word_end != second.word { continue }
    before = words[second.word - 1]
    their_ending = split_ending(shown[before.start..before.end]).1
    our_gap = name.full[ranges[second.part - 1].1..ranges[second.part].0]
    their_gap = shown[before.end..words[second.word].start]
    if split_ending(parts[second.part - 1].text).1 == their_ending
        and not is_same_gap(our_gap, their_gap) {
      return true
    }
  }

  false
}

// An invisible mark brings a space of its own, and is told of by itself.
fn is_same_gap(ours: Str, theirs: Str) -> Bool {
  ours.is_empty() == theirs.is_empty() and odd_gaps(ours) == odd_gaps(theirs)
}

fn explain_match(found: Match, part: Str, words: Str, is_in_capitals: Bool) -> List<Text> {
  (ours, our_ending) = split_ending(part)
  (theirs, their_ending) = split_ending(words)
  change: Text? = match found.likeness {
    :same(:as_written) => small_change(ours, theirs, is_in_capitals)
    :same(:own_spelling) => "is spelled “{theirs}”, which matches the customer's own spelling"
    :same(:table(title)) => "is spelled “{theirs}”, as in the {title} table"
    :similar => "seems to be spelled “{theirs}”"
    :shortened => "is shortened to “{theirs}”"
    :initial => "is only the initial “{theirs}”"
  }

  var sentences = List<Text>()
  if change is some(how) { sentences.push("“{ours}” {how}.") }
  if our_ending != their_ending {
    sentences.push(
      if their_ending.is_empty() {
        "“{ours}” has no “{our_ending}” after it."
      } else {
        "“{theirs}” has “{their_ending}” after it."
      }
    )
  }

  sentences
}

// Takes off the punctuation at the end, unless that's all there is.
fn split_ending(text: Str) -> (Str, Str) {
  (before, ending) = unicode.split_suffix_where(text, matching.is_word_break)
  if before.is_empty() { (text, "") } else { (before, ending) }
}

// The two have the same letters.
fn small_change(ours: Str, theirs: Str, is_in_capitals: Bool) -> Text? {
  (bare_ours, bare_theirs) = (matching.without_accents(ours), matching.without_accents(theirs))
  var kinds = List<Str>()
  if not unicode.equals_no_case(letters_and_accents(ours), letters_and_accents(theirs)) {
    kinds.push("accents")
  }

  if not is_in_capitals and letters_and_accents(bare_ours) != letters_and_accents(bare_theirs) {
    kinds.push("capitals")
  }

  if not unicode.equals_no_case(bare_ours, bare_theirs) { kinds.push("spacing or punctuation") }
  if kinds.is_empty() { return none }
  "is “{theirs}”, with different {kinds.join(", and different ")}"
}

// The text with no spaces or punctuation, and each accent apart from its letter.
fn letters_and_accents(text: Str) -> Text {
  Text.from_chars(unicode.nfd(text).char_list().filter(matching.is_spelling))
}
