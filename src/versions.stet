// Derives the version of a name for one format, and says how that differs from the full name.
import json { Json }
import unicode
import ./faithful {
  Layout, accounts_for, all_fit, can_be_spelled, has_words, is_as_asked, keeps_a_name,
  keeps_words_apart, are_halves, in_full, in_order, is_faithful, is_hyphen_at, is_initial,
  is_laid_out, is_rejoined, is_untouched, may_come_before, may_stand_for, tells_capitals,
  tells_hyphen, tells_hyphens, tells_joiner, tells_marks, tells_order, tells_spaces, tells_spacing,
  tells_word, tells_words, has_one_family_end, is_family_end, is_separator, may_go_untold,
  tells_separator, has_no_order, is_about_order, kept_of, follows_hyphen, has_no_hyphen_split,
}
import ./fitting { Link, Slot, Word, is_form_of, size_of }
import ./formats { Format, Separator }
import ./lists { positions }
import ./name {
  Name, Part, Role, Split, are_side_by_side, halves_are_side_by_side, joined, run_together,
}
import ./reading
import ./spelling { Tables }
import ./visible
import ./wording { in_capitals, only_spacing, other_order, spacing_too }

part versions_explained, versions_proved

pub type Version {
  pub readonly format: Format,
  pub readonly text: Text,
  pub readonly differences: List<Text>,
}
  // Every version fits the length and the characters of its format.
  claim 1 <= @text.char_list().size <= @format.max_length
  claim every char in @text.char_list() { @format.allows(char) }

pub Version is Json

// Why there's no version until the customer has made a choice.
pub type Obstacle = no_spelling(part: Text) | too_long(excess: Int) | nothing_left

// Parts that may be shortened get their room in this order.
table rank(role: Role) -> Int {
  :family             => 0
  :given or :unstated => 1
  :parental           => 2
  :middle             => 3
  :other              => 4
}

pub fn derive(name: Name, format: Format, tables: Tables) -> Version {
  claim if succeeds { result.format == format }
  claim if succeeds {
    any each: Layout {
      is_faithful(result.text, result.differences, each, name, format, tables)
    }
  }

  // A name that fits is neither refused nor shortened, even if it's just one word.
  claim every asked: List<Word> {
    if all_fit(asked, name, format, tables) { succeeds and has_words(result.text, asked) }
  }

  // No version differs from the full name without saying so.
  claim if succeeds and result.text != name.full { result.differences.size > 0 }

  parts = parts_to_write(name, format, tables)
  var slots = slots_for(parts, name.language, format, tables)
  keep_one_whole(edit slots, parts)
  proof slots_are_as_asked(slots, parts, name, format, tables)

  words = fitting.fit(slots, format.max_length) catch e { fail Obstacle.too_long(e.excess) }
  gaps = closed_up(fitting.gaps(slots, words), format, parts, words)
  layout = Layout { parts, gaps, words }
  proof layout_is_faithful(layout, slots, name, format, tables)

  line = fitting.join(layout.words, layout.gaps)
  if line.is_empty() { fail Obstacle.nothing_left }
  text = Text.from_chars(line)
  differences = explain(text, layout, slots, name, format)
  prove is_faithful(text, differences, layout, name, format, tables)
  Version { format, text, differences }
}

// Whichever of the slot's forms is used, it's one that the customer allows.
spec fn is_slot_for(slot: Slot, part: Part, language: Str, format: Format, tables: Tables) -> Bool {
  is_as_asked(slot.whole, part, language, format, tables)
    and may_stand_for(slot.whole, part, language, format, tables)
    and (slot.is_fixed
      or (slot.whole.size > 0
        and may_stand_for(slot.initial, part, language, format, tables)
        and may_stand_for([], part, language, format, tables)))
}

spec fn is_link_for(
  link: Link,
  earlier: [Part],
  part: Part,
  language: Str,
  format: Format,
  tables: Tables,
) -> Bool {
  link.after < earlier.size
    and part.hyphen_at_start() is some(split)
    and are_halves(earlier[link.after], split)
    and link.joiner == tables.spell_hyphen(split.hyphen, language, format)
}

spec fn has_separators_of(slots: [Slot], parts: [Part], format: Format) -> Bool {
  slots.size == parts.size
    and every at, part in parts { slots[at].separator == separator_for(part, format) }
}

spec fn has_family_first(parts: [Part]) -> Bool {
  every at, part in parts {
    part.role is not :family or every before in 0..at { parts[before].role is :family }
  }
}

spec fn can_write(slot: Slot, format: Format) -> Bool {
  slot.whole.all(char => format.allows(char))
    and slot.initial.all(char => format.allows(char))
    and if slot.link is some(link) { link.joiner.all(char => format.allows(char)) }
}

// Two halves that both stay as they are make one word again. Spelled apart, they could come out
// differently, since capitals depend on the whole word and a table's entry may take in the hyphen.
fn parts_to_write(name: Name, format: Format, tables: Tables) -> List<Part> {
  claim accounts_for(result, in_order(name.parts, format), format)
  claim every part in result { part.is_from(name.full) }
  claim format.after_family is none or has_family_first(result)
  claim if every part in in_order(name.parts, format) { has_no_hyphen_split(part) } {
    identical(result, in_order(name.parts, format))
  }

  ordered = arranged(name.parts, format)
  var parts = List<Part>(), does_last_stay = false
  for at, part in ordered {
    invariant if does_last_stay {
      parts.size > 0 and is_untouched(parts[parts.size - 1], format)
    }

    invariant accounts_for(parts, ordered[..at], format)
    invariant every each in parts { each.is_from(name.full) }
    invariant format.after_family is none or has_family_first(parts)
    invariant if format.after_family is not none and parts.size > 0 {
      at > 0 and (parts[parts.size - 1].role is :family) == (ordered[at - 1].role is :family)
    }

    stays = part.splits.any(split => split.is_at_hyphen())
      and stays_as_it_is(part, name.language, format, tables)
    last = parts.size - 1
    if stays
        and does_last_stay
        and parts[last].hyphen_before(part) is not none
        and not are_set_apart(parts[last], part, format) {
      prove part.is_from(name.full)
      proof halves_are_side_by_side(parts[last], part, name.full)
      word = joined(parts[last], "", part)
      prove is_rejoined(word, parts[last], part, format)
      parts[last] = word
    } else {
      parts.push(part)
    }

    does_last_stay = stays
  }

  parts
}

// A half that's spelled as nothing is kept apart, so that it isn't lost without the customer's
// choice.
fn stays_as_it_is(half: Part, language: Str, format: Format, tables: Tables) -> Bool {
  half.is_essential
    and not half.choices.has(format.title)
    and half.own_spelling.is_empty()
    and not spelled(half, language, format, tables).is_empty()
}

fn arranged(parts: [Part], format: Format) -> List<Part> {
  claim identical(result, in_order(parts, format))
  claim if format.is_family_first { has_family_first(result) }

  if not format.is_family_first { return copy parts }
  parts.filter(part => part.role is :family) + parts.filter(part => part.role is not :family)
}

fn separator_for(part: Part, format: Format) -> Separator? {
  if part.role is :family { format.after_family } else { none }
}

// Whether the format's separator comes between the two, if they're written next to each other.
fn are_set_apart(first: Part, second: Part, format: Format) -> Bool {
  format.after_family is not none and first.role is :family and second.role is not :family
}

// The part in full, as near as the format's characters allow.
fn spelled(part: Part, language: Str, format: Format, tables: Tables) -> Word {
  claim result == in_full(part, language, format, tables)

  as_it_is = spelling.unchanged(part.bare_text(), format).char_list()
  if as_it_is.all(char => format.allows(char)) { return as_it_is }
  tables.spell(part.other_spelling(), language, format).char_list()
}

fn slots_for(parts: [Part], language: Str, format: Format, tables: Tables) -> List<Slot> {
  claim if every part in parts {
    has_no_hyphen_split(part) and can_be_spelled(part, language, format, tables)
  } {
    succeeds
  }

  claim if succeeds {
    every slot in result { can_write(slot, format) }
  }

  claim if succeeds {
    result.size == parts.size and every i, part in parts {
      is_slot_for(result[i], part, language, format, tables)
        and if result[i].link is some(link) {
          is_link_for(link, parts[..i], part, language, format, tables)
        }
    }
  }

  claim if succeeds { has_separators_of(result, parts, format) }

  var slots = List<Slot>()
  for index, part in parts {
    slot = slot_for(part, language, format, tables)
    link = link_for(parts[..index], part, language, format, tables)
    slots.push(Slot { ..slot, link, separator: separator_for(part, format) })
  }

  slots
}

// How the part is joined to its first half, if that's among the earlier ones.
fn link_for(earlier: [Part], part: Part, language: Str, format: Format, tables: Tables) -> Link? {
  claim if succeeds and result is some(link) {
    link.joiner.all(char => format.allows(char))
      and is_link_for(link, earlier, part, language, format, tables)
  }

  split = try part.hyphen_at_start()
  after = try earlier.find_last_where(first => first.hyphen_before(part) is not none)
  joiner = tables.spell_hyphen(split.hyphen, language, format)
  if joiner.all(char => format.allows(char)) { return Link { after, joiner } }

  // A hyphen that no table covers waits for the customer, unless the separator takes its place.
  // They get past it by a choice for a half.
  if are_set_apart(earlier[after], part, format) { return none }
  if earlier[after].choices.has(format.title) or part.choices.has(format.title) { return none }
  fail Obstacle.no_spelling(earlier[after].text)
}

fn slot_for(part: Part, language: Str, format: Format, tables: Tables) -> Slot {
  claim succeeds == can_be_spelled(part, language, format, tables)
  claim if succeeds {
    can_write(result, format) and is_slot_for(result, part, language, format, tables)
  }

  choice = part.choices.get(format.title)
  if choice is some(:left_out) {
    return Slot { whole: [], initial: [], is_fixed: true, rank: 0 }
  }

  word = if choice is some(:written(text)) {
    tables.spell(part.bare_form(text), language, format).char_list()
  } else {
    spelled(part, language, format, tables)
  }

  // A part is never dropped for want of a spelling, even if it isn't essential.
  if word.is_empty() or not word.all(char => format.allows(char)) {
    source = if choice is some(:written(text)) { text } else { part.other_spelling() }
    fail Obstacle.no_spelling(source)
  }

  initial = initial_of(word)
  Slot {
    whole: if choice is some(:initial) { initial } else { word },
    // A title or suffix that doesn't fit is left out, since its initial could be another.
    initial: if part.role is :other { [] } else { initial },
    is_fixed: part.is_essential or choice is not none,
    rank: rank(part.role),
  }
}

// The first letter, with any marks that belong to it.
fn initial_of(word: [Char]) -> Word {
  claim if word.size > 0 { is_initial(result, word) }
  claim every char in result { word.has(char) }

  rest = word[word.find_where(unicode.is_letter) else 0..]
  copy rest.first_items(unicode.first_graphemes(Text.from_chars(rest), 1).char_count())
}

// Even if every part may be shortened, one is written whole or as the customer chose. It's a title
// or suffix only if there's nothing else to write.
fn keep_one_whole(edit slots: List<Slot>, parts: [Part]) {
  require parts.size == slots.size
  claim slots.size == (old slots).size
  claim every i, slot in old slots {
    slots[i] == slot or slots[i] == Slot { ..slot, is_fixed: true }
  }

  claim has_one_whole(slots, parts)

  wanted = positions(slots).filter(at => not slots[at].whole.is_empty())
  surest = wanted.min_by(at => (parts[at].role is :other, not slots[at].is_fixed, slots[at].rank))
    else return
  slots[surest].is_fixed = true
}

spec fn has_one_whole(slots: [Slot], parts: [Part]) -> Bool {
  (every slot in slots { slot.whole.size == 0 }) or any at, kept in slots {
    kept.is_fixed
      and kept.whole.size > 0
      and (parts[at].role is not :other
        or every i, slot in slots { parts[i].role is :other or slot.whole.size == 0 })
  }
}

// Parts that have no space between them in the full name get none here, if both are unchanged. A
// separator stays.
fn closed_up(gaps: [Word], format: Format, parts: [Part], words: [Word]) -> List<Word> {
  claim result.size == gaps.size and size_of(result) <= size_of(gaps)
  claim every at, gap in result {
    gap == gaps[at]
      or (gap == []
        and at > 0
        and words[at - 1].size > 0
        and run_together(parts[at - 1], parts[at])
        and not are_set_apart(parts[at - 1], parts[at], format))
  }

  List.filled_by(gaps.size, index => {
    is_closed = is_attached(format, parts, words, index)
      and not are_set_apart(parts[index - 1], parts[index], format)
    if is_closed { Word() } else { gaps[index] }
  })
}

fn is_attached(format: Format, parts: [Part], words: [Word], index: Size) -> Bool {
  index > 0
    and not words[index - 1].is_empty()
    and parts[index - 1].runs_into(parts[index])
    and [index - 1, index].all(
      at => words[at] == spelling.unchanged(parts[at].bare_text(), format).char_list()
    )
}
