// The lemmas that carry the proof of `derive` from each of its steps to the next.
part of versions

// What's known of the slots once one has been kept whole.
spec fn are_slots_for(
  slots: [Slot],
  parts: [Part],
  language: Str,
  format: Format,
  tables: Tables,
) -> Bool {
  has_separators_of(slots, parts, format)
    and has_one_whole(slots, parts)
    and every at, part in parts {
      can_write(slots[at], format)
        and is_slot_for(slots[at], part, language, format, tables)
        and if slots[at].link is some(link) {
          is_link_for(link, parts[..at], part, language, format, tables)
        }
    }
}

// This is what `fit` needs to know to leave a name whole.
proof fn slots_are_as_asked(
  slots: [Slot],
  parts: [Part],
  name: Name,
  format: Format,
  tables: Tables,
) {
  require are_slots_for(slots, parts, name.language, format, tables)
  require format.after_family is none or has_family_first(parts)
  require if every part in in_order(name.parts, format) { has_no_hyphen_split(part) } {
    identical(parts, in_order(name.parts, format))
  }

  claim fitting.has_separators_first(slots)
  claim every asked: List<Word> {
    if all_fit(asked, name, format, tables) {
      asked.size == slots.size
        and every at, slot in slots { slot.link is none and slot.whole == asked[at] }
    }
  }
}

// Whichever forms of the slots were fitted, the format can write them and the customer allows them.
proof fn layout_is_faithful(
  layout: Layout,
  slots: [Slot],
  name: Name,
  format: Format,
  tables: Tables,
) {
  require layout.gaps.size == slots.size, layout.words.size == slots.size
  require are_slots_for(slots, layout.parts, name.language, format, tables)
  require every part in layout.parts { part.is_from(name.full) }
  require format.after_family is none or has_family_first(layout.parts)
  require every at, slot in slots { is_form_of(layout.words[at], slot) }
  require every at in 0..slots.size { is_gap_for(layout, slots, at, format) }

  claim are_allowed(layout.words, format) and are_allowed(layout.gaps, format)
  claim every at, part in layout.parts {
    may_stand_for(layout.words[at], part, name.language, format, tables)
  }

  claim every at in 0..layout.parts.size { may_come_before(layout, at, name, format, tables) }
  claim keeps_words_apart(layout, name, format)
  claim format.after_family is none or has_one_family_end(layout)
  claim if any word in layout.words { word.size > 0 } { keeps_a_name(layout, name, format, tables) }

  gaps_can_be_written(layout, slots, format)
  prove every at in 0..layout.parts.size { may_come_before(layout, at, name, format, tables) } by {
    gap_is_faithful(layout, slots, at, name, format, tables)
  }

  words_stay_apart(layout, name, format, tables)
  if any word in layout.words { word.size > 0 } {
    a_name_is_kept(layout, slots, name, format, tables)
  }
}

proof fn a_name_is_kept(layout: Layout, slots: [Slot], name: Name, format: Format, tables: Tables) {
  require layout.words.size == slots.size
  require are_slots_for(slots, layout.parts, name.language, format, tables)
  require every at, slot in slots { is_form_of(layout.words[at], slot) }
  require any word in layout.words { word.size > 0 }
  claim keeps_a_name(layout, name, format, tables)

  prove every at, part in layout.parts {
    if slots[at].is_fixed {
      is_as_asked(layout.words[at], part, name.language, format, tables)
    }
  }
}

spec fn are_allowed(words: [Word], format: Format) -> Bool {
  every word in words {
    every char in word { format.allows(char) }
  }
}

// The gap is as it was fitted, or else has been closed up.
spec fn is_gap_for(layout: Layout, slots: [Slot], at: Int, format: Format) -> Bool {
  Layout { parts, gaps, words } = layout
  fitting.is_gap(gaps[at], slots, words, at)
    or (gaps[at] == []
      and at > 0
      and words[at - 1].size > 0
      and run_together(parts[at - 1], parts[at])
      and not are_set_apart(parts[at - 1], parts[at], format))
}

proof fn gaps_can_be_written(layout: Layout, slots: [Slot], format: Format) {
  require layout.gaps.size == slots.size, layout.words.size == slots.size
  require has_separators_of(slots, layout.parts, format)
  require every at, slot in slots {
    can_write(slot, format) and is_gap_for(layout, slots, at, format)
  }

  claim are_allowed(layout.gaps, format)
}

proof fn gap_is_faithful(
  layout: Layout,
  slots: [Slot],
  at: Int,
  name: Name,
  format: Format,
  tables: Tables,
) {
  require layout.gaps.size == slots.size, layout.words.size == slots.size, 0 <= at < slots.size
  require has_separators_of(slots, layout.parts, format), is_gap_for(layout, slots, at, format)
  require if slots[at].link is some(link) {
    is_link_for(link, layout.parts[..at], layout.parts[at], name.language, format, tables)
  }

  claim may_come_before(layout, at, name, format, tables)

  prove every before in 0..at {
    fitting.are_separated(slots, layout.words, before, at)
      == (format.after_family is not none and is_family_end(layout, before, at))
  }
}

proof fn words_stay_apart(layout: Layout, name: Name, format: Format, tables: Tables) {
  require layout.gaps.size == layout.parts.size, layout.words.size == layout.parts.size
  require every part in layout.parts { part.is_from(name.full) }
  require every at in 0..layout.parts.size { may_come_before(layout, at, name, format, tables) }
  claim keeps_words_apart(layout, name, format)

  // Any gap but a space or the separator is at a split.
  splits_are_inside_words(layout.parts, name.full)
}

// Two parts that share a split are side by side in the full name.
proof fn splits_are_inside_words(parts: [Part], full: Str) {
  require every part in parts { part.is_from(full) }
  claim every first in parts {
    every second in parts {
      if run_together(first, second) or any split in second.splits { are_halves(first, split) } {
        are_side_by_side(first, second)
      }
    }
  }
}
