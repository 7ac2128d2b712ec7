// The lemmas that show a version's gaps to be right.
part of versions

// The gap is as it was fitted, or else has been closed up.
spec fn is_gap_for(layout: Layout, slots: [Slot], at: Int, format: Format) -> Bool {
  Layout { parts, gaps, words } = layout
  fitting.is_gap(gaps[at], slots, words, at)
    or (gaps[at] == []
      and at > 0
      and words[at - 1].size > 0
      and run_together(parts[at - 1], parts[at])
      and not are_set_apart(parts[at - 1], parts[at], format))
}

proof fn gaps_can_be_written(layout: Layout, slots: [Slot], format: Format) {
  require layout.gaps.size == slots.size, layout.words.size == slots.size
  require has_separators_of(slots, layout.parts, format)
  require every at, slot in slots {
    can_write(slot, format) and is_gap_for(layout, slots, at, format)
  }

  claim every gap in layout.gaps {
    every char in gap { format.allows(char) }
  }
}

proof fn gap_is_faithful(
  layout: Layout,
  slots: [Slot],
  at: Int,
  name: Name,
  format: Format,
  tables: Tables,
) {
  require layout.gaps.size == slots.size, layout.words.size == slots.size, 0 <= at < slots.size
  require has_separators_of(slots, layout.parts, format), is_gap_for(layout, slots, at, format)
  require if slots[at].link is some(link) {
    is_link_for(link, layout.parts[..at], layout.parts[at], name.language, format, tables)
  }

  claim may_come_before(layout, at, name, format, tables)

  prove every before in 0..at {
    fitting.are_separated(slots, layout.words, before, at)
      == (format.after_family is not none and is_family_end(layout, before, at))
  }
}

proof fn words_stay_apart(layout: Layout, name: Name, format: Format, tables: Tables) {
  require layout.gaps.size == layout.parts.size, layout.words.size == layout.parts.size
  require every part in layout.parts { part.is_from(name.full) }
  require every at in 0..layout.parts.size { may_come_before(layout, at, name, format, tables) }
  claim keeps_words_apart(layout, name, format)

  // Any gap but a space or the separator is at a split.
  splits_are_inside_words(layout.parts, name.full)
}

// Two parts that share a split are side by side in the full name.
proof fn splits_are_inside_words(parts: [Part], full: Str) {
  require every part in parts { part.is_from(full) }
  claim every first in parts {
    every second in parts {
      if run_together(first, second) or any split in second.splits { are_halves(first, split) } {
        are_side_by_side(first, second)
      }
    }
  }
}
