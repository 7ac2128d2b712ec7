// What a version owes to the name that it's derived from.
//
// These terms are only for claims. They call nothing in versions.stet, so that a slip there can't
// change them too.
import unicode
import ./fitting { Word, are_neighbors, line_of }
import ./formats { Format }
import ./name { Cut, Name, Part }
import ./spelling { Tables }

// How a version's text is made up. Each word stands for one part, and comes after its gap.
pub spec data Layout { parts: List<Part>, gaps: List<Word>, words: List<Word> }

// The text is the name's parts in order, each in a form that the customer allows, and nothing else.
pub spec fn is_faithful(text: Str, name: Name, format: Format, tables: Tables) -> Bool {
  any layout: Layout { is_laid_out(text, layout, name, format, tables) }
}

pub spec fn is_laid_out(
  text: Str,
  layout: Layout,
  name: Name,
  format: Format,
  tables: Tables,
) -> Bool {
  Layout { parts, gaps, words } = layout
  accounts_for(parts, in_order(name.parts, format), format)
    and words.size == parts.size
    and gaps.size == parts.size
    and text.char_list() == line_of(words, gaps)
    and (every at, part in parts {
      may_stand_for(words[at], part, name.language, format, tables)
    })
    and every at in 0..parts.size { may_come_before(layout, at, name, format, tables) }
}

pub spec fn in_order(parts: [Part], format: Format) -> [Part] {
  if not format.is_family_first { return parts }
  parts.filter(part => part.role is :family) + parts.filter(part => part.role is not :family)
}

// What's written is the parts, once each and in order, though halves may be one word again.
pub spec fn accounts_for(written: [Part], parts: [Part], format: Format) -> Bool {
  decreases parts.size

  if written.size == 0 or parts.size == 0 { return written.size == parts.size }
  (earlier, last) = (written[..written.size - 1], written[written.size - 1])
  (others, part) = (parts[..parts.size - 1], parts[parts.size - 1])
  (identical(last, part) and accounts_for(earlier, others, format)) or any first: Part {
    is_rejoined(last, first, part, format) and accounts_for(earlier + [first], others, format)
  }
}

pub spec fn is_rejoined(whole: Part, first: Part, second: Part, format: Format) -> Bool {
  is_untouched(first, format)
    and is_untouched(second, format)
    and is_untouched(whole, format)
    and (any cut in second.cuts { are_halves(first, cut) })
    and whole.text == first.text + second.text
    and every cut in whole.cuts {
      first.cuts.has(cut) or any earlier in second.cuts { cut.is_moved(earlier, first.text.size) }
    }
}

pub spec fn is_untouched(part: Part, format: Format) -> Bool {
  part.is_essential and not part.choices.has(format.title) and part.own_spelling.size == 0
}

// The part that has this cut begins at the hyphen with which `first` ends.
pub spec fn are_halves(first: Part, cut: Cut) -> Bool {
  cut.at == 0 and any end in first.cuts { end.at == first.text.size and end.number == cut.number }
}

// A choice is obeyed. Without one, only a part that isn't essential may be shortened or left out.
pub spec fn may_stand_for(
  word: [Char],
  part: Part,
  language: Str,
  format: Format,
  tables: Tables,
) -> Bool {
  match part.choices.get(format.title) {
    some(:left_out) => word.size == 0
    some(:written(typed)) =>
      word.size > 0 and word == tables.spell(part.bare_form(typed), language, format).char_list()
    some(:initial) => is_initial(word, in_full(part, language, format, tables))
    some(:whole) => word.size > 0 and word == in_full(part, language, format, tables)
    none if part.is_essential => word.size > 0 and word == in_full(part, language, format, tables)
    none => word.size == 0
      or word == in_full(part, language, format, tables)
      or is_initial(word, in_full(part, language, format, tables))
  }
}

// A part is respelled only if the format can't write it, and then from the customer's own spelling.
pub spec fn in_full(part: Part, language: Str, format: Format, tables: Tables) -> [Char] {
  as_it_is = spelling.unchanged(part.bare_text(), format).char_list()
  if every char in as_it_is { format.allows(char) } { return as_it_is }
  if part.own_spelling.size == 0 {
    return tables.spell(part.bare_text(), language, format).char_list()
  }

  tables.spell(part.bare_form(part.own_spelling), language, format).char_list()
}

// It's the word's first letter, with any marks that belong to it.
pub spec fn is_initial(initial: [Char], word: [Char]) -> Bool {
  rest = word[word.find_where(unicode.is_letter) else 0..]
  initial.size > 0
    and initial.is_prefix_of(rest)
    and initial.size == unicode.first_graphemes(Text.from_chars(rest), 1).char_count()
}

// Between two words there's one space, or what's written for the hyphen that they were split at, or
// nothing if they run together in the full name. There's nothing anywhere else.
pub spec fn may_come_before(
  layout: Layout,
  at: Int,
  name: Name,
  format: Format,
  tables: Tables,
) -> Bool {
  Layout { parts, gaps, words } = layout
  if words[at].size == 0 or every before in 0..at { words[before].size == 0 } {
    return gaps[at] == []
  }

  gaps[at] == [' ']
    or (gaps[at] == [] and name.full.contains(parts[at - 1].text + parts[at].text))
    or any cut in parts[at].cuts {
      joins(layout, at, cut) and gaps[at] == tables.spell_hyphen(cut.hyphen, name.language, format)
    }
}

// The word before this one stands for the other half of that cut.
pub spec fn joins(layout: Layout, at: Int, cut: Cut) -> Bool {
  any before in 0..at {
    are_neighbors(layout.words, before, at) and are_halves(layout.parts[before], cut)
  }
}
