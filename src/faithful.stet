// What a version owes to the name that it's derived from.
//
// The functions here are only for claims. They call nothing in versions.stet, so that a slip there
// can't change them too. They do rest on spelling.stet, name.stet and reading.stet, which have
// their own claims.
import unicode
import ./fitting { Word, are_neighbors, line_of, size_of, spaced_size }
import ./formats { Format, Separator }
import ./name { Name, Part, Split, are_side_by_side, are_splits_of, run_together }
import ./reading
import ./spelling { Tables }
import ./visible { can_be_seen }
import ./wording { only_spacing, spacing_too }

// How a version's text is made up. Each word stands for one part, and comes after its gap.
pub data Layout { parts: List<Part>, gaps: List<Word>, words: List<Word> }

// The text is the name's parts in order, each in a form that the customer allows, and nothing else.
// The lines tell of each way in which that isn't the full name.
pub spec fn is_faithful(
  text: Str,
  lines: [Text],
  layout: Layout,
  name: Name,
  format: Format,
  tables: Tables,
) -> Bool {
  is_laid_out(text, layout, name, format, tables)
    and keeps_words_apart(layout, name, format)
    and (format.after_family is none or has_one_family_end(layout))
    and keeps_a_name(layout, name, format, tables)
    and tells_words(lines, layout, format)
    and tells_hyphens(lines, layout)
    and tells_spaces(lines, layout)
    and tells_order(lines, layout, name, format)
    and tells_separator(lines, layout, format)
    and tells_marks(lines, name)
    and tells_capitals(lines, name, format)
    and (text == name.full or tells_spacing(lines, name))
}

pub spec fn is_laid_out(
  text: Str,
  layout: Layout,
  name: Name,
  format: Format,
  tables: Tables,
) -> Bool {
  Layout { parts, gaps, words } = layout
  accounts_for(parts, in_order(name.parts, format), format)
    and words.size == parts.size
    and gaps.size == parts.size
    and text.char_list() == line_of(words, gaps)
    and (every at, part in parts {
      may_stand_for(words[at], part, name.language, format, tables)
    })
    and every at in 0..parts.size { may_come_before(layout, at, name, format, tables) }
}

pub spec fn in_order(parts: [Part], format: Format) -> [Part] {
  if not format.is_family_first { return parts }
  parts.filter(part => part.role is :family) + parts.filter(part => part.role is not :family)
}

// What's written is the parts, once each and in order, though halves may be one word again.
pub spec fn accounts_for(written: [Part], parts: [Part], format: Format) -> Bool {
  decreases parts.size

  if written.size == 0 or parts.size == 0 { return written.size == parts.size }
  (earlier, last) = (written[..written.size - 1], written[written.size - 1])
  (others, part) = (parts[..parts.size - 1], parts[parts.size - 1])
  (identical(last, part) and accounts_for(earlier, others, format)) or any first: Part {
    is_rejoined(last, first, part, format) and accounts_for(earlier + [first], others, format)
  }
}

pub spec fn is_rejoined(whole: Part, first: Part, second: Part, format: Format) -> Bool {
  is_untouched(first, format)
    and is_untouched(second, format)
    and is_untouched(whole, format)
    and (any split in second.splits { are_halves(first, split) })
    and whole.text == first.text + second.text
    and (whole.role is :other) == (first.role is :other and second.role is :other)
    and (format.after_family is none
      or every half in [first, second] { (half.role is :family) == (whole.role is :family) })
    and are_splits_of(whole.splits, first, second, first.text.size)
}

pub spec fn is_untouched(part: Part, format: Format) -> Bool {
  part.is_essential and not part.choices.has(format.title) and part.own_spelling.size == 0
}

// The part that has this split begins at the hyphen with which `first` ends.
pub spec fn are_halves(first: Part, split: Split) -> Bool {
  split.hyphen.size > 0 and split.at == 0 and any end in first.splits {
    end.hyphen.size > 0 and end.at == first.text.size and end.place == split.place
  }
}

pub spec fn has_no_hyphen_split(part: Part) -> Bool {
  every split in part.splits { split.hyphen.size == 0 }
}

// A choice is obeyed. Without one, only a part that isn't essential may be shortened or left out.
// A title or suffix is then whole or not there, since its initial could be another: III isn't I.
pub spec fn may_stand_for(
  word: [Char],
  part: Part,
  language: Str,
  format: Format,
  tables: Tables,
) -> Bool {
  match part.choices.get(format.title) {
    some(:left_out) => word.size == 0
    some(:written(typed)) =>
      word.size > 0 and word == tables.spell(part.bare_form(typed), language, format).char_list()
    some(:initial) => is_initial(word, in_full(part, language, format, tables))
    some(:whole) => word.size > 0 and word == in_full(part, language, format, tables)
    none if part.is_essential => word.size > 0 and word == in_full(part, language, format, tables)
    none => word.size == 0
      or word == in_full(part, language, format, tables)
      or (part.role is not :other and is_initial(word, in_full(part, language, format, tables)))
  }
}

// It's what the customer chose, or else the whole part. The form hasn't shortened it.
pub spec fn is_as_asked(
  word: [Char],
  part: Part,
  language: Str,
  format: Format,
  tables: Tables,
) -> Bool {
  may_stand_for(word, Part { ..part, is_essential: true }, language, format, tables)
}

// Even if no part is essential, one is written whole or as the customer chose. A title or suffix
// will do only if the customer has left out everything else.
pub spec fn keeps_a_name(layout: Layout, name: Name, format: Format, tables: Tables) -> Bool {
  any at, part in layout.parts {
    layout.words.get(at) is some(word)
      and word.size > 0
      and is_as_asked(word, part, name.language, format, tables)
      and (part.role is not :other or has_only_titles(layout.parts, format))
  }
}

spec fn has_only_titles(parts: [Part], format: Format) -> Bool {
  every part in parts {
    part.role is :other or part.choices.get(format.title) is some(:left_out)
  }
}

// These words are the parts as they were asked for, the format can write them, and they fit with
// spaces between and the format's separator. It leaves out a name that was split at a hyphen.
pub spec fn all_fit(words: [Word], name: Name, format: Format, tables: Tables) -> Bool {
  parts = in_order(name.parts, format)
  words.size == parts.size
    and (every at, part in parts {
      has_no_hyphen_split(part)
        and is_as_asked(words[at], part, name.language, format, tables)
        and can_be_spelled(part, name.language, format, tables)
    })
    and size_of(words) > 0
    and spaced_size(words) + separator_excess(words, parts, format) <= format.max_length
}

// How much longer the separator is than the space that it replaces.
pub spec fn separator_excess(words: [Word], parts: [Part], format: Format) -> Int {
  has_both = (any at, part in parts { words[at].size > 0 and part.role is :family })
    and any at, part in parts { words[at].size > 0 and part.role is not :family }
  if has_both and format.after_family is some(:comma_and_space) { 1 } else { 0 }
}

pub spec fn can_be_spelled(part: Part, language: Str, format: Format, tables: Tables) -> Bool {
  word = match part.choices.get(format.title) {
    some(:left_out) => return true
    some(:written(typed)) => tables.spell(part.bare_form(typed), language, format).char_list()[..]
    else => in_full(part, language, format, tables)
  }

  word.size > 0 and every char in word { format.allows(char) }
}

pub spec fn has_words(text: Str, words: [Word]) -> Bool {
  any gaps: List<Word> { text.char_list() == line_of(words, gaps) }
}

// A part is respelled only if the format can't write it, and then from the customer's own spelling.
pub spec fn in_full(part: Part, language: Str, format: Format, tables: Tables) -> [Char] {
  as_it_is = spelling.unchanged(part.bare_text(), format).char_list()
  if every char in as_it_is { format.allows(char) } { return as_it_is }
  if part.own_spelling.size == 0 {
    return tables.spell(part.bare_text(), language, format).char_list()
  }

  tables.spell(part.bare_form(part.own_spelling), language, format).char_list()
}

// It's the word's first letter, with any marks that belong to it.
pub spec fn is_initial(initial: [Char], word: [Char]) -> Bool {
  rest = word[word.find_where(unicode.is_letter) else 0..]
  initial.size > 0
    and initial.is_prefix_of(rest)
    and initial.size == unicode.first_graphemes(Text.from_chars(rest), 1).char_count()
}

// Between two words there's one space, or what's written for the hyphen that they were split at, or
// nothing if a word of the full name was split there. But where the family names end, a format with
// a separator has that. There's nothing anywhere else.
pub spec fn may_come_before(
  layout: Layout,
  at: Int,
  name: Name,
  format: Format,
  tables: Tables,
) -> Bool {
  Layout { parts, gaps, words } = layout
  if words[at].size == 0 or every before in 0..at { words[before].size == 0 } {
    return gaps[at] == []
  }

  if format.after_family is some(separator)
      and any before in 0..at { is_family_end(layout, before, at) } {
    return every before in 0..at {
      if are_neighbors(words, before, at) { is_separator(gaps[at], separator, words[before]) }
    }
  }

  gaps[at] == [' ']
    or (gaps[at] == [] and words[at - 1].size > 0 and run_together(parts[at - 1], parts[at]))
    or any split in parts[at].splits {
      joins(layout, at, split)
        and gaps[at] == tables.spell_hyphen(split.hyphen, name.language, format)
    }
}

// A family name is written, and the very next word isn't one.
pub spec fn is_family_end(layout: Layout, before: Int, at: Int) -> Bool {
  are_neighbors(layout.words, before, at)
    and at < layout.parts.size
    and layout.parts[before].role is :family
    and layout.parts[at].role is not :family
}

// Every family name comes before that place, and every other word after it. So there's no second
// place for a separator.
pub spec fn has_one_family_end(layout: Layout) -> Bool {
  every at in 0..layout.parts.size {
    if any before in 0..at { is_family_end(layout, before, at) } {
      every other, part in layout.parts {
        layout.words.get(other) == [] or (part.role is :family) == (other < at)
      }
    }
  }
}

// The gap is the separator, less a mark that the word before it has already.
pub spec fn is_separator(gap: [Char], separator: Separator, word: [Char]) -> Bool {
  last = word.last_where(char => not unicode.is_default_ignorable(char))
  match separator {
    :comma_and_space => if last == ',' { gap == [' '] } else { gap == [',', ' '] }
    :comma => if last == ',' { gap == [] } else { gap == [','] }
    :slash => if last == '/' { gap == [] } else { gap == ['/'] }
  }
}

// Two of the name's own words never run together. This goes by where each letter is in the full
// name, and not by what's recorded of its splits.
pub spec fn keeps_words_apart(layout: Layout, name: Name, format: Format) -> Bool {
  (every part in layout.parts { part.is_from(name.full) }) and every at, second in layout.parts {
    every before, first in layout.parts {
      if are_neighbors(layout.words, before, at) {
        layout.gaps.get(at) == [' ']
          or are_side_by_side(first, second)
          or (format.after_family is some(separator)
            and is_family_end(layout, before, at)
            and layout.gaps.get(at) is some(gap)
            and is_separator(gap, separator, layout.words[before]))
      }
    }
  }
}

// The word before this one stands for the other half of that split.
pub spec fn joins(layout: Layout, at: Int, split: Split) -> Bool {
  any before in 0..at {
    are_neighbors(layout.words, before, at) and are_halves(layout.parts[before], split)
  }
}

pub spec fn tells_words(lines: [Text], layout: Layout, format: Format) -> Bool {
  every at, part in layout.parts {
    layout.words.get(at) is some(word)
      and (word == spelling.unchanged(part.bare_text(), format).char_list()
        or any line in lines { tells_word(line, part, word) })
  }
}

// The line names the part, and quotes what's written for it.
pub spec fn tells_word(line: Str, part: Part, word: [Char]) -> Bool {
  start = "“" + part.bare_text() + "” "
  (word.size == 0 and line.starts_with(start + "is left out"))
    or (line.starts_with(start) and line.contains("“" + Text.from_chars(word) + "”"))
}

// Each hyphen at which the name was split is between its halves, as it is or as the customer is
// told, or else it's said to be left out.
pub spec fn tells_hyphens(lines: [Text], layout: Layout) -> Bool {
  every part in layout.parts {
    every split in part.splits {
      not follows_hyphen(split) or tells_hyphen(lines, layout, part, split)
    }
  }
}

pub spec fn follows_hyphen(split: Split) -> Bool { split.is_first_half and split.hyphen.size > 0 }

pub spec fn tells_hyphen(lines: [Text], layout: Layout, part: Part, split: Split) -> Bool {
  (any line in lines { tells_joiner(line, part, split, none) }) or any at, gap in layout.gaps {
    is_hyphen_at(layout, at, split.place)
      and (Text.from_chars(gap) == split.hyphen
        or any line in lines { tells_joiner(line, part, split, Text.from_chars(gap)) })
  }
}

pub spec fn tells_joiner(line: Str, part: Part, split: Split, joiner: Text?) -> Bool {
  before = part.text.bytes.slice(0, split.at - split.hyphen.size) else return false
  start = "The hyphen after “" + before + "” is "
  match joiner {
    none => line == start + "left out."
    some("") => line == start + "written as nothing."
    some(" ") => line == start + "written as a space."
    some(text) => line == start + "written “" + text + "”."
  }
}

pub spec fn is_hyphen_at(layout: Layout, at: Int, place: Int) -> Bool {
  layout.parts.get(at) is some(second)
    and any split in second.splits { split.place == place and joins(layout, at, split) }
}

// Two parts that run together in the full name get no space in the version, or the customer is
// told.
pub spec fn tells_spaces(lines: [Text], layout: Layout) -> Bool {
  every at, second in layout.parts {
    every before, first in layout.parts {
      if are_neighbors(layout.words, before, at) and run_together(first, second) {
        (layout.gaps.get(at) is some(gap) and not gap.has(' ')) or any line in lines {
          line
            == "A space is put between “"
              + first.bare_text()
              + "” and “"
              + second.bare_text()
              + "”."
        }
      }
    }
  }
}

// Another order is told just if the parts that are written are in one. Putting the family name
// first explains it only if one is written, and is all that's needed only if they weren't moved as
// well.
pub spec fn tells_order(lines: [Text], layout: Layout, name: Name, format: Format) -> Bool {
  if reading.is_written_order(name, kept_of(layout.parts, layout)) { return has_no_order(lines) }
  kept = kept_of(name.parts, layout)
  is_moved = lines.has("The parts are in a different order from the full name.")
  if not lines.has("The family name is put first.") { return is_moved }
  format.is_family_first
    and (any part in kept { part.role is :family })
    and (is_moved or reading.is_written_order(name, kept))
}

pub spec fn has_no_order(lines: [Text]) -> Bool {
  every line in lines { not is_about_order(line) }
}

pub spec fn is_about_order(line: Str) -> Bool {
  line == "The parts are in a different order from the full name."
    or line == "The family name is put first."
}

// These parts, less those that the version leaves out.
pub spec fn kept_of(parts: [Part], layout: Layout) -> [Part] {
  parts.filter(part => every at, each in layout.parts {
    each != part or layout.words.get(at) != []
  })
}

// The separator is quoted if it puts a mark in, or leaves no space between two of the name's words.
pub spec fn tells_separator(lines: [Text], layout: Layout, format: Format) -> Bool {
  separator = format.after_family else return true
  (any line in lines {
    line == "The family name is followed by “" + separator.text + "”."
  }) or every at in 0..layout.gaps.size { may_go_untold(separator, layout, at) }
}

pub spec fn may_go_untold(separator: Separator, layout: Layout, at: Int) -> Bool {
  every before in 0..at {
    if is_family_end(layout, before, at) {
      not layout.gaps[at].has(separator.mark)
        and (layout.gaps[at].has(' ') or share_a_split(layout.parts[before], layout.parts[at]))
    }
  }
}

spec fn share_a_split(first: Part, second: Part) -> Bool {
  run_together(first, second) or any split in second.splits { are_halves(first, split) }
}

// A word that can't be seen is in no part, so nothing else would tell of it.
pub spec fn tells_marks(lines: [Text], name: Name) -> Bool {
  (every word in unicode.words(name.full) { can_be_seen(word) })
    or lines.has("An invisible mark that stands by itself is left out.")
}

pub spec fn tells_capitals(lines: [Text], name: Name, format: Format) -> Bool {
  not format.is_in_capitals
    or (every char in name.full.char_list() { unicode.upper_char(char) == char })
    or lines.has("It's written in capitals.")
}

pub spec fn tells_spacing(lines: [Text], name: Name) -> Bool {
  spelling.tidy(name.full) == name.full or lines.has(only_spacing) or lines.has(spacing_too)
}
