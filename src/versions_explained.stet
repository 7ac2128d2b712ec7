// Says how a version differs from the full name.
part of versions

fn explain(text: Str, layout: Layout, slots: [Slot], name: Name, format: Format) -> List<Text> {
  proved require links_halves(slots, layout) and leaves_out_as_chosen(layout, format)
  proved require has_separators_of(slots, layout.parts, format)
  claim tells_words(result, layout, format)
  claim tells_hyphens(result, layout)
  claim tells_spaces(result, layout)
  claim tells_order(result, layout, name, format)
  claim tells_separator(result, layout, format)
  claim tells_marks(result, name)
  claim tells_capitals(result, name, format)
  claim text == name.full or (result.size > 0 and tells_spacing(result, name))

  var differences = explain_parts(layout, slots, format)
    + explain_hyphens(layout, slots)
    + explain_spaces(layout)
    + explain_order(layout, name, format)
    + explain_separator(layout, slots, format)
    + explain_marks(name)
  if format.is_in_capitals and name.full.chars.any(char => unicode.upper_char(char) != char) {
    differences.push(in_capitals)
  }

  if differences.is_empty() {
    if text != name.full { differences.push(only_spacing) }
  } else if reading.has_other_spacing(name, without_left_out(layout.parts, layout)) {
    differences.push(spacing_too)
  }

  differences
}

spec fn leaves_out_as_chosen(layout: Layout, format: Format) -> Bool {
  layout.words.size == layout.parts.size and every at, part in layout.parts {
    if part.choices.get(format.title) is some(:left_out) { layout.words[at].size == 0 }
  }
}

spec fn links_halves(slots: [Slot], layout: Layout) -> Bool {
  parts = layout.parts
  slots.size == parts.size and every at, slot in slots {
    if slot.link is some(link) {
      link.after < at
        and parts[at].hyphen_at_start() is some(split)
        and are_halves(parts[link.after], split)
    }
  }
}

fn explain_parts(layout: Layout, slots: [Slot], format: Format) -> List<Text> {
  proved require leaves_out_as_chosen(layout, format)
  claim tells_words(result, layout, format)
  claim has_no_order(result)

  var differences = List<Text>()
  for index, part in layout.parts {
    if explain_part(part, format, slots[index], layout.words[index]) is some(difference) {
      differences.push(difference)
    }
  }

  differences
}

fn explain_part(part: Part, format: Format, slot: Slot, word: [Char]) -> Text? {
  proved require if part.choices.get(format.title) is some(:left_out) { word.size == 0 }
  claim if result is some(line) {
    tells_word(line, part, word) and not is_about_order(line)
  } else {
    word == spelling.unchanged(part.bare_text(), format).char_list()
  }

  shown = Text.from_chars(word)
  if shown == spelling.unchanged(part.bare_text(), format) { return none }
  change: Text = match part.choices.get(format.title) {
    some(:left_out) => "is left out, as the customer chose"
    some(:initial) => "is shortened to “{shown}”, as the customer chose"
    some(:written(_)) => "is written “{shown}”, as the customer chose"
    _ if word.is_empty() => "is left out, to fit"
    _ if word != slot.whole => "is shortened to “{shown}”, to fit"
    _ if part.own_spelling.is_empty() => "is spelled “{shown}”"
    else => "is spelled “{shown}”, from the customer's own spelling"
  }

  "“{part.bare_text()}” {change}."
}

// Tells of each hyphen at which the name was split, unless it's written as it is.
fn explain_hyphens(layout: Layout, slots: [Slot]) -> List<Text> {
  proved require links_halves(slots, layout)
  claim tells_hyphens(result, layout)
  claim has_no_order(result)

  joiners = joiners_by_place(layout, slots)
  var differences = List<Text>()
  for index, part in layout.parts {
    for at, split in part.splits {
      invariant every done in layout.parts[..index] {
        every each in done.splits {
          not follows_hyphen(each) or tells_hyphen(differences, layout, done, each)
        }
      }

      invariant every each in part.splits[..at] {
        not follows_hyphen(each) or tells_hyphen(differences, layout, part, each)
      }

      joiner = joiners.get(split.place)
      if split.holds_hyphen() and joiner != split.hyphen {
        differences.push(explain_hyphen(part, split, joiner))
      }
    }
  }

  differences
}

// What's written for each hyphen that still joins its halves, by the place of its split.
fn joiners_by_place(layout: Layout, slots: [Slot]) -> Map<Int, Text> {
  proved require links_halves(slots, layout)
  claim every place, joiner in result {
    any at, gap in layout.gaps {
      is_hyphen_at(layout, at, place) and joiner == Text.from_chars(gap)
    }
  }

  var joiners = Map<Int, Text>()
  for index, part in layout.parts {
    if fitting.used_link(slots[index], layout.words, index) is none { continue }
    if fitting.separator_before(slots, layout.words, index) is not none { continue }
    split = part.hyphen_at_start() else panic("only a second half has a link")
    joiners[split.place] = Text.from_chars(layout.gaps[index])
  }

  joiners
}

fn explain_hyphen(part: Part, split: Split, joiner: Text?) -> Text {
  claim tells_joiner(result, part, split, joiner) and not is_about_order(result)

  change: Text = match joiner {
    none => "is left out"
    some("") => "is written as nothing"
    some(" ") => "is written as a space"
    some(text) => "is written “{text}”"
  }

  "The hyphen after “{part.text[..split.at - split.hyphen.size]}” {change}."
}

// Tells of each space between two parts that run together in the full name.
fn explain_spaces(layout: Layout) -> List<Text> {
  claim tells_spaces(result, layout)
  claim has_no_order(result)

  Layout { parts, gaps, words } = layout
  var differences = List<Text>()
  for index, second in parts {
    if not gaps[index].has(' ') { continue }
    first = parts[fitting.previous(words, index) else panic("a gap comes after a word")]
    if first.runs_into(second) {
      differences.push("A space is put between “{first.bare_text()}” and “{second.bare_text()}”.")
    }
  }

  differences
}

fn explain_order(layout: Layout, name: Name, format: Format) -> List<Text> {
  claim tells_order(result, layout, name, format)

  if reading.is_written_order(name, without_left_out(layout.parts, layout)) { return [] }
  family_first = "The family name is put first."
  kept = without_left_out(name.parts, layout)
  if arranged(kept, format) == kept { return [other_order] }

  // Arranging the parts has moved one, so a family name is written.
  prove any part in kept { part.role is :family }
  if reading.is_written_order(name, kept) { [family_first] } else { [other_order, family_first] }
}

fn without_left_out(parts: [Part], layout: Layout) -> List<Part> {
  claim identical(result, kept_of(parts, layout))

  var left_out = List<Part>()
  for at, part in layout.parts {
    if layout.words[at].is_empty() { left_out.push(part) }
  }

  parts.filter(part => not left_out.has(part))
}

// Tells of the separator, if it puts a mark in or takes a space out.
fn explain_separator(layout: Layout, slots: [Slot], format: Format) -> List<Text> {
  proved require links_halves(slots, layout) and has_separators_of(slots, layout.parts, format)
  claim tells_separator(result, layout, format)
  claim has_no_order(result)

  separator = format.after_family else return []
  Layout { parts, gaps, words } = layout
  for index, gap in gaps {
    invariant every at in 0..index { may_go_untold(separator, layout, at) }

    if fitting.separator_before(slots, words, index) is none { continue }
    had_space = fitting.usual_gap(slots[index], words, index).has(' ')
      and not is_attached(format, parts, words, index)
    if gap.has(separator.mark) or (had_space and not gap.has(' ')) {
      return ["The family name is followed by “{separator.text}”."]
    }
  }

  []
}

fn explain_marks(name: Name) -> List<Text> {
  claim tells_marks(result, name)
  claim has_no_order(result)

  if not unicode.words(name.full).any(visible.is_blank) { return [] }
  ["An invisible mark that stands by itself is left out."]
}
