// Tells the customer how a correction differs from their record.
import unicode
import ./edits { Edit }
import ./form { Comparison }
import ./formats { Format }
import ./name { Details, PartDetails }
import ./wording { choice_text, shortening }

// All that a record shows, or that a form would have it show.
pub data Contents { name: Details, documents: List<Comparison>, versions: List<Written> }

// A version, which has no text while it waits for a choice.
pub data Written { format: Format, text: Text?, differences: List<Text> }

// The lines about a version's format, or about the note, come last, since there can be many.
pub fn between(before: Contents, after: Contents) -> List<Text> {
  claim result.is_empty() == before.reads_like(after)
  claim tells_text(result, before.name.full, after.name.full)
  claim tells_text(result, before.name.greeting, after.name.greeting)
  claim tells_text(result, before.name.language, after.name.language)
  claim shows_parts(result, before.name, after.name)
  claim shows_parts(result, after.name, before.name)
  claim shows_documents(result, before.documents, after.documents)
  claim shows_documents(result, after.documents, before.documents)
  claim shows_versions(result, before.versions, after.versions)
  claim shows_versions(result, after.versions, before.versions)

  (ours, theirs) = (before.name.without_splits(), after.name.without_splits())
  parts = tell_all(ours.parts, theirs.parts, (a, b) => a.text == b.text, show_part)
  documents = tell_all(
    before.documents,
    after.documents,
    (a, b) => a.document.title == b.document.title,
    show_document,
  )
  versions = tell_all(
    before.versions,
    after.versions,
    (a, b) => a.format.title == b.format.title,
    show_version,
  )
  texts = tell_text("Full name", ours.full, theirs.full)
    + tell_text("Greeting", ours.greeting, theirs.greeting)
    + tell_text("Spelling table", ours.language, theirs.language)
  in_sequence([
    texts,
    parts.items,
    documents.items,
    versions.items,
    documents.lines,
    versions.lines,
  ])
}

fn in_sequence(sections: [List<Text>]) -> List<Text> {
  claim result.is_empty() == every section in sections { section.is_empty() }
  claim every section in sections {
    every line in section { result.has(line) }
  }

  sections.flat_map(section => section)
}

// What's recorded of the splits isn't shown, but for what it does to the parts and the versions.
pub spec fn Contents.reads_like(self, other: Contents) -> Bool {
  @name.without_splits() == other.name.without_splits()
    and @documents == other.documents
    and @versions == other.versions
}

// Each part of the one is just the same in the other, or else is shown. So too for the next two.
spec fn shows_parts(lines: [Text], one: Details, other: Details) -> Bool {
  every at, part in one.without_splits().parts {
    other.without_splits().parts.has(part) or shows(lines, show_part(part, at))
  }
}

spec fn shows_documents(lines: [Text], one: [Comparison], other: [Comparison]) -> Bool {
  every at, each in one { other.has(each) or shows(lines, show_document(each, at)) }
}

spec fn shows_versions(lines: [Text], one: [Written], other: [Written]) -> Bool {
  every at, each in one { other.has(each) or shows(lines, show_version(each, at)) }
}

spec fn shows(lines: [Text], item: Shown) -> Bool {
  any line in lines { line.contains(item.text) }
}

spec fn tells_text(lines: [Text], before: Str, after: Str) -> Bool {
  before == after or any line in lines {
    line.contains(quoted(before)) and line.contains(quoted(after))
  }
}

fn tell_text(title: Str, before: Str, after: Str) -> List<Text> {
  claim result.is_empty() == (before == after)
  claim tells_text(result, before, after)

  if before == after { return [] }
  [beside(title, quoted(before), quoted(after))]
}

fn beside(title: Str, before: Str, after: Str) -> Text {
  claim result.contains(before) and result.contains(after)

  "{title}: {before} → {after}{hint(before, after)}"
}

fn quoted(text: Str) -> Text {
  claim text.is_empty() or result == "“" + text + "”"

  if text.is_empty() { "none" } else { "“{text}”" }
}

// Two texts can differ and yet look the same.
fn hint(before: Str, after: Str) -> Str {
  if as_seen(before) != as_seen(after) { return "" }
  ", with other spacing, invisible marks or way of storing accents"
}

fn as_seen(text: Str) -> Text {
  seen =
    text.char_list().filter(char => not char.is_space() and not unicode.is_default_ignorable(char))
  unicode.nfc(Text.from_chars(seen))
}

// An item as it's shown. The rest of what there is to say of it is in `lines`.
data Shown { title: Text, text: Text, lines: List<Text> = [] }

fn show_part(part: PartDetails, at: Size) -> Shown {
  claim result.text.starts_with("“" + part.text + "”")

  var settings: List<Text> = [part.role.label, shortening(part.is_essential)]
  if not part.own_spelling.is_empty() { settings.push("also spelled “{part.own_spelling}”") }
  for title, choice in part.choices { settings.push("{title}: {choice_text(choice)}") }
  Shown { title: "Part {at + 1}", text: "“{part.text}” ({settings.join(", ")})" }
}

fn show_document(comparison: Comparison, _at: Size) -> Shown {
  claim result.text == quoted(comparison.document.shown)

  Comparison { document, differences } = comparison
  Shown { title: document.title, text: quoted(document.shown), lines: differences }
}

fn show_version(version: Written, _at: Size) -> Shown {
  claim if version.text is some(text) { result.text == quoted(text) }

  Shown {
    title: version.format.title,
    text: if version.text is some(text) { quoted(text) } else { "needs a choice" },
    lines: describe(version.format) + version.differences,
  }
}

fn describe(format: Format) -> List<Text> {
  var lines: List<Text> = ["The format has room for {format.max_length} characters."]
  if format.characters is some(all) { lines.push("The format has only the characters “{all}”.") }
  if format.is_in_capitals { lines.push("The format is in capitals.") }
  if format.is_family_first { lines.push("The format has the family name first.") }
  if format.after_family is some(separator) {
    lines.push("The format has “{separator.text}” after the family name.")
  }

  lines
}

// A line for each item that differs, and for each of its own lines that does.
data Told { items: List<Text>, lines: List<Text> }

fn tell_all<T: Equal>(
  before: [T],
  after: [T],
  is_alike: fn(T, T) -> Bool,
  show: fn(T, Size) -> Shown,
) -> Told {
  claim result.items.is_empty() == (before == after)
  claim if before == after { result.lines.is_empty() }
  claim every at, item in before { after.has(item) or shows(result.items, show(item, at)) }
  claim every at, item in after { before.has(item) or shows(result.items, show(item, at)) }

  found = edits.between(before, after, is_alike)
  was = List.filled_by(before.size, at => show(before[at], at))
  now = List.filled_by(after.size, at => show(after[at], at))
  Told {
    items: found.map(each => tell(each, was, now)),
    lines: found.flat_map(each => tell_lines(each, was, now)),
  }
}

fn tell(change: Edit, before: [Shown], after: [Shown]) -> Text {
  claim if change.from is some(from) { result.contains(before[from].text) }
  claim if change.to is some(to) { result.contains(after[to].text) }

  match (change.from, change.to) {
    (some(from), none) => "{before[from].title} removed: {before[from].text}"
    (none, some(to)) => "{after[to].title} added: {after[to].text}"
    (some(from), some(to)) => {
      (was, now) = (before[from], after[to])
      title: Text = if from == to { was.title } else { "{was.title}, now in place {to + 1}" }
      if was.text != now.text { return beside(title, was.text, now.text) }
      "{title}: still {was.text}{if was.lines == now.lines { "" } else { ", with the changes below" }}"
    }
    (none, none) => panic("an edit has a side")
  }
}

fn tell_lines(change: Edit, before: [Shown], after: [Shown]) -> List<Text> {
  (was, now) = (change.from.map(at => before[at]), change.to.map(at => after[at]))
  title = was?.title else now?.title else panic("an edit has a side")
  (ours, theirs) = (was?.lines else [], now?.lines else [])
  edits.between(ours, theirs, (_, _) => false).map(each => match (each.from, each.to) {
    (some(from), none) => "{title}, no longer: {ours[from]}"
    (none, some(to)) => "{title}, now: {theirs[to]}"
    (some(from), some(_)) => "{title}, in another order: {ours[from]}"
    (none, none) => panic("an edit has a side")
  })
}
