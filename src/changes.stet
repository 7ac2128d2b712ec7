// Tells the customer how a correction differs from their record.
import unicode
import ./edits { Edit }
import ./form { Comparison }
import ./formats { Format }
import ./name { Details, PartDetails, choice_text, shortening }
import ./spelling

// All that a record shows, or that a form would have it show.
pub data Contents { name: Details, documents: List<Comparison>, versions: List<Written> }

// A version, which has no text while it waits for a choice.
pub data Written { format: Format, text: Text?, differences: List<Text> }

// The lines about a version's format, or about the note, come last, since there can be many.
pub fn between(before: Contents, after: Contents) -> List<Text> {
  claim result.is_empty() == before.reads_like(after)
  claim tells_text(result, before.name.full, after.name.full)
  claim tells_text(result, before.name.greeting, after.name.greeting)
  claim tells_text(result, before.name.language, after.name.language)
  claim quotes_all_it_lacks(result, before, after) and quotes_all_it_lacks(result, after, before)

  (ours, theirs) = (before.name.without_splits(), after.name.without_splits())
  parts = edits.between(ours.parts, theirs.parts, (a, b) => a.text == b.text)
  documents =
    edits.between(before.documents, after.documents, (a, b) => a.document.title == b.document.title)
  versions =
    edits.between(before.versions, after.versions, (a, b) => a.format.title == b.format.title)
  tell_text("Full name", ours.full, theirs.full)
    + tell_text("Greeting", ours.greeting, theirs.greeting)
    + tell_text("Spelling table", ours.language, theirs.language)
    + parts.map(each => tell(each, ours.parts, theirs.parts, show_part))
    + documents.map(each => tell(each, before.documents, after.documents, show_document))
    + versions.map(each => tell(each, before.versions, after.versions, show_version))
    + documents.flat_map(each => tell_lines(each, before.documents, after.documents, show_document))
    + versions.flat_map(each => tell_lines(each, before.versions, after.versions, show_version))
}

// What's recorded of the splits isn't shown, but for what it does to the parts and the versions.
pub spec fn Contents.reads_like(self, other: Contents) -> Bool {
  @name.without_splits() == other.name.without_splits()
    and @documents == other.documents
    and @versions == other.versions
}

// Each part, document and version of the one is just the same in the other, or else is quoted.
spec fn quotes_all_it_lacks(lines: [Text], one: Contents, other: Contents) -> Bool {
  (every part in one.name.without_splits().parts {
    other.name.without_splits().parts.has(part) or quotes(lines, part.text)
  })
    and (every each in one.documents {
      other.documents.has(each) or quotes(lines, each.document.shown)
    })
    and every each in one.versions { other.versions.has(each) or quotes(lines, each.text else "") }
}

spec fn quotes(lines: [Text], text: Str) -> Bool {
  any line in lines { line.contains(text) }
}

spec fn tells_text(lines: [Text], before: Str, after: Str) -> Bool {
  before == after or any line in lines { line.contains(before) and line.contains(after) }
}

fn tell_text(title: Str, before: Str, after: Str) -> List<Text> {
  claim result.is_empty() == (before == after)
  claim tells_text(result, before, after)

  if before == after { return [] }
  ["{title}: {quoted(before)} → {quoted(after)}{hint(before, after)}"]
}

fn quoted(text: Str) -> Text {
  if text.is_empty() { "none" } else { "“{text}”" }
}

// Two texts can differ and yet look the same.
fn hint(before: Str, after: Str) -> Str {
  if before == after or as_seen(before) != as_seen(after) { return "" }
  ", with other spacing, invisible marks or way of storing accents"
}

fn as_seen(text: Str) -> Text {
  spelling.tidy(
    Text.from_chars(text.char_list().filter(char => not unicode.is_default_ignorable(char)))
  )
}

// An item as it's shown. The rest of what there is to say of it is in `lines`.
data Shown { title: Text, text: Text, lines: List<Text> = [] }

fn show_part(part: PartDetails, at: Size) -> Shown {
  var settings: List<Text> = [part.role.label, shortening(part.is_essential)]
  if not part.own_spelling.is_empty() { settings.push("also spelled “{part.own_spelling}”") }
  for title, choice in part.choices { settings.push("{title}: {choice_text(choice)}") }
  Shown { title: "Part {at + 1}", text: "“{part.text}” ({settings.join(", ")})" }
}

fn show_document(comparison: Comparison, _at: Size) -> Shown {
  Comparison { document, differences } = comparison
  Shown { title: document.title, text: quoted(document.shown), lines: differences }
}

fn show_version(version: Written, _at: Size) -> Shown {
  Shown {
    title: version.format.title,
    text: if version.text is some(text) { quoted(text) } else { "needs a choice" },
    lines: describe(version.format) + version.differences,
  }
}

fn describe(format: Format) -> List<Text> {
  var lines: List<Text> = ["The format has room for {format.max_length} characters."]
  if format.characters is some(all) { lines.push("The format has only the characters “{all}”.") }
  if format.is_in_capitals { lines.push("The format is in capitals.") }
  if format.is_family_first { lines.push("The format has the family name first.") }
  lines
}

fn tell<T>(change: Edit, before: [T], after: [T], show: fn(T, Size) -> Shown) -> Text {
  match (change.from.map(at => show(before[at], at)), change.to.map(at => show(after[at], at))) {
    (some(was), none) => "{was.title} removed: {was.text}"
    (none, some(now)) => "{now.title} added: {now.text}"
    (some(was), some(now)) => {
      place: Text = if change.to is some(to) and change.from != to {
        ", now in place {to + 1}"
      } else {
        ""
      }

      if was.text != now.text {
        "{was.title}{place}: {was.text} → {now.text}{hint(was.text, now.text)}"
      } else if was.lines != now.lines {
        "{was.title}{place}: still {was.text}, with the changes below"
      } else {
        "{was.title}{place}: still {was.text}"
      }
    }
    (none, none) => panic("an edit has a side")
  }
}

fn tell_lines<T>(change: Edit, before: [T], after: [T], show: fn(T, Size) -> Shown) -> List<Text> {
  (was, now) =
    (change.from.map(at => show(before[at], at)), change.to.map(at => show(after[at], at)))
  title = was?.title else now?.title else panic("an edit has a side")
  (ours, theirs) = (was?.lines else [], now?.lines else [])
  edits.between(ours, theirs, (_, _) => false).map(each => match (each.from, each.to) {
    (some(from), none) => "{title}, no longer: {ours[from]}"
    (none, some(to)) => "{title}, now: {theirs[to]}"
    (some(from), some(_)) => "{title}, in another order: {ours[from]}"
    (none, none) => panic("an edit has a side")
  })
}
