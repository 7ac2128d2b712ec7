// One customer's form: what they review, what they've accepted, and the record that comes of it.
import json { Json }
import ./changes { Contents, Written }
import ./documents { Document }
import ./formats { Format }
import ./name { Details, Name, PartDetails }
import ./spelling { Tables }
import ./versions { Obstacle, Version }

// What the branch has set up for all of its customers.
pub data Setup { formats: List<Format>, tables: Tables }

pub data Comparison { document: Document, differences: List<Text> }

// Something for the customer to look over.
pub type Item = details(Details) | document(Comparison) | version(Version) | changes(List<Text>)

pub type Row = ready(Item) | blocked(Format, Obstacle)

pub data Form {
  name: Name = Name.new(),
  documents: List<Document> = [],
  // Each item just as it was shown. So if it comes out differently later, it's no longer accepted.
  accepted: List<Item> = [],
  corrects: Original? = none,
}

// The record that a correction is to replace.
pub data Original { id: Text, record: Record }

// One is made only by `Form.finish`, or by reading one that was saved.
pub type Record {
  pub readonly name: Details,
  pub readonly documents: List<Comparison>,
  pub readonly versions: List<Version>,
  pub readonly accepted_differences: List<Text>,
  // If it's a correction, the id of the record that it replaces, and how it differs from that.
  pub readonly replaces: Text? = none,
  pub readonly accepted_changes: List<Text> = [],
}

pub Record is Json

pub data NotAccepted {}
pub data Unchanged {}

// A form that starts as the record is, by today's rules.
pub fn Form.correcting(original: Original, tables: Tables) -> Form {
  claim identical(result.corrects, some(original))
  claim result.name.full == original.record.name.full
  claim result.name.greeting == original.record.name.greeting
  claim result.documents == original.record.documents.map(each => each.document)

  // Only what the customer accepted for the record counts as accepted.
  claim every item in result.accepted { original.record.has(item) }

  record = original.record
  var customer = Form {
    name: Name.restored(record.name),
    documents: record.documents.map(each => each.document),
    accepted: record.documents.map(each => Item.document(each))
      + record.versions.map(each => Item.version(each)),
    corrects: original,
  }

  if not tables.by_title.has(customer.name.language) { customer.name.language = spelling.general }
  shown = customer.name.details().without_choices()
  if shown.without_splits() == record.name.without_choices().without_splits() {
    customer.accepted.push(:details(shown))
  }

  customer
}

spec fn Record.has(self, item: Item) -> Bool {
  match item {
    :details(shown) => shown.without_splits() == @name.without_choices().without_splits()
    :document(comparison) => @documents.has(comparison)
    :version(version) => @versions.has(version)
    :changes(_) => false
  }
}

pub fn Form.rows(self, setup: Setup) -> List<Row> {
  claim result.size
    == 1 + @documents.size + setup.formats.size + if @corrects is none { 0 } else { 1 }
  claim result[0] == :ready(@details())
  claim every i, document in @documents {
    result[1 + i] == :ready(:document(@compare(document, setup.tables)))
  }

  claim every i, format in setup.formats {
    result[1 + @documents.size + i] == @version_row(format, setup.tables)
  }

  claim if @corrects is some(original) {
    result[result.size - 1] == :ready(:changes(@changes_from(original.record, setup)))
  }

  var rows: List<Row> = [:ready(@details())]
  for document in @documents {
    rows.push(:ready(:document(@compare(document, setup.tables))))
  }

  for format in setup.formats { rows.push(@version_row(format, setup.tables)) }
  if @corrects is some(original) {
    rows.push(:ready(:changes(@changes_from(original.record, setup))))
  }

  rows
}

fn Form.changes_from(self, record: Record, setup: Setup) -> List<Text> {
  changes.between(record.contents(), @contents(setup))
}

fn Form.contents(self, setup: Setup) -> Contents {
  Contents {
    name: @name.details(),
    documents: @documents.map(document => @compare(document, setup.tables)),
    versions: setup.formats.map(format => match @version_row(format, setup.tables) {
      :ready(:version(version)) => written(version)
      else => Written { format, text: none, differences: [] }
    }),
  }
}

pub fn Record.contents(self) -> Contents {
  // The claim that a correction has all of its changes rests on this leaving nothing out.
  claim identical(result.name, @name) and result.documents == @documents
  claim result.versions.size == @versions.size and every at, version in @versions {
    Written { format, text, differences } = result.versions[at]
    format == version.format and text == version.text and differences == version.differences
  }

  Contents {
    name: @name,
    documents: @documents,
    versions: @versions.map(version => written(version)),
  }
}

fn written(version: Version) -> Written {
  Written { format: version.format, text: version.text, differences: version.differences }
}

pub fn Form.version_row(self, format: Format, tables: Tables) -> Row {
  claim if result is :ready(item) {
    item is :version(version) and version.format == format and @has_version(version, tables)
  }

  // The form holds back no version that can be derived.
  claim if versions.derive(@name, format, tables) returns _ { result is :ready(_) }

  version = versions.derive(@name, format, tables) catch obstacle {
    return :blocked(format, obstacle)
  }

  :ready(:version(version))
}

spec fn Form.has_version(self, version: Version, tables: Tables) -> Bool {
  versions.derive(@name, version.format, tables) returns derived and derived == version
}

// The choices are reviewed in the versions that they lead to.
fn Form.details(self) -> Item {
  claim result is :details(shown)
    and (shown.full, shown.greeting, shown.language) == (@name.full, @name.greeting, @name.language)
    and shown.parts.size == @name.parts.size
    and every i, part in @name.parts {
      PartDetails { ..shown.parts[i], choices: part.choices }.are_of(part)
    }

  :details(@name.details().without_choices())
}

pub fn Form.compare(self, document: Document, tables: Tables) -> Comparison {
  claim result.document == document
  claim result.differences == documents.differences(@name, document.shown, tables)
  claim result.differences.is_empty() == (document.shown == @name.full)

  Comparison { document, differences: documents.differences(@name, document.shown, tables) }
}

pub fn Form.is_accepted(self, row: Row) -> Bool { row is :ready(item) and @accepted.has(item) }

pub fn Form.accept(edit self, item: Item) { @accepted.push_unique(item) }

pub fn Form.withdraw(edit self, item: Item) { @accepted.retain(each => each != item) }

// Fails unless the customer has accepted everything as it now stands, or if it corrects nothing.
pub fn Form.finish(self, setup: Setup) -> Record {
  // It asks for the rows that the customer reviews, no more and no less.
  claim if @rows(setup) returns rows {
    succeeds == every row in rows { @is_accepted(row) and row != :ready(:changes([])) }
  }

  // A correction has the changes that the customer accepted, which are all that it makes.
  claim if succeeds { result.replaces == @corrects?.id }
  claim if succeeds and @corrects is some(original) {
    @accepted.has(:changes(result.accepted_changes))
      and result.accepted_changes == changes.between(original.record.contents(), result.contents())
  }

  claim if succeeds { result.name.are_of(@name) and @accepted.has(@details()) }

  // The record has every document and every format, just as the customer saw them.
  claim if succeeds {
    result.documents.map(each => each.document) == @documents
      and every each in result.documents { @accepted.has(:document(each)) }
  }

  claim if succeeds {
    result.versions.map(each => each.format) == setup.formats
      and every each in result.versions { @accepted.has(:version(each)) }
  }

  // No document differs from the full name without a word about it.
  claim if succeeds {
    every each in result.documents {
      each.differences.is_empty() == (each.document.shown == @name.full)
    }
  }

  // Each version was derived from this name, so it's faithful to it.
  claim if succeeds {
    every version in result.versions { @has_version(version, setup.tables) }
  }

  // The note has a line for each of their differences, in order, and no other line.
  claim if succeeds {
    is_note_of(result.accepted_differences, result.documents, result.versions)
  }

  var changed = List<Text>()
  if @corrects is some(original) {
    changed = @changes_from(original.record, setup)
    if changed.is_empty() { fail Unchanged {} }
    if not @accepted.has(:changes(changed)) { fail NotAccepted {} }
  }

  if not @accepted.has(@details()) { fail NotAccepted {} }

  comparisons = @documents.map(document => @compare(document, setup.tables))
  if not comparisons.all(each => @accepted.has(:document(each))) { fail NotAccepted {} }

  derived = @accepted_versions(setup)
  proof every_row_is_accepted(self, setup)

  Record {
    name: @name.details(),
    documents: comparisons,
    versions: derived,
    accepted_differences: note(comparisons, derived),
    replaces: @corrects?.id,
    accepted_changes: changed,
  }
}

// Fails unless every format has a version that the customer has accepted.
fn Form.accepted_versions(self, setup: Setup) -> List<Version> {
  claim succeeds
    == every format in setup.formats { @is_accepted(@version_row(format, setup.tables)) }
  claim if succeeds {
    result.size == setup.formats.size and every i, version in result {
      @version_row(setup.formats[i], setup.tables) == :ready(:version(version))
    }
  }

  var derived = List<Version>()
  for at, format in setup.formats {
    invariant derived.size == at and every i, version in derived {
      @version_row(setup.formats[i], setup.tables) == :ready(:version(version))
    }

    :ready(:version(version)) = @version_row(format, setup.tables) else fail NotAccepted {}
    if not @accepted.has(:version(version)) { fail NotAccepted {} }
    derived.push(version)
  }

  derived
}

// What `finish` checks, one kind at a time, is all that the review has.
proof fn every_row_is_accepted(customer: Form, setup: Setup) {
  require customer.accepted.has(customer.details())
  require every document in customer.documents {
    customer.accepted.has(:document(customer.compare(document, setup.tables)))
  }

  require every format in setup.formats {
    customer.is_accepted(customer.version_row(format, setup.tables))
  }

  require if customer.corrects is some(original) {
    customer.accepted.has(:changes(customer.changes_from(original.record, setup)))
  }

  claim if customer.rows(setup) returns rows {
    every row in rows { customer.is_accepted(row) }
  }

  spec start = 1 + customer.documents.size
  prove if customer.rows(setup) returns rows {
    every at in 1..start {
      rows[at] == :ready(:document(customer.compare(customer.documents[at - 1], setup.tables)))
    }
  }

  prove if customer.rows(setup) returns rows {
    every at in start..start + setup.formats.size {
      rows[at] == customer.version_row(setup.formats[at - start], setup.tables)
    }
  }
}

spec fn is_note_of(lines: [Text], comparisons: [Comparison], derived: [Version]) -> Bool {
  lines
    == comparisons.flat_map(each => note_lines(each.document.title, each.differences))
      + derived.flat_map(each => note_lines(each.format.title, each.differences))
}

spec fn note_lines(title: Str, differences: [Text]) -> [[u8]] {
  differences.map(difference => title + ": " + difference)
}

fn note(comparisons: [Comparison], derived: [Version]) -> List<Text> {
  claim is_note_of(result, comparisons, derived)

  var lines = List<Text>()
  for each in comparisons { lines.append(noted(each.document.title, each.differences)) }
  for each in derived { lines.append(noted(each.format.title, each.differences)) }
  lines
}

fn noted(title: Str, differences: [Text]) -> List<Text> {
  claim result == note_lines(title, differences)

  differences.map(difference => "{title}: {difference}")
}
