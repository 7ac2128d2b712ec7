// What the tests of several modules start from.
import ./form { Form, Original, Record, Setup }
import ./formats { Format, Separator }
import ./name { Name, PartDetails, Role }
import ./spelling { Tables }
import ./versions

pub fn tables() -> Tables {
  Tables.decode(spelling.standard_json) catch _ { panic("no tables") }
}

pub fn all_formats() -> List<Format> {
  formats.decode(formats.standard_json) catch _ { panic("no formats") }
}

pub fn letter() -> Format { all_formats()[0] }
pub fn statement() -> Format { all_formats()[1] }
pub fn card() -> Format { all_formats()[2] }
pub fn older_system() -> Format { all_formats()[3] }

pub fn mainframe(after_family: Separator? = :comma_and_space) -> Format {
  Format {
    title: "Mainframe",
    max_length: 40,
    characters: "ABCDEFGHIJKLMNOPQRSTUVWXYZ ,/-.",
    is_in_capitals: true,
    is_family_first: true,
    after_family,
  }
}

pub fn formats_of_each_kind() -> List<Format> {
  all_formats() + Separator.all.map(separator => mainframe(separator))
}

pub fn named(full: Str) -> Name {
  var name = Name.new()
  name.set_full(full)
  name
}

// Splits the part that begins with `first`, so that it ends there.
pub fn split_after(edit name: Name, first: Str) {
  index = name.parts.find_where(part => part.text.starts_with(first)) else panic("no such part")
  name.split(index, first.char_count())
}

// Each part's role, and whether it's essential.
pub fn described(full: Str, parts: [(Role, Bool)]) -> Name {
  var customer = named(full)
  for index, (role, is_essential) in parts {
    customer.set_role(index, role)
    customer.set_essential(index, is_essential)
  }

  customer
}

pub fn with_roles(full: Str, roles: [Role]) -> Name {
  described(full, roles.map(role => (role, true)))
}

// Only García is essential.
pub fn maria() -> Name {
  described("María Fernanda García López", [
    (:given, false),
    (:middle, false),
    (:family, true),
    (:family, false),
  ])
}

// A given name, and then two family names that are split after `first_half`.
pub fn double_name(full: Str, first_half: Str) -> Name {
  var customer = named(full)
  customer.set_role(0, :given)
  customer.set_role(1, :family)
  split_after(edit customer, first_half)
  customer
}

// A drawn change to a name's parts.
pub type PartEdit = join(u8) | split(u8, u8) | swap(u8)

// A split comes after fewer than `reach` letters.
pub fn PartEdit.apply(self, edit customer: Name, reach: Size) {
  count = customer.parts.size
  match self {
    :join(at) => if count > 1 { customer.join_with_next(at % (count - 1)) }
    :split(at, after) => customer.split(at % count, after % reach)
    :swap(at) => if count > 1 { customer.swap_with_next(at % (count - 1)) }
  }
}

// The parts, with their splits counted in place of where they are in the full name.
pub fn without_positions(customer: Name) -> List<PartDetails> {
  var parts = customer.details().parts
  numbers =
    parts.flat_map(part => part.cuts.map(cut => cut.number) + part.seams.map(seam => seam.number))
  for edit part in parts {
    for edit cut in part.cuts { cut.number = numbers.count(each => each < cut.number) }
    for edit seam in part.seams { seam.number = numbers.count(each => each < seam.number) }
  }

  parts
}

pub fn text_for(name: Name, format: Format) -> Text { versions.derive(name, format, tables()).text }

// The name in each kind of format. It's none for a version that waits for a choice.
pub fn texts_for(customer: Name, branch: Tables) -> List<Text?> {
  formats_of_each_kind().map(format => {
    version = versions.derive(customer, format, branch) catch _ { return none }
    version.text
  })
}

pub table Mark  | text: Str {
  left_to_right | "\u{200e}"
  zero_width    | "\u{200b}"
  joiner        | "\u{200d}"
  soft_hyphen   | "\u{ad}"
  several       | "\u{feff}\u{202b}\u{fe0f}"
}

// Each mark is put in as a word of its own, at the position that comes with it.
pub fn with_marks(text: Str, marks: [(u8, Mark)]) -> Text {
  var words = text.split(' ').list()
  for (at, mark) in marks.first_items(3) { words.insert(at % (words.size + 1), mark.text) }
  words.join(" ")
}

pub fn setup() -> Setup { Setup { formats: all_formats(), tables: tables() } }

pub fn accept_all(edit customer: Form) {
  for row in customer.rows(setup()) {
    if row is :ready(item) { customer.accept(item) }
  }
}

// The record that comes of accepting every row.
pub fn finished(take customer: Form) -> Record {
  accept_all(edit customer)
  customer.finish(setup())
}

pub fn correction_of(id: Str, record: Record) -> Form {
  Form.correcting(Original { id, record }, tables())
}
