// The state of the interface, and what the user can do to it.
import ./name { Name }

pub table Page | title: Str {
  full_name    | "Name"
  parts        | "Parts"
}

// A dialog is about the row that's selected on its page, and holds what has been entered so far.
pub type Dialog = split(after: Size) | own_spelling(Text)

pub data App {
  name: Name = Name.new(),
  // The full name as it's being typed. It's divided into parts when its page is left.
  typed_name: Text = "",
  page: Page = :full_name,
  row: Size = 0,
  dialog: Dialog? = none,
  // What the last key did, or why it was refused.
  notice: Text = "",
}

pub fn App.go_to(edit self, page: Page) {
  @name.set_full(@typed_name)
  @row = 0
  if page is :parts and @name.parts.is_empty() {
    @page = :full_name
    @notice = "Enter the customer's name first."
  } else {
    @page = page
  }
}
