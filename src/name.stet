// A customer's name, as its owner uses it.
pub type Name { pub readonly full: Text = "", pub greeting: Text = "" }

pub fn Name.new() -> Name { Name {} }

pub fn Name.set_full(edit self, full: Str) {
  // Nothing is trimmed, capitalized or normalized.
  claim @full == full

  @full = full
}

// A customer who asks for no greeting is greeted by their full name, and never by a guess at a
// part.
pub fn Name.greeting_or_full(self) -> Str {
  if @greeting.is_blank() { @full } else { @greeting }
}
