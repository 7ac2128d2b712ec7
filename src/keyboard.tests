// What a terminal sends for each key. Tests write Enter as \r and Tab as \t.
pub const up = "\x1b[A"
pub const down = "\x1b[B"
pub const right = "\x1b[C"
pub const left = "\x1b[D"
pub const end = "\x1b[F"
pub const page_down = "\x1b[6~"
pub const delete = "\x1b[3~"
pub const backspace = "\x7f"
pub const escape = "\x1b"

pub const f1 = "\x1bOP"    // the Name page
pub const f2 = "\x1bOQ"    // the Parts page
pub const f5 = "\x1b[15~"  // the Spelling tables page
pub const f6 = "\x1b[17~"  // the Records page

pub const ctrl_c = "\x03"
pub const ctrl_n = "\x0e"
pub const ctrl_q = "\x11"

// These work in a text field.
pub const ctrl_a = "\x01"  // goes to its start
pub const ctrl_u = "\x15"  // cuts all that's before the cursor
pub const ctrl_y = "\x19"  // puts back what was cut
pub const undo = "\x1f"    // Ctrl-_

pub fn paste(text: Str) -> Text { "\x1b[200~{text}\x1b[201~" }
