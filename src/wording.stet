// Phrases that several screens or notes share.
import ./name { Choice }

pub table choice_text(choice: Choice?) -> Text {
  none                 => ""
  some(:whole)         => "whole"
  some(:initial)       => "initial"
  some(:left_out)      => "leave out"
  some(:written(text)) => "“{text}”"
}

pub fn shortening(is_essential: Bool) -> Str {
  if is_essential { "essential" } else { "may be shortened" }
}

// How other spacing is told, if it's the only difference and if it isn't.
pub const only_spacing = "Only the spacing, or the way that accents are stored, is different."
pub const spacing_too = "The spacing, or the way that accents are stored, is different too."

pub const other_order = "The parts are in a different order from the full name."
pub const in_capitals = "It's written in capitals."
