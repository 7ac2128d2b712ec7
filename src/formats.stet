// What a card, a letter or another system can hold.
import json { Json }

pub type Length = Int where it >= 1

// The parts of a name are written with spaces between them.
type Alphabet = Text where it.has(' '), "must include a space"

pub data Format {
  title: Text,
  max_length: Length,
  // Every character that the system has, or none if it takes any script.
  characters: Alphabet? = none,
  is_in_capitals: Bool = false,
  is_family_first: Bool = false,
}

pub Format is Json

pub fn Format.allows(self, char: Char) -> Bool {
  // Every claim that a version has only its system's characters rests on this.
  claim if result and char != ' ' {
    if @characters is some(listed) {
      listed.char_list().has(char)
    } else {
      not char.is_unsafe_to_print()
    }
  }

  claim if @characters is some(listed) and listed.char_list().has(char) { result }

  if char == ' ' { return true }
  if @characters is some(listed) {
    listed.char_list().has(char)
  } else {
    not char.is_unsafe_to_print()
  }
}

pub const standard_json: [u8] = embed "../defaults/formats.json"

// A customer's choices are kept by the title of their format.
pub data RepeatedTitle { title: Text }

pub fn decode(source: [u8]) -> List<Format> {
  all = json.decode_strict<List<Format>>(source)
  var titles = Set<Text>()
  for format in all {
    if not titles.add(format.title) { fail RepeatedTitle { title: format.title } }
  }

  all
}

test "a format that couldn't be used is refused" {
  expect decode(standard_json).size == 4
  expect decode(`[{"title":"A","max_length":0}]`) fails json.Error { .. }
  expect decode(`[{"title":"A","max_length":5,"characters":"AB"}]`) fails json.Error { .. }
  expect decode(`[{"title":"A","max_length":5,"charcters":"AB "}]`) fails json.Error { .. }
  expect decode(`[{"title":"A","max_length":5},{"title":"A","max_length":6}]`) fails RepeatedTitle {
    title: "A",
  }
}
