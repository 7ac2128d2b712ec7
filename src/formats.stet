// What a card, a letter or another system can hold.
import json { Json }

pub type Length = Int where it >= 1

// The parts of a name are written with spaces between them.
type Alphabet = Text where it.has(' '), "must include a space"

// What a format may have between the family names and the rest.
pub table Separator | text: Str | mark: Char {
  comma_and_space   | ", "      | ','
  comma             | ","       | ','
  slash             | "/"       | '/'
}

pub Separator is Json {
  comma_and_space as ", "
  comma as ","
  slash as "/"
}

pub data Format {
  title: Text,
  max_length: Length,
  // Every character that the system has, or none if it takes any script.
  characters: Alphabet? = none,
  is_in_capitals: Bool = false,
  is_family_first: Bool = false,
  after_family: Separator? = none,
}
  where after_family is none or is_family_first, "after_family needs is_family_first",
    has_mark(characters, after_family), "characters must include the mark in after_family"

pub Format is Json

fn has_mark(characters: Alphabet?, separator: Separator?) -> Bool {
  (some(listed), some(mark)) = (characters, separator?.mark) else return true
  listed.char_list().has(mark)
}

pub fn Format.allows(self, char: Char) -> Bool {
  // Every claim that a version has only its system's characters rests on this.
  claim if result and char != ' ' {
    if @characters is some(listed) {
      listed.char_list().has(char)
    } else {
      not char.is_unsafe_to_print()
    }
  }

  claim if @characters is some(listed) and listed.char_list().has(char) { result }

  if char == ' ' { return true }
  if @characters is some(listed) {
    listed.char_list().has(char)
  } else {
    not char.is_unsafe_to_print()
  }
}

pub const standard_json: [u8] = embed "../defaults/formats.json"

// A customer's choices are kept by the title of their format.
pub data RepeatedTitle { title: Text }

pub fn decode(source: [u8]) -> List<Format> {
  all = json.decode_strict<List<Format>>(source)

  // A null has been read as no setting, but it's refused in the words that any wrong value gets.
  for written in json.parse(source).root().items() {
    if written.get("after_family") is some(value) and not value.has_value() {
      fail value.error(wrong_separator().reason_as_sentence())
    }
  }

  var titles = Set<Text>()
  for format in all {
    if not titles.add(format.title) { fail RepeatedTitle { title: format.title } }
  }

  all
}

// The JSON reader's own error, which lists each of Separator's texts.
fn wrong_separator() -> json.Error {
  json.find_read_error<Separator>("false") else panic("a separator is a text")
}

test "a format that couldn't be used is refused" {
  expect decode(standard_json).size == 4
  expect decode(`[{"title":"A","max_length":0}]`) fails json.Error { .. }
  expect decode(`[{"title":"A","max_length":5,"characters":"AB"}]`) fails json.Error { .. }
  expect decode(`[{"title":"A","max_length":5,"charcters":"AB "}]`) fails json.Error { .. }
  expect decode(`[{"title":"A","max_length":5},{"title":"A","max_length":6}]`) fails RepeatedTitle {
    title: "A",
  }
}

test "after_family is one of three texts, in a format that has the family name first" {
  start = `[{"title":"A","max_length":5,"is_family_first":true,"after_family":`
  for text in [", ", ",", "/"] {
    expect decode(start + json.quote(text) + "}]")[0].after_family?.text == text
  }

  for other in [`";"`, `""`, `" "`, `"/ "`, `",  "`, `"comma"`, "null", "0", "true", `{",":[]}`] {
    expect decode(start + other + "}]") fails json.Error { .. }
  }

  expect decode(`[{"title":"A","max_length":5,"after_family":", "}]`) fails json.Error { .. }
}

test "a format has to have the mark that it asks for" {
  start = `[{"title":"A","max_length":5,"is_family_first":true,"characters":"AB /","after_family":`
  expect decode(start + `"/"}]`)[0].after_family == :slash
  expect decode(start + each(`","}]`, `", "}]`)) fails json.Error { .. }
}
