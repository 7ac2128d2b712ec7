// Tells the words of a text from the invisible marks that may be pasted between them.
import unicode

// A word that's made only of invisible marks, and where it is in its text.
pub data LoneMark { start: Size, text: Str }

pub spec fn can_be_seen(text: Str) -> Bool {
  any char in text.char_list() {
    not char.is_space() and not unicode.is_default_ignorable(char)
  }
}

pub fn is_blank(text: Str) -> Bool {
  claim result == not can_be_seen(text)

  text.chars.all(char => char.is_space() or unicode.is_default_ignorable(char))
}

// The text without the spaces around it, or nothing if none of it can be seen.
pub fn trim(text: Str) -> Str {
  claim result == if can_be_seen(text) { unicode.trim(text) } else { "" }

  if is_blank(text) { "" } else { unicode.trim(text) }
}

// Each keeps the marks that are inside it or touch it.
pub fn words(text: Str) -> List<Str> { unicode.words(text).filter(word => not is_blank(word)) }

pub fn lone_marks(text: Str) -> List<LoneMark> {
  var marks = List<LoneMark>(), rest = text
  for word in unicode.words(text) {
    rest = unicode.split_prefix_where(rest, char => char.is_space()).1
    if is_blank(word) {
      marks.push(LoneMark { start: text.size - rest.size, text: word })
    }

    rest = rest[word.size..]
  }

  marks
}

pub fn LoneMark.covers(self, at: Size) -> Bool { @start <= at < @start + @text.size }
