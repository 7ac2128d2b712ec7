// Tells the words of a text from the invisible marks that may be pasted between them.
import unicode

// A word, and where it is in its text.
pub data PlacedWord { start: Size, text: Str }

pub spec fn can_be_seen(text: Str) -> Bool {
  any char in text.char_list() {
    not char.is_space() and not unicode.is_default_ignorable(char)
  }
}

pub fn is_blank(text: Str) -> Bool {
  claim result == not can_be_seen(text)

  text.chars.all(char => char.is_space() or unicode.is_default_ignorable(char))
}

// The text without the spaces around it, or nothing if none of it can be seen.
pub fn trim(text: Str) -> Str {
  claim result == if can_be_seen(text) { unicode.trim(text) } else { "" }

  if is_blank(text) { "" } else { unicode.trim(text) }
}

// Each keeps the marks that are inside it or touch it.
pub fn words(text: Str) -> List<Str> { unicode.words(text).filter(word => not is_blank(word)) }

pub fn placed_words(text: Str) -> List<PlacedWord> {
  all_words(text).filter(word => not is_blank(word.text))
}

// The words that are made only of invisible marks.
pub fn lone_marks(text: Str) -> List<PlacedWord> {
  all_words(text).filter(word => is_blank(word.text))
}

pub fn all_words(text: Str) -> List<PlacedWord> {
  claim every word in result { word.is_in(text) }

  var placed = List<PlacedWord>(), end = 0
  for word in unicode.words(text) {
    start = end + unicode.split_prefix_where(text[end..], char => char.is_space()).0.size
    end = start + word.size
    placed.push(PlacedWord { start, text: text[start..end] })
  }

  placed
}

pub spec fn PlacedWord.is_in(self, text: Str) -> Bool {
  @start + @text.size <= text.size and @text == text.bytes[@start..@start + @text.size]
}

pub fn PlacedWord.covers(self, at: Size) -> Bool { @start <= at < @start + @text.size }
