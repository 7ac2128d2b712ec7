import ./samples { Mark, named, split_after, tables, with_marks }

fn explained(full: Str, shown: Str) -> List<Text> { differences(named(full), shown, tables()) }

test "a document that has the full name has no differences" {
  expect explained("Ana  García", "Ana  García").is_empty()
}

test "a licence with one of two family names" {
  expect explained("María Fernanda García López", "GARCIA,MARIA F") == [
    "“María” is “MARIA”, with different accents.",
    "“Fernanda” is only the initial “F”.",
    "“García” is “GARCIA”, with different accents.",
    "“GARCIA” has “,” after it.",
    "“López” doesn't appear.",
    "The parts are in a different order from the full name.",
    "It's written in capitals.",
  ]
}

test "a placeholder that a document gives someone with one name is pointed out" {
  expect explained("Sukarno", "FNU Sukarno") == ["It has “FNU”, which matches no part of the name."]
}

test "a spelling is traced to its table, or to the customer" {
  expect explained("Müller", "Mueller")
    == ["“Müller” is spelled “Mueller”, as in the German table."]
  expect explained("Mohammed", "Muhammad") == ["“Mohammed” seems to be spelled “Muhammad”."]
  expect explained("Christopher", "Chris") == ["“Christopher” is shortened to “Chris”."]
  var wang = named("王")
  wang.set_own_spelling(0, "Wong")
  expect differences(wang, "Wong", tables())
    == ["“王” is spelled “Wong”, which matches the customer's own spelling."]
}

test "small differences are told apart" {
  expect explained("McDonald", "Mcdonald") == ["“McDonald” is “Mcdonald”, with different capitals."]
  expect explained("Jean-Luc", "Jean Luc")
    == ["“Jean-Luc” is “Jean Luc”, with different spacing or punctuation."]
  expect explained("D'Côté", "dCote") == [
    "“D'Côté” is “dCote”, with different accents, and different capitals, and different spacing or punctuation.",
  ]
  expect explained("Roy Jr.", "Roy Jr") == ["“Jr” has no “.” after it."]
  expect explained("Ana Ruiz", "Ana-Ruiz") == ["“Ana” has “-” after it."]
  expect explained("Renée Roy", "Rene\u{301}e  Roy")
    == ["Only the spacing, or the way that accents are stored, is different."]
}

test "order is judged by the full name, even if its parts were moved" {
  var moved = named("Nagy Anna")
  moved.swap_with_next(0)
  expect differences(moved, "Anna Nagy", tables())
    == ["The parts are in a different order from the full name."]
  expect differences(moved, "NAGY ANNA", tables()) == ["It's written in capitals."]
}

test "a split on either side of a hyphen makes up no difference from a document" {
  var customer = named("Ana Paz-Roy")
  split_after(edit customer, each("Paz", "Paz-"))
  expect differences(customer, "ANA PAZ-ROY", tables()) == ["It's written in capitals."]
}

table Piece  | text: Str {
  a          | "a"
  capital    | "A"
  accented   | "á"
  accent     | "\u{301}"
  b          | "b"
  sharp      | "ß"
  soft       | "ь"
  han        | "王"
  space      | " "
  hyphen     | "-"
  apostrophe | "'"
  joiner     | "\u{200c}"
}

fn unspaced(text: Str) -> List<Char> { unicode.nfd(text).char_list().filter(c => not c.is_space()) }

test "a difference is called mere spacing only if that's all it is" (
  ours: List<Piece>,
  theirs: List<Piece>,
) {
  full = ours.first_items(8).map(piece => piece.text).join("")
  shown = theirs.first_items(8).map(piece => piece.text).join("")
  if explained(full, shown).all(sentence => sentence.starts_with("Only the spacing")) {
    expect unspaced(full) == unspaced(shown)
  }
}

test "any text can be compared" (full: Text, shown: Text) { _ = explained(full, shown) }

test "two halves are quoted with no gap at their hyphen" {
  var customer = named("Ana Paz-Roy")
  split_after(edit customer, "Paz")
  expect differences(customer, "Ana PazRoy", tables())
    == ["“Paz-Roy” is “PazRoy”, with different spacing or punctuation."]
}

const reordered = "The parts are in a different order from the full name."

test "order is judged rightly when one moved part begins another" {
  var moved = named("Johnson John")
  moved.swap_with_next(0)
  expect differences(moved, "JOHN JOHNSON", tables()) == [reordered, "It's written in capitals."]
  expect differences(moved, "JOHNSON JOHN", tables()) == ["It's written in capitals."]
}

test "order is judged by the full name, even if parts were moved and then joined" {
  var moved = named("Ana Eva Roy")
  moved.swap_with_next(1)
  moved.join_with_next(0)
  expect differences(moved, "Eva Ana Roy", tables()) == [reordered]
}

test "moved parts that still spell the full name are read where their letters are" {
  var jo = named("Jo JoJo")
  jo.swap_with_next(0)
  expect differences(jo, "JOJOJO", tables()) == [
    "“Jo JoJo” is “JOJOJO”, with different spacing or punctuation.",
    "It's written in capitals.",
  ]
}

test "moved parts keep their own spellings" {
  var wang = named("王秀英")
  wang.split(0, 1)
  wang.set_own_spelling(0, "Wang")
  wang.swap_with_next(0)
  expect differences(wang, "Wang", tables()) == [
    "“王” is spelled “Wang”, which matches the customer's own spelling.",
    "“秀英” doesn't appear.",
  ]
}

test "other spacing is told beside other differences" {
  (full, shown) = each(
    ("J. R. Roy", "J.R. ROY"),
    ("Ana  Roy", "ANA ROY"),
    ("Ana Roy", "ANA ROY "),
    ("Zoë Roy", "ZOE\u{308} ROY"),
  )
  expect explained(full, shown) == [
    "It's written in capitals.",
    "The spacing, or the way that accents are stored, is different too.",
  ]
  expect explained(full, unicode.upper(full)) == ["It's written in capitals."]
}

// Each word of a name, and what a document might have for it.
table Known | text: Str | respelled: Str | initial: Str {
  long      | "Johnson" | "Johnsen"      | "J"
  german    | "Müller"  | "Mueller"      | "M"
  accented  | "Côté"    | "Cote"         | "C"
  greek     | "Νίκος"   | "Nikos"        | "N"
}

type Fate = kept | respelled | initial | missing

type Fates = List<Fate> where 1 <= it.size <= 4

test "each thing that's done to a name on a document is told, and nothing else is" (
  fates: Fates,
  is_reversed: Bool,
  has_stranger: Bool,
  has_wide_start: Bool,
  moves: List<u8>,
) {
  known = Known.all[..fates.size]
  var customer = named(known.map(word => word.text).join(" "))
  for at in moves.first_items(min(3, fates.size - 1)) {
    customer.swap_with_next(at % (fates.size - 1))
  }

  var words = List<Str>()
  for index, word in known {
    match fates[index] {
      :kept => words.push(word.text)
      :respelled => words.push(word.respelled)
      :initial => words.push(word.initial)
      :missing => {}
    }
  }

  is_reordered = is_reversed and words.size > 1
  if is_reversed { words.reverse() }
  if has_stranger { words.push("FNU") }
  if has_wide_start { words.insert(0, "") }
  shown = words.join(" ")
  lines = differences(customer, shown, tables())
  for index, word in known {
    told = lines.filter(line => line.starts_with("“{word.text}”"))
    expect match fates[index] {
      :kept => told.is_empty()
      :respelled => told.size == 1 and told[0].contains("“{word.respelled}”")
      :initial => told.size == 1 and told[0].contains("“{word.initial}”")
      :missing => told == ["“{word.text}” doesn't appear."]
    }
  }

  expect lines.has(reordered) == is_reordered
  expect lines.any(line => line.contains("“FNU”")) == has_stranger
  expect lines.any(line => line.contains("he spacing")) == shown.starts_with(" ")
}

test "a split makes up no difference in spacing" {
  var customer = named("王秀英 Grace")
  customer.split(0, 1)
  expect differences(customer, "王秀英", tables()) == ["“Grace” doesn't appear."]
}

test "a join neither hides a difference in spacing nor makes one up" {
  var customer = named("de  la Cruz")
  customer.join_with_next(0)
  expect differences(customer, "DE  LA CRUZ", tables()) == ["It's written in capitals."]
  expect differences(customer, "DE LA CRUZ", tables()).any(line => line.contains("spacing"))
}

test "odd spacing is told beside a comma or another order" {
  (full, shown) = each(("Ana Roy", "Ana,   Roy"), ("Ana Roy", "Roy  Ana"), ("Ana  Roy", "Roy Ana"))
  expect explained(full, shown).has(spacing_too)
}

table Gap    | text: Str | is_odd: Bool {
  space      | " "       | false
  nothing    | ""        | false
  two_spaces | "  "      | true
  no_break   | "\u{a0}"  | true
}

// What comes after a word in the name and on the document, and whether it ends a part.
data Boundary { ours: Gap, theirs: Gap, ends_part: Bool }

type Boundaries = List<Boundary> where 1 <= it.size <= 3

fn with_gaps(words: [Known], gaps: [Str], comma: Str = "") -> Text {
  var text = copy words[0].text
  for index, gap in gaps { text.add(comma + gap + words[index + 1].text) }
  text
}

test "spacing is told just if it differs, wherever the name was split or joined" (
  boundaries: Boundaries,
) {
  known = Known.all[..boundaries.size + 1]
  var customer = named(with_gaps(known, boundaries.map(boundary => boundary.ours.text)))
  for index, boundary in boundaries {
    if boundary.ours is :nothing { split_after(edit customer, known[index].text) }
  }

  for index, boundary in reverse boundaries {
    if not boundary.ends_part { customer.join_with_next(index) }
  }

  theirs = boundaries.map(boundary => boundary.theirs.text)
  shown = with_gaps(known, theirs)
  expect tells_spacing(customer, unicode.upper(shown))
    == boundaries.any(boundary => boundary.ours != boundary.theirs)

  // Odd spacing that only one of them has is told in any order, and with commas.
  if boundaries.any(boundary => boundary.ours.is_odd)
      != boundaries.any(boundary => boundary.theirs.is_odd) {
    expect tells_spacing(customer, with_gaps(known.reversed(), theirs))
    expect tells_spacing(customer, with_gaps(known, theirs, ","))
  }
}

fn tells_spacing(customer: Name, shown: Str) -> Bool {
  differences(customer, shown, tables()).any(line => line.contains("spacing"))
}

test "a name that has a word twice isn't said to be in another order when it isn't" {
  expect explained("Mohamed Ahmed Mohamed", "M Ahmed Mohamed")
    == ["“Mohamed” is only the initial “M”."]
  expect explained("Ali Hassan Ali", "Hassan Ali") == ["“Ali” doesn't appear."]
  expect explained("Ali Hassan Ali", "Hassan Ali Ali") == [reordered]
}

type Drawn = List<Known> where 1 <= it.size <= 5

test "another order is told just if the document can't be read in the name's" (
  ours: Drawn,
  fates: List<Fate>,
  moves: List<u8>,
) {
  var theirs = List<(Known, Str)>()
  for index, word in ours {
    match fates.get(index) else :kept {
      :kept => theirs.push((word, word.text))
      :respelled => theirs.push((word, word.respelled))
      :initial => theirs.push((word, word.initial))
      :missing => {}
    }
  }

  for at in moves.first_items(min(1, theirs.size)) { theirs.swap(0, at % theirs.size) }

  var unread = theirs.map(each => each.0)
  for word in ours {
    if unread.first() == word { _ = unread.remove(0) }
  }

  lines = explained(ours.map(word => word.text).join(" "), theirs.map(each => each.1).join(" "))
  expect lines.has(reordered) == not unread.is_empty()
  expect lines.count(line => line.ends_with("doesn't appear.")) == ours.size - theirs.size
}

test "marks that stand by themselves are told just if they differ, and as nothing else" (
  ours: List<(u8, Mark)>,
  theirs: List<(u8, Mark)>,
  is_moved: Bool,
) {
  var customer = named(with_marks("Ana Eva Roy", ours))
  if is_moved { customer.swap_with_next(0) }
  shifted = ours.map(((at, mark)) => (at +% 1, mark))
  for marks in [theirs, ours, shifted, []] {
    lines = differences(customer, with_marks("ANA E ROY", marks), tables())
    is_same = with_marks("Ana Eva Roy", marks) == customer.full
    expect lines.any(line => line.contains("invisible mark")) == not is_same
    expect lines.filter(line => not line.contains("invisible mark"))
      == ["“Eva” is only the initial “E”.", "It's written in capitals."]
  }
}

test "accents that are stored apart in different words are told beside other differences" {
  expect explained("Jose\u{301} García Paz", "José Garci\u{301}a")
    == ["“Paz” doesn't appear.", spacing_too]
}

table Accent | text: Str {
  composed   | "é"
  apart      | "e\u{301}"
  absent     | "e"
}

// How a word's two accents are stored in the name and on the document.
data Accented { ours: [Accent; 2], theirs: [Accent; 2], is_joined: Bool }

type AccentedWords = List<Accented> where 1 <= it.size <= 3

fn with_accents(words: [[Accent; 2]]) -> Text {
  List
    .filled_by(words.size, at => "{["H", "R", "Z"][at]}{words[at][0].text}l{words[at][1].text}n")
    .join(" ")
}

test "the way that accents are stored is told wherever it differs, and not if it doesn't" (
  words: AccentedWords,
  is_in_capitals: Bool,
) {
  ours = words.map(word => word.ours)
  var customer = named(with_accents(ours) + " Paz")
  for at in reverse 1..words.size {
    if words[at].is_joined { customer.join_with_next(at - 1) }
  }

  // The drawn document, one with the name's own accents, and one with just one word changed.
  for theirs in [words.map(word => word.theirs), ours, [words[0].theirs] + ours[1..]] {
    written = with_accents(theirs)
    shown = if is_in_capitals { unicode.upper(written) } else { written }
    is_told = differences(customer, shown, tables()).has(spacing_too)
    pairs = List.filled_by(2 * words.size, at => (ours[at / 2][at % 2], theirs[at / 2][at % 2]))
    is_only_ours = pairs.any(pair => pair is (:apart, :composed | :absent))
    is_only_theirs = pairs.any(pair => pair is (:composed | :absent, :apart))
    is_recomposed = pairs.any(pair => pair is (:apart, :composed) | (:composed, :apart))
    if is_recomposed or (is_only_ours and is_only_theirs) { expect is_told }
    if not is_only_ours and not is_only_theirs { expect not is_told }
  }
}

test "accents are compared in words that are moved, shortened or missing" {
  for (full, shown, is_told) in [
    ("Jose\u{301} Rene\u{301}", "Rene\u{301} Jose\u{301}", false),
    ("Jose\u{301} René", "Rene\u{301} José", true),
    ("Jose\u{301} E\u{301}mile", "Jose\u{301} E\u{301}", false),
    ("Jose\u{301} E\u{301}mile", "Jose\u{301} É", true),
    ("Jose\u{301} Garci\u{301}a", "Jose\u{301}", false),
    ("Jose\u{301} Paz", "Paz Garci\u{301}a", true),
    ("Jose\u{301} İpek Paz", "Jose\u{301} I\u{307}pek", true),
    ("Nguye\u{302}\u{303}n Paz", "Nguyê\u{303}n", true),
  ] {
    expect explained(full, shown).has(spacing_too) == is_told
  }
}

test "one word of a joined part has its accents compared with its own" {
  var customer = named("Jose\u{301} Pérez Rene\u{301}")
  customer.join_with_next(0)
  expect tells_spacing(customer, "Pe\u{301}rez Rene\u{301}")
  expect not tells_spacing(customer, "Pérez Rene\u{301}")
}

test "a middle initial after a short first name is the middle name's" {
  expect explained("Christopher Thomas Smith", "Chris T. Smith") == [
    "“Christopher” is shortened to “Chris”.",
    "“Thomas” is only the initial “T”.",
    "“T” has “.” after it.",
  ]
  expect explained("Christopher Thomas Smith", "CHRIS T SMITH") == [
    "“Christopher” is shortened to “CHRIS”.",
    "“Thomas” is only the initial “T”.",
    "It's written in capitals.",
  ]
  expect explained("Anna Alice Roy", "Ann A. Roy") == [
    "“Anna” is shortened to “Ann”.",
    "“Alice” is only the initial “A”.",
    "“A” has “.” after it.",
  ]
}

test "a letter that no missing part begins with stays with the rest of its part" {
  expect explained("Sean O'Brien", "Sean O Brien")
    == ["“O'Brien” is “O Brien”, with different spacing or punctuation."]
}

test "a missing part takes one letter for its initial, unless that's tied to another word" {
  expect explained("Sean Oliver O'Brien O'Neil", "Sean O Brien O Neil") == [
    "“Oliver” is only the initial “O”.",
    "“O'Brien” seems to be spelled “Brien”.",
    "“O'Neil” is “O Neil”, with different spacing or punctuation.",
  ]
  given = each("Min-A", "A-Young")
  expect explained("{given} Alice Kim", "{given} Kim") == ["“Alice” doesn't appear."]
}

// Each short form goes on with a letter that one of these begins with.
table Lookalike | text: Str     | short: Str | broken: Str {
  christopher   | "Christopher" | "Chris"    | "Chris T Opher"
  thomas        | "Thomas"      | "Thom"     | "Thom A S"
  anna          | "Anna"        | "Ann"      | "Ann A"
  alice         | "Alice"       | "Ali"      | "A Lice"
  obrien        | "O'Brien"     | "O'Brie"   | "O Brien"
  nicole        | "Nicole"      | "Nic"      | "Nic O Le"
}

type Written = whole | short | broken | initial | initial_and_stop | missing

test "no part is said not to appear while its initial stands for no part by itself" (
  drawn: List<(Lookalike, Written)>,
) {
  ours = drawn.first_items(5)
  theirs: List<Text> = ours.map(((word, written)) => match written {
    :whole => word.text
    :short => word.short
    :broken => word.broken
    :initial => word.text[..1]
    :initial_and_stop => "{word.text[..1]}."
    :missing => ""
  })

  spaced = theirs.join(" ")
  words = unicode.words(spaced)
  lines = explained(ours.map(each => each.0.text).join(" "), words.join(each(" ", "<", ", ")))
  for (word, _) in ours {
    if not lines.has("“{word.text}” doesn't appear.") { continue }
    letter = word.text[..1]
    expect lines.count(line => line.ends_with("is only the initial “{letter}”."))
      == words.count(each => each.trim_suffix(".") == letter)
  }
}

test "another Korean name isn't called a shortening" {
  expect explained("임 수진", "이 수진")
    == ["“임” doesn't appear.", "It has “이”, which matches no part of the name."]
  expect explained("김민숙", "김민수") == ["“김민숙” seems to be spelled “김민수”."]
  expect explained("김 민숙", "김 민") == ["“민숙” is shortened to “민”."]
}

// Unicode takes the second of each pair apart into the first and something more.
const syllables: List<Text> = ["이", "임", "수", "숙", "す", "ず", "ハ", "パ"]

type Syllables = List<u8> where 1 <= it.size <= 3

test "a word is called a shortening or an initial just if the part begins with its syllables" (
  ours: Syllables,
) {
  part = ours.map(at => syllables[at % syllables.size])
  word = part[..each(0..part.size)] + [each(syllables)]
  (full, shown) = (part.join(""), word.join(""))
  lines = explained(each(full, unicode.nfd(full)), each(shown, unicode.nfd(shown)))
  expect lines.any(line => line.contains("shortened") or line.contains("initial"))
    == (word.size < part.size and word == part[..word.size])
}
