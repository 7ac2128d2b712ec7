import ./reading
import ./samples { Mark, PartEdit, named, split_after, with_marks, without_positions }

fn Name.texts(self) -> List<Text> { @parts.map(part => part.text) }

test "each word starts as an essential part, with no role" {
  expect named(" Sukarno ").details().parts
    == [PartDetails { text: "Sukarno", role: :unstated, is_essential: true }]
  expect named("Ana\u{a0}García  López").texts() == ["Ana", "García", "López"]
  expect named(" \u{3000}").parts.is_empty()
}

test "correcting one word keeps what was said about the others" {
  var name = named("Jaun de la Cruz")
  name.set_role(3, :family)
  name.join_with_next(1)
  name.join_with_next(1)
  name.set_essential(0, false)
  name.set_full("Juan de la Cruz")
  expect name.details().parts
    == [PartDetails { text: "Juan" }, PartDetails { text: "de la Cruz", role: :family }]
}

test "a family name that comes twice is two parts" {
  var name = named("García García")
  name.set_essential(1, false)
  name.set_full("Eva García García")
  expect name.parts.map(part => part.is_essential) == [true, true, false]
}

test "halves keep what was said about them if a space is put between them" {
  var name = named("王秀英")
  name.split(0, 1)
  name.set_own_spelling(0, "Wang")
  name.set_full("王 秀英")
  expect name.details().parts
    == [PartDetails { text: "王", own_spelling: "Wang" }, PartDetails { text: "秀英" }]
}

test "a name with no spaces can be split, and joined again as it was" {
  var name = named("王秀英")
  name.split(0, 1)
  expect name.texts() == ["王", "秀英"]
  name.set_own_spelling(0, " Wang ")
  name.set_own_spelling(1, "Xiuying")
  name.join_with_next(0)
  expect name.details().parts == [PartDetails { text: "王秀英", own_spelling: "Wang Xiuying" }]
}

test "a split leaves no blank part, and keeps an accent with its letter" {
  var name = named("E\u{301}a")
  name.split(0, each(0, 2, 9))
  expect name.parts.size == 1
  name.split(0, 1)
  expect name.texts() == ["E\u{301}", "a"]
}

test "a split on either side of a hyphen gives the same halves, which join again as they were" {
  hyphen = each("-", "‐", "‑", "–", "--")
  whole = named("Jean{hyphen}Paul Paul")
  var name = copy whole
  split_after(edit name, each("Jean", "Jean{hyphen}"))
  expect name.texts() == ["Jean{hyphen}", "Paul", "Paul"]
  expect name.parts[0].hyphen_before(name.parts[1])?.hyphen == hyphen
  expect name.parts[0].hyphen_before(name.parts[2]) is none
  name.join_with_next(0)
  expect name == whole
}

test "an own spelling with no matching hyphen isn't guessed at, but dropped" {
  var name = named("민-준")
  name.set_own_spelling(0, each("Minjun", "Min jun", "Kim-Min-jun", "Min-"))
  split_after(edit name, "민")
  expect name.parts.map(part => part.own_spelling) == ["", ""]
}

test "a hyphen never becomes a part by itself" {
  var name = named("Jean-Paul")
  for _ in 0..2 { split_after(edit name, "Jean") }
  expect name.texts() == ["Jean-", "Paul"]
}

test "a hyphen with a space or nothing beside it is split like any other character" {
  (full, first, rest) =
    each(("Ana- Paz", "Ana", "-"), ("Ana -Paz", "-", "Paz"), ("-Ana", "-", "Ana"))
  var name = named(full)
  split_after(edit name, first)
  number = (full.find_bytes(first) else panic("it's there")) + first.size
  expect name.details().parts
    .has(PartDetails { text: first, seams: [SavedSeam { number, at: first.size }] })
  expect name.details().parts.has(PartDetails { text: rest, seams: [SavedSeam { number, at: 0 }] })
}

test "the halves still know each other after one was joined to another part and split off again" {
  var name = named("Jean-Paul Roy")
  split_after(edit name, "Jean")
  halves = copy name.parts
  name.swap_with_next(1)
  index = each(0, 1)
  name.join_with_next(index)
  name.split(index, ["Jean-", "Roy"][index].size)
  name.swap_with_next(1)
  expect name.parts == halves
}

test "a half that's retyped as a word of its own is no longer a half" {
  var name = named("Jean-Paul")
  split_after(edit name, "Jean")
  name.set_full("Jean- Paul")
  expect name.details().parts == [PartDetails { text: "Jean-" }, PartDetails { text: "Paul" }]
}

// The parts are edited, and then the full name is retyped.
data Round { edits: List<PartEdit>, typed: Text, marks: List<(u8, Mark)> }

fn without_spaces(text: Str) -> List<Char> { text.char_list().filter(char => not char.is_space()) }

fn expect_letters_of(name: Name, full: Str) {
  expect name.full == full
  seen =
    unicode.words(full).filter(word => not word.chars.all(unicode.is_default_ignorable)).join("")
  expect without_spaces(name.texts().join("")).sorted() == without_spaces(seen).sorted()
  expect reading.written_parts(name).flat_map(part => without_spaces(part.text))
    == without_spaces(seen)
}

test "the parts have just the full name's letters, whatever is done to them" (rounds: List<Round>) {
  var full = "María José de la Cruz", name = named(full)
  for round in rounds {
    for change in round.edits {
      change.apply(edit name, 8)
      expect_letters_of(name, full)
    }

    full = with_marks("{round.typed} de la Cruz", round.marks)
    name.set_full(full)
    expect_letters_of(name, full)
  }
}

table Known | text: Str {
  ali       | "Ali"
  eva       | "Eva"
  roy       | "Roy"
  double    | "Ali-Eva"
}

// A double name is split at its hyphen, and any other word may be joined to the part before it.
data Written { word: Known, is_joined: Bool }

type Writing = List<Written> where 1 <= it.size <= 5

// Each part's own spelling is its number. The list has the positions of each number's words.
fn numbered(writing: [Written]) -> (Name, List<List<Size>>) {
  var name = named(writing.map(each => each.word.text).join(" ")), owned = List<List<Size>>()
  for at, each in writing {
    if each.word is :double {
      name.split(owned.size, 3)
      owned.append([[at], [at]])
    } else if each.is_joined and at > 0 and writing[at - 1].word is not :double {
      name.join_with_next(owned.size - 1)
      owned[owned.size - 1].push(at)
    } else {
      owned.push([at])
    }
  }

  for number in 0..owned.size { name.set_own_spelling(number, "{number}") }
  (name, owned)
}

test "when a word is retyped, added or removed, what was said of a part goes to no other" (
  writing: Writing,
  moves: List<u8>,
  place: u8,
  is_removed: Bool,
  added: Known?,
) {
  (unmoved, owned) = numbered(writing)
  var name = copy unmoved
  for at in moves.first_items(min(2, owned.size - 1)) { name.swap_with_next(at % (owned.size - 1)) }

  // Nobody can see that like words have changed places.
  if reading.is_written_order(name, name.parts) { name = copy unmoved }

  // Each word of the new name, and where it was in the old.
  var words = List.filled_by(writing.size, at => (writing[at].word.text, Size.of(at)))
  at = place % writing.size
  if is_removed { _ = words.remove(at) }
  if added is some(word) { words.insert(at, (word.text, none)) }
  full = words.map(word => word.0).join(" ")
  if full == name.full { return }
  name.set_full(full)

  var from = 0
  for part in name.details().parts {
    its = words[from..from + unicode.words(part.text).size]
    if part.cuts.all(cut => not cut.is_first_half) { from += its.size }
    if part.own_spelling.to_int() is some(number) {
      expect its.map(word => word.1) == owned[number].map(each => some(each))
    } else {
      expect part == PartDetails { text: its[0].0 }
    }
  }

  // A word that's there just once, both before and after, keeps what was said of it.
  for part in unmoved.details().parts {
    is_alone = writing.any(each => each.word.text == part.text) and words.any(w => w.0 == part.text)
    if is_alone and unmoved.full.count(part.text) == 1 and full.count(part.text) == 1 {
      expect name.details().parts.has(part)
    }
  }
}

test "no split makes a part of a mark that touches a word" {
  mark = each(Mark.all).text
  var name = named(each("{mark}A", "A{mark}", "A-{mark}"))
  name.split(0, each(0..5))
  expect name.texts() == [name.full]
}

test "adding or deleting a mark that stands by itself keeps what was said of each part" (
  before: List<(u8, Mark)>,
  after: List<(u8, Mark)>,
) {
  var name = named(with_marks("Ali de Paz Ali", before))
  name.set_essential(0, false)
  name.join_with_next(1)
  name.set_full(with_marks("Ali de Paz Ali", after))
  expect name.details().parts == [
    PartDetails { text: "Ali", is_essential: false },
    PartDetails { text: "de Paz" },
    PartDetails { text: "Ali" },
  ]
}

// Both words may be shortened.
fn joined_as(full: Str, first: Role, second: Role) -> List<PartDetails> {
  var name = named(full)
  for index, role in [first, second] {
    name.set_role(index, role)
    name.set_essential(index, false)
  }

  name.join_with_next(0)
  name.details().parts
}

test "a title or suffix that's joined to a name gives an essential part with the name's role" {
  role = each(Role.all.filter(role => role is not :other))
  expect joined_as("Dr. Smith", :other, role) == [PartDetails { text: "Dr. Smith", role }]
  expect joined_as("Wood III", role, :other) == [PartDetails { text: "Wood III", role }]
}

test "two titles that may be shortened join as one that may be" {
  expect joined_as("Prof. Dr.", :other, :other)
    == [PartDetails { text: "Prof. Dr.", role: :other, is_essential: false }]
}

test "a mark isn't split off its word once that's joined to another" {
  (full, after) = each(("A\u{200e} B", 1), ("A \u{200e}B", 3))
  var name = named(full)
  name.join_with_next(0)
  name.split(0, after)
  expect name.texts() == [full]
}

test "correcting one word leaves the halves of another as they were" {
  var name = named("Elizabet Smith-Robertson")
  name.set_role(1, :family)
  split_after(edit name, "Smith")
  name.set_essential(2, false)
  name.choose(1, "Card", :written("Smyth"))
  halves = without_positions(name)[1..]
  name.set_full("Elizabeth Smith-Robertson")
  expect without_positions(name) == [PartDetails { text: "Elizabeth" }] + halves
}

test "a word that's changed loses its own splits, and no other's" {
  var name = named("Jean-Paul 王秀英")
  for first in ["Jean", "王"] { split_after(edit name, first) }
  name.set_own_spelling(2, "Wang")
  name.set_full("Jean-Paule 王秀英")
  expect name.texts() == ["Jean-Paule", "王", "秀英"] and name.parts[1].own_spelling == "Wang"
  expect name.parts[1].runs_into(name.parts[2])
}

test "a half that was joined to a word that's changed is still a half" {
  var name = named("Jean-Paul Roi")
  split_after(edit name, "Jean")
  name.set_role(0, :given)
  name.join_with_next(1)
  name.set_full("Jean-Paul Roy")
  expect name.texts() == ["Jean-", "Paul", "Roy"] and name.parts[0].role is :given
  expect name.parts[0].hyphen_before(name.parts[1]) is not none
}

test "a repeated word starts again if one like it comes, a half reads the same or a part moves" {
  (full, retyped, is_moved, is_kept) = each(
    ("Al Al Jo-Bo Roi", "Al Al Jo-Bo Roy", false, true),
    ("Al Al Jo-Bo Roi", "Al Al Jo-Bo Al", false, false),
    ("Al Al Jo-Al Roi", "Al Al Jo-Al Roy", false, false),
    ("Al Al Jo-Bo Roi", "Al Al Jo-Bo Roy", true, false),
    ("Al Ed Jo-Al Roi", "Al Ed Jo-Al Roy", true, true),
  )
  var name = named(full)
  split_after(edit name, "Jo")
  name.set_essential(0, false)
  if is_moved { name.swap_with_next(3) }
  name.set_full(retyped)
  expect name.parts[0].is_essential != is_kept
  expect name.parts[2].text == "Jo-"
}

test "however other words were split and joined, they're as they were after one is retyped" (
  edits: List<(u8, u8?)>,
  first: Known,
) {
  var name = named("Zed Ab-Cd--Ef 王秀英\u{200e} Ann Jo JoAnn -X")
  for (at, after) in edits.first_items(12) {
    index = 1 + at % (name.parts.size - 1)
    if after is some(count) {
      name.split(index, count % 8)
    } else if index + 1 < name.parts.size {
      name.join_with_next(index)
    }
  }

  for index in 1..name.parts.size {
    name.set_own_spelling(index, "{index}")
    name.choose(index, "Card", :written("{index}"))
  }

  others = without_positions(name)[1..]
  name.set_full(name.full.replace("Zed", first.text))
  expect without_positions(name) == [PartDetails { text: first.text }] + others
}
