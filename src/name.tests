import ./samples { named }

fn Name.texts(self) -> List<Text> { @parts.map(part => part.text) }

test "each word starts as an essential part, with no role" {
  expect named(" Sukarno ").parts == [Part { text: "Sukarno", role: :unstated, is_essential: true }]
  expect named("Ana\u{a0}García  López").texts() == ["Ana", "García", "López"]
  expect named(" \u{3000}").parts.is_empty()
}

test "correcting one word keeps what was said about the others" {
  var name = named("Jaun de la Cruz")
  name.set_role(3, :family)
  name.join_with_next(1)
  name.join_with_next(1)
  name.set_essential(0, false)
  name.set_full("Juan de la Cruz")
  expect name.parts == [Part { text: "Juan" }, Part { text: "de la Cruz", role: :family }]
}

test "a family name that comes twice is two parts" {
  var name = named("García García")
  name.set_essential(1, false)
  name.set_full("Eva García García")
  expect name.parts.map(part => part.is_essential) == [true, true, false]
}

test "a name with no spaces can be split, and joined again as it was" {
  var name = named("王秀英")
  name.split(0, 1)
  expect name.texts() == ["王", "秀英"]
  name.set_own_spelling(0, " Wang ")
  name.set_own_spelling(1, "Xiuying")
  name.join_with_next(0)
  expect name.parts == [Part { text: "王秀英", own_spelling: "Wang Xiuying" }]
}

test "a split leaves no blank part, and keeps an accent with its letter" {
  var name = named("E\u{301}a")
  name.split(0, each(0, 2, 9))
  expect name.parts.size == 1
  name.split(0, 1)
  expect name.texts() == ["E\u{301}", "a"]
}

type Edit = retype(Text) | join(u8) | split(u8, u8) | swap(u8)

fn sorted_letters(text: Str) -> List<Char> {
  text.char_list().filter(c => not c.is_space()).sorted()
}

test "the parts have just the full name's letters, whatever is done to them" (edits: List<Edit>) {
  var full = "María José de la Cruz", name = named(full)
  for change in edits {
    count = name.parts.size
    match change {
      :retype(more) => {
        full = "{more} de la Cruz"
        name.set_full(full)
      }
      :join(at) => if count > 1 { name.join_with_next(at % (count - 1)) }
      :split(at, after) => name.split(at % count, after % 8)
      :swap(at) => if count > 1 { name.swap_with_next(at % (count - 1)) }
    }

    expect name.full == full
    expect sorted_letters(name.texts().join("")) == sorted_letters(full)
  }
}
