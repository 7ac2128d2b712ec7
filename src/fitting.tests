fn slot(word: Str, is_fixed: Bool = false, rank: Int = 0) -> Slot {
  Slot { whole: word.char_list(), initial: word.char_list().first_items(1), is_fixed, rank }
}

fn fitted(slots: [Slot], max_length: Length) -> Text {
  Text.from_chars(join(fit(slots, max_length), _ => false))
}

test "as the field shrinks, a word becomes an initial and then goes" {
  slots = [slot("Ana", rank: 1), slot("Sofia", rank: 2), slot("Ruiz", is_fixed: true)]
  expect fitted(slots, 14) == "Ana Sofia Ruiz"
  expect fitted(slots, 13) == "Ana S Ruiz"
  expect fitted(slots, 10) == "Ana S Ruiz"
  expect fitted(slots, 9) == "Ana Ruiz"
  expect fitted(slots, 7) == "A Ruiz"
  expect fitted(slots, 4) == "Ruiz"
  expect fitted(slots, 3) fails TooLong { excess: 1 }
}

test "the lower rank gets the room, and among equals the earlier word does" {
  expect fitted([slot("Ana", rank: 2), slot("Eva", rank: 1)], 5) == "A Eva"
  expect fitted([slot("Ana"), slot("Eva")], 5) == "Ana E"
}

test "the longest field that a format can have holds everything" {
  expect fitted([slot("Ana"), slot("", is_fixed: true), slot("Eva")], Int.max_value()) == "Ana Eva"
}
