fn slot(word: Str, is_fixed: Bool = false, rank: Int = 0) -> Slot {
  Slot { whole: word.char_list(), initial: word.char_list().first_items(1), is_fixed, rank }
}

fn fitted(slots: [Slot], max_length: Length) -> Text {
  words = fit(slots, max_length)
  Text.from_chars(join(words, gaps(slots, words)))
}

test "as the field shrinks, a word becomes an initial and then goes" {
  slots = [slot("Ana", rank: 1), slot("Sofia", rank: 2), slot("Ruiz", is_fixed: true)]
  expect fitted(slots, 14) == "Ana Sofia Ruiz"
  expect fitted(slots, 13) == "Ana S Ruiz"
  expect fitted(slots, 10) == "Ana S Ruiz"
  expect fitted(slots, 9) == "Ana Ruiz"
  expect fitted(slots, 7) == "A Ruiz"
  expect fitted(slots, 4) == "Ruiz"
  expect fitted(slots, 3) fails TooLong { excess: 1 }
}

test "the lower rank gets the room, and among equals the earlier word does" {
  expect fitted([slot("Ana", rank: 2), slot("Eva", rank: 1)], 5) == "A Eva"
  expect fitted([slot("Ana"), slot("Eva")], 5) == "Ana E"
}

test "the longest field that a format can have holds everything" {
  expect fitted([slot("Ana"), slot("", is_fixed: true), slot("Eva")], Int.max_value()) == "Ana Eva"
}

test "a link holds while no word comes between its two, and takes its joiner's room" {
  linked = Slot { ..slot("Paz", is_fixed: true), link: Link { after: 0, joiner: [] } }
  slots = [slot("Ana", is_fixed: true), slot("Eva"), linked]
  expect fitted(slots, 11) == "Ana Eva Paz"
  expect fitted(slots, 9) == "Ana E Paz"
  expect fitted(slots, 8) == "AnaPaz"
  expect fitted(slots, 5) fails TooLong { excess: 1 }
}
