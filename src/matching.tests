import ./samples { named, tables }

// Each match as its parts, its words and how they're alike.
fn matched(customer: Name, shown: Str) -> List<(Text, Text, Likeness)> {
  words = words_of(shown)
  find(customer.parts, ways_to_spell(customer, customer.parts, tables()), words).map(found => {
    ours = customer.parts[found.part..found.part_end].map(part => part.text).join(" ")
    theirs: Text = shown[words[found.word].start..words[found.word_end - 1].end]
    (ours, theirs, found.likeness)
  })
}

test "parts may be run together or broken up" {
  expect matched(named("Wang Xiu Ying"), "XIUYING WANG")
    == [("Wang", "WANG", :same(:as_written)), ("Xiu Ying", "XIUYING", :same(:as_written))]
  expect matched(named("O'Neil"), "O NEIL") == [("O'Neil", "O NEIL", :same(:as_written))]
}

test "a document may follow any spelling table" {
  expect matched(named("Müller"), "MUELLER") == [("Müller", "MUELLER", :same(:table("German")))]
  expect matched(named("Олег"), "Oleh") == [("Олег", "Oleh", :same(:table("Ukrainian")))]
}

test "a sure match is made before a loose one" {
  expect matched(named("Annabel Anna"), "Anna") == [("Anna", "Anna", :same(:as_written))]
}

test "a word may be cut short, spelled otherwise or an initial" {
  expect matched(named("Mohammed Abdul Rahman"), "Muhammad A. Rahm") == [
    ("Mohammed", "Muhammad", :similar),
    ("Abdul", "A.", :initial),
    ("Rahman", "Rahm", :shortened),
  ]
  expect matched(named("Grace"), "Wong").is_empty()
}

test "some of a part's words are a shortening of it" {
  var customer = named("de la Cruz")
  customer.join_with_next(0)
  customer.join_with_next(0)
  expect matched(customer, "LA CRUZ") == [("de la Cruz", "LA CRUZ", :shortened)]
}

test "the distance counts each letter that's added, removed or replaced" {
  for (first, second, expected) in [
    ("", "ana", 3),
    ("ana", "ana", 0),
    ("jon", "john", 1),
    ("kitten", "sitting", 3),
  ] {
    expect edit_distance(first.char_list(), second.char_list()) == expected
    expect edit_distance(second.char_list(), first.char_list()) == expected
  }
}
