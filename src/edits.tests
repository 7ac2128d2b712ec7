// Letters are alike whatever their capitals.
fn edits_of(before: Str, after: Str) -> List<Edit> {
  between(before.bytes, after.bytes, (a, b) => a.lower_ascii() == b.lower_ascii())
}

test "an item is added, removed, changed or moved" {
  expect edits_of("ab", "cab") == [Edit { from: none, to: 0 }]
  expect edits_of("abc", "bc") == [Edit { from: 0, to: none }]
  expect edits_of("ab", "aB") == [Edit { from: 1, to: 1 }]
  expect edits_of("abc", "bac") == [Edit { from: 0, to: 1 }, Edit { from: 1, to: 0 }]
}

test "of two that are alike, it's the right one that's removed or changed" {
  expect edits_of("aA", "A") == [Edit { from: 0, to: none }]
  expect edits_of("aA", "AA") == [Edit { from: 0, to: 0 }]
}

test "the items that no edit names are the same, in the same order" (
  first: List<u8>,
  second: List<u8>,
) {
  [before, after] = [first, second].map(
    drawn => drawn.first_items(6).map(at => "abcAB".bytes[at % 5])
  ) else panic("there are two")
  found = between(before, after, (a, b) => a.lower_ascii() == b.lower_ascii())
  left = positions(before).filter(at => not found.any(each => each.from == at))
  right = positions(after).filter(at => not found.any(each => each.to == at))
  expect left.map(at => before[at]) == right.map(at => after[at])
}
