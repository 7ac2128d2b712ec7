// Says how one list became another.
import ./lists { positions }

// Each side is a position, or none for an item that's added or removed.
pub data Edit { from: Size?, to: Size? }

// Each item that's added, removed, changed or moved. An item counts as changed, and not as removed
// and added, if `is_alike` finds one like it.
pub fn between<T: Equal>(before: [T], after: [T], is_alike: fn(T, T) -> Bool) -> List<Edit> {
  claim result.is_empty() == (before == after)
  claim every at, item in before {
    after.has(item) or any each in result { each.from == at }
  }

  claim every at, item in after {
    before.has(item) or any each in result { each.to == at }
  }

  if before == after { return [] }
  matches = match_up(before, after, is_alike)
  added = positions(after).filter(at => not matches.has(at))

  // Adding or removing an item shifts the others, which isn't a move.
  is_shift =
    (matches.has(none) or not added.is_empty()) and matches.filter_map(at => at).is_sorted()
  edited = positions(before).filter(from => {
    to = matches[from] else return true
    before[from] != after[to] or (from != to and not is_shift)
  })

  found =
    edited.map(from => Edit { from, to: matches[from] }) + added.map(to => Edit { from: none, to })
  prove every from, to in matches {
    (to is some(at) and before[from] == after[at]) or found.has(Edit { from, to })
  }

  prove every to in 0..after.size { matches.has(to) or found.has(Edit { from: none, to }) }
  prove if found.is_empty() { before == after } by {
    prove every from, item in before { matches[from] == from and after.get(from) == item }
    prove after.size == 0 or matches.has(after.size - 1)
  }

  found
}

// The position in `after` of each item, if it's still there. The surest matches are made first.
fn match_up<T: Equal>(before: [T], after: [T], is_alike: fn(T, T) -> Bool) -> List<Size?> {
  claim result.size == before.size

  var matches = List<Size?>.filled(before.size, none), free = List<Size>()
  for at, item in after {
    if at < before.size and before[at] == item { matches[at] = at } else { free.push(at) }
  }

  for must_be_equal in [true, false] {
    for from, item in before {
      if matches[from] is not none { continue }
      found = free.find_where(to => if must_be_equal {
        item == after[to]
      } else {
        is_alike(item, after[to])
      })

      if found is some(index) { matches[from] = free.remove(index) }
    }
  }

  matches
}
