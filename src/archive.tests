import ./documents { Document }
import ./form { Form }
import ./samples { accept_all, named, setup }

fn entry_for(customer: Form) -> Entry {
  record = customer.finish(setup())
  Entry { id: "one", full: record.name.full, keys: keys_of(record) }
}

test "a name with a dash by itself is found by its full name" {
  var customer = Form { name: named("Ana Paz - Roy") }
  customer.name.choose(2, "Older system", :left_out)
  accept_all(edit customer)
  expect search([entry_for(customer)], "Ana Paz - Roy") == [0]
}

table Piece | text: Str {
  letter    | "a"
  accented  | "É"
  accent    | "\u{301}"
  han       | "王"
  space     | " "
  hyphen    | "-"
  ampersand | "&"
  joiner    | "\u{200c}"
}

test "a record is found by any name that it holds, and not if a word is added" (
  pieces: List<Piece>,
) {
  shown = pieces.first_items(8).map(piece => piece.text).join("")
  var customer = Form { name: named("Zoë"), documents: [Document { title: "Passport", shown }] }
  accept_all(edit customer)
  entries = [entry_for(customer)]
  for query in [shown[..], "Zoë", "ZOE"] {
    expect search(entries, query) == [0]
    expect search(entries, "{query} Roy").is_empty()
  }
}
