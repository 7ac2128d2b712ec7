import ./form { Form }
import ./samples { accept_all, named, setup }

fn entry_for(customer: Form) -> Entry {
  record = customer.finish(setup())
  Entry { id: "one", full: record.name.full, keys: keys_of(record) }
}

test "a name with a dash by itself is found by its full name" {
  var customer = Form { name: named("Ana Paz - Roy") }
  customer.name.choose(2, "Older system", :left_out)
  accept_all(edit customer)
  expect search([entry_for(customer)], "Ana Paz - Roy") == [0]
}
