import ./samples { accept_all, named, setup }

fn accepted_form() -> Form {
  var customer = Form {
    name: named("Jörg Roy"),
    documents: [Document { title: "Passport", shown: "Joerg Roy" }],
  }

  accept_all(edit customer)
  customer
}

// The rows are the name, the passport, the letter, the statement, the card and the older system.
fn waiting(customer: Form, branch: Setup) -> List<Int> {
  rows = customer.rows(branch)
  List
    .filled_by(rows.size, index => Int(index))
    .filter(index => not customer.is_accepted(rows[index]))
}

test "the note has every difference that was accepted" {
  record = accepted_form().finish(setup())
  expect record.versions.map(each => each.text) == ["Jörg Roy", "Jorg Roy", "JORG ROY", "JORG ROY"]
  expect record.accepted_differences == [
    "Passport: “Jörg” is spelled “Joerg”, as in the German table.",
    "Statement: “Jörg” is spelled “Jorg”.",
    "Card: “Jörg” is spelled “JORG”.",
    "Card: It's written in capitals.",
    "Older system: “Jörg” is spelled “JORG”.",
    "Older system: It's written in capitals.",
  ]
}

test "the note has each of a document's differences" {
  var customer = Form {
    name: named("Ana Eva Roy"),
    documents: [Document { title: "Licence", shown: "Roy A" }],
  }

  accept_all(edit customer)
  expect customer.finish(setup()).accepted_differences.filter(line => line.starts_with("Licence"))
    == [
      "Licence: “Ana” is only the initial “A”.",
      "Licence: “Eva” doesn't appear.",
      "Licence: The parts are in a different order from the full name.",
    ]
}

test "there's no record while any one item isn't accepted" {
  var customer = accepted_form()
  index = each(0..6)
  :ready(item) = customer.rows(setup())[index] else panic("it's blocked")
  customer.withdraw(item)
  expect waiting(customer, setup()) == [index]
  expect customer.finish(setup()) fails NotAccepted {}
}

test "there's no record while a version waits for a choice" {
  var customer = Form { name: named("王") }
  accept_all(edit customer)
  expect customer.finish(setup()) fails NotAccepted {}
}

test "a change takes back the acceptance of just what it changes" {
  var customer = accepted_form()
  customer.name.choose(0, "Card", :initial)
  expect waiting(customer, setup()) == [4]

  customer = accepted_form()
  customer.name.greeting = "Dr. Roy"
  expect waiting(customer, setup()) == [0]

  customer = accepted_form()
  customer.documents[0].shown = "J Roy"
  expect waiting(customer, setup()) == [1]
}

test "a change to a spelling table has to be reviewed too" {
  changed = Setup { ..setup(), tables: Tables.decode(`{"General":{"ö":"oe"}}`) }
  expect waiting(accepted_form(), changed) == [1, 3, 4, 5]
  expect accepted_form().finish(changed) fails NotAccepted {}
}
