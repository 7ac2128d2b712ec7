import ./lists { positions }
import ./samples { accept_all, correction_of, finished, named, setup, split_after }

fn accepted_form() -> Form {
  var customer = Form {
    name: named("Jörg Roy"),
    documents: [Document { title: "Passport", shown: "Joerg Roy" }],
  }

  accept_all(edit customer)
  customer
}

// The rows are the name, the passport, the letter, the statement, the card and the older system.
fn waiting(customer: Form, branch: Setup) -> List<Size> {
  rows = customer.rows(branch)
  positions(rows).filter(index => not customer.is_accepted(rows[index]))
}

test "the note has every difference that was accepted" {
  record = accepted_form().finish(setup())
  expect record.versions.map(each => each.text) == ["Jörg Roy", "Jorg Roy", "JORG ROY", "JORG ROY"]
  expect record.accepted_differences == [
    "Passport: “Jörg” is spelled “Joerg”, as in the German table.",
    "Statement: “Jörg” is spelled “Jorg”.",
    "Card: “Jörg” is spelled “JORG”.",
    "Card: It's written in capitals.",
    "Older system: “Jörg” is spelled “JORG”.",
    "Older system: It's written in capitals.",
  ]
}

test "the note has each of a document's differences" {
  var customer = Form {
    name: named("Ana Eva Roy"),
    documents: [Document { title: "Licence", shown: "Roy A" }],
  }

  accept_all(edit customer)
  expect customer.finish(setup()).accepted_differences.filter(line => line.starts_with("Licence"))
    == [
      "Licence: “Ana” is only the initial “A”.",
      "Licence: “Eva” doesn't appear.",
      "Licence: The parts are in a different order from the full name.",
    ]
}

test "there's no record while any one item isn't accepted" {
  var customer = accepted_form()
  index = each(0..6)
  :ready(item) = customer.rows(setup())[index] else panic("it's blocked")
  customer.withdraw(item)
  expect waiting(customer, setup()) == [index]
  expect customer.finish(setup()) fails NotAccepted {}
}

test "there's no record while a version waits for a choice" {
  var customer = Form { name: named("王") }
  accept_all(edit customer)
  expect customer.finish(setup()) fails NotAccepted {}
}

test "a change takes back the acceptance of just what it changes" {
  var customer = accepted_form()
  customer.name.choose(0, "Card", :initial)
  expect waiting(customer, setup()) == [4]

  customer = accepted_form()
  customer.name.greeting = "Dr. Roy"
  expect waiting(customer, setup()) == [0]

  customer = accepted_form()
  customer.documents[0].shown = "J Roy"
  expect waiting(customer, setup()) == [1]
}

test "a change to a spelling table has to be reviewed too" {
  changed = Setup { ..setup(), tables: Tables.decode(`{"General":{"ö":"oe"}}`) }
  expect waiting(accepted_form(), changed) == [1, 3, 4, 5]
  expect accepted_form().finish(changed) fails NotAccepted {}
}

fn changes_of(customer: Form, branch: Setup) -> List<Text> {
  some(:ready(:changes(lines))) = customer.rows(branch).last() else panic("it's no correction")
  lines
}

test "a correction keeps the halves of another word, and has the changes that were accepted" {
  var elizabet = named("Elizabet Smith-Robertson")
  elizabet.set_role(1, :family)
  split_after(edit elizabet, "Smith")
  elizabet.set_essential(2, false)
  var customer = correction_of("first", finished(Form { name: elizabet }))
  customer.name.set_full("Elizabeth Smith-Robertson")
  expect waiting(customer, setup()) == [0, 1, 2, 3, 4, 5]
  expect changes_of(customer, setup()) == [
    "Full name: “Elizabet Smith-Robertson” → “Elizabeth Smith-Robertson”",
    "Part 1 removed: “Elizabet” (name, essential)",
    "Part 1 added: “Elizabeth” (name, essential)",
    "Letter: “Elizabet Smith-Robertson” → “Elizabeth Smith-Robertson”",
    "Statement: “Elizabet Smith-Robertson” → “Elizabeth Smith-Robertson”",
    "Card: “ELIZABET SMITH-R” → “ELIZABETH SMITH-R”",
    "Older system: “SMITH R ELIZABET” → “SMITH R ELIZABETH”",
  ]

  record = finished(customer)
  expect record.replaces == "first" and record.accepted_changes == changes_of(customer, setup())
  expect record.accepted_differences.has("Card: “Robertson” is shortened to “R”, to fit.")
}

fn correction_of_ana() -> Form {
  passport = Document { title: "Passport", shown: "Ana García" }
  correction_of("first", finished(Form { name: named("Ana García"), documents: [passport] }))
}

test "a correction that changes nothing makes no record, even if it's all accepted" {
  var customer = correction_of_ana()
  expect waiting(customer, setup()) == [6]
  expect customer.finish(setup()) fails Unchanged {}
  expect finished(customer) fails Unchanged {}
}

test "in a correction, only the rows that differ from the record wait, and Changes" {
  var customer = correction_of_ana()
  customer.name.greeting = "Señora García"
  expect waiting(customer, setup()) == [0, 6]

  customer = correction_of_ana()
  customer.documents.clear()
  expect waiting(customer, setup()) == [5]
  expect changes_of(customer, setup()) == ["Passport removed: “Ana García”"]
  expect customer.finish(setup()) fails NotAccepted {}
}

test "Changes has to be accepted again after a choice that changes no other row" {
  var customer = correction_of_ana()
  customer.name.greeting = "Ana"
  accept_all(edit customer)
  customer.name.choose(0, "Card", :whole)
  expect waiting(customer, setup()) == [6]
  expect customer.finish(setup()) fails NotAccepted {}
}

fn jurgen() -> Original {
  var customer = Form { name: named("Jürgen Müller") }
  customer.name.language = "German"
  Original { id: "first", record: finished(customer) }
}

test "a correction's versions follow today's tables" {
  var branch = setup()
  branch.tables.apply(:remove_entry("German", "ü"))
  customer = Form.correcting(jurgen(), branch.tables)
  expect waiting(customer, branch) == [3, 4, 5]
  expect changes_of(customer, branch)[..2] == [
    "Card: “JUERGEN MUELLER” → “JURGEN MULLER”",
    "Older system: “JUERGEN MUELLER” → “JURGEN MULLER”",
  ]
}

test "a correction has the General table if the record's is gone, and today's formats" {
  branch = Setup { formats: setup().formats[..2], tables: Tables.decode("\{}") }
  customer = Form.correcting(jurgen(), branch.tables)
  expect waiting(customer, branch) == [0, 3]
  expect changes_of(customer, branch)[..3] == [
    "Spelling table: “German” → “General”",
    "Card removed: “JUERGEN MUELLER”",
    "Older system removed: “JUERGEN MUELLER”",
  ]
}
