// Saves records in the folder "data", for tests that have a fake disk.
import tasks
import ./form { Form, Record }
import ./history
import ./samples { correction_of, finished, named }
import ./storage

pub fn record_of(full: Str) -> Record { finished(Form { name: named(full) }) }

// What the saved record becomes if its full name is retyped.
pub fn corrected(id: Str, full: Str) -> Record {
  var customer = correction_of(id, storage.read_record("data", id).record)
  customer.name.set_full(full)
  finished(customer)
}

// Each record is saved a second after the last, so that they have an order.
pub fn save(key: Str, record: Record) {
  _ = storage.open("data")
  _ = tasks.sleep(1s)
  storage.save_record("data", key, record)
}

// The first name is saved as `id`, and each of the others corrects the one before.
pub fn save_history(id: Str, names: [Text]) {
  save(id, record_of(names[0]))
  for corrections, full in names[1..] {
    save("key", corrected(history.Position { first: id, corrections }.id(), full))
  }
}
