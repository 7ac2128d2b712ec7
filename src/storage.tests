import file_details
import system { FakeDisk }
import tasks
import ./form { Form }
import ./samples { accept_all, named, setup }

with Fs, Disk, FileInfo, FileControl = FakeDisk.new()

test "in whatever order two edits run, both are kept" {
  Fs.files["data/spelling.json"] = copy `{}`.bytes
  _ = simulate(only: [], () => tasks.map_index(2, index => {
    change_tables("data", :set_entry(spelling.general, ["ñ", "š"][index], "x"))
  }))

  expect decode_tables(io.read("data/spelling.json")).by_title.get(spelling.general)?.size == 2
}

fn record_of(full: Str) -> Record {
  var customer = Form { name: named(full) }
  accept_all(edit customer)
  customer.finish(setup())
}

fn mode_of(path: Path) -> Int {
  (file_details.metadata(path, follow: false) else panic("it's missing")).mode & 0o777
}

test "only the user who runs the program can read the records" {
  _ = open("data")
  save_record("data", "one", record_of("Ana"))
  expect mode_of("data/records") == 0o700
  expect mode_of("data/records/one.json") == 0o600
}

test "saving a record changes no other file" {
  _ = open("data")
  save_record("data", "one", record_of("Ana"))
  before = copy Fs.files
  save_record("data", "two", record_of("Ana"))
  expect Fs.files.size == before.size + 1
  expect before.all((path, contents) => Fs.files[path] == contents)
  expect record_ids("data") == ["two", "one"]
}
