import file_details
import sim
import system { FakeDisk }
import tasks
import ./branch { corrected, record_of, save_history }

with Fs, Disk, FileInfo, FileControl = FakeDisk.new()

test "in whatever order two edits run, both are kept" {
  Fs.files["data/spelling.json"] = copy `{}`.bytes
  _ = simulate(only: [], () => tasks.map_index(2, index => {
    change_tables("data", :set_entry(spelling.general, ["ñ", "š"][index], "x"))
  }))

  expect decode_tables(io.read("data/spelling.json")).by_title.get(spelling.general)?.size == 2
}

fn mode_of(path: Path) -> Int {
  (file_details.metadata(path, follow: false) else panic("it's missing")).mode & 0o777
}

test "only the user who runs the program can read the records" {
  _ = open("data")
  save_record("data", "one", record_of("Ana"))
  expect mode_of("data/records") == 0o700
  expect mode_of("data/records/one.json") == 0o600
}

test "saving a record changes no other file" {
  _ = open("data")
  save_record("data", "one", record_of("Ana"))
  before = copy Fs.files
  save_record("data", "two", record_of("Ana"))
  expect Fs.files.size == before.size + 1
  expect before.all((path, contents) => Fs.files[path] == contents)
  expect record_ids("data") == ["two", "one"]
}

fn save_ana() { save_history("ana", ["Ana García"]) }

test "a correction is a private file of its own, and changes no other" {
  save_ana()
  before = copy Fs.files
  save_record("data", "key", corrected("ana", "Ana Paz"))
  expect Fs.files.size == before.size + 1
  expect before.all((path, contents) => Fs.files[path] == contents)
  expect mode_of("data/records/ana+1.json") == 0o600
  expect latest_after("data", "ana") == "ana+1" and latest_after("data", "ana+1") is none
}

test "a second correction is refused, even if it's the same or the first is damaged" {
  save_ana()
  second = corrected("ana", each("Ana Paz", "Ana Roy"))
  save_record("data", "first", corrected("ana", "Ana Paz"))
  if each(false, true) { Fs.files["data/records/ana+1.json"] = copy "\{".bytes }
  before = copy Fs.files
  expect save_record("data", "second", second) fails AlreadyCorrected {}
  expect Fs.files == before
}

test "a record that's missing from a history isn't made again" {
  save_ana()
  late = corrected("ana", "Ana Li")
  save_record("data", "first", corrected("ana", "Ana Paz"))
  save_record("data", "second", corrected("ana+1", "Ana Roy"))
  io.remove("data/records/ana+1.json")
  expect save_record("data", "late", late) fails AlreadyCorrected {}
}

test "a retry is no conflict and changes no file, even once its record has been corrected" {
  save_ana()
  paz = corrected("ana", "Ana Paz")

  // The file is synced and named, and then its folder can't be synced.
  Fs.syncs_before_failure = 1
  expect save_record("data", "first", paz) fails io.Error { .. }
  Fs.syncs_before_failure = 0
  expect save_record("data", "first", paz) fails io.Error { .. }
  Fs.syncs_before_failure = none
  if each(false, true) { save_record("data", "second", corrected("ana+1", "Ana Roy")) }

  before = copy Fs.files
  _ = tasks.sleep(1s)
  save_record("data", "first", paz)
  save_record("data", "ana", record_of("Ana García"))
  expect Fs.files == before
}

test "a file that holds another record can't be read" {
  save_ana()
  Fs.files["data/records/ana+1.json"] = copy Fs.files["data/records/ana.json"]
  expect read_record("data", "ana+1") fails Damaged { .. }
}

test "in whatever order three corrections run, just one is saved" {
  save_ana()
  records = ["Ana Paz", "Ana Paz", "Ana Roy"].map(full => corrected("ana", full))

  // A task that's paused for seconds rightly makes the others say that the file is busy.
  sim.set_max_delay(100ms)
  are_saved = simulate(only: [], () => tasks.map_index(3, index => {
    save_record("data", "{index}", records[index]) catch AlreadyCorrected {} { return false }
    true
  }))

  expect are_saved.count(is_saved => is_saved) == 1 and record_ids("data").size == 2
  expect are_saved[read_record("data", "ana+1").key.to_int() else panic("it's a number")]
}
