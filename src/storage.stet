// The branch's folder. Several terminals may use it at once.
//
//     formats.json       what each card, letter or system can hold
//     spelling.json      the spelling tables
//     records/ID.json    one customer's record, with its note
//     records/ID+1.json  its first correction, and so on
import codec
import io
import json { Json }
import sha256
import time
import ./form { Record, Setup }
import ./formats
import ./history
import ./spelling { Change, Tables }

// The note is in the same file as its record, so that neither can be saved without the other.
pub data Saved {
  saved_at: Moment,
  record: Record,
  // It tells a retry of this save from another terminal's. Older records have none.
  key: Text = "",
}

pub Saved is Json { is_saved = true }

pub data Damaged { file: Text, problem: Text }

pub Damaged is Shown {
  fn text(self) -> Text { "{@file} can't be used: {@problem}" }
}

pub data AlreadyCorrected {}

fn tables_path(folder: Path) -> Path { "{folder}/spelling.json" }

fn record_path(folder: Path, id: Str) -> Path { "{folder}/records/{id}.json" }

// Creates whatever is missing. A file that's damaged is reported, and left as it is.
pub fn open(folder: Path) -> Setup {
  claim never uses files except [files.read, io.make_private_folders, io.save_new]

  io.make_private_folders("{folder}/records")
  source = read_or_create("{folder}/formats.json", formats.standard_json)
  all = formats.decode(source) catch e {
    problem: Text = match e {
      json.Error(error) => "{error}"
      formats.RepeatedTitle(repeated) => "two formats are called “{repeated.title}”"
    }

    fail Damaged { file: "formats.json", problem }
  }

  Setup {
    formats: all,
    tables: decode_tables(read_or_create(tables_path(folder), spelling.standard_json)),
  }
}

fn read_or_create(path: Path, standard: [u8]) -> List<u8> {
  if not io.exists(path) {
    io.save_new(path, standard) catch io.Error { reason: :exists, .. } {}
  }

  io.read(path)
}

pub fn read_tables(folder: Path) -> Tables { decode_tables(io.read(tables_path(folder))) }

// Returns the tables as they now are, with any changes from other terminals.
pub fn change_tables(folder: Path, change: Change) -> Tables {
  claim never uses files except [io.update]
  claim before io.update(path, _, _, _) { path == tables_path(folder) }

  var changed: Tables? = none
  io.update(tables_path(folder), wait: 5s, contents => {
    var tables = decode_tables(contents else spelling.standard_json)
    tables.apply(change)
    changed = tables
    tables.encode().into_bytes()
  })

  changed else panic("an update that succeeds has called its function")
}

fn decode_tables(source: [u8]) -> Tables {
  Tables.decode(source) catch e {
    problem: Text = match e {
      json.Error(error) => "{error}"
      spelling.BadEntry(bad) => "“{bad.letters}” in the {bad.table} table is blank or repeated"
    }

    fail Damaged { file: "spelling.json", problem }
  }
}

// What a form's keys are made from. The salt keeps terminals apart without their taking turns.
pub type Stamp { time: Moment, salt: List<u8> }

pub fn Stamp.new() -> Stamp { Stamp { time: Clock.now(), salt: Random.bytes(16) } }

// A key begins with the time. It depends on the record, so that only a retry has the same one.
pub fn Stamp.key_for(self, record: Record) -> Text {
  digits = time.format(@time).char_list().filter(char => char.is_digit()).first_items(14)
  digest = sha256.sha256(concat([@salt, json.encode(record)]))
  "{Text.from_chars(digits)}-{codec.hex(digest[..8])}"
}

// A first record's id is its key.
pub fn id_for(key: Str, record: Record) -> Text {
  if record.replaces is some(earlier) { history.id_after(earlier) } else { key }
}

// A save that fails may still have reached the disk, so try it again with the same key.
pub fn save_record(folder: Path, key: Str, record: Record) {
  // The record and its note go to the disk in one write, which is all or nothing, and private. It
  // replaces no file, so of all the corrections of one record, only one is ever saved.
  claim never uses files except [files.read, io.save_new_private, io.sync_parent]
  claim io.save_new_private.calls.size <= 1
  claim if succeeds { io.save_new_private returned _ or confirm_saved returned _ }
  claim before io.save_new_private(path, contents, _) {
    path == record_path(folder, id_for(key, record)) and any saved: Saved {
      identical(saved.record, record) and json.means_as_saved(contents, saved)
    }
  }

  claim before confirm_saved(_, its_key, its_record) {
    its_key == key and identical(its_record, record)
  }

  if record.replaces is some(earlier) and latest_after(folder, earlier) is not none {
    return confirm_saved(folder, key, record)
  }

  contents = json.pretty(json.encode(Saved { saved_at: Clock.now(), record, key })) + "\n"
  io.save_new_private(
    record_path(folder, id_for(key, record)),
    contents,
    wait: 5s,
  ) catch io.Error { reason: :exists, .. } {
    confirm_saved(folder, key, record)
  }
}

// Fails unless the file that's in the way is from an earlier try at the same save.
fn confirm_saved(folder: Path, key: Str, record: Record) {
  claim if succeeds { io.sync_parent returned _ }
  claim before io.sync_parent(_) {
    last read_record(id: id_for(key, record)) returned found
      and found.key == key
      and found.record == record
  }

  id = id_for(key, record)
  found = read_record(folder, id) catch e {
    // If the disk won't say what's there, it may yet be this save.
    if e is io.Error(error) and error.reason is not :missing { fail error }
    if record.replaces is none { fail e }
    fail AlreadyCorrected {}
  }

  if found.key != key or found.record != record { fail AlreadyCorrected {} }
  io.sync_parent(record_path(folder, id))
}

pub fn read_record(folder: Path, id: Str) -> Saved {
  saved = json.decode_saved<Saved>(io.read(record_path(folder, id)))
  if saved.record.replaces != history.id_before(id) {
    fail Damaged { file: "{id}.json", problem: "it holds another record" }
  }

  saved
}

// The id of the current record in this one's history, or none if that's this one.
pub fn latest_after(folder: Path, id: Str) -> Text? { history.latest_after(id, record_ids(folder)) }

pub fn record_ids(folder: Path) -> List<Text> {
  var ids = List<Text>()
  for file in reverse io.list_names("{folder}/records") {
    if not file.starts_with(".") and file.strip_suffix(".json") is some(id) { ids.push(id) }
  }

  ids
}
