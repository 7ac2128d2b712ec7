// The branch's folder. Several terminals may use it at once.
//
//     formats.json       what each card, letter or system can hold
//     spelling.json      the spelling tables
//     records/ID.json    one customer's record, with its note
import codec
import io
import json { Json }
import sha256
import time
import ./form { Record, Setup }
import ./formats
import ./spelling { Change, Tables }

// The note is in the same file as its record, so that neither can be saved without the other.
pub data Saved { saved_at: Moment, record: Record }

pub Saved is Json { is_saved = true }

pub data Damaged { file: Text, problem: Text }

pub Damaged is Shown {
  fn text(self) -> Text { "{@file} can't be used: {@problem}" }
}

fn tables_path(folder: Path) -> Path { "{folder}/spelling.json" }

fn record_path(folder: Path, id: Str) -> Path { "{folder}/records/{id}.json" }

// Creates whatever is missing. A file that's damaged is reported, and left as it is.
pub fn open(folder: Path) -> Setup {
  claim never uses files except [files.read, io.make_private_folders, io.save_new]

  io.make_private_folders("{folder}/records")
  source = read_or_create("{folder}/formats.json", formats.standard_json)
  all = formats.decode(source) catch e {
    problem: Text = match e {
      json.Error(error) => "{error}"
      formats.RepeatedTitle(repeated) => "two formats are called “{repeated.title}”"
    }

    fail Damaged { file: "formats.json", problem }
  }

  Setup {
    formats: all,
    tables: decode_tables(read_or_create(tables_path(folder), spelling.standard_json)),
  }
}

fn read_or_create(path: Path, standard: [u8]) -> List<u8> {
  if not io.exists(path) {
    io.save_new(path, standard) catch io.Error { reason: :exists, .. } {}
  }

  io.read(path)
}

// Returns the tables as they now are, with any changes from other terminals.
pub fn change_tables(folder: Path, change: Change) -> Tables {
  claim never uses files except [io.update]
  claim before io.update(path, _, _, _) { path == tables_path(folder) }

  var changed: Tables? = none
  io.update(tables_path(folder), wait: 5s, contents => {
    var tables = decode_tables(contents else spelling.standard_json)
    tables.apply(change)
    changed = tables
    tables.encode().into_bytes()
  })

  changed else panic("an update that succeeds has called its function")
}

fn decode_tables(source: [u8]) -> Tables {
  Tables.decode(source) catch e {
    problem: Text = match e {
      json.Error(error) => "{error}"
      spelling.BadEntry(bad) => "“{bad.letters}” in the {bad.table} table is blank or repeated"
    }

    fail Damaged { file: "spelling.json", problem }
  }
}

// What a form's ids are made from. The salt keeps terminals apart without their taking turns.
pub type Stamp { time: Moment, salt: List<u8> }

pub fn Stamp.new() -> Stamp { Stamp { time: Clock.now(), salt: Random.bytes(16) } }

// Ids sort by time. They depend on the record, so that only a retry can replace a file.
pub fn Stamp.id_for(self, record: Record) -> Text {
  digits = time.format(@time).char_list().filter(char => char.is_digit()).first_items(14)
  digest = sha256.sha256(concat([@salt, json.encode(record)]))
  "{Text.from_chars(digits)}-{codec.hex(digest[..8])}"
}

// A save that fails may still have reached the disk, so try it again with the same id.
pub fn save_record(folder: Path, id: Str, record: Record) {
  // The record and its note go to the disk in one write, which is all or nothing, and private.
  claim never uses files except [io.save_private]
  claim io.save_private.calls.size <= 1
  claim if succeeds { io.save_private returned _ }
  claim before io.save_private(path, contents) {
    path == record_path(folder, id) and any saved: Saved {
      identical(saved.record, record) and json.means_as_saved(contents, saved)
    }
  }

  saved = Saved { saved_at: Clock.now(), record }
  io.save_private(record_path(folder, id), json.pretty(json.encode(saved)) + "\n")
}

pub fn read_record(folder: Path, id: Str) -> Saved {
  json.decode_saved<Saved>(io.read(record_path(folder, id)))
}

// The newest comes first.
pub fn record_ids(folder: Path) -> List<Text> {
  var ids = List<Text>()
  for file in reverse io.list_names("{folder}/records") {
    if not file.starts_with(".") and file.strip_suffix(".json") is some(id) { ids.push(id) }
  }

  ids
}
