// The saved records, for finding one by any version of its name.
import unicode
import ./form { Record }
import ./history
import ./matching
import ./storage

// What the list needs of a record that can be read.
pub data Summary { saved_at: Moment, full: Text, keys: Text }

// A row of the list. `summary` is none if the record can't be read.
pub data Entry {
  id: Text,
  summary: Summary?,
  is_replaced: Bool = false,
  // The records before it in its history that can be read, the latest first.
  earlier: List<Summary> = [],
}

// One record of a customer's history.
data Stored { id: Text, corrections: Size, summary: Summary? }

// The records that can't be read come first, and then the last saved. One that's damaged doesn't
// hide the others.
pub fn load(folder: Path) -> List<Entry> {
  var histories = Map<Text, List<Stored>>()
  for id in storage.record_ids(folder) {
    position = history.position_of(id)
    stored = Stored { id, corrections: position.corrections, summary: read_summary(folder, id) }
    histories.get_or_insert(position.first, []).push(stored)
  }

  var entries = List<Entry>()
  for _, records in histories { entries.append(entries_of(records)) }
  entries.sort_by(entry => if entry.summary is some(its) {
    (1, -its.saved_at.micros())
  } else {
    (0, 0)
  })

  entries
}

pub fn read_summary(folder: Path, id: Str) -> Summary? {
  saved = storage.read_record(folder, id) catch _ { return none }
  Summary { saved_at: saved.saved_at, full: saved.record.name.full, keys: keys_of(saved.record) }
}

// The rows for one customer's history.
fn entries_of(records: [Stored]) -> List<Entry> {
  // Whatever is damaged, only the last record is listed as current.
  claim every entry in result {
    any stored in records {
      (entry.id, entry.summary) == (stored.id, stored.summary)
        and entry.is_replaced == any other in records { other.corrections > stored.corrections }
    }
  }

  // A record that isn't listed can be opened from the one that replaced it.
  claim every stored in records {
    (any entry in result { entry.id == stored.id }) or any next in records {
      next.corrections == stored.corrections + 1 and next.summary is not none
    }
  }

  records.filter(stored => stored.is_listed(records)).map(stored => Entry {
    id: stored.id,
    summary: stored.summary,
    is_replaced: records.any(other => other.corrections > stored.corrections),
    earlier: records
      .filter(other => other.corrections < stored.corrections)
      .sorted_by(other => -other.corrections)
      .filter_map(other => other.summary),
  })
}

fn Stored.is_listed(self, records: [Stored]) -> Bool {
  @summary is none
    or not records.any(next => next.corrections == @corrections + 1 and next.summary is not none)
}

fn keys_of(record: Record) -> Text {
  var names: List<Text> = [record.name.full]
  for part in record.name.parts { names.push(part.own_spelling) }
  for each in record.documents { names.push(each.document.shown) }
  for version in record.versions { names.push(version.text) }
  names.map(each => matching.bare_letters(each)).join(" ")
}

// An entry's position. `formerly` is the latest earlier name that matches, if its own doesn't.
pub data Found { index: Size, formerly: Text? = none }

// The entries with a record that has every word of the query, whatever its capitals, accents and
// punctuation. One that can't be read might be the one that's wanted, so it's always found.
pub fn search(entries: [Entry], query: Str) -> List<Found> {
  keys = unicode.words(query).map(word => matching.bare_letters(word))
  var found = List<Found>()
  for index, entry in entries {
    if entry.summary?.has_all(keys) != false {
      found.push(Found { index })
    } else if entry.earlier.first_where(summary => summary.has_all(keys)) is some(latest) {
      found.push(Found { index, formerly: latest.full })
    }
  }

  found
}

fn Summary.has_all(self, keys: [Text]) -> Bool { keys.all(key => @keys.contains(key)) }
