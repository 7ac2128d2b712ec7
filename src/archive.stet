// The saved records, for finding one by any version of its name.
import unicode
import ./form { Record }
import ./matching
import ./storage

// `full` is none if the record can't be read.
pub data Entry { id: Text, full: Text?, keys: Text }

// One record that's damaged doesn't hide the others.
pub fn load(folder: Path) -> List<Entry> {
  var entries = List<Entry>()
  for id in storage.record_ids(folder) {
    saved = storage.read_record(folder, id) catch _ {
      entries.push(Entry { id, full: none, keys: "" })
      continue
    }

    entries.push(Entry { id, full: saved.record.name.full, keys: keys_of(saved.record) })
  }

  entries
}

fn keys_of(record: Record) -> Text {
  var names: List<Text> = [record.name.full]
  for part in record.name.parts { names.push(part.own_spelling) }
  for each in record.documents { names.push(each.document.shown) }
  for version in record.versions { names.push(version.text) }
  names.map(each => matching.bare_letters(each)).join(" ")
}

// The positions of the entries that have every word of the query, whatever its capitals, accents
// and punctuation. One that can't be read might be the one that's wanted, so it's always found.
pub fn search(entries: [Entry], query: Str) -> List<Size> {
  keys = unicode.words(query).map(word => matching.bare_letters(word))
  var found = List<Size>()
  for index, entry in entries {
    if entry.full is none or keys.all(key => entry.keys.contains(key)) { found.push(index) }
  }

  found
}
