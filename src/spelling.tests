import ./samples { card, letter, older_system, statement, tables }

test "letters that a system has are left alone, whatever the table says" {
  expect tables().spell("Müller", "German", statement()) == "Müller"
  expect tables().spell("Ольга", "Russian", letter()) == "Ольга"
  expect tables().spell("علی\u{200c}رضا", general, letter()) == "علی\u{200c}رضا"
}

test "the customer's table comes first, then the general one, and then accents go" {
  expect tables().spell("Müßé", "German", card()) == "MUESSE"
  expect tables().spell("Müßé", general, card()) == "MUSSE"
  expect tables().spell("Søren", "Nordic", statement()) == "Soeren"
  expect tables().spell("Søren", general, statement()) == "Soren"
  expect tables().spell("Nguyễn Đức", general, card()) == "NGUYEN DUC"
  expect tables().spell("İpek Işık", general, statement()) == "Ipek Isik"
  expect tables().spell("Ọ̀ṣun", general, card()) == "OSUN"
}

test "an accent that was typed by itself counts as part of its letter" {
  expect tables().spell("Mu\u{308}ller", "German", card()) == "MUELLER"
  expect tables().spell("Rene\u{301}e", general, statement()) == "Renée"
}

test "punctuation gives way as far as each system needs" {
  expect tables().spell("O’Neil-Roy,", general, statement()) == "O'Neil-Roy,"
  expect tables().spell("O’Neil-Roy,", general, card()) == "O'NEIL-ROY"
  expect tables().spell("O’Neil-Roy,", general, older_system()) == "ONEIL ROY"
  expect tables().spell("\u{200f}Ali\u{ad}reza", general, card()) == "ALIREZA"
}

test "the longest entry wins, and capitals are kept" {
  expect tables().spell("Παπαδόπουλος", "Greek", statement()) == "Papadopoulos"
  expect tables().spell("Щербак", "Ukrainian", statement()) == "Shcherbak"
  expect tables().spell("ЩЕРБАК", "Ukrainian", statement()) == "SHCHERBAK"
}

test "a letter that no table covers is neither dropped nor guessed at" {
  expect tables().spell("Li 王", general, card()) == "LI 王"
  expect tables().spell("Йосип", general, card()) == "Йосип"
  expect tables().spell("सुनील", general, card()) == "सुनील"
}

test "a table that was written by hand may use capitals, but not blanks or repeats" {
  expect Tables.decode(`{"Mine":{"Ñ":"ny"}}`).spell("Peña", "Mine", card()) == "PENYA"
  expect Tables.decode(`{"Mine":{" ":"x"}}`) fails BadEntry { .. }
  expect Tables.decode(`{"Mine":{"Ñ":"ny","ñ":"n"}}`) fails BadEntry { letters: "ñ", .. }
}

test "an entry is added, changed and removed, whatever capitals it's typed in" {
  var changed = tables()
  changed.apply(:set_entry("Spanish", " Ñ ", "NY"))
  expect changed.spell("Peña", "Spanish", statement()) == "Penya"
  changed.apply(:set_entry("Spanish", "n\u{303}", "nh"))
  changed.apply(:add_table("Spanish"))
  expect changed.spell("Peña", "Spanish", statement()) == "Penha"
  expect changed.apply(:remove_empty_table("Spanish")) fails Refusal.table_in_use
  changed.apply(:remove_entry("Spanish", "ñ"))
  changed.apply(:remove_empty_table("Spanish"))
  expect changed == tables()
}

test "tables read back as they were saved, after any changes" (changes: List<Change>) {
  var changed = Tables.decode("\{}")
  for change in changes {
    changed.apply(change) catch _ {}
  }

  expect Tables.decode(changed.encode()) == changed
}

test "a key is its own key, so a saved table always reads back" {
  for letters in ["İ", "İ\u{301}", "J\u{30c}", "Ϊ\u{301}", "ẞ", "W\u{30a}"] {
    expect entry_key(entry_key(letters)) == entry_key(letters)
  }
}
