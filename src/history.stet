// Where a record is in its customer's history, which is told by its id.
//
// The corrections of the record ID are ID+1, ID+2 and so on. So there's just one name for the file
// that replaces a record, and that still tells if the file is damaged.

pub data Position { first: Text, corrections: Size }

pub fn position_of(id: Str) -> Position {
  (first, suffix) = id.cut_last('+')
  if suffix?.parse_digits(10) is some(number) and Size.of(number) is some(corrections) {
    position = Position { first, corrections }
    if position.id() == id { return position }
  }

  Position { first: id, corrections: 0 }
}

pub fn Position.id(self) -> Text {
  if @corrections == 0 { @first } else { "{@first}+{@corrections}" }
}

pub fn Position.is_before(self, other: Position) -> Bool {
  @first == other.first and @corrections < other.corrections
}

// The id that a correction of this record has.
pub fn id_after(id: Str) -> Text {
  position = position_of(id)
  Position { ..position, corrections: position.corrections + 1 }.id()
}

// The id of the record that this one replaces.
pub fn id_before(id: Str) -> Text? {
  position = position_of(id)
  Position { ..position, corrections: try Size.of(position.corrections - 1) }.id()
}

// The last of these ids that's later in the same history, or none if the record is current.
pub fn latest_after(id: Str, ids: [Text]) -> Text? {
  claim (result is none) == every other in ids { not position_of(id).is_before(position_of(other)) }

  position = position_of(id)
  ids
    .filter(other => position.is_before(position_of(other)))
    .max_by(other => position_of(other).corrections)
}

test "ids count corrections, and one that only looks like that is a first record" {
  expect id_after("a") == "a+1" and id_after("a+9") == "a+10" and id_before("a+1") == "a"
  expect id_before(each("a", "a+", "a+0", "a+01", "a+-1", "a+b", "a+1 copy")) is none
  expect latest_after("a+1", ["a+10", "a+2", "b+11", "a"]) == "a+10"
}

test "a correction's id leads back to just the record that it replaces" (id: Text) {
  expect id_before(id_after(id)) == id
}
