# Customer Name Intake

A full-screen terminal form for a branch office. It records a customer's name as its owner uses it,
explains how each of their documents differs, and derives versions for letters, cards and older
systems. The customer reviews all of that, and then the record is saved with a note of the
differences that they accepted. A saved record can be corrected, and keeps its history.

    stet build
    tmp/main [FOLDER]    # the branch's files are kept in FOLDER, or else in ./data

## Using it
F1 to F6 open the pages. Outside a text field, so do 1 to 6, and ← and →. Esc goes back, Ctrl-N
starts a new form and Ctrl-Q quits. Each page lists its keys.

| Page | What happens there |
|-|-|
| Name | Type the full name and the preferred greeting. |
| Parts | Say what each part is and whether it's essential. Join, split or move parts, enter the customer's own spelling of one, and pick a spelling table. |
| Documents | Type the name on each document, and read how it differs. |
| Review | The customer accepts each row with `a`, or presses `c` to choose how each part is written. `s` saves. |
| Spelling tables | Add, change and remove tables and their entries. Delete asks before it removes an entry. |
| Records | Find a current record by any version of its name, now or formerly, and read its note. In an open record, ← and → go through its history, Space scrolls and `c` starts a correction. |

To try it, type `María Fernanda García López` and press Enter twice. Every part starts as essential,
so the card is too long. Press `g` `e` ↓ `m` `e` ↓ `f` ↓ `f`, for a given and a middle name that may
be shortened, and two family names. The versions become:

    Letter           María Fernanda García López
    Statement        Maria Fernanda Garcia Lopez
    Card             MARIA F GARCIA LOPEZ
    Older system     GARCIA LOPEZ MARIA

Then press `4` to review, `a` five times to accept, and `s` to save.

To say that one half of a double name may be shortened, split it at its hyphen with `x`.
`Elizabeth Smith-Robertson` can then be `ELIZABETH SMITH-R` on a card.

If a word is split anywhere but at a hyphen, room is kept for a space between its pieces, even where
none is written. So a word of 21 letters no longer fits a card once it's split. Joining the pieces
again with `j` wins the room back.

### The size of the screen
80 columns by 24 rows is always enough. The smallest sizes at which every review can be accepted are
80 by 17, 40 by 18 and 20 by 20, where Space shows a row's name and differences a line at a time. A
short review needs fewer rows, but never fewer than 20 columns. Where a row can't be read, `a`
accepts nothing and says that the screen is too small.

### Initials on a document
Matching a document's words to the parts is a best guess. A word of one letter, with or without a
full stop, is the initial of a part that begins with it and would otherwise be said not to appear.
So `Chris T. Smith` has the initial of Thomas. The limit of this rule is that it can't tell an
initial from a letter that has come apart from its name. For Sean Oliver O'Brien, the O of
`Sean O Brien` is taken for Oliver's initial.

### Correcting a record
A correction is a form that starts as the record is, and Ctrl-N abandons it. Its review has one more
row, Changes, with the old beside the new. Rows that are as the customer accepted them before are
accepted already. Saving it makes a new record, and leaves the old one to be read, marked Replaced.

## The folder
Several terminals may share it. The first start fills it from defaults/.

- `records/ID.json` is one customer's record. Its note is `accepted_differences`.
- `records/ID+1.json` is the correction that replaced it, `ID+2.json` the next, and so on. Each also
  has `accepted_changes`. The last is the current one, so don't rename or delete these files.
- `spelling.json` has the spelling tables. Those that come with the program are a starting point,
  and follow no standard exactly.
- `formats.json` lists the versions to derive, and is edited by hand. Each has a `title` and a
  `max_length`. It may have `characters`, which lists all that the system takes and has to include a
  space, and `is_in_capitals` and `is_family_first`.

A format with `is_family_first` may also have `after_family`, which is `", "`, `","` or `"/"`. That's
written where the family names end, as in `GARCIA LOPEZ, MARIA`. If the format lists its
`characters`, they have to include the comma or the slash.

## How we know it's right
**Proved**, for every call that returns:

*The name and its parts*
- Setting the full name stores exactly that text. Editing its parts leaves it alone, and a record
  has the form's name unchanged.
- Every part can be seen, and is made of stretches of the full name with spaces between them.
- A split or a join changes only spaces in the parts' text, and never turns an essential part into
  one that may be shortened.
- A split inside a word is recorded when it's made, and is never recorded at the wrong place.
- A title or suffix that's joined to any other kind of part gives an essential part with that other
  part's role.
- A choice is stored for just its part and its format.
- After the full name is typed, each part is essential with no other setting, or has the settings of
  an earlier part with the same text.

*Versions*
- Every version is within its format's length and characters.
- A version is the name's parts, once each and in order, with family names first if the format asks
  for that.
- A version never runs two parts together if the full name has a space between them. They have a
  space, or the mark of `after_family`. Only the two sides of a split may have nothing between them,
  or what's written for their hyphen.
- `after_family` is put between the last family name and the next part, and nowhere else. So all of
  the version's family names are before it, and no other part is. A family name that ends with the
  mark doesn't get it again. A comma or slash that's in the name itself may be there as well.
- Each choice is obeyed. An essential part with no choice is written in full, though two such halves
  of a hyphenated name may be spelled as one word. A title or suffix with no choice is whole or left
  out.
- At least one part is whole, or as the customer chose. That part is a title or suffix only if there
  are no other parts, or the customer has left them all out.
- If a name can be spelled and fits, the review has a version of it, and the form shortens nothing.
  So one name is enough. Fitting allows for a space between each two parts, and one more character
  for `, `. This isn't proved for a name that's split at a hyphen.
- A part is respelled only if the format can't write it. That starts from the customer's own
  spelling, if there is one. It changes a letter only by a table's entry, by putting it in capitals,
  or by dropping an accent or an invisible mark.

The proofs take a typed form, an own spelling and a table's entry as they're given. Any of those can
add letters, or take out a space inside a joined part.

*Differences*
- A version's differences name each part that's changed, and say what's written for it.
- They tell of another order just if the parts that the version writes have their letters in another
  order than in the full name. An initial or a typed form counts as its part. They say that the
  family name is put first only if the format asks for that and the version writes one.
- They also tell of capitals, a word of invisible marks and the full name's own odd spacing. Where a
  word was split, they tell of a hyphen that's changed or left out, and of a space that's put in.
- They quote `after_family` if it puts a mark in, or leaves no space between two of the name's
  words.
- A version or a document that isn't exactly the full name has at least one difference.
- The review has all the differences that were found in each document.

It isn't proved that every line of the differences is true, or that all of a document's are found.

*Records and corrections*
- A record is made if every row of the review is accepted, and only then, unless it's a correction
  that changes nothing. It has those documents and versions, and its note is exactly their
  differences, each after its title.
- A correction starts with the record's full name, greeting and documents, and with no row accepted
  but those that the record has. It's saved with the Changes that were accepted, which are the ones
  between the two records.
- Changes is empty just if the name's details, the documents and the versions are all the same,
  apart from how splits are recorded. It quotes the old and the new full name, greeting and table if
  they differ, and each part, document and version that isn't just the same in both.
- Saving writes such a record and no other, by one write of a new, private file that holds it and
  its note. It never writes over a file. It succeeds only by that write, or by finding the same save
  on the disk already. Then the form is cleared, and otherwise it stays as it was. The program
  writes nothing else but its starting files and the spelling tables.
- Of the records that are found to be one history, only the last is listed as current, whichever are
  damaged. A record is left off the list only if the one that replaced it can be read.

src/faithful.stet states what a version owes to its name, apart from the code that derives it. The
proofs take Stet's Unicode, JSON and file libraries as they are.

**Checked on every call:** that a part's spelling has only the format's characters. One that doesn't
is refused. A saved version is checked against its format when it's read.

**Only tested:**
- That the keys and pastes make the right edits, and that the screen shows what's being accepted.
- That a row is accepted only on a screen where all of it can be read, and the sizes above.
- That a new form has nothing of the last one, and that no key discards a form before asking.
- That a spelling entry is removed only after `y`, and that a form that's kept after Ctrl-C has its
  dialog or question back.
- That the parts have each letter of the full name's visible words just once. The proofs about a
  version start from the parts.
- That a word's splits outlast the splitting, joining and retyping of others, and that retyping gives
  settings to the right part.
- That a correction starts with the record's parts, settings and table, even from an older record.
- How Changes words a setting, a move, a format or a noted difference.
- That every correction of a record gets the same file name, which puts it in that record's history.
  So it's tested, with two terminals at once, crashes and a failing disk, that there are never two
  current records, and that a retry is no conflict.
- That a word of invisible marks changes no version's text.
- That just the hyphen is taken off a half, or off the customer's own form of one, and what the
  tables write for it.
- That one hyphen joins two halves that are next to each other, that it takes just its own room, and
  that splitting an essential part on either side of it leaves the versions' text as it was.
- Which entry of a table wins and which capitals it gets, which parts get room first, and that a name
  that has to be shortened waits only if it must.
- That a version's differences are rightly worded, and enough to rebuild it from the full name.
- That `after_family` is quoted only where it puts a mark in or takes a space out, and that a hyphen
  that it replaces is said to be left out.
- That formats.json is read rightly, and that a setting that can't be used stops the program.
- That a document's differences are complete and rightly worded. Matching its words to the parts is
  a best guess, for staff to read. It doesn't establish anyone's identity.
- That each record gets a file of its own, even after a save that failed, that a crash or a failing
  disk leaves one whole record or none, and that two terminals can save records and edit tables at
  once.
- That a search finds a record by its full name, an own spelling, a document or a version, or by an
  earlier record's. It doesn't look at the greeting.
- The order of the list, and that a replaced record says so and refuses `c`.

NOTES.md has the open questions and the smaller rules. REVIEWS.md has the bugs that reviews found, of
which 2, 3 and 7 are still open.
