# Customer Name Intake

A full-screen terminal form for a branch office. It records a customer's name as its owner uses it,
explains how each of their documents differs, and derives versions for letters, cards and older
systems. The customer reviews all of that, and then the record is saved with a note of the
differences that they accepted.

    stet build
    tmp/main [FOLDER]    # the branch's files are kept in FOLDER, or else in ./data

## Using it
F1 to F6 open the pages. Outside a text field, so do 1 to 6, and ← and →. Esc goes back, Ctrl-N
starts a new form and Ctrl-Q quits. Each page lists its keys.

| Page | What happens there |
|-|-|
| Name | Type the full name and the preferred greeting. |
| Parts | Say what each part is and whether it's essential. Join, split or move parts, enter the customer's own spelling of one, and pick a spelling table. |
| Documents | Type the name on each document, and read how it differs. |
| Review | The customer accepts each row with `a`, or presses `c` to choose how each part is written. `s` saves. |
| Spelling tables | Add, change and remove tables and their entries. |
| Records | Find a saved record by any version of its name, and read its note. |

To try it, type `María Fernanda García López` and press Enter twice. Every part starts as essential,
so the card is too long. Press `g` `e` ↓ `m` `e` ↓ `f` ↓ `f`, for a given and a middle name that may
be shortened, and two family names. The versions become:

    Letter           María Fernanda García López
    Statement        Maria Fernanda Garcia Lopez
    Card             MARIA F GARCIA LOPEZ
    Older system     GARCIA LOPEZ MARIA

Then press `4` to review, `a` five times to accept, and `s` to save.

To say that one half of a double name may be shortened, split it at its hyphen with `x`.
`Elizabeth Smith-Robertson` can then be `ELIZABETH SMITH-R` on a card.

## The folder
Several terminals may share it. The first start fills it from defaults/.

- `records/ID.json` is one customer's record. Its note is `accepted_differences`.
- `spelling.json` has the spelling tables. Those that come with the program are a starting point,
  and follow no standard exactly.
- `formats.json` lists the versions to derive, and is edited by hand. Each has a `title` and a
  `max_length`. It may have `characters`, which lists all that the system takes and has to include a
  space, and `is_in_capitals` and `is_family_first`.

## How we know it's right
**Proved**, for every call that returns:
- Setting the full name stores exactly that text, and a record has the form's name unchanged.
- Every version is within its format's length and characters. Shortening is proved to stay within
  the length. A part's characters are checked on every call, and one that doesn't fit is refused.
- A version has every essential part in full, as it's spelled for that format, unless the customer
  made a choice for that part in that format. Half of a hyphenated name may be spelled together with
  its other half. The respelling itself is only tested, and so is taking the hyphen off a half.
- A record is made only if the name was accepted, and so were every document and a version for
  every format, just as the record has them. Its note has a line for each of their differences.
- A version or a document that isn't exactly the full name has at least one difference.

**Only tested:**
- That the keys and pastes reach the form unchanged, that the screen shows what's being accepted,
  and that the file holds the record.
- That one name is enough, that the parts always have just the full name's letters, and that
  there is a version when the essential parts can be spelled and fit.
- That one hyphen joins two halves or else is said to be left out, that it takes just its own room,
  and that splitting an essential part on either side of it leaves the versions' text as it was.
- That the differences are complete and rightly worded. Matching a document's words to the parts is
  a best guess, for staff to read. It doesn't establish anyone's identity.
- That a crash or a failing disk leaves one whole record or none, and that two terminals can save
  records and edit tables at once.

NOTES.md has the open questions and the smaller rules.
