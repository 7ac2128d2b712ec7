# Customer Name Intake

This is a full-screen terminal form for a branch office. Staff record a customer's name as its owner
uses it. The form explains how the name on each of their documents differs, and derives versions of
it for letters, cards and older systems. The customer reviews all of that, and the record is then
saved with a note of the differences that they accepted. It can be corrected later, and keeps its
history.

## A first record
Build the program, and start it in a terminal of at least 80 columns by 24 rows.

    stet build
    tmp/main

1. Type `María Fernanda García López`, and press Enter twice, which skips the greeting.
2. The Parts page lists the four words. Each starts as essential, which means that the form won't
   shorten it, so the card is too long. Press `g` `e` ↓ `m` `e` ↓ `f` ↓ `f`. That marks a given and
   a middle name that may be shortened, and two family names. The versions become:

       Letter           María Fernanda García López
       Statement        Maria Fernanda Garcia Lopez
       Card             MARIA F GARCIA LOPEZ
       Older system     GARCIA LOPEZ MARIA

3. Press `3` for the Documents page, and `a` to add one. Type `Passport` and press Enter. Then type
   `Maria García López` and press Enter. The form explains:

       • “María” is “Maria”, with different accents.
       • “Fernanda” doesn't appear.

4. Press `4` for the review. Press `a` six times, as the customer accepts the name, the passport and
   each version.
5. Press `s` to save, and Ctrl-Q to quit. The record is now a JSON file in data/records/.

## Using it
F1 to F6 open the pages. Outside a text field, so do 1 to 6, and ← and →. Esc goes back, Ctrl-N
starts a new form and Ctrl-Q quits. Each page lists its keys.

| Page | What happens there |
|-|-|
| Name | Type the full name and the preferred greeting. |
| Parts | Say what each part of the name is, and whether it's essential. Join, split or move parts. For systems that lack a part's letters, enter the customer's own spelling or pick a spelling table. |
| Documents | Type the name on each document, and read how it differs. |
| Review | The customer accepts each row with `a`. With `c`, they choose whether a version has a part whole, as an initial, not at all or as a text that they type. `s` saves. |
| Spelling tables | Say what to write for letters that a system lacks, such as `ue` for `ü`. |
| Records | Search by a full name, an own spelling, a document or a version, now or formerly. In an open record, ← and → go through its history, Space scrolls and `c` starts a correction. |

To let one half of a double name be shortened, split it at its hyphen with `x`.
`Elizabeth Smith-Robertson` can then be `ELIZABETH SMITH-R` on a card. A word that's split anywhere
else needs room for a space as well, until it's joined again with `j`.

A correction is a form that starts as the record is, and Ctrl-N abandons it. Its review has one more
row, Changes, with the old beside the new. Rows that are as the customer accepted them before are
accepted already. Saving it makes a new record, and leaves the old one to be read, marked Replaced.

The smallest screens on which every review can be accepted are 80 by 17, 40 by 18 and 20 by 20.
Where a row can't be read, `a` accepts nothing and says that the screen is too small.

## The branch's files
They're kept in ./data, or in the folder that you name, as in `tmp/main FOLDER`. Several terminals
may share it. The first start fills it from defaults/.

- `records/ID.json` is one customer's record. Its note is `accepted_differences`.
- `records/ID+1.json` is the correction that replaced it, `ID+2.json` the next, and so on. Each also
  has `accepted_changes`. The last is the current one.
- `spelling.json` has the spelling tables. Those that come with the program are a starting point,
  and follow no standard exactly.
- `formats.json` has a format for each version to derive, and is edited by hand. Each has a `title`
  and a `max_length`. It may have `characters`, which lists all that the system takes and has to
  include a space, and `is_in_capitals` and `is_family_first`.

A format with `is_family_first` may also have `after_family`, which is `", "`, `","` or `"/"`.
That's written where the family names end, as in `GARCIA LOPEZ, MARIA`. If the format lists its
`characters`, they have to include the comma or the slash.

## What's proved, and what's only tested
`stet prove` **proves** these for every input, whenever the code finishes without crashing. It takes
Stet's Unicode, JSON and file libraries on trust. `stet prove --list-claims` lists the smaller
claims too.

- The full name is stored exactly as it's given. Editing its parts or making the record doesn't
  change it.
- Every version fits the length of its format.
- A version has the name's parts in their order, or with the family names first if its format asks.
  It never runs two parts together if the full name has a space between them. `after_family` is put
  only where the family names end.
- Each of the customer's choices is obeyed. Without one, an essential part is never shortened or
  left out, and a title or suffix is never cut to an initial. At least one part is whole, or as the
  customer chose. A spelling table or the customer's own spelling can still add or drop letters.
- A name that can be spelled and fits, counting a space or `after_family` between its parts, is
  neither refused nor shortened. So one name is enough. For a name that's split at a hyphen, this is
  only tested.
- A version or a document that isn't exactly the full name has at least one difference. A version's
  differences name each part that's respelled, shortened or left out. They tell of another order
  just if the letters of the parts that it writes come in another order.
- A record is saved only if every row of the review is accepted. Its note is exactly the differences
  of those documents and versions. The two are written as one new file, and never over another.
- A correction is saved with the Changes that the customer accepted. Those quote each full name,
  greeting, part, document and version that has changed.

It's **checked on every call** that a part's spelling has only its format's characters. One that
doesn't is refused, and it's proved from that check that no version has any other character.

These are **only tested**, by `stet test --scripts`:

- The keys make the right edits, the screen shows all that's being accepted, and nothing is
  discarded or removed from a spelling table before asking.
- The parts have each letter of the full name just once, and keep their settings when another word
  is retyped or a correction starts, even from an older record.
- The right entry of a spelling table is used, the right parts get room first, and a hyphen stays
  between its halves.
- Each difference is true and rightly worded, and all of a document's are found.
- A crash or a failing disk leaves a whole record or none. Two terminals can work at once, and
  corrections never leave two current records.
- A search finds the right records, and formats.json is read rightly.

NOTES.md has the rules in full.

## Known limits
Versions:
- A name that begins with an ʻokina or an ayn can get that sign alone as its initial, as in
  `ʻ Taufa` for `ʻAlisi Taufa`.
- A word in capitals is respelled with small letters if its part has any, as in `von KOeHLER` or
  `KOeHLER-Weiss`. An entry such as `王` → `Wang` gives `wang`, and a format in capitals that lists
  no `characters` keeps a small ß.
- Joining a word's pieces again puts a space inside it if one has an own spelling, as in
  `GROSS MANN`. The General table also puts one in `Gal·la`.
- Choosing an initial for one part lets the form cut all the others that may be shortened, as in
  `M S`. And the customer can type any text for a part, even another name.
- A pasted direction mark can put the customer's own spelling of that word even in the Letter
  version.
- A name's own comma or slash stays, and can be mistaken for `after_family`, as in `ANAND S/O KUMAR`
  or `KING,/MARTIN JR.`

Documents:
- Matching a document is a best guess, which doesn't establish anyone's identity. `II` is called a
  shortening of `III`, and for Sean Oliver O'Brien, the O of `Sean O Brien` is taken for Oliver's.
- Unless a double name is split, it may be matched by just one half, as in `Robertson-Smith` for
  `Smith-Robertson` or `J.-P.` for `Jean-Paul`.

Records:
- A record doesn't say which of two like words is which, so a correction takes them in the full
  name's order. If one Ali of `Ali Hassan Ali` was moved past the other and a version leaves one
  out, a correction can add or drop the line about order. Changes shows that.
- Mending a typo in a word takes away its settings, such as being a family name.
- A search ignores the greeting, and can miss another spelling, as `Łukasz` misses `Lukasz`. It also
  looks inside words, so `Li` finds Alice.
- Nothing warns that a customer has a record already, and a second one can't be withdrawn.
- Don't copy, rename or delete the files in records/. A copy is listed as current, and deleting the
  last correction makes the record before it current again.

Spelling tables:
- Adding an entry replaces one for the same letters without asking. The question before removing one
  may not show another terminal's change to it.
- If spelling.json is deleted while the program runs, the next edit brings back the starting tables.
