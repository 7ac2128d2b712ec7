# Reviews

## 2027-01-08, at 52728c3
I found three small bugs, each a wrong text that the customer is shown and can save. I found no lost
data, no panic and no wrongly placed `after_family`.

### What I tried
All of it was on the built program, in a terminal.
- `after_family` with each of its values: two family names, a title, a name with no spaces,
  parts left out, splits at and away from hyphens, names with their own comma or slash, invisible
  marks, settings that must be refused, and a correction after the setting was added.
- Tabs, joiners, direction marks and accents stored apart, and about 60 names on documents.
- 700 runs of drawn names, splits, joins, moves and retyping, each followed by drawn keys, clicks and
  resizes. None panicked. The 410 that could be saved each had nothing to correct when opened again.
- Two terminals correcting one record, a correction's file cut short and then deleted, and a folder
  reached through a link. A search of 20,000 records, and saving a 500-word name, each took under a
  second.

### Bugs, worst first
These use the formats and tables that come with the program.

1. **The note says that the family name is put first, in a version that has no family name.**
   - Input: `Maria Alexandrina Rajagopalan`, as a given, a middle and a family name, where only the
     family name may be shortened (`g` ↓ `m` ↓ `f` `e`). Accept every row and save.
   - It did: Older system is `MARIA ALEXANDRINA`. The review and the saved record say both
     `“Rajagopalan” is left out, to fit.` and `The family name is put first.`
   - Right: no `The family name is put first.` The first word is her given name, and nothing has
     moved. The note is there to explain how the version differs, and this line tells its reader
     that MARIA is the family name.
   - The ticket's case 3 shows it too: `Ana Roy` with Roy left out is `ANA`, with the same line. The
     ticket asks that formats without `after_family` keep their differences, so say so when mending
     this.
2. **A name that begins with an ʻokina or an ayn gets that sign alone as its initial.**
   - Input: `ʻAlisi Taufa`, which begins with U+02BB. In the review, choose an initial for ʻAlisi on
     Letter, Statement and Card.
   - It did: Letter is `ʻ Taufa`, while Statement is `A Taufa` and Card is `A TAUFA`.
   - Right: Letter has the A, as `A Taufa` or `ʻA Taufa`. A lone apostrophe isn't anyone's initial,
     and the General table itself treats this sign as an apostrophe. `'Alisi` gets `A`.
   - It also happens with no choice. With the format `{ "title": "Label", "max_length": 9 }` and a
     given name that may be shortened, `ʻAlisi Taufa` is `ʻ Taufa`, and `ʿAli Hassan` (U+02BF) is
     `ʿ Hassan`.
3. **A word in capitals gets small letters inside it once it's joined to a word that isn't.**
   - Input: `Anna von KÖHLER` with the German table, and von joined to KÖHLER (`l` ↓ `j`).
   - It did: Statement is `Anna von KOeHLER`.
   - Right: `Anna von KOEHLER`, which is what it gives before the join. No owner would print KOeHLER.
   - A double name does it with no join: `Anna KÖHLER-Weiß` is `Anna KOeHLER-Weiss`, and
     `Иван ЩУКИН-Белый` with the Russian table is `Ivan ShchUKIN-Belyi`.

### For the owner to decide
Each is as NOTES.md or README.md allows, or isn't covered, but could hurt a customer.
- **A name's own comma or slash looks just like the mark.** With `"/"`, `Anand s/o Kumar`, who has no
  family name, is `ANAND S/O KUMAR`, which a system would file under ANAND S. With `", "`,
  `Martin King, Jr.` with no roles is `MARTIN KING, JR.`, and the two family names of
  `Ana García, López` give `GARCIA, LOPEZ, ANA`. Nothing warns of it.
- **A comma before a suffix travels with the family name.** With `"/"`, `Martin King, Jr.` is
  `KING,/MARTIN JR.`, so he's filed under `KING,`. And `Roy/Ana`, split before its slash, is
  `ROY//ANA`.
- **Adding a spelling entry replaces one for the same letters without a word.** `a`, `ß`, `x` on the
  General table loses `ss` for the whole branch, though Delete would have asked first.
- **A document's other suffix can be called a shortening.** For `John Smith III`, the document
  `John Smith II` has `“III” is shortened to “II”.`, though that may be his father's.
- **The halves of a double name in another order aren't recognized** unless it was split. For
  `Elizabeth Smith-Robertson`, the document `Elizabeth Robertson-Smith` has `It has “Smith”, which
  matches no part of the name.`
- **An entry for a script with no capitals is always written small.** `王` → `Wang` gives `wang` on
  Statement.
- **A typed form can be any text.** Typing `Someone Else` for Ana gives the card `SOMEONE ELSE ROY`.
  It's in the note, but rule 2 says that nothing is added to a name.
- **A search doesn't look at the greeting.** `Annie` doesn't find Ana Roy, who is greeted as Annie.
- **Deleting the last correction's file makes the old record current again,** with no sign of it.
