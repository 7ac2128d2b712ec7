# Reviews

## 2027-01-08, at 52728c3
I found three small bugs, each a wrong text that the customer is shown and can save. I found no lost
data, no panic and no wrongly placed `after_family`.

### What I tried
All of it was on the built program, in a terminal.
- `after_family` with each of its values: two family names, a title, a name with no spaces,
  parts left out, splits at and away from hyphens, names with their own comma or slash, invisible
  marks, settings that must be refused, and a correction after the setting was added.
- Tabs, joiners, direction marks and accents stored apart, and about 60 names on documents.
- 700 runs of drawn names, splits, joins, moves and retyping, each followed by drawn keys, clicks and
  resizes. None panicked. The 410 that could be saved each had nothing to correct when opened again.
- Two terminals correcting one record, a correction's file cut short and then deleted, and a folder
  reached through a link. A search of 20,000 records, and saving a 500-word name, each took under a
  second.

### Bugs, worst first
These use the formats and tables that come with the program.

1. **The note says that the family name is put first, in a version that has no family name.**
   - Input: `Maria Alexandrina Rajagopalan`, as a given, a middle and a family name, where only the
     family name may be shortened (`g` ↓ `m` ↓ `f` `e`). Accept every row and save.
   - It did: Older system is `MARIA ALEXANDRINA`. The review and the saved record say both
     `“Rajagopalan” is left out, to fit.` and `The family name is put first.`
   - Right: no `The family name is put first.` The first word is her given name, and nothing has
     moved. The note is there to explain how the version differs, and this line tells its reader
     that MARIA is the family name.
   - The ticket's case 3 shows it too: `Ana Roy` with Roy left out is `ANA`, with the same line. The
     ticket asks that formats without `after_family` keep their differences, so say so when mending
     this.
2. **A name that begins with an ʻokina or an ayn gets that sign alone as its initial.**
   - Input: `ʻAlisi Taufa`, which begins with U+02BB. In the review, choose an initial for ʻAlisi on
     Letter, Statement and Card.
   - It did: Letter is `ʻ Taufa`, while Statement is `A Taufa` and Card is `A TAUFA`.
   - Right: Letter has the A, as `A Taufa` or `ʻA Taufa`. A lone apostrophe isn't anyone's initial,
     and the General table itself treats this sign as an apostrophe. `'Alisi` gets `A`.
   - It also happens with no choice. With the format `{ "title": "Label", "max_length": 9 }` and a
     given name that may be shortened, `ʻAlisi Taufa` is `ʻ Taufa`, and `ʿAli Hassan` (U+02BF) is
     `ʿ Hassan`.
3. **A word in capitals gets small letters inside it once it's joined to a word that isn't.**
   - Input: `Anna von KÖHLER` with the German table, and von joined to KÖHLER (`l` ↓ `j`).
   - It did: Statement is `Anna von KOeHLER`.
   - Right: `Anna von KOEHLER`, which is what it gives before the join. No owner would print KOeHLER.
   - A double name does it with no join: `Anna KÖHLER-Weiß` is `Anna KOeHLER-Weiss`, and
     `Иван ЩУКИН-Белый` with the Russian table is `Ivan ShchUKIN-Belyi`.

### For the owner to decide
Each is as NOTES.md or README.md allows, or isn't covered, but could hurt a customer.
- **A name's own comma or slash looks just like the mark.** With `"/"`, `Anand s/o Kumar`, who has no
  family name, is `ANAND S/O KUMAR`, which a system would file under ANAND S. With `", "`,
  `Martin King, Jr.` with no roles is `MARTIN KING, JR.`, and the two family names of
  `Ana García, López` give `GARCIA, LOPEZ, ANA`. Nothing warns of it.
- **A comma before a suffix travels with the family name.** With `"/"`, `Martin King, Jr.` is
  `KING,/MARTIN JR.`, so he's filed under `KING,`. And `Roy/Ana`, split before its slash, is
  `ROY//ANA`.
- **Adding a spelling entry replaces one for the same letters without a word.** `a`, `ß`, `x` on the
  General table loses `ss` for the whole branch, though Delete would have asked first.
- **A document's other suffix can be called a shortening.** For `John Smith III`, the document
  `John Smith II` has `“III” is shortened to “II”.`, though that may be his father's.
- **The halves of a double name in another order aren't recognized** unless it was split. For
  `Elizabeth Smith-Robertson`, the document `Elizabeth Robertson-Smith` has `It has “Smith”, which
  matches no part of the name.`
- **An entry for a script with no capitals is always written small.** `王` → `Wang` gives `wang` on
  Statement.
- **A typed form can be any text.** Typing `Someone Else` for Ana gives the card `SOMEONE ELSE ROY`.
  It's in the note, but rule 2 says that nothing is added to a name.
- **A search doesn't look at the greeting.** `Annie` doesn't find Ana Roy, who is greeted as Annie.
- **Deleting the last correction's file makes the old record current again,** with no sign of it.

## 2027-01-08, at 347a5e0
I looked where the review above didn't, and found five more bugs. One gives a customer another's
choices, one loses a form that isn't saved, and three are wrong text. I found no panic, and no harm
to a saved record. The code hasn't changed, so the three bugs above are still open.

### What I tried
All of it was on the built program, in a terminal.
- Leaving a form: clearing it, Ctrl-N, Ctrl-C over a question, undo in a new form, and two customers
  typed ahead in one burst.
- Saves that fail at a limit on file size, or with records/ gone. spelling.json as a link, and cut
  short or deleted while in use. Two terminals on one table, and a copy of a record's file.
- Files edited by hand: repeated keys, a byte order mark, no formats, ten formats and a renamed one.
- Pasted control characters, line breaks and bad UTF-8. Own spellings with joins and direction
  marks, choices beside parts that may be shortened, and a screen of 12 rows.
- About 30 documents, with short names beside initials, and in Korean, Japanese and Arabic. Searches
  for short names and for other spellings.

I didn't try a crash in the middle of a save.

### Bugs, worst first
These use the formats and tables that come with the program, and are numbered on from those above.

4. **Once the name is cleared, Ctrl-N does nothing, and the next customer gets the last one's
   settings.**
   - Input: `Anna Müller`, with the German table (`l`) and an initial chosen for Müller on Card. She
     leaves without saving. Press F1, clear the name with Ctrl-U or Backspace, and press Ctrl-N. The
     screen is just as it is for a new form. Enter `Gül Müller`, accept every row and save.
   - It did: Gül's card is `GUEL M`, by Anna's table and Anna's choice. Her note says `“Müller” is
     shortened to “M”, as the customer chose.`, though it's essential and she chose nothing.
   - Right: `GUL MULLER`, as it is if Ctrl-N is pressed before the name is cleared. README.md says
     that Ctrl-N starts a new form, and SPEC.md that an essential part is never shortened without
     the customer's choice.
   - Roles, "may be shortened" and own spellings carry over too, for a word that both names have.
     After `陳 美玲`, who spells 陳 as `Chan`, `陳 志明` starts with the own spelling `Chan`.
5. **A first Ctrl-C quits and loses the form, if the question on the screen isn't about quitting.**
   - Input: enter `Ana Roy` and press Ctrl-N. At `Discard it and start a new one?`, press Ctrl-C
     once, as one might to back out.
   - It did: the program ends at once, with status 130, and the form is gone. It's the same at
     `Discard it and start a correction?`
   - Right: it asks `Discard it and quit?` NOTES.md says that quitting asks first, but for a signal
     or a second Ctrl-C.
6. **A middle initial after a short first name is said not to be there.**
   - Input: `Christopher Thomas Smith`, with the document `Chris T. Smith`.
   - It did: `“Christopher” is shortened to “Chris T”.` and `“Thomas” doesn't appear.`
   - Right: `“Christopher” is shortened to “Chris”.` and `“Thomas” is only the initial “T”.`, as for
     Christopher Paul and `Chris P. Smith`. Matching is a best guess, but this is a common way to
     write a name, and the customer can't change the false lines that they have to accept.
   - `Ben J. Lee` for Benjamin James Lee, `Alex A. Roy` for Alexander Adam Roy and `Ann A. Roy` for
     Anna Alice Roy each lose the middle name too.
7. **Joining a word's pieces again puts a space inside it, if one has an own spelling.**
   - Input: `Eva Großmann`. Split Großmann after Groß, give Groß the own spelling `Gross`, and join
     the pieces with `j`.
   - It did: the part is `Großmann` again, but Card is `EVA GROSS MANN`. The note says that this is
     `from the customer's own spelling`.
   - Right: `EVA GROSSMANN`. It's one word and one part, and she typed no space.
   - So too 秀 (`Xiu`) and 英 (`ying`) of `王秀英` are joined as `Xiu ying`.
8. **Another Korean name is called a shortening.**
   - Input: `임 수진` (Lim), with the document `이 수진` (Lee).
   - It did: `“임” is shortened to “이”.` Likewise, `“김민숙” is shortened to “김민수”.`
   - Right: that it's spelled differently, or matches no part. These are two family names, of one
     character each, and the line makes a mismatch sound harmless.

### For the owner to decide
Each is as NOTES.md or README.md allows, or isn't covered, but could hurt a customer.
- **Choosing an initial can cost the one whole name.** `Maria Sivaramakrishnamurthy`, a given and a
  family name that may both be shortened, has the card `SIVARAMAKRISHNAMURTHY`. If she chooses an
  initial for Maria, the form cuts the other name too, to `M S`.
- **A pasted direction mark can change a letter's script.** `محمد علي`, with U+200F after its first
  word and the own spelling `Muhammad`, is `Muhammad علي` on Letter, which can write all its letters.
- **A search can miss a customer, and nothing warns of a second record.** `احمد` doesn't find `أحمد`,
  `محمد` doesn't find `مُحَمَّد`, and `Łukasz` doesn't find `Lukasz`. Saving `Wei Li` twice gives two
  current records, and neither can be withdrawn.
- **A search for a short name lists strangers among its owners.** `Li` finds Alice Roy and Paul Ito,
  above a Wei Li who was saved before them.
- **Mending a typo in a family name takes away its role.** Correcting `Ana Roi` to `Ana Roy` turns
  `ROI ANA` into `ANA ROY` on Older system. Changes tells of it, but nothing asks for the role again.
- **A double name that isn't split is matched by one half.** For `Jean-Paul Roy`, the document
  `J.-P. Roy` has `“P.”, which matches no part of the name`. `El-Hassan` for `Al-Hassan` is
  `shortened to “Hassan”`.
- **A copy of a replaced record is listed as current.** That's so for `ID copy.json` in records/,
  which is listed beside `ID+1`.
- **If spelling.json is deleted while the program runs, the next edit brings back the starting
  tables,** without a word. The branch's own entries go, though they were still on the screen.
- **Delete can ask about an entry as it used to be.** After another terminal changed `ß` to `sz`, it
  showed `ss` and removed `sz`.
- **A format in capitals that lists no `characters` keeps a small ß,** as in `ANNA WEIß`.
- **The General table breaks a Catalan name in two.** `Gal·la Puig` is `GAL LA PUIG`.
- **On a screen of 12 rows, the review has no room for the differences,** yet they can be accepted
  and saved. That was with one document.
