# Notes

## Rules that must always hold
1. My full name is kept exactly as I entered it, invisible marks too.
2. One name is enough, and I never have to invent a second.
3. Every version of my name fits the length and the characters of the system that it's for.
4. A part that I call essential is never shortened or left out unless I choose that.
5. The form never cuts my title or suffix to an initial, or keeps a title in place of my one whole
   name, unless I choose that.
6. Nothing is added to my name but a format's `after_family` mark. That's put in once at most, and
   only between my family names and the rest of my name.
7. No version runs two words of my name together. The `after_family` mark keeps two words apart,
   even if it's my family name's own, as in KING,MARTIN.
8. Splitting my name at its hyphen, with both halves essential and nothing else changed, changes the
   text of no version. A choice or an own spelling for that part counts as something else that
   changed. Rule 4 outranks this one, so a version waits for me if a half is spelled as nothing.
9. Wherever a document or a version differs from my full name, I'm told, and it's in the note. The
   note tells of another order only if the parts in that version really are in another order.
10. Nothing is saved until I've accepted it, and what's saved is what I saw. I can't accept a row
    that I had no way to read.
11. My record and its note are saved together or not at all, and saving mine harms nobody else's.
12. Nothing in my record changes unless I was shown the change and accepted it. A correction never
    alters or loses anything that I accepted before, which can still be read.
13. Corrections never leave me with two current records, whoever saves and whatever fails.
14. A new form has nothing of the last customer's, and no key discards my unsaved form, with my name
    on it, before asking.
15. No spelling entry is removed until staff have confirmed it.

## Other rules

### Entering a name
- An empty greeting means the full name. The greeting is recorded as typed, with no versions.
- A pasted line break becomes a space, or is dropped if it's at the end.
- An invisible mark is any character that Unicode calls default ignorable. One that's inside or
  touching a visible word belongs to that word, and can't be split off it. A word made only of them
  is no part. Each version says that it's left out, and a document that lacks it, adds one or has it
  elsewhere says so too.
- A full name, a greeting, a document's name, an own spelling or a typed form counts as empty if it
  has nothing but invisible marks and spaces.

### Parts
- A part's role is never guessed. With no part marked as a family name, a family-first format keeps
  the customer's order.
- Parts can't be retyped. After a change to the full name, an unchanged word keeps its splits, and a
  part whose words or pieces are still there in a row keeps its settings and choices. The others
  start again as essential, and the order follows the full name again. A word that's repeated in the
  full name starts again too, if one like it has come or gone, a half reads the same, or the parts
  were moved. If only the spacing has changed, a piece that has become a word keeps its settings.
- A joined part is essential if either half was, and has the first role that's stated. But a title
  or suffix that's joined to any other kind of part gives an essential part with the other's role.
- A choice holds for one part in one format, and is dropped if that part is joined or split.
- Splitting a part drops its own spelling, unless it's at a hyphen and the spelling has as many
  hyphens as the part. Then each half gets its share.

### Spelling and room
- A part is respelled only if the format can't write it. That starts from the customer's own
  spelling, if there is one, and uses their table, then the General table, and then drops accents
  and invisible marks. The longest entry wins, and entries ignore capitals. A part that still can't
  be written, or that would come to nothing, waits for the customer, even if it isn't essential.
- Respelling isn't shortening, so it can happen to an essential part, even if it drops a letter, as
  the Russian table does the soft sign. It's a difference, which the customer has to accept.
- Length counts Unicode characters, after respelling and with accents composed. It allows for a
  space between each two parts, even where none is written. A joining hyphen or `after_family` takes
  just the room of what's written for it, in place of the space's.
- Parts that may be shortened get room in this order: family names, given names and those with no
  role, a parent's name, middle names, titles. Each is whole if it fits, or else an initial, or else
  left out. If nothing but titles and suffixes is sure to be there, the first other part in that
  order is treated as essential. One title is treated that way only if there's no other part, or the
  customer has left them all out.

### Split words
- A split on either side of a hyphen with no space beside it gives the same two halves, and the
  Parts page shows the hyphen on the first. A hyphen is `-`, U+2010, U+2011 or an en dash, and a
  doubled one counts as one.
- One hyphen joins two halves that are next to each other in a version and in their written order,
  whether or not the customer types it in their own form of a half. Otherwise, or if `after_family`
  comes between them, it's left out, which is a difference but not a shortening. If the format lacks
  a joining hyphen, the tables say what's written for it. If they don't, the version waits until the
  customer has made a choice for either half, and then has a space.
- Two halves that their hyphen joins are respelled and explained as one word if both are essential,
  with no choice or own spelling.
- The pieces of a word that's split anywhere else have no space between them if they're next to each
  other, in their written order and unchanged. That goes by where the word was split, and not by
  their letters.

### Differences
- A family name that ends with the `after_family` mark doesn't get it again. That goes by how it's
  written in that version, apart from any invisible marks, so the initial of `King,` gets a comma. A
  mark anywhere else in the name is left as it is. The setting is told as a difference just if it
  puts a mark in, or takes out a space that the version would have without it.
- A version's order goes only by the parts that it writes, and an initial or a typed form counts as
  its part. Of two words that read the same, it goes by the one that's written. A move that leaves
  all the letters in order is told as other spacing.
- Spacing, and the way that accents are stored, is a difference even beside others. So is a space
  that a version puts between two pieces of a word, as in `WANG XIUYING` or `王, 秀英` for 王秀英.
- A document stores accents differently if a letter that it shares with the name is stored another
  way, if just one of them has any accent apart, or if each has one apart that the other lacks.
- A document's order is judged by the full name, however its parts were moved or joined. A repeated
  word is read as whichever of them keeps the order.
- On a document, a word of one letter, with or without a full stop, is the initial of a part that
  begins with it and would otherwise be said not to appear. So `Chris T. Smith` has the initial of
  Thomas. That doesn't take a letter that stands for another part by itself, or one that a hyphen or
  an apostrophe ties to the rest of its part, as in `Min-A`.
- In matching a document, a Korean syllable or a Japanese kana is one letter, so す is no shortening
  of ず. A part's first Korean syllable by itself is called a shortening, and not an initial.

### Reviewing, saving and discarding
- A customer can change a version but not decline it. If a row changes after it's accepted, it has
  to be accepted again.
- A row can be read if its panel shows at least one line, on a screen of 20 columns or more. Space
  scrolls by three lines, or by as many as the panel shows if that's fewer. A row that's accepted
  stays so if the screen shrinks, and can be saved there.
- A saved record is never changed or removed. A save that's said to have failed may have reached the
  disk. Trying it again then succeeds and leaves that file as it is. If the form was changed
  meanwhile, there are two records, or for a correction the second save is refused.
- A form that isn't saved is kept nowhere. Quitting, Ctrl-N and starting a correction ask first just
  if there's a name, greeting, document or correction to lose, but a signal doesn't ask. Ctrl-C asks
  whatever else is showing, and discards the form only at “Discard it and quit?” If the form is
  kept, any question or dialog that was open is back as it was, with all that was typed.
- Ctrl-N works on every page, but not while a dialog is open. It's listed while the form has
  anything that a new one doesn't, such as the settings of a name that was cleared. Undo and Ctrl-Y
  don't reach past it.

### Records and corrections
- A correction starts from a current record's name, parts, choices, table and documents, with
  General if that table is gone. Its versions follow today's rules. An older record loses any blank
  part, and its words are split as they would be today. A word that its parts don't spell starts
  again.
- Changes never starts as accepted. It lists all that differs from the record, including choices,
  order, formats and noted differences. If that's nothing, nothing is saved.
- A record is current until it's replaced, which happens at most once. A second terminal's
  correction is refused even if it's the same as the first, and keeps its form.
- The Records page lists the current records, the last saved first. A search finds one by any single
  record in its history. If that's an earlier one, the row gives the latest such name as "formerly",
  and the ids give way if there's no room for both.
- A damaged record is listed as unreadable, at the top of every search. If it's a correction, the
  record that it replaced is listed too, marked "replaced", and can't be corrected.
- Only the user who runs the program can read the records. Their ids and times are in UTC.

### The branch's tables and formats
- An edit to a spelling table is saved at once. Other terminals see it when they next start, edit a
  table or begin a correction. An entry's letters can't be blank.
- Formats are read only at the start.
- A formats.json or spelling.json that's damaged, or has a setting that can't be used, stops the
  program from starting, and is left as it is. A `null` for `after_family` gets the message that any
  other wrong value gets.
