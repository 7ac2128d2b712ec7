# Notes

## Open questions about the spec
- **Should a record say which of two like words is which?** It doesn't, so a correction takes them
  in the full name's order. That matters only if one Ali of `Ali Hassan Ali` was moved past the
  other, and a version leaves one of them out. A correction can then add or drop the line about
  order, which Changes shows.

## Rules that must always hold
1. My full name is kept exactly as I entered it, invisible marks too.
2. One name is enough. I never have to invent a second, and nothing is added to my name but the mark
   of rule 15.
3. Every version of my name fits the length and the characters of the system that it's for.
4. A part that I call essential is never shortened or left out unless I choose that.
5. Nothing is saved until I've accepted it, and what's saved is what I saw.
6. Wherever a document or a version differs from my full name, I'm told, and it's in the note.
7. My record and its note are saved together or not at all, and saving mine harms nobody else's.
8. Splitting my name at its hyphen, with both halves essential and nothing else changed, changes the
   text of no version. A choice or an own spelling for that part counts as something else that
   changed. Rule 4 outranks this one, so a version waits for me if a half is spelled as nothing.
9. The form never cuts my title or suffix to an initial, or keeps a title in place of my one whole
   name, unless I choose that.
10. No spelling entry is removed until staff have confirmed it.
11. Corrections never leave me with two current records, whoever saves and whatever fails.
12. A correction never alters or loses anything that I accepted before. It can still be read.
13. Nothing in my record changes unless I was shown the change and accepted it.
14. No version runs two words of my name together. The mark of rule 15 keeps two words apart, even
    if it's my family name's own, as in KING,MARTIN.
15. A format's `after_family` mark is put in once at most, and only between my family names and the
    rest of my name.
16. `after_family` changes neither my version nor my differences in a format that doesn't have it.
17. A new form has nothing of the last customer's, and no key discards my unsaved form, with my name
    on it, before asking.
18. My note tells of another order only if the parts in that version really are in another order.
19. I can't accept a row that I had no way to read.

## Other rules
- Respelling isn't shortening, so it can happen to an essential part, even if it drops a letter, as
  the Russian table does the soft sign. It's a difference, which the customer has to accept.
- A customer can change a version but not decline it.
- A part's role is never guessed. With no part marked as a family name, a family-first format keeps
  the customer's order.
- An empty greeting means the full name. The greeting is recorded as typed, with no versions.
- An invisible mark is any character that Unicode calls default ignorable. A word made only of them
  is no part, and no split makes one. Each version says that it's left out, and so does a
  document that lacks it, adds one or has it elsewhere. A mark that's inside or touching a visible
  word belongs to that word, and can't be split off it.
- A full name, a greeting, a document's name, an own spelling or a typed form counts as empty if it
  has nothing but invisible marks and spaces.
- Parts can't be retyped. After a change to the full name, an unchanged word keeps its splits, and a
  part whose words or pieces are still there in a row keeps its settings and choices. The others
  start again as essential, and the order follows the full name again. A word that's repeated in the
  full name starts again too, if one like it has come or gone, a half reads the same, or the parts
  were moved. If only the spacing has changed, a piece that has become a word keeps its settings.
- A joined part is essential if either half was, and has the first role that's stated. But a title
  or suffix that's joined to any other kind of part gives an essential part with the other's role.
- Joining or splitting drops the customer's choices for those parts. Splitting drops their own
  spelling, unless it's at a hyphen and the spelling has as many hyphens as the part. Then each half
  gets its share, which is used only where that half can't be written.
- A pasted line break becomes a space, or is dropped if it's at the end.
- A part is respelled only if the format can't write it. That starts from the customer's own
  spelling, if there is one, and uses their table, then the General table, and then drops accents
  and invisible marks. The longest entry wins, and entries ignore capitals.
- A part that still can't be written, or that would come to nothing, waits for the customer, even if
  it isn't essential.
- Length counts Unicode characters, after respelling and with accents composed. It allows for a
  space between each two parts, even if a name such as 王秀英 is then written without one. Two halves
  that a hyphen joins take just the room of what's written for it.
- The pieces of a word that's split anywhere but at a hyphen have no space between them if they're
  next to each other, in their written order and unchanged. That goes by where the word was split,
  and not by their letters. A move that leaves all the letters in order is told as other spacing.
- A split on either side of a hyphen with no space beside it gives the same two halves, and the
  Parts page shows the hyphen on the first. A hyphen is `-`, U+2010, U+2011 or an en dash, and a
  doubled one counts as one.
- One hyphen joins two halves that are next to each other in a version and in their written order,
  whether or not the customer types it in their own form of a half. Otherwise it's left out, which
  is a difference but not a shortening.
- Two such halves are respelled and explained as one word if both are essential, with no choice or
  own spelling.
- The tables say what's written for a hyphen that a format lacks. If they don't, the version waits
  until the customer has made a choice for either half, and then has a space.
- What `after_family` writes takes just its own room, in place of the space's. So `", "` can shorten
  a part that may be shortened, or make a version wait.
- A format whose `characters` lack its `after_family` mark stops the program from starting. So does
  a `null` for the setting, with the message that any other wrong value gets.
- Whether a family name ends with the mark goes by how it's written in that version, apart from any
  invisible marks. So the initial of `King,` gets a comma, and `King,` itself gets a slash. A mark
  anywhere else in the name is left as it is.
- Two halves with `after_family` between them are respelled and explained separately. Their hyphen
  is left out, so it needs no spelling.
- `after_family` takes a space out if the version would have one there without the setting. If its
  own space comes between two pieces of a word, as in `王, 秀英`, that space is told as well.
- Parts that may be shortened get room in this order: family names, given names and those with no
  role, a parent's name, middle names, titles. Each is whole if it fits, or else an initial, or else
  left out. A title or suffix is whole or left out.
- If nothing but titles and suffixes is sure to be there, the first other part in that order is
  treated as essential, so the version waits if it doesn't fit. One title stays in the same way only
  if there's no other part, or the customer has left them all out.
- A version's order goes only by the parts that it writes, and an initial or a typed form counts as
  its part. Of two words that read the same, it goes by the one that's written.
- Spacing, and the way that accents are stored, is a difference even beside others. So is a space
  that a version puts between two parts that run together in the full name, as in WANG XIUYING.
- A document stores accents differently if a letter that it shares with the name is stored another
  way, if just one of them has any accent apart, or if each has one apart that the other lacks.
- A document's order is judged by the full name, however its parts were moved or joined. A repeated
  word is read as whichever of them keeps the order.
- A letter on a document that stands for a part by itself isn't taken from it for another's initial.
  Nor is one that a hyphen or an apostrophe ties to the rest of its part, as in `Min-A`.
- In matching a document, a Korean syllable or a Japanese kana is one letter, so す is no shortening
  of ず. A part's first Korean syllable by itself is called a shortening, and not an initial.
- A choice holds for one part in one format.
- A row can be read if its panel shows at least one line, on a screen of 20 columns or more. Space
  scrolls by three lines, or by as many as the panel shows if that's fewer. A row that's accepted
  stays so if the screen shrinks, and can be saved there.
- If a row changes after it's accepted, it has to be accepted again.
- A saved record is never changed or removed. A save that's said to have failed may have reached the
  disk. Trying it again then succeeds and leaves that file as it is. If the form was changed
  meanwhile, there are two records, or for a correction the second save is refused.
- A correction starts from a current record's name, parts, choices, table and documents, with
  General if that table is gone. Its versions follow today's rules. An older record loses any blank
  part, and its words are split as they would be today. A word that its parts don't spell starts
  again.
- In a correction, a row that's exactly as it was accepted in the record counts as accepted. The
  last row, Changes, never does. It lists all that differs from the record, including choices, order,
  formats and noted differences. If that's nothing, nothing is saved.
- A record is current until it's replaced, which happens at most once. A second terminal's
  correction is refused even if it's the same as the first, and keeps its form.
- The Records page lists the current records, the last saved first. A search finds one by any single
  record in its history. If that's an earlier one, the row gives the latest such name as "formerly",
  and the ids give way if there's no room for both.
- Only the user who runs the program can read the records. Their ids and times are in UTC.
- Ctrl-N works on every page, but not while a dialog is open. It asks first just if there's a name,
  greeting, document or correction to lose. It's listed while the form has anything that a new one
  doesn't, such as the settings of a name that was cleared. Undo and Ctrl-Y don't reach past it.
- A form that isn't saved is kept nowhere. Quitting asks first, but a signal doesn't. Ctrl-C asks
  whatever else is showing, and discards the form only at “Discard it and quit?” If the form is
  kept, any question or dialog that was open is back as it was, with all that was typed.
- An edit to a spelling table is saved at once. Other terminals see it when they next start, edit a
  table or begin a correction. Formats are read only at the start.
- A damaged formats.json or spelling.json stops the program from starting, and is left as it is. A
  damaged record is listed as unreadable, at the top of every search.
- A record stays replaced if its correction is damaged. It's then listed itself, marked "replaced",
  and can't be corrected. Only deleting the last correction's file would make it current again.
