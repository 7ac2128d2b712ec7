# Notes

## Open questions about the spec
- **Is a change of spelling a shortening?** O'Neil becomes ONEIL where there's no apostrophe, and a
  table may drop a letter, such as the Russian soft sign. We take that as spelling, so it can happen
  to an essential part. It's listed as a difference, which the customer has to accept.
- **Which systems does the branch have?** The spec gives no lengths or alphabets. The four formats
  that come with the program are guesses, and the branch can replace them.
- **May a customer refuse a version altogether?** We assume not. They can change it until they
  accept it, and the record isn't saved before then.

## Rules that must always hold
1. My full name is kept exactly as I entered it.
2. One name is enough. I never have to invent a second, and nothing is added to my name.
3. Every version of my name fits the length and the characters of the system that it's for.
4. A part that I call essential is never shortened or left out unless I choose that.
5. Nothing is saved until I've accepted it, and what's saved is what I saw.
6. Wherever a document or a version differs from my full name, I'm told, and it's in the note.
7. My record and its note are saved together or not at all, and saving mine harms nobody else's.
