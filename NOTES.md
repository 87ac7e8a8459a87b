# Notes

## Open questions
- **Does a strike run two words together if a mark stands between?** We take it that it doesn't, so
  striking “(s)” from “member(s)-only” gives “member-only”. But then striking “(a)” from “1(a)/2”
  gives “1/2”. The point of “.50” isn't such a mark, so striking “$” from “US$.50” gives “US .50”.

## Rules that must always hold
1. If I follow the instructions, I get exactly the document that the edits describe, spaces included.
2. A quoted phrase sends me to one place, or tells me which occurrence is meant.
3. “Each place it appears” is only said when every occurrence in the named part gets that change.
4. The instructions are numbered from 1, in the document's order.
5. Every instruction refers to the original text, and no two of them touch the same words.
6. An edit that's unclear, or clashes with another, is refused. Nothing is guessed.
7. A replacement never runs my new words into a neighboring word.
8. A replacement changes only whole words, and a strike never runs two words together.
9. After I replace every appearance, each near match that no edit reached is on the list.

## Other rules
The owner has settled these:
- An edit matches whole words with their exact capitals. A near match is the phrase inside a longer
  word, or with other capitals, accents, ligatures, quotation marks or dashes. For “each place it
  appears”, so is a subclause's own number, such as “(b)”. An instruction has to be right for a
  reader who counts either way, so near matches make a quotation longer, and rule out “each place it
  appears”.
- A clause is restated when its separate instructions have more words to read than its new wording.
- A section's own number isn't an appearance, so an instruction may say “In section 4, strike “4””
  if its text has just one.
- `follow` puts an action's new words in just as they're given. So an action that replaces the comma
  of “May, or” by “and” gives “Mayand or”.
- New words aren't spaced from a neighbor if a mark stands between, and nor is a symbol. README.md
  gives “USD.50” and “Smith& Jones” as limits.
- For now, renumbering doesn't update cross-references.

And these are the rest:
- The list of near matches has a place once for each edit, however many matches its words hold.
  Places are in the order of where their words begin. A subclause's number is never listed.
- A colon, slash or comma between digits holds a word together, and so does a point or @ between
  letters or digits. A point just before a digit is part of its number. So “10:30”, “2/3”, “.50” and
  “club@example.org” are each one word, and “and/or” is two.
- “twenty-five”, “can't”, “O'SHEA” and “1,000.50” are each one word. The possessive in “member's” or
  “MEMBER’S” is a word of its own, so replacing “member” or “MEMBER” reaches it. A script with no
  spaces is best edited by `rewrite`.
- A non-breaking hyphen holds a word together too. An invisible character, such as a soft hyphen or
  a zero-width space, neither splits a word nor keeps two apart. It's replaced along with the word
  or mark that comes next, or with the one before if a space or nothing comes next.
- Letters and digits are those of any script, and an accent counts with its letter.
- Replacing every appearance passes over clauses that are removed or rewritten, and never touches
  words that an edit inserts. It fails if the words aren't in the original at all, or if two of the
  appearances that it reaches overlap, as those of “so so” do in “so so so”.
- Two edits may make the very same replacement, or remove the same clause. Any other overlap is a
  clash, and so is an edit inside a removed clause, unless it's a removal too.
- Clauses that go into one gap are in the order of their edits, except that those added after a
  clause come ahead of those added before the next one or at the parent's end.
- A combined instruction stands where its first change is, and may list several parts. It never
  takes in an appearance in a clause that's struck or restated.
- Restating replaces a clause's own text. Its subclauses get instructions of their own.
- A clause is also restated if a change in it has no clear quotation within about six words.
- Changes to neighboring words are told as one, and an edit that changes nothing isn't told.
- Where a person could space a bare strike or insertion another way, the instruction quotes the words
  around it and gives them again. Striking “3” from “rule 3(b)” is told as inserting “rule(b)”.
- Straight double quotation marks pair up within a clause's own text, which says what's inside them.
  One only opens at the start, or after a space, a dash, an opening mark or one of `' : /`, so that
  of 12" doesn't.
- A quotation that contains curly quotation marks is set between « and ».
- A clause's number is letters and digits, which dots or hyphens may join. Numbers needn't be in order.
