# Notes

## Open questions
- **Should a footnote's raised number be part of the word before it?** We take it that it is, since
  raised digits count as digits. So replacing “dues” leaves “dues²” and “dues.²”, and lists them.
- **Should “2/3” match “2⁄3”?** We take it that the fraction slash only counts as a slash for where
  words end and how they're spaced. So replacing either neither changes nor lists the other.

## Rules that must always hold
1. If I follow the printed instructions, I get exactly the document that the edits describe, spaces
   and numbers included.
2. A quoted phrase sends me to one place, or tells me which occurrence is meant.
3. “Each place it appears” is only said when every occurrence in the named part gets that change.
4. The instructions are numbered from 1, in the document's order.
5. Every instruction refers to the original text, and no two of them touch the same words.
6. An edit that's unclear, or clashes with another, is refused. Nothing is guessed.
7. A replacement never runs my new words into a neighboring word.
8. A replacement changes only whole words, and a strike never runs two words together, alone or
   beside another strike.
9. After I replace every appearance, each near match that no edit reached is on the list.
10. After I update cross-references, each citation that isn't passed over names the same clause as
    before, or is on the list. Updating changes no other words.
11. A list that I number in sequence has no gap and no repeat.
12. A cross-reference that updating changes is quoted whole, or its clause is restated.
13. Updating never changes a lone citation after a plural noun or “§§”.

## Other rules
The owner has settled these:
- An edit matches whole words with their exact capitals. A near match is the phrase inside a longer
  word, or with other capitals, accents, ligatures, quotation marks or dashes. For “each place it
  appears”, so is a subclause's own number, such as “(b)”. An instruction has to be right for a
  reader who counts either way, so near matches make a quotation longer, and rule out “each place it
  appears”.
- A clause is restated when its separate instructions have more words to read than its new wording.
- A section's own number isn't an appearance, so an instruction may say “In section 4, strike “4””
  if its text has just one.
- `follow` puts an action's new words in just as they're given. So an action that replaces the comma
  of “May, or” by “and” gives “Mayand or”.
- New words aren't spaced from a neighbor if a mark stands between, and nor is a symbol. README.md
  gives “USD.50” and “Smith& Jones” as limits.
- A strike adds no space where a mark stands between two words. So striking “(s)” from
  “member(s)-only” gives “member-only”, and striking “(a)” from “1(a)/2” gives “1/2”. The point of
  “.50” isn't such a mark, so striking “$” from “US$.50” gives “US .50”.
- Straight double quotation marks pair up within a clause's own text, which says what's inside them.
  One only opens at the start, or after a space, a dash, an opening mark or one of `' : /`, so that
  of 12" doesn't.
- Cross-references only change if an edit asks for them to be updated.
- A cross-reference runs from its noun, “§” or “§§” to the end of its last citation. If updating
  changes it, one instruction strikes all of it and inserts the whole new one.
- A short citation that comes to name another clause is updated as usual, and listed as
  `:loses_its_clause`. In 3(a), “subsection (b)” does once 3(a) gets a (b) of its own.
- A citation that reads as citing another document only after the edits is also updated, and listed
  as `:loses_its_clause`. New words may only rename this document, as “the Bylaws” would.
- An instruction that lists several parts names the whole clauses first, as in “In sections 2 and 4,
  and in the opening words of section 1”. With none, it begins “In the opening words of”. Each group
  is in the document's order, and has its own noun.
- “to” makes a range, just as “through” does, in a cross-reference that begins with a plural noun or
  “§§”. In any other it doesn't, so “the fee in clause 2 to 4 dollars” has one citation.
- “section(s)” isn't a plural. So in “section(s) 4 to 6”, the “4” is updated, and the “6” is neither
  updated nor listed.
- On the other questions of the two reviews of 2027-01-09 in REVIEWS.md, today's behavior stands.
  README.md gives each as a limit.

And these are the rest:
- The list of near matches has a place once for each edit, however many matches its words hold.
  Places are in the order of where their words begin. A subclause's number is never listed.
- A colon, slash or comma between digits holds a word together, and so does a point, @ or underscore
  between letters or digits. A point just before a digit is part of its number. So “10:30”, “2/3”,
  “.50” and “club_secretary@example.org” are each one word, and “and/or” is two.
- A web address may begin with any capitals, but not straight after a letter or digit, so “awww.”
  begins none. Nothing inside one is a citation.
- “twenty-five”, “can't”, “O'SHEA” and “1,000.50” are each one word. The possessive in “member's” or
  “MEMBER’S” is a word of its own, so replacing “member” or “MEMBER” reaches it. A script with no
  spaces is best edited by `rewrite`.
- A non-breaking hyphen holds a word together too. An invisible character, such as a soft hyphen or
  a zero-width space, neither splits a word nor keeps two apart. It's replaced along with the word
  or mark that comes next, or with the one before if a space or nothing comes next.
- Letters and digits are those of any script, and an accent counts with its letter. In a text,
  fractions and raised or lowered digits count as digits too, though “①” doesn't. A clause's own
  number can't have them.
- Replacing every appearance passes over clauses that are removed or rewritten, and never touches
  words that an edit inserts. It fails if the words aren't in the original at all, or if two of the
  appearances that it reaches overlap, as those of “so so” do in “so so so”.
- Strikes with no space between them are closed up as one.
- Two edits may make the very same replacement, or remove the same clause. Any other overlap is a
  clash, and so is an edit inside a removed clause, unless it's a removal too.
- Clauses that go into one gap are in the order of their edits, except that those added after a
  clause come ahead of those added before the next one or at the parent's end.
- A combined instruction stands where its first change is, and may list several parts. It never
  takes in an appearance in a clause that's struck or restated.
- Restating replaces a clause's own text. Its subclauses get instructions of their own.
- A clause is also restated if a change in it has no clear quotation within about six words.
- Changes to neighboring words are told as one, and an edit that changes nothing isn't told.
- If another edit changes words in an updated cross-reference, or right beside it, one instruction
  makes both changes. Where that edit's phrase runs into the cross-reference, all of it is quoted.
- Words around an updated cross-reference are quoted too if it's unclear without them, as
  “section 6” is in a clause that also has “section 60” or “section 6(a)”.
- Where a person could space a bare strike or insertion another way, the instruction quotes the
  words around it and gives them again. Striking “3” from “rule 3(b)” is told as inserting
  “rule(b)”.
- A quotation that contains curly quotation marks is set between « and ».
- A clause's number is letters and digits, which dots or hyphens may join. Numbers needn't be in
  order.
- Two edits may number one list from the same first number, or both update cross-references. A
  clause with no subclauses may have them numbered, which changes nothing.
- After “zz” comes “aaa”, and Roman numerals go on past 3,999 with more Ms.
- Neighbors that are renumbered by one instruction stand side by side in the original, and each gets
  a number that it didn't have. Their old numbers are all digits, all letters or all Roman numerals,
  and so are their new ones. The instruction stands where the first of them does.
- A cross-reference is read as it looks on paper, and its “and”, “or”, “through”, “to” and “of this”
  may have any capitals. Its noun is a whole word, which may be written “sub-section” or
  “section(s)”. A citation is whole words too, so that of “section 4,5” is “4,5”.
- If edits take away a cross-reference's noun or break up its list, and “of the Act” or the like
  then follows what's left, all of its citations are listed as losing their clauses.
- “4–6” and “(a)-(c)” are ranges. “4-6” is one word, so it's listed as partly read after a plural,
  and otherwise as naming no clause.
- A citation that's passed over still counts as read. So the “2” of “sections 2 and 3” is updated
  when another edit replaces the “3”.
- “(b)” only names a clause that's printed as “(b)”. So it names none in “sections 3 and (b)”, and
  “(2)” never names 3.2. One such as “(b)(ii)” names the nearest clause that fits all of it.
- A range is listed after its first end and ahead of its last. It isn't listed if it cites another
  document, or if an end names no clause or is passed over. If its ends are at two levels, both
  count.
