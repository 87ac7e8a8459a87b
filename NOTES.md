# Notes

## Open questions
There are none.

## Rules that must always hold
1. If I follow the printed instructions, I get exactly the document that the edits describe, spaces
   and numbers included.
2. A quoted phrase sends me to one place, or tells me which occurrence is meant. “Each place it
   appears” is only said when every occurrence in the named part gets that change.
3. The instructions are numbered from 1, in the document's order. They all refer to the original
   text, and no two of them touch the same words.
4. An edit that's unclear, or clashes with another, is refused. Nothing is guessed.
5. A replacement changes only whole words, and never runs two words together, whether it puts in new
   ones or strikes some, alone or beside another strike.
6. After I replace every appearance, each near match that no edit reached is on the list.
7. A list that I number in sequence has no gap and no repeat.
8. After I update cross-references, each citation that isn't passed over names the same clause as
   before, or is on the list. Updating changes no other words, and never changes a lone citation
   after a plural noun or “§§”.
9. A cross-reference that updating changes is quoted whole, or its clause is restated.

## Other rules
These are the ones that neither SPEC.md nor README.md gives.

**Words**
- Letters and digits are those of any script, and an accent counts with its letter. “①” isn't a
  digit. A script with no spaces is best edited by `:rewrite`.
- A hyphen, apostrophe, point, @ or underscore between letters or digits holds a word together, and
  so does a colon, slash or comma between digits. A point just before a digit is part of its number.
  So “twenty-five”, “O'SHEA”, “1,000.50”, “2/3” and “.50” are each one word, and “and/or” is two.
- The possessive in “member's” or “MEMBER’S” is a word of its own, so replacing “member” or “MEMBER”
  reaches it.
- A web address may begin with any capitals, but not straight after a letter or digit, so “awww.”
  begins none. Nothing inside one is a citation.
- An invisible character, such as a soft hyphen or a zero-width space, neither splits a word nor
  keeps two apart. It's replaced along with the word or mark that comes next, or with the one before
  if a space or nothing comes next.

**Near matches**
- A near match is the phrase inside a longer word, or with other capitals, accents, ligatures or
  dashes, or with straight quotation marks for curly ones or the reverse. Single quotation marks or
  guillemets for double ones don't make one. The strokes of “ø” and “Ł” aren't accents, and “œ” and
  “æ” aren't ligatures. An “ệ” with just one of its accents typed separately is only a near match.
- For “each place it appears”, a subclause's own number, such as “(b)”, is a near match too, though
  it's never listed. A section's own number isn't, so an instruction may say “In section 4, strike
  “4”” if its text has just one.
- An instruction has to be right whether or not a reader counts near matches. So they make a
  quotation longer, and rule out “each place it appears”.
- The list has a place once for each edit, however many matches its words hold. Places are in the
  order of where their words begin.

**Edits**
- Replacing every appearance passes over clauses that are removed or rewritten, and never touches
  words that an edit inserts. It fails if the words aren't in the original at all, or if two of the
  appearances that it reaches overlap, as those of “so so” do in “so so so”.
- Two edits may make the very same replacement, remove the same clause, number one list from the
  same first number, or both update cross-references. Any other overlap is a clash, and so is an
  edit inside a removed clause, unless it's a removal too.
- Clauses that go into one gap are in the order of their edits, except that those added after a
  clause come ahead of those added before the next one or at the parent's end.
- A clause's number is letters and digits, which dots or hyphens may join. It can't have a fraction,
  or a raised or lowered digit. Numbers needn't be in order.
- After “zz” comes “aaa”, and Roman numerals go on past 3,999 with more Ms. A clause with no
  subclauses may have them numbered, which changes nothing.

**Spacing**
- A strike adds no space where a mark stands between two words. So striking “(s)” from
  “member(s)-only” gives “member-only”, and striking “(a)” from “1(a)/2” gives “1/2”.
- Strikes with no space between them are closed up as one.
- Straight double quotation marks pair up within a clause's own text, which says what's inside them.
  One only opens at the start, or after a space, a dash, an opening mark or one of `' : /`, so that
  of 12" doesn't.
- `follow` puts an action's new words in just as they're given. So an action that replaces the comma
  of “May, or” by “and” gives “Mayand or”.

**Instructions**
- A clause is restated when its separate instructions have more words to read than its new wording,
  or when a change in it has no clear quotation within about six words. That replaces its own text,
  and its subclauses get instructions of their own.
- Changes to neighboring words are told as one, and an edit that changes nothing isn't told.
- A combined instruction stands where its first change is, and never takes in an appearance in a
  clause that's struck or restated.
- One that lists several parts names the whole clauses first, as in “In sections 2 and 4, and in the
  opening words of section 1”. With none, it begins “In the opening words of”. Each group is in the
  document's order, and has its own noun.
- Where a person could space a bare strike or insertion another way, the instruction quotes the
  words around it and gives them again. Striking “3” from “rule 3(b)” is told as inserting
  “rule(b)”.
- A quotation that contains curly quotation marks is set between « and ».
- Neighbors that are renumbered by one instruction stand side by side in the original, and each gets
  a number that it didn't have. Their old numbers are all digits, all letters or all Roman numerals,
  and so are their new ones. The instruction stands where the first of them does.
- If another edit changes words in an updated cross-reference, or right beside it, one instruction
  makes both changes. Where that edit's phrase runs into the cross-reference, all of it is quoted.

**Cross-references**
- A cross-reference is read as it looks on paper, and its “and”, “or”, “through”, “to” and “of this”
  may have any capitals. Its noun is a whole word, which may be written “sub-section” or
  “section(s)”. A citation is whole words too, so that of “section 4,5” is “4,5”.
- “(a)-(c)” is a range, but “4-6” is one word. So that's listed as partly read after a plural, and
  otherwise as naming no clause.
- “(b)” only names a clause that's printed as “(b)”. So it names none in “sections 3 and (b)”, and
  “(2)” never names 3.2. One such as “(b)(ii)” names the nearest clause that fits all of it.
- A citation that's passed over still counts as read. So the “2” of “sections 2 and 3” is updated
  when another edit replaces the “3”.
- If edits take away a cross-reference's noun or break up its list, and “of the Act” or the like
  then follows what's left, all of its citations are listed as losing their clauses.
- A range is listed after its first end and ahead of its last. It isn't listed if it cites another
  document, or if an end names no clause or is passed over. If its ends are at two levels, both
  count.
