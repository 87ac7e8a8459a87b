# Reviews

## 2027-01-09, of commit 1793c63
I called the package from a program that isn't committed.
- Over 100 cases by hand, on cross-references, ranges, numbers, addresses and spacing.
- 150,000 made-up jobs full of odd punctuation and Unicode, about half of them accepted. None
  panicked. A clerk of my own followed the English of 11,647, and got the amended text, spaces aside.
- Renumbering six software licenses, and thousands of strikes and replacements in such text.
- A million words of it, plain and typeset. The slowest job, 100 common words replaced throughout,
  took 14 s.

No instruction disagreed with `amended`. In each bug below, it's `amended` that's wrong, and the
instructions faithfully make it.

### Bugs, worst first
1. **A replacement changes part of a number or an address, and doesn't list it.** README.md says
   “A number or an address is one word”, and rule 8 that only whole words change. NOTES.md's list of
   the marks that hold a word together has none of these. In each case, just the word that stands
   alone should change, and the longer one should be a near match.

   | Section 1 | `:replace_throughout` | What it gave |
   |-|-|-|
   | Give 2 days' notice, and pay 2½ per cent on late dues. | “2” by “3” | Give 3 days' notice, and pay **3½** per cent on late dues. |
   | A 2⁄3 vote of the 2 boards. (The slash is U+2044.) | “2” by “3” | A **3⁄3** vote of the 3 boards. |
   | Write to the club at club_secretary@example.org, or see https://example.org/club. | “club” by “society” | Write to the society at **society_secretary**@example.org, or see https://example.org/**society**. |

   The first lists only “½”, as if the number had been left alone. The others list nothing.

2. **A citation that an edit points at another document is renumbered, and isn't listed.** Section 1
   is “A member may appeal under section 2 of these bylaws.”, and there's a section 2. Add a section
   after 1, number the top level from “1”, update, and
   `:replace("1", "these bylaws", "the Companies Act")`.
   - Right: the citation is on the list. It isn't passed over, and no longer names the same clause
     (rule 10). README.md says that such a citation is listed when the amended text is read afresh.
   - It gave “A member may appeal under **section 3** of the Companies Act.”, and an empty list. The
     same happens if an edit inserts “of the Companies Act” after a bare “section 2”.

3. **A strike leaves a word against a symbol, or a space before a possessive.** Section 1 is “Each
   member pays a fee of US$50 every year.” The edit is `:replace("1", "US", "")`.
   - Right: “a fee of $50”. The strike leaves no spare space, so there's none to close up.
   - It gave “a fee **of$50**”, and the instruction to strike “of US$50” and insert “of$50”.
   - Likewise, striking “C” from “4°C or less” gave “4°or less”, and “p.a.” from “5%p.a. on” gave
     “5%on”. Striking “(or deputy)” from “The Chair (or deputy)'s vote” gave “The Chair 's vote”,
     though with a curly apostrophe it rightly gives “The Chair’s vote”.

4. **A letter with two accents isn't matched if just one is typed separately.** Section 1 is “Việt
   Nam and Việt Kieu”. The first “ệ” is U+1EC7, and the second is “ê” and then U+0323. Replace “Việt”,
   typed the first way, with `:replace`.
   - Right: it's refused as meaning either of 2 places, as it is if both accents are separate.
     README.md says that words match even if they're typed with a separate accent.
   - It changed the first, with no warning. If the clause has only the second, the words “aren't
     there”. `:replace_throughout` leaves the second, but does list it.

### For the owner to decide
These follow the rules as they're written. But each puts wrong wording in the document, and the
wrong words are on neither list. “Shift” adds a section after 1, numbers the top level and updates.
1. **Should a list or range that's only partly read be listed?** A shift moves just its first number.

   | Before | After a shift |
   |-|-|
   | sections 4, 5, 6 | sections 5, 5, 6 |
   | sections 4 and/or 5 | sections 5 and/or 5 |
   | sections 3 & 4 | sections 4 & 4 |
   | sections 4 (Dues), 5 (Fees) and 6 (Votes) | sections 5 (Dues), 5 (Fees) and 6 (Votes) |
   | sections 3 – 5 | sections 4 – 5 |
   | sections 4 through and including 6 | sections 5 through and including 6 |
   | section 4 to 6 | section 5 to 6 |

2. **Should more citations of other documents be left alone, or listed?** A shift changes the “4” to
   “5” in “15 U.S.C. § 4”, “section 4 (a) of the Act”, “section 4 et seq. of the Act”, “sections 4, 5
   of the Companies Act” and “section 4 or section 5 of the Act”. It also changes “Under this section
   3 members may act” to “4 members”.
3. **Should “section 2, subsection (b)” name 2(b)?** In section 1(c), it's read as naming 1(b). So it
   becomes “section 2, subsection (c)” when section 1's subsections move, and stays when section 2's
   do. “Section 2 and subsection (a) thereof” goes the same way.
4. **Should a citation that's passed over be listed, if the new words just repeat it?** Shift, and
   replace “under section 6 are” by “under section 6 shall be”. The instruction only strikes “are”,
   and “section 6” now names the wrong clause. A `:rewrite` does the same. It also keeps a “Chairman”
   that's being replaced throughout, which isn't listed either.
5. **Should a range be listed when renumbering by hand changes what it covers?** Swapping 2 and 4
   turns “sections 2 through 4” into “sections 4 through 2”. Renumbering 4 as 9 leaves “Sections 3
   through 5” as it is.
6. **Are “œ” and “æ” ligatures?** Replacing “manoeuvre” throughout neither changes nor lists
   “manœuvre”.

The limits “USD.50” and “Smith& Jones” are as README.md gives them, and the owner has settled those.

## 2027-01-09, a second review, of commit 3ec64e2
The code is as the review above found it, so its bugs and questions still stand. I called the package
from a program that isn't committed, and looked where that review didn't.
- Edits that meet: 5,760 pairs of neighboring edits in one clause, and 20,000 passages of software
  licenses with drafting brackets put in and then struck.
- 830,000 accepted jobs that mix every kind of edit, in nested and dotted outlines. None panicked,
  and none was refused for spacing that the package made. Shuffling the edits, additions aside, never
  changed the instructions, the amended text or the doubtful references.
- The spacing of the English. My own clerk followed 6,823 bare strikes and insertions at punctuation,
  and got exactly the amended text.
- `follow` with actions written by hand, near matches, and citations in other styles of numbering.
- Rewriting every clause of a million words, and clauses of 50,000 words. The slowest job took 10 s.

### Bugs, worst first
In bugs 1 and 2 it's `amended` that's wrong, and the instructions faithfully make it. There's no
warning.

1. **Two strikes with a space between them take that space too, and run the wording together.**
   Strike “[” and “]” throughout, as one does to settle a draft. Just the brackets should go, since
   no edit names the space and it isn't spare. Rule 8 says that a strike never runs two words
   together, and by NOTES.md “May.Guests” and “1,2027” are each one word.

   | Section 1 | What it gave |
   |-|-|
   | [Dues are paid in May.] [Guests pay nothing.] | Dues are paid in **May.Guests** pay nothing. |
   | The fee is due [on May 1,] [2027]. | The fee is due on May **1,2027**. |
   | Dues are [$10] [$5 for students]. | Dues are **$10$5** for students. |

   Striking both curly quotation marks from « The terms “Club,” “Board,” and “Member” are defined. »
   likewise gave “The terms **Club,Board,** and Member are defined.” Striking just “[” or just “]”
   keeps the space. Of 5,957 license passages with “] [” in them, 793 came out wrong. The other
   14,043 were all right.

2. **A strike takes the space in front of a word that begins with a point or an apostrophe.**
   Section 1 is “Notices go out in [.pdf] format.” Strike “[” and “]” throughout.
   - Right: “in .pdf format”, by rule 8. By README.md, “.pdf” doesn't begin with a closing mark, and
     “[.5]” does keep its space.
   - It gave “Notices go out **in.pdf** format.”
   - Likewise “The class of [’99]” gave “The class **of’99**”, and `:replace("1", "*", "")` on “keeps
     all *.pdf files” gave “keeps **all.pdf** files”.

3. **A near match with single quotation marks for double ones isn't listed.** Section 1 is
   « Riverside (the “Club”) meets in May, and the ‘Club’ pays. » Replace « the “Club” » by
   « the “Society” » throughout.
   - Right: « the ‘Club’ » is on the list. NOTES.md says that the phrase with other quotation marks
     is a near match, and rule 9 that each one is listed.
   - It left those words, and the list was empty. The same goes for guillemets, and for 'Club' when
     the edit has "Club". Straight double marks for curly ones are listed.

The first review's bug 1 has more cases. Replacing “%” by “per cent” turns “2½%” into “2½per cent”,
against rule 7, and replacing “CO” by “NO” changes “CO₂”.

### For the owner to decide
These follow the rules as they're written, but could mislead, and are on neither list.
1. **Is “In sections 1 and 2 (opening words only)” clear enough?** It means all of section 1, and the
   opening words of 2. A reader who takes the parenthesis to cover both leaves 1(a) and 1(b)
   unchanged. It's said when “fee” is replaced throughout, and is in 1, 1(a), 1(b) and 2, while 2(a)
   has “fees”.
2. **Should “subsection 2” name section 2?** In 1(3), beside subsections (1) and (2), it does. So
   adding a section after 1 turns it into “subsection 3”, and it stays when 1(2) becomes 1(3).
3. **Should a range be listed in these two cases?** “section 2 through section 5” isn't read as one,
   so adding a clause inside it lists nothing, though “sections 2 through 5” is listed. And
   “sections 2(b) through 3(a)” silently takes in a whole new section that's added after 2, if that
   has no subclauses.
4. **Should “I” and “a” be read as citations in prose?** With articles numbered from I, adding one in
   front turns “Under this article I agree to pay” into “Under this article II agree to pay”. With
   rules lettered from a, “As a rule a member pays” becomes “As a rule b member pays”.
5. **Should “§§”, “2025–26” and “R&D” each be one word?** Replacing “§” by “section” throughout gives
   “section section 4 and 5”. Replacing “26” by “30” gives “2025–30”, and “D” by “E” gives “R&E”.
6. **Should a new mark be spaced in more cases?** Replacing “—” by “,” in “for 2026—30 members” gives
   “2026,30”, which is one number. Replacing “—” by “.” in “due—pay” gives “due.pay”. Replacing the
   commas of “The Chair, if any, signs” by parentheses gives “The Chair ( if any) signs”. README.md
   names just two such limits.
7. **Should `follow` space an insertion as a person would?** With actions written by hand,
   `:insert_after(".5")` at “interest of” gives “interest of.5”, `:insert_after("'s")` gives
   “Chair 's”, and `:insert_before("$")` gives “$ 50”. I never saw `amend` draft one of those.
8. **Are the strokes of “ø” and “Ł” accents?** Replacing “Sorensen” throughout lists “Sörensen” but
   not “Sørensen”, and replacing “Lodz” doesn't list “Łódź”.
