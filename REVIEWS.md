# Reviews

## 2027-01-09, of commit 1793c63
I called the package from a program that isn't committed.
- Over 100 cases by hand, on cross-references, ranges, numbers, addresses and spacing.
- 150,000 made-up jobs full of odd punctuation and Unicode, about half of them accepted. None
  panicked. A clerk of my own followed the English of 11,647, and got the amended text, spaces aside.
- Renumbering six software licenses, and thousands of strikes and replacements in such text.
- A million words of it, plain and typeset. The slowest job, 100 common words replaced throughout,
  took 14 s.

No instruction disagreed with `amended`. In each bug below, it's `amended` that's wrong, and the
instructions faithfully make it.

### Bugs, worst first
1. **A replacement changes part of a number or an address, and doesn't list it.** README.md says
   “A number or an address is one word”, and rule 8 that only whole words change. NOTES.md's list of
   the marks that hold a word together has none of these. In each case, just the word that stands
   alone should change, and the longer one should be a near match.

   | Section 1 | `:replace_throughout` | What it gave |
   |-|-|-|
   | Give 2 days' notice, and pay 2½ per cent on late dues. | “2” by “3” | Give 3 days' notice, and pay **3½** per cent on late dues. |
   | A 2⁄3 vote of the 2 boards. (The slash is U+2044.) | “2” by “3” | A **3⁄3** vote of the 3 boards. |
   | Write to the club at club_secretary@example.org, or see https://example.org/club. | “club” by “society” | Write to the society at **society_secretary**@example.org, or see https://example.org/**society**. |

   The first lists only “½”, as if the number had been left alone. The others list nothing.

2. **A citation that an edit points at another document is renumbered, and isn't listed.** Section 1
   is “A member may appeal under section 2 of these bylaws.”, and there's a section 2. Add a section
   after 1, number the top level from “1”, update, and
   `:replace("1", "these bylaws", "the Companies Act")`.
   - Right: the citation is on the list. It isn't passed over, and no longer names the same clause
     (rule 10). README.md says that such a citation is listed when the amended text is read afresh.
   - It gave “A member may appeal under **section 3** of the Companies Act.”, and an empty list. The
     same happens if an edit inserts “of the Companies Act” after a bare “section 2”.

3. **A strike leaves a word against a symbol, or a space before a possessive.** Section 1 is “Each
   member pays a fee of US$50 every year.” The edit is `:replace("1", "US", "")`.
   - Right: “a fee of $50”. The strike leaves no spare space, so there's none to close up.
   - It gave “a fee **of$50**”, and the instruction to strike “of US$50” and insert “of$50”.
   - Likewise, striking “C” from “4°C or less” gave “4°or less”, and “p.a.” from “5%p.a. on” gave
     “5%on”. Striking “(or deputy)” from “The Chair (or deputy)'s vote” gave “The Chair 's vote”,
     though with a curly apostrophe it rightly gives “The Chair’s vote”.

4. **A letter with two accents isn't matched if just one is typed separately.** Section 1 is “Việt
   Nam and Việt Kieu”. The first “ệ” is U+1EC7, and the second is “ê” and then U+0323. Replace “Việt”,
   typed the first way, with `:replace`.
   - Right: it's refused as meaning either of 2 places, as it is if both accents are separate.
     README.md says that words match even if they're typed with a separate accent.
   - It changed the first, with no warning. If the clause has only the second, the words “aren't
     there”. `:replace_throughout` leaves the second, but does list it.

### For the owner to decide
These follow the rules as they're written. But each puts wrong wording in the document, and the
wrong words are on neither list. “Shift” adds a section after 1, numbers the top level and updates.
1. **Should a list or range that's only partly read be listed?** A shift moves just its first number.

   | Before | After a shift |
   |-|-|
   | sections 4, 5, 6 | sections 5, 5, 6 |
   | sections 4 and/or 5 | sections 5 and/or 5 |
   | sections 3 & 4 | sections 4 & 4 |
   | sections 4 (Dues), 5 (Fees) and 6 (Votes) | sections 5 (Dues), 5 (Fees) and 6 (Votes) |
   | sections 3 – 5 | sections 4 – 5 |
   | sections 4 through and including 6 | sections 5 through and including 6 |
   | section 4 to 6 | section 5 to 6 |

2. **Should more citations of other documents be left alone, or listed?** A shift changes the “4” to
   “5” in “15 U.S.C. § 4”, “section 4 (a) of the Act”, “section 4 et seq. of the Act”, “sections 4, 5
   of the Companies Act” and “section 4 or section 5 of the Act”. It also changes “Under this section
   3 members may act” to “4 members”.
3. **Should “section 2, subsection (b)” name 2(b)?** In section 1(c), it's read as naming 1(b). So it
   becomes “section 2, subsection (c)” when section 1's subsections move, and stays when section 2's
   do. “Section 2 and subsection (a) thereof” goes the same way.
4. **Should a citation that's passed over be listed, if the new words just repeat it?** Shift, and
   replace “under section 6 are” by “under section 6 shall be”. The instruction only strikes “are”,
   and “section 6” now names the wrong clause. A `:rewrite` does the same. It also keeps a “Chairman”
   that's being replaced throughout, which isn't listed either.
5. **Should a range be listed when renumbering by hand changes what it covers?** Swapping 2 and 4
   turns “sections 2 through 4” into “sections 4 through 2”. Renumbering 4 as 9 leaves “Sections 3
   through 5” as it is.
6. **Are “œ” and “æ” ligatures?** Replacing “manoeuvre” throughout neither changes nor lists
   “manœuvre”.

The limits “USD.50” and “Smith& Jones” are as README.md gives them, and the owner has settled those.
