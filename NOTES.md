# Notes

## Open questions
- **What is an occurrence?** The spec doesn't say whether “fee” appears in “fees” or “Fee”. An edit
  matches whole words with their exact capitals. An instruction has to be right for a reader who
  counts either way, so near matches make a quotation longer, and rule out “each place it appears”.
- **When is a clause harder to read piecemeal?** We take it to be when its separate instructions
  have more words to read than its new wording has.
- **Should renumbering update cross-references?** It doesn't, since “section 4” may mean another
  document's. The caller replaces those words with an edit of their own.

## Rules that must always hold
1. If I follow the instructions, I get exactly the document that the edits describe.
2. A quoted phrase sends me to one place, or tells me which occurrence is meant.
3. “Each place it appears” is only said when every occurrence in the named part gets that change.
4. The instructions are numbered from 1, in the document's order.
5. Every instruction refers to the original text, and no two of them touch the same words.
6. An edit that's unclear, or clashes with another, is refused. Nothing is guessed.
