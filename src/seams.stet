// The check that `amend` makes on its spacing. It works out for itself where each splice ends up,
// so that a slip in the code that spaces them can't fool it too.

import ./characters
import ./splices { Splice }
import ./wording

// Whether, once the splices are made, none of their new words touches another word, and no two
// words touch where something was struck.
pub fn keeps_words_apart(text: Str, made: [Splice]) -> Bool {
  require splices.all_fit(text, made)

  reading = splices.apply(text, made)
  var growth = 0
  for splice in made {
    start = splice.span.start + growth
    growth += splice.insert.size - splice.span.of(text).size
    if not splice.insert.is_empty() and characters.visible(splice.insert).is_empty() { continue }

    for seam in [start, start + splice.insert.size] {
      if wording.would_touch(reading[..seam], reading[seam..]) { return false }
    }
  }

  true
}
