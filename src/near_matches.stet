// Lists the near matches that are left behind by the edits that replace every appearance.

import ./blurring
import ./boundaries
import ./combining { Searcher }
import ./edits { Edit }
import ./outline { Entry, Id, Outline, root }
import ./revision { Fate }
import ./spans { Span }
import ./splices { Splice }
import ./transcript

// `index` is the edit's, and `citation` is the clause's in the original. `words` are the whole
// words that hold the match, as they were typed.
pub data NearMatch { index: Size, citation: Text, words: Text }

// An edit that replaces every appearance of a phrase under an entry.
data Sweep { index: Size, within: Id, phrase: Text }

// A stretch of one clause in which a sweep's phrase is found.
data Hit { index: Size, span: Span }

// Takes edits that were accepted, and the fates that they gave the entries.
pub fn left_by(original: Outline, wanted: [Edit], fates: [Fate]) -> List<NearMatch> {
  sweeps = sweeps_among(original, wanted)
  if sweeps.is_empty() { return [] }

  searcher = Searcher(original)
  var hits = List.filled(original.entries.size, List<Hit>())
  for sweep in sweeps {
    for (at, span) in searcher.find(sweep.phrase, sweep.within) {
      hits[at].push(Hit { index: sweep.index, span })
    }
  }

  var listed = List<NearMatch>()
  for at, fate in fates {
    if hits[at].is_empty() or fate.is_removed or fate.restated is not none { continue }
    listed.append(left_in(original.entries[at], hits[at], fate.splices))
  }

  listed
}

fn sweeps_among(original: Outline, wanted: [Edit]) -> List<Sweep> {
  var sweeps = List<Sweep>()
  for index, asked in wanted {
    if asked is :replace_all(at, words, _) {
      within = original.find(at) else panic("an accepted edit cites a clause of the original")
      sweeps.push(Sweep { index, within, phrase: transcript.sought(words) })
    } else if asked is :replace_throughout(words, _) {
      sweeps.push(Sweep { index, within: root, phrase: transcript.sought(words) })
    }
  }

  sweeps
}

// The hits are in the entry's blurred text, in the order of their edits.
fn left_in(entry: Entry, hits: [Hit], made: [Splice]) -> List<NearMatch> {
  unblurred = blurring.unblur(entry.text, hits.map(hit => hit.span))
  var left = List.filled_by(hits.size, i => Hit { ..hits[i], span: unblurred[i] })

  // Usually every hit was replaced, which saves finding where the clause's words end.
  left.retain(hit => not splices.reach(made, hit.span))
  if left.is_empty() { return [] }

  cuts = boundaries.word_boundaries(entry.text)
  for edit hit in left { hit.span = widened(hit.span, cuts) }

  left.retain(hit => not splices.reach(made, hit.span))
  left.dedup()
  left.sort_by(hit => hit.span.start)
  left.map(hit => {
    NearMatch { index: hit.index, citation: entry.citation, words: hit.span.of(entry.text) }
  })
}

// Moves each end of a stretch out to the nearest cut.
fn widened(span: Span, cuts: [Size]) -> Span {
  Span {
    start: cuts[cuts.partition_point(cut => cut <= span.start) - 1],
    end: cuts[cuts.partition_point(cut => cut < span.end)],
  }
}
