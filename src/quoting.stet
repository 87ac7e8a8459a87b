// Chooses a quotation for each change in a clause, so that it points to just one place.

import ./blurring
import ./changes { Change }
import ./phrasings { Phrasing }
import ./searching
import ./spans { Span }

// `nth` says which appearance is meant, if the clause's text has more than one.
pub data Quotation { phrasing: Phrasing, nth: Size? }

// Returns a quotation for each change, with no two overlapping, or none if some change has none.
// They stay out of `reserved`, the stretches that other instructions quote, which are in order.
pub fn quote_each(text: Str, changes: [Change], reserved: [Span] = []) -> List<Quotation>? {
  require changes.all(change => change.least().is_in(text))

  claim if result is some(chosen) {
    chosen.size == changes.size
      and every i, change in changes { chosen[i].phrasing.keeps_whole(change) }
  }

  blurred = blurring.blur(text)
  var quotations = List<Quotation>(), free_from = 0
  for i, change in changes {
    next = reserved.partition_point(span => span.end <= change.span.start)
    room = Span {
      start: max(free_from, reserved.get(next - 1)?.end else 0),
      end: min(
        changes.get(i + 1)?.least().start else text.size,
        reserved.get(next)?.start else text.size,
      ),
    }

    quotation = try easiest(text, blurred, change, room)
    free_from = max(quotation.phrasing.span.end, change.least().end)
    quotations.push(quotation)
  }

  quotations
}

// The words in "the second place it appears". Each place that has to be counted adds one more.
const ordinal_effort = 5

fn Quotation.effort(self, text: Str) -> Int {
  @phrasing.effort(text) + if @nth is some(nth) { ordinal_effort + nth } else { 0 }
}

fn easiest(text: Str, blurred: Str, change: Change, room: Span) -> Quotation? {
  var best: Quotation? = none, least_effort = Int.max_value()
  for phrasing in phrasings.within(text, change, room) {
    if phrasing.effort(text) >= least_effort { break }

    places = searching.clear_places(text, blurred, phrasing.span.of(text)) else continue
    if places.size == 1 { return Quotation { phrasing, nth: none } }

    nth = 1 + places.count(place => place.start < phrasing.span.start)
    counted = Quotation { phrasing, nth }
    if counted.effort(text) < least_effort {
      least_effort = counted.effort(text)
      best = counted
    }
  }

  best
}

// The words in "In section 3, strike … and insert …", which a restatement only needs once.
const instruction_effort = 6

// Whether reading these instructions would take more effort than reading the whole new text.
pub fn is_easier_restated(text: Str, quotations: [Quotation], new_text: Str) -> Bool {
  piecemeal = quotations.sum(quotation => instruction_effort + quotation.effort(text))
  piecemeal > instruction_effort + new_text.words().count()
}
