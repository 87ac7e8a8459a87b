// Writes edits to a numbered document as strike-and-insert instructions, quoting just enough of the
// old wording for a person to find each place.

pub module

import ./src/outline
import ./src/wording

pub type Clause = outline.Clause
pub type DottedLevels = outline.DottedLevels
pub type Noun = outline.Noun
pub type Outline = outline.Outline
pub type OutlineError = outline.OutlineError
pub type Style = outline.Style

// Turns each run of whitespace into one space, and trims the ends, as an outline's text has to be.
pub fn tidy(text: Str) -> Text { wording.tidy(text) }
