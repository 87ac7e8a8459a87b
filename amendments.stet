// Writes edits to a numbered document as strike-and-insert instructions, quoting just enough of the
// old wording for a person to find each place.

pub module

import ./src/actions
import ./src/doubts
import ./src/drafting
import ./src/edits
import ./src/following
import ./src/near_matches
import ./src/outline
import ./src/sentences
import ./src/tidiness
import ./src/transcript
import ./src/updating

// The document.
pub type Clause = outline.Clause
pub type DottedLevels = outline.DottedLevels
pub type Noun = outline.Noun
pub type Outline = outline.Outline
pub type OutlineError = outline.OutlineError
pub type Style = outline.Style

// What the caller wants changed.
pub type Edit = edits.Edit
pub type EditError = edits.EditError
pub type Position = outline.Position

// What an instruction says, for callers who lay it out or carry it out themselves.
pub type Action = actions.Action
pub type Effect = actions.Effect
pub type FollowError = following.FollowError
pub type Part = actions.Part
pub type Places = actions.Places
pub type Run = actions.Run

// `text` is the action in English, without its number. Any clauses in it have indented lines.
pub data Instruction { number: Size, action: Action, text: Text }

// Words that an edit which replaces every appearance left as they were, such as “Vice-Chairman”.
pub type NearMatch = near_matches.NearMatch

// A citation or a range that a person should look at once cross-references have been updated.
pub type Doubt = updating.Doubt
pub type DoubtfulReference = doubts.DoubtfulReference

// The last two lists are in the document's order, and aren't printed. Near matches at one place are
// in the order of their edits.
pub data Amendment {
  instructions: List<Instruction>,
  amended: Outline,
  near_matches: List<NearMatch> = [],
  doubtful_references: List<DoubtfulReference> = [],
}

pub fn Amendment.actions(self) -> List<Action> { @instructions.map(each => each.action) }

// An amendment prints as a sentence on how to read it, and then its numbered instructions.
pub Amendment is Shown {
  fn text(self) -> Text {
    if @instructions.is_empty() { return "No changes." }

    var text = "{sentences.preamble(@amended.style)}\n"
    width = "{@instructions.size}.".size
    for instruction in @instructions {
      body = instruction.text.replace("\n", "\n{" ".repeat(width + 1)}")
      text.add("\n{"{instruction.number}.".pad_start(width)} {body}")
    }

    text
  }
}

// Writes the instructions that make these edits, all of which refer to the original.
pub fn amend(original: Outline, wanted: [Edit]) -> Amendment fails EditError {
  claim if succeeds { follow(original, result.actions()) == result.amended }
  claim if succeeds {
    every i, instruction in result.instructions { instruction.number == i + 1 }
  }

  claim if succeeds {
    every instruction in result.instructions {
      following.is_unambiguous(original, instruction.action)
    }
  }

  claim if succeeds { following.are_in_order(original, result.actions()) }
  claim if succeeds { following.never_collide(original, result.actions()) }
  claim if succeeds {
    following.is_outcome(original, result.actions(), result.amended)
  }

  // A replacement that could mean several places, or none, is never accepted.
  claim if succeeds {
    every index, asked in wanted {
      if asked is :replace(at, words, insert) {
        edits.has_one_match(original, index, at, transcript.sought(words), insert)
      }
    }
  }

  edits.Resolution { revision, amended, mentions } = edits.resolve(original, wanted)
  quoted_whole = updating.spans_to_quote_whole(original, mentions)
  drafted = drafting.actions_for(original, revision, quoted_whole)

  // People will adopt these instructions, so a bug in the drafting has to stop here.
  if not following.confirms(original, drafted, amended) {
    panic("the drafted instructions don't make the edits in order")
  }

  writer = sentences.Writer(original, revision)
  instructions = List.filled_by(drafted.size, i => {
    Instruction { number: i + 1, action: drafted[i], text: writer.sentence(drafted[i]) }
  })

  amendment = Amendment {
    instructions,
    amended,
    near_matches: near_matches.left_by(original, wanted, revision.fates),
    doubtful_references: doubts.among(mentions, original, revision, amended),
  }

  prove identical(amendment.actions(), drafted)
  amendment
}

// Carries out instructions as a careful person would. It fails if one leaves room for doubt.
pub fn follow(original: Outline, instructed: [Action]) -> Outline fails FollowError {
  following.follow(original, instructed)
}

// Makes a text fit for an outline or an edit. Each run of whitespace or control characters becomes
// one space, and the ends are trimmed.
pub fn tidy(text: Str) -> Text { tidiness.tidy(text) }
