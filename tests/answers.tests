// An amendment's instructions and lists, as lines that a test can compare.

import amendments { Amendment }

pub fn instructions_of(amendment: Amendment) -> List<Text> {
  amendment.instructions.map(instruction => instruction.text)
}

pub fn doubts_of(amendment: Amendment) -> List<Text> {
  amendment.doubtful_references.map(each => "{each.citation}: {each.words}, {each.reason.name}")
}

pub fn near_matches_of(amendment: Amendment) -> List<Text> {
  amendment.near_matches.map(near => "{near.index} {near.citation} {near.words}")
}
