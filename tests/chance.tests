// Choices for the tests that make up their input.

import random { Rng }

pub fn pick(edit rng: Rng, choices: [Text]) -> Text { choices[rng.below(choices.size)] }

pub fn one_in(edit rng: Rng, n: Int) -> Bool { rng.below(n) == 0 }
