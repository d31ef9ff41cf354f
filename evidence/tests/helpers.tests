// Helpers that several of the library's test files use.

import random
import evidence/records { BadLine }

pub fn pick<T: Copy>(edit rng: random.Rng, choices: [T]) -> T { choices[rng.below(choices.size)] }

// The line that a file is refused for, or none if it loads.
pub fn refusal(text: Str) -> BadLine? {
  _ = records.load(text) catch bad_line { return bad_line }
  none
}

// The same, in words.
pub fn complaint(text: Str) -> Text? { refusal(text).map(bad_line => "{bad_line}") }
