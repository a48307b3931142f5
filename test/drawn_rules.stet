// Compiles full files of rules whose states have a size that's drawn at random, within README.md's
// memory.

import random { Rng }
import ./shared/rule_cases { Case, are_answered, filled, remembering }

// The character machine's states come near the limit on matches, and then the word machine's pass
// it. Each has states of any size, so no size is lucky in how its lists grow.
fn draw_case(edit rng: Rng) -> Case {
  window = 7 + rng.below(7)
  matches = (1 << (23 - window)) + rng.below(3 << (21 - window))
  word_matches = 200 + rng.below(1 << (8 + rng.below(10)))
  source = "class a 1 61\n"
    + remembering("character", window, matches)
    + remembering("word", 21, word_matches)
  Case { name: "{window}, {matches} and {word_matches}", source: filled(source), states: none }
}

fn main() -> u8 {
  var rng = random.new(1)
  cases = List.filled_by(6, _ => draw_case(edit rng))
  if are_answered(cases) { 0 } else { 1 }
}
