// Compiles rules that are large in every way at once. The file is full, each row of moves is as
// long as can be, and the character machine is kept while a word machine is built near both its
// limits.

import ../test/shared/rule_cases { Case, are_answered, filled, most_kinds, remembering }

fn main() -> u8 {
  // These tell the four classes apart, so that few of the word machine's 49,000 states are merged.
  words = "word split b {"any ".repeat(6)}| b\n"
    + "word split damaged {"any ".repeat(5)}| damaged\n"
    + remembering("word", 7, 325)
  source = filled(most_kinds() + remembering("character", 8, 1) + words)
  if are_answered([Case { name: "the costliest rules", source, states: none }]) { 0 } else { 1 }
}
