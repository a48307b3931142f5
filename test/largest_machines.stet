// Compiles full files of rules whose machines are near the limits, within README.md's memory.

import ./shared/rule_cases { Case, are_answered, filled, most_kinds, remembering }

// The first is just within the limit on matches. The second has three machines of long rows.
fn largest_machines() -> List<Case> {
  [
    Case {
      name: "the most matches",
      source: filled("class a 1 61\n" + remembering("character", 10, 16_300)),
      states: 1025,
    },
    Case {
      name: "many moves",
      source: filled(most_kinds() + remembering("character", 8, 1) + remembering("word", 13, 1)),
      states: none,
    },
  ]
}

fn main() -> u8 {
  if are_answered(largest_machines()) { 0 } else { 1 }
}
