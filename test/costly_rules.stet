// Compiles rules that are large in each way that rules can be, to show that `compile` answers
// within README.md's memory, and that it still accepts large rules that the tables can hold.

import ./shared/rule_cases { Case, are_answered }

fn classes(count: Size) -> Text {
  List.filled_by(count, i => "class c{i} 1 {i.hex(1)}\n").join("")
}

// `unit` is "character" or "word".
fn cases(unit: Str) -> List<Case> {
  joins_all = "{unit} join any | any\n"

  // The machine has to remember which of the last 21 were a c0.
  explodes = "{unit} split c0 {"any ".repeat(20)}| c0\n"

  // A word takes one more state, for whether the open character is its first.
  fewest = if unit == "word" { 3 } else { 2 }
  [
    Case {
      name: "many rules",
      source: classes(1) + explodes + joins_all.repeat(5000),
      states: none,
    },
    Case {
      name: "many rules that are partly matched",
      source: classes(1) + explodes + "{unit} join ^ any* any | any\n".repeat(5000),
      states: none,
    },
    Case {
      name: "a long rule",
      source: "{unit} split {"any ".repeat(70_000)}| any\n" + joins_all,
      states: none,
    },
    Case {
      name: "many repeated terms",
      source: "{unit} join {"any* ".repeat(20_000)}| any",
      states: fewest,
    },
    Case { name: "many rules and few states", source: joins_all.repeat(50_000), states: fewest },
  ]
}

// A few kilobytes of rules, whose states each hold two matches for each of the last lines.
fn small_file(lines: Size) -> Case {
  source = "class a 1 61\ncharacter split a {"any ".repeat(20)}| a\n"
    + "character join any* | any\n".repeat(lines)
  Case { name: "{lines} lines that always match", source, states: none }
}

// A rule for each pair of classes, as in a table of line breaks.
fn pair_table(count: Size) -> Case {
  rules = List.filled_by(count * count, pair => {
    (before, after) = (pair / count, pair % count)
    "word {if before == after { "join" } else { "split" }} c{before} | c{after}\n"
  })

  Case { name: "a table of pairs", source: classes(count) + rules.join(""), states: 2 * count + 2 }
}

// Line rules add no states, even if each pair of the most classes has one.
fn line_table() -> Case {
  count = 254
  rules = List.filled_by(count * count, pair => "line join c{pair / count} | c{pair % count}\n")
  Case { name: "a table of line rules", source: classes(count) + rules.join(""), states: 2 }
}

fn main() -> u8 {
  all = cases("character")
    + cases("word")
    + [100, 130, 200, 400].map(small_file)
    + [pair_table(40), line_table()]
  if are_answered(all) { 0 } else { 1 }
}
