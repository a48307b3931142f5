// Compiles rules that are large in each way that rules can be, to show that `compile` answers
// within README.md's memory, and that it still accepts large rules that the tables can hold.

import segmenter
import tasks

// README.md says 800 MB, which leaves room for the gaps that this limit doesn't count.
const memory_limit = 700_000_000
const largest_source = 2 << 20

// `states` is none for rules that are too complex.
pub data Case { name: Text, source: Text, states: Size? }

fn classes(count: Size) -> Text {
  List.filled_by(count, i => "class c{i} 1 {i.hex(1)}\n").join("")
}

// `unit` is "character" or "word".
fn cases(unit: Str) -> List<Case> {
  joins_all = "{unit} join any | any\n"

  // The machine has to remember which of the last 21 were a c0.
  explodes = "{unit} split c0 {"any ".repeat(20)}| c0\n"

  // A word takes one more state, for whether the open character is its first.
  fewest = if unit == "word" { 3 } else { 2 }
  [
    Case {
      name: "many rules",
      source: classes(1) + explodes + joins_all.repeat(5000),
      states: none,
    },
    Case {
      name: "many rules that are partly matched",
      source: classes(1) + explodes + "{unit} join ^ any* any | any\n".repeat(5000),
      states: none,
    },
    Case {
      name: "a long rule",
      source: "{unit} split {"any ".repeat(70_000)}| any\n" + joins_all,
      states: none,
    },
    Case {
      name: "many repeated terms",
      source: "{unit} join {"any* ".repeat(20_000)}| any",
      states: fewest,
    },
    Case { name: "many rules and few states", source: joins_all.repeat(50_000), states: fewest },
  ]
}

// A few kilobytes of rules, whose states each hold two matches for each of the last lines.
fn small_file(lines: Size) -> Case {
  source = "class a 1 61\ncharacter split a {"any ".repeat(20)}| a\n"
    + "character join any* | any\n".repeat(lines)
  Case { name: "{lines} lines that always match", source, states: none }
}

// A rule for each pair of classes, as in a table of line breaks.
fn pair_table(count: Size) -> Case {
  rules = List.filled_by(count * count, pair => {
    (before, after) = (pair / count, pair % count)
    "word {if before == after { "join" } else { "split" }} c{before} | c{after}\n"
  })

  Case { name: "a table of pairs", source: classes(count) + rules.join(""), states: 2 * count + 2 }
}

// Line rules add no states, even if each pair of the most classes has one.
fn line_table() -> Case {
  count = 254
  rules = List.filled_by(count * count, pair => "line join c{pair / count} | c{pair % count}\n")
  Case { name: "a table of line rules", source: classes(count) + rules.join(""), states: 2 }
}

// Two classes, and as many kinds as can be, so each state has the longest row of moves.
pub fn most_kinds() -> Text {
  "class a 1 61\n" + List.filled_by(253, i => "class b {i + 1} {(0x100 + i).hex(1)}\n").join("")
}

// The machine has to remember which of the last `window` were an `a`, and each of its states holds
// about `matches` more.
pub fn remembering(unit: Str, window: Size, matches: Size) -> Text {
  "{unit} split a {"any ".repeat(window - 1)}| a\n{unit} join {"any* ".repeat(matches)}| any\n"
}

// Fills the file with a rule that never applies, whose terms are as short as can be.
pub fn filled(source: Str) -> Text {
  start = "{source}word join ^ damaged other "
  "{start}{"a ".repeat((largest_source - start.size - 3) / 2)}| a"
}

fn state_count(source: Str) -> Size? {
  tasks.isolated(limits: tasks.Limits { memory: memory_limit }, () => {
    tables = segmenter.compile(source) catch segmenter.TooComplex(_) { return none }
    some(tables.state_count())
  })
}

// Prints what's wrong if it isn't.
pub fn is_answered(case: Case) -> Bool {
  states = state_count(case.source) catch e {
    Console.print("{case.name}: {e}")
    return false
  }

  if states != case.states {
    Console.print("{case.name}: {states.map(count => "{count} states") else "too complex"}")
  }

  states == case.states
}

fn main() -> u8 {
  all = cases("character")
    + cases("word")
    + [100, 130, 200, 400].map(small_file)
    + [pair_table(40), line_table()]
  if all.count(case => not is_answered(case)) == 0 { 0 } else { 1 }
}
