// What the scripts of costly rules share: ways to make such rules, and to compile them within
// README.md's memory.

import segmenter
import tasks

// README.md says 800 MB, which leaves room for the unused space that this limit doesn't count.
const memory_limit = 700_000_000
const largest_source = 2 << 20

// `states` is none for rules that are too complex.
pub data Case { name: Text, source: Text, states: Size? }

// Two classes, and as many kinds as can be, so each state has the longest row of moves.
pub fn most_kinds() -> Text {
  "class a 1 61\n" + List.filled_by(253, i => "class b {i + 1} {(0x100 + i).hex(1)}\n").join("")
}

// The machine has to remember which of the last `window` were an `a`, and each of its states holds
// about `matches` more.
pub fn remembering(unit: Str, window: Size, matches: Size) -> Text {
  "{unit} split a {"any ".repeat(window - 1)}| a\n{unit} join {"any* ".repeat(matches)}| any\n"
}

// Fills the file with a rule that never applies, whose terms are as short as can be.
pub fn filled(source: Str) -> Text {
  start = "{source}word join ^ damaged other "
  "{start}{"a ".repeat((largest_source - start.size - 3) / 2)}| a"
}

fn state_count(source: Str) -> Size? {
  tasks.isolated(limits: tasks.Limits { memory: memory_limit }, () => {
    tables = segmenter.compile(source) catch segmenter.TooComplex(_) { return none }
    some(tables.state_count())
  })
}

// Prints what's wrong if it isn't.
fn is_answered(case: Case) -> Bool {
  states = state_count(case.source) catch e {
    Console.print("{case.name}: {e}")
    return false
  }

  if states != case.states {
    Console.print("{case.name}: {states.map(count => "{count} states") else "too complex"}")
  }

  states == case.states
}

// Tries each case, even after one has gone wrong.
pub fn are_answered(cases: [Case]) -> Bool { cases.count(case => not is_answered(case)) == 0 }
