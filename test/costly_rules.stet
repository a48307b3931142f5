// Compiles rules that are costly for their size, to show that `compile` answers before it fills the
// memory.

import segmenter
import tasks

const memory_limit = 1 << 30

// The machine has to remember which of the last 21 symbols were an `a`.
const too_many_states = "class a 1 61\ncharacter split a {"any ".repeat(20)}| a\n"

fn outcome(source: Str) -> Text {
  tasks.isolated(limits: tasks.Limits { memory: memory_limit }, () => {
    tables = segmenter.compile(source) catch segmenter.TooComplex(_) { return "too complex" }
    "{tables.state_count()} states"
  }) catch e {
    "{e}"
  }
}

fn main() -> u8 {
  found = outcome(too_many_states + "character join any | any\n".repeat(1000))
  Console.print(found)
  if found == "too complex" { 0 } else { 1 }
}
