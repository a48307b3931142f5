// Packs the class table and the state machine in the form that the segmenter runs.

import ../tercet { CodeOrDamaged }
import ./class_table { ClassTable }
import ./joining { Mark }
import ./syntax { BadLine }

// A State is the position of its row in the steps, so that a step needs no multiplication.
pub type State = u16
pub const first_state: State = 0
const max_steps = 1 << 16

pub data Step { next: State, mark: Mark, width: u8 }

// Compiled classes and rules. Any number of segmenters and columns can share them.
pub type Tables { classes: ClassTable, steps: List<Step>, columns: Size, widest: u8 }

pub data TooComplex {}

TooComplex is Shown {
  fn text(self) -> Text {
    "the rules need a larger state machine than the tables can hold"
  }
}

pub fn compile(source: Str) -> Tables fails BadLine | TooComplex {
  rules = syntax.parse(source)
  machine = joining.compile(rules) else fail TooComplex {}
  columns = rules.kinds.size + 1
  if machine.state_count() * columns > max_steps { fail TooComplex {} }

  var steps = List<Step>()
  for row in machine.rows {
    for move in row {
      steps.push(Step {
        next: u16(move.next * columns),
        mark: move.output.mark,
        width: move.output.width,
      })
    }
  }

  widest = rules.kinds.map(kind => kind.width).max() else panic("two kinds are built in")
  Tables { classes: ClassTable(rules.ranges), steps, columns, widest }
}

pub fn Tables.state_count(self) -> Size { @steps.size / @columns }

// A Step takes four bytes.
pub fn Tables.size_in_bytes(self) -> Int { @classes.size_in_bytes() + 4 * @steps.size }

pub fn step(tables: Tables, state: State, code: CodeOrDamaged) -> Step {
  tables.steps[Int(state) + tables.classes.kind_of(code)]
}

pub fn step_at_end(tables: Tables, state: State) -> Step {
  tables.steps[Int(state) + tables.columns - 1]
}

// No character is wider than this.
pub fn widest(tables: Tables) -> u8 { tables.widest }

pub fn each_state<E>(tables: Tables, visit: fn(State) fails E) fails E {
  for row in 0..tables.state_count() { visit(u16(row * tables.columns)) }
}
