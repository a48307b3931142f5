// Packs the class table and the state machine in the form that the segmenter runs.

part proofs/tables

import ../model/progress { progress_after, widest_of }
import ../model/rules as model { SymbolList, has_every_kind, kind_number, kind_of }
import ../tercet { CodeOrDamaged, Symbol }
import ./class_table { ClassTable }
import ./joining { Mark, Output, output_for }
import ./line_table { LineTable }
import ./machine { Move, is_closed }
import ./syntax { BadLine, Role, Rules, Verdict }

// A State is the position of its row in the steps, so that a step needs no multiplication.
pub type State = u16
pub const first_state: State = 0
const max_steps = 1 << 16

pub data Step { next: State, mark: Mark, width: u8 }

// Compiled classes and rules. Any number of segmenters and columns can share them.
pub type Tables {
  classes: ClassTable,
  steps: List<Step>,
  columns: Size,
  widest: u8,
  lines: LineTable,
}

pub data TooComplex {}

TooComplex is Shown {
  fn text(self) -> Text {
    "the rules need a larger state machine than the tables can hold"
  }
}

pub fn compile(source: Str) -> Tables fails BadLine | TooComplex {
  // The tables do what the rules say, after any symbols.
  claim if succeeds {
    follow_rules(result, syntax.parse(source)) and are_compiled(result)
  }

  claim if succeeds { follow_line_rules(result, syntax.parse(source)) }

  rules = syntax.parse(source)
  rows = (joining.compile(rules) else fail TooComplex {}).rows
  columns = rules.kinds.size + 1
  if rows.size * columns > max_steps { fail TooComplex {} }

  classes = ClassTable(rules.ranges)
  steps = packed(rows, columns)
  prove every symbols: SymbolList { are_right_after(classes, steps, rules, symbols.items) } by {
    packing_is_right(classes, steps, rows, rules, symbols.items)
  }

  widest = rules.kinds.map(kind => kind.width).max() else panic("two kinds are built in")
  Tables { classes, steps, columns, widest, lines: LineTable(rules) }
}

fn packed(rows: [List<Move<Output>>], columns: Size) -> List<Step> {
  proved require is_closed(rows, columns, rows.size)
  claim is_packed(result, rows, columns)

  var steps = List<Step>()
  for row in rows {
    steps.append(row.map(move => {
      Step { next: u16(move.next * columns), mark: move.output.mark, width: move.output.width }
    }))
  }

  steps
}

pub fn Tables.state_count(self) -> Size { @steps.size / @columns }

// A Step takes four bytes.
pub fn Tables.size_in_bytes(self) -> Int {
  @classes.size_in_bytes() + 4 * @steps.size + @lines.size_in_bytes()
}

pub fn step(tables: Tables, state: State, code: CodeOrDamaged) -> Step {
  claim result == step_for(tables, state, code)

  tables.steps[Int(state) + tables.classes.kind_of(code)]
}

pub fn step_at_end(tables: Tables, state: State) -> Step {
  claim result == last_step_for(tables, state)

  tables.steps[Int(state) + tables.columns - 1]
}

// The role of a character that begins with this code.
pub fn role_of(tables: Tables, code: CodeOrDamaged) -> Role {
  claim result == role_for(tables, code)

  tables.lines.role(tables.classes.kind_of(code))
}

// What the line rules say of the gap between characters that begin with these codes.
pub fn line_verdict(tables: Tables, before: CodeOrDamaged, after: CodeOrDamaged) -> Verdict? {
  claim result == line_verdict_for(tables, before, after)

  tables.lines.verdict(tables.classes.kind_of(before), tables.classes.kind_of(after))
}

// No character is wider than this.
pub fn widest(tables: Tables) -> u8 { tables.widest }

pub fn state_of_row(tables: Tables, row: Size) -> State { u16(row * tables.columns) }

// The state is that of one of the first `count` rows.
pub spec fn is_in_rows(tables: Tables, state: State, count: Int) -> Bool {
  tables.columns > 0 and state % tables.columns == 0 and state / tables.columns < count
}

pub spec fn follow_rules(tables: Tables, rules: Rules) -> Bool {
  opaque

  has_every_kind(rules)
    and widest(tables) == widest_of(rules.kinds)
    and tables.columns == rules.kinds.size + 1
    and every symbols: SymbolList {
      are_right_after(tables.classes, tables.steps, rules, symbols.items)
    }
}

pub spec fn follow_line_rules(tables: Tables, rules: Rules) -> Bool {
  opaque

  every code: CodeOrDamaged {
    class = kind_of(rules, code).class
    role_for(tables, code) == model.role_by_rules(rules, class) and every next: CodeOrDamaged {
      line_verdict_for(tables, code, next)
        == model.verdict_by_rules(rules, class, kind_of(rules, next).class)
    }
  }
}

// True of all the tables that a caller can get. It isn't a claim on the type, because a program
// whose tables are a constant would then have to prove it from their value.
pub spec fn are_compiled(tables: Tables) -> Bool {
  opaque

  any rules: Rules { follow_rules(tables, rules) }
}

pub spec fn step_for(tables: Tables, state: State, code: CodeOrDamaged) -> Step {
  opaque

  step_in(tables.steps, state + tables.classes.kind_of(code))
}

pub spec fn last_step_for(tables: Tables, state: State) -> Step {
  opaque

  step_in(tables.steps, state + tables.columns - 1)
}

pub spec fn role_for(tables: Tables, code: CodeOrDamaged) -> Role {
  opaque

  tables.lines.role_at(tables.classes.kind_of(code))
}

pub spec fn line_verdict_for(
  tables: Tables,
  before: CodeOrDamaged,
  after: CodeOrDamaged,
) -> Verdict? {
  opaque

  tables.lines.verdict_at(tables.classes.kind_of(before), tables.classes.kind_of(after))
}

// Some text leads to this state.
pub spec fn is_reached(tables: Tables, state: State) -> Bool {
  opaque

  are_compiled(tables) and any symbols: SymbolList { state_after(tables, symbols.items) == state }
}

pub spec fn state_after(tables: Tables, symbols: [Symbol]) -> State {
  state_in(tables.classes, tables.steps, symbols)
}

pub spec fn has_open_character(tables: Tables, state: State) -> Bool {
  last_step_for(tables, state).mark != :continues
}

// What the segmenter and the ruler rely on, whatever the rules were. Each symbol is in a character,
// which never gets narrower, is never wider than `widest`, and ends at the width that it has
// reached.
pub spec fn is_sound_step(tables: Tables, state: State, step: Step) -> Bool {
  width = last_step_for(tables, state).width
  is_reached(tables, step.next)
    and has_open_character(tables, step.next)
    and last_step_for(tables, step.next).width <= widest(tables)
    and if step.mark == :continues {
      last_step_for(tables, step.next).width >= width
    } else {
      has_open_character(tables, state) and step.width == width
    }
}

spec fn step_in(steps: [Step], at: Int) -> Step {
  steps.get(at) else Step { next: first_state, mark: :continues, width: 0 }
}

spec fn state_in(classes: ClassTable, steps: [Step], symbols: [Symbol]) -> State {
  last = symbols.last() else return first_state
  step_in(
    steps,
    state_in(classes, steps, symbols[..symbols.size - 1]) + classes.kind_of(last.code),
  ).next
}

pub spec fn has_output(step: Step, output: Output) -> Bool {
  step.mark == output.mark and step.width == output.width
}

// The state is a whole row of the steps. Any symbol that comes next has the output that the rules
// call for, and so has the end of the text.
spec fn are_right_after(
  classes: ClassTable,
  steps: [Step],
  rules: Rules,
  symbols: [Symbol],
) -> Bool {
  (state, progress) = (state_in(classes, steps, symbols), progress_after(rules, symbols))
  columns = rules.kinds.size + 1
  state % columns == 0
    and state + columns <= steps.size
    and has_output(step_in(steps, state + columns - 1), output_for(rules, progress, none))
    and every code: CodeOrDamaged {
      has_output(
        step_in(steps, state + classes.kind_of(code)),
        output_for(rules, progress, kind_of(rules, code)),
      )
    }
}
