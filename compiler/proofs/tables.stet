// Why packing a machine keeps what it does.

part of tables

spec fn is_packed(steps: [Step], rows: [List<Move<Output>>], columns: Int) -> Bool {
  steps.size == rows.size * columns and every number, row in rows {
    every column, move in row {
      is_step_for(steps.get(number * columns + column), move, columns)
    }
  }
}

spec fn is_step_for(packed: Step?, move: Move<Output>, columns: Int) -> Bool {
  packed is some(step) and step.next == move.next * columns and has_output(step, move.output)
}

proof fn packing_keeps_states(
  classes: ClassTable,
  steps: [Step],
  rows: [List<Move<Output>>],
  rules: Rules,
  symbols: [Symbol],
) {
  spec columns = rules.kinds.size + 1
  spec row = joining.row_after(rows, rules, symbols)

  require has_every_kind(rules),
    is_packed(steps, rows, columns),
    is_closed(rows, columns, rows.size),
    rows.size > 0
  require every code: CodeOrDamaged { classes.kind_of(code) == kind_number(rules.ranges, code) }
  decreases symbols.size

  claim row < rows.size and state_in(classes, steps, symbols) == row * columns

  if symbols.last() is some(last) {
    earlier = symbols[..symbols.size - 1]
    packing_keeps_states(classes, steps, rows, rules, earlier)
    number = joining.row_after(rows, rules, earlier)
    column = kind_number(rules.ranges, last.code)
    prove is_step_for(steps.get(number * columns + column), rows[number][column], columns)
  }
}

proof fn packing_is_right(
  classes: ClassTable,
  steps: [Step],
  rows: [List<Move<Output>>],
  rules: Rules,
  symbols: [Symbol],
) {
  spec columns = rules.kinds.size + 1

  require has_every_kind(rules),
    is_packed(steps, rows, columns),
    is_closed(rows, columns, rows.size)
  require every code: CodeOrDamaged { classes.kind_of(code) == kind_number(rules.ranges, code) }
  require joining.is_right_after(rows, rules, symbols)

  claim are_right_after(classes, steps, rules, symbols)

  packing_keeps_states(classes, steps, rows, rules, symbols)
  number = joining.row_after(rows, rules, symbols)
  prove is_step_for(steps.get(number * columns + columns - 1), rows[number][columns - 1], columns)
  prove every code: CodeOrDamaged {
    has_output(
      step_in(steps, number * columns + classes.kind_of(code)),
      output_for(rules, progress_after(rules, symbols), kind_of(rules, code)),
    )
  } by {
    column = kind_number(rules.ranges, code)
    prove is_step_for(steps.get(number * columns + column), rows[number][column], columns)
  }
}
