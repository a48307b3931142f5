// Why packing a machine keeps what it does.

part of tables

spec fn is_packed(steps: [Step], rows: [List<Move<Output>>], columns: Int) -> Bool {
  steps.size == rows.size * columns and every number, row in rows {
    every column, move in row {
      is_step_for(steps.get(number * columns + column), move, columns)
    }
  }
}

spec fn is_step_for(packed: Step?, move: Move<Output>, columns: Int) -> Bool {
  packed is some(step) and step.next == move.next * columns and has_output(step, move.output)
}

proof fn packing_keeps_states(
  classes: ClassTable,
  steps: [Step],
  rows: [List<Move<Output>>],
  rules: Rules,
  symbols: [Symbol],
) {
  spec columns = rules.kinds.size + 1
  spec row = joining.row_after(rows, rules, symbols)

  require has_every_kind(rules),
    is_packed(steps, rows, columns),
    is_closed(rows, columns, rows.size),
    rows.size > 0
  require every code: CodeOrDamaged { classes.kind_of(code) == kind_number(rules.ranges, code) }
  decreases symbols.size

  claim row < rows.size and state_in(classes, steps, symbols) == row * columns

  if symbols.last() is some(last) {
    earlier = symbols[..symbols.size - 1]
    packing_keeps_states(classes, steps, rows, rules, earlier)
  }
}

proof fn packing_is_right(
  classes: ClassTable,
  steps: [Step],
  rows: [List<Move<Output>>],
  rules: Rules,
  symbols: [Symbol],
) {
  spec columns = rules.kinds.size + 1

  require has_every_kind(rules),
    is_packed(steps, rows, columns),
    is_closed(rows, columns, rows.size)
  require every code: CodeOrDamaged { classes.kind_of(code) == kind_number(rules.ranges, code) }
  require joining.is_right_after(rows, rules, symbols)

  claim are_right_after(classes, steps, rules, symbols)

  packing_keeps_states(classes, steps, rows, rules, symbols)
}

pub proof fn step_follows_rules(tables: Tables, rules: Rules, symbols: [Symbol], next: Symbol) {
  spec state = state_after(tables, symbols)
  spec progress = progress_after(rules, symbols)
  spec taken = step_for(tables, state, next.code)

  require follow_rules(tables, rules)

  claim has_output(last_step_for(tables, state), output_for(rules, progress, none))
  claim has_output(taken, output_for(rules, progress, kind_of(rules, next.code)))
  claim state_after(tables, symbols + [next]) == taken.next
  claim progress_after(rules, symbols + [next]) == progress.after(rules, kind_of(rules, next.code))
}

proof fn open_fits_widest(rules: Rules, symbols: [Symbol]) {
  require has_every_kind(rules)
  decreases symbols.size
  claim widest_of(progress_after(rules, symbols).open) <= widest_of(rules.kinds)

  if symbols.last() is some(last) { open_fits_widest(rules, symbols[..symbols.size - 1]) }
}

proof fn sound_by_rules(tables: Tables, rules: Rules, symbols: [Symbol], next: Symbol) {
  spec state = state_after(tables, symbols)

  require follow_rules(tables, rules), are_compiled(tables)

  claim is_sound_step(tables, state, step_for(tables, state, next.code))

  open_fits_widest(rules, symbols + [next])
}

pub proof fn step_is_sound(tables: Tables, state: State, next: Symbol) {
  spec is_sound = is_sound_step(tables, state, step_for(tables, state, next.code))

  require is_reached(tables, state)

  claim is_sound

  prove every rules: Rules {
    every symbols: SymbolList {
      if follow_rules(tables, rules) and state_after(tables, symbols.items) == state { is_sound }
    }
  } by {
    sound_by_rules(tables, rules, symbols.items, next)
  }
}

pub proof fn start_is_sound(tables: Tables) {
  spec is_empty =
    has_output(last_step_for(tables, first_state), Output { mark: :continues, width: 0 })

  require are_compiled(tables)

  claim is_reached(tables, first_state) and is_empty

  prove state_after(tables, SymbolList { items: [] }.items) == first_state
}

pub proof fn reached_state_has_row(tables: Tables, state: State) {
  require is_reached(tables, state)
  claim is_in_rows(tables, state, tables.state_count())
}
