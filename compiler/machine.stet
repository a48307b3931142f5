// Builds the smallest state machine that behaves as a given step function does.

// A few rules can ask for exponentially many states, so the search gives up at this many,
// before it fills the memory.
const max_explored_states = 1 << 16

pub data Move<Output: Plain> { next: Size, output: Output }

// There's a row of moves for each state, with a column for each input. State 0 is the first.
pub type Machine<Output: Plain> {
  pub readonly columns: Size,
  pub readonly moves: List<Move<Output>>,
}

pub fn Machine.state_count(self) -> Size { @moves.size / @columns }

pub fn Machine.move(self, state: Size, column: Size) -> Move<Output> {
  require column < @columns

  @moves[state * @columns + column]
}

// Returns none if `step` reaches too many states from `start`.
pub fn build<State: Key + Owned + Copy, Output: Plain + Key>(
  start: State,
  columns: Size,
  step: fn(State, Size) -> (State, Output),
) -> Machine<Output>? {
  require columns > 0

  var states: List<State> = [start], numbers = Map.of_pairs([(start, Size(0))])
  var moves = List<Move<Output>>(), explored: Size = 0
  while explored < states.size {
    if states.size > max_explored_states { return none }
    for column in 0..columns {
      (state, output) = step(states[explored], column)
      next = number_of(edit numbers, state)
      if next == states.size { states.push(state) }
      moves.push(Move { next, output })
    }

    explored += 1
  }

  minimized(Machine { columns, moves })
}

// Numbers distinct keys from 0, in the order that they're first seen.
fn number_of<K: Key + Owned + Copy>(edit numbers: Map<K, Size>, key: K) -> Size {
  unused = numbers.size
  numbers.get_or_insert(key, unused)
}

// Moore's algorithm: begin with all the states in one group, and split a group for as long as its
// states differ in their outputs or in the groups that they lead to.
fn minimized<Output: Plain + Key>(machine: Machine<Output>) -> Machine<Output> {
  var groups = List.filled(machine.state_count(), Size(0)), group_count: Size = 1
  loop {
    var rows = Map<List<Move<Output>>, Size>(), finer = List<Size>()
    for row in machine.moves.chunks(machine.columns) {
      finer.push(number_of(edit rows, row.map(move => Move { ..move, next: groups[move.next] })))
    }

    // If nothing split, each group kept its number, so the distinct rows are the new machine.
    if rows.size == group_count {
      return Machine { columns: machine.columns, moves: rows.keys().join([]) }
    }

    groups = finer
    group_count = rows.size
  }
}
