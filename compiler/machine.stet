// Builds the smallest state machine that behaves as a given step function does.

// A few rules can ask for exponentially many states, so the search gives up at this many,
// before it fills the memory.
const max_explored_states = 1 << 16

pub data Move<Output: Plain> { next: Size, output: Output }

// There's a row of moves for each state, with a column for each input. State 0 is the first.
pub type Machine<Output: Plain> { pub readonly rows: List<List<Move<Output>>> }

pub fn Machine.state_count(self) -> Size { @rows.size }

pub fn Machine.move(self, state: Size, column: Size) -> Move<Output> { @rows[state][column] }

// Returns none if `step` reaches too many states from `start`.
pub fn build<State: Key + Owned + Copy, Output: Plain + Key>(
  start: State,
  columns: Size,
  step: fn(State, Size) -> (State, Output),
) -> Machine<Output>? {
  require columns > 0

  var states: List<State> = [start], numbers = Map.of_pairs([(start, Size(0))])
  var rows = List<List<Move<Output>>>()
  while rows.size < states.size {
    if states.size > max_explored_states { return none }
    var row = List<Move<Output>>()
    for column in 0..columns {
      (state, output) = step(states[rows.size], column)
      next = number_of(edit numbers, state)
      if next == states.size { states.push(state) }
      row.push(Move { next, output })
    }

    rows.push(row)
  }

  Machine { rows: minimized(rows) }
}

// Numbers distinct keys from 0, in the order that they're first seen.
fn number_of<K: Key + Owned + Copy>(edit numbers: Map<K, Size>, key: K) -> Size {
  unused = numbers.size
  numbers.get_or_insert(key, unused)
}

// Moore's algorithm: begin with all the states in one group, and split a group for as long as its
// states differ in their outputs or in the groups that they lead to.
fn minimized<Output: Plain + Key>(rows: [List<Move<Output>>]) -> List<List<Move<Output>>> {
  var groups = List.filled(rows.size, Size(0))
  loop {
    var distinct = Map<List<Move<Output>>, Size>(), finer = List<Size>()
    for row in rows {
      finer.push(number_of(edit distinct, row.map(move => Move {
        ..move,
        next: groups[move.next],
      })))
    }

    // If nothing split, each group kept its number, so the distinct rows are the new machine.
    if finer == groups { return distinct.keys() }
    groups = finer
  }
}
