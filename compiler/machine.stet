// Builds the smallest state machine that behaves as a given step function does.

// A few rules can ask for exponentially many states, and many rules make each state large. So the
// search gives up at this many states, or at this size in all, before it fills the memory.
//
// README.md's figure rests on these. The states take up to 270 MB, a machine's moves 70 MB and 2 MB
// of rules 90 MB. The most that's held at once is the rules, the states, the character machine, and
// three copies of the word machine's moves as they're minimized.
const max_explored_states = 1 << 16
const max_explored_size = 1 << 24

// `next` is no wider than the limit on states needs, since a machine can have 17 million moves.
pub data Move<Output: Plain> { next: u16, output: Output }

// There's a row of moves for each state, with a column for each input. State 0 is the first.
pub type Machine<State: Owned, Output: Plain> {
  pub readonly rows: List<List<Move<Output>>>,
  // The step function's states, and the state of the machine that each was merged into.
  explored: ProofOnly<List<State>>,
  groups: ProofOnly<List<Size>>,
}

pub spec fn Machine.stands_for(self, number: Int, state: State) -> Bool {
  opaque

  any i, each in @explored {
    identical(each, state) and @groups.get(i) is some(group) and group == number
  }
}

// Each row has every column, and each move leads to a row.
pub spec fn is_closed<Output: Plain>(rows: [List<Move<Output>>], columns: Int, count: Int) -> Bool {
  every row in rows {
    row.size == columns and every move in row { move.next < count }
  }
}

pub fn Machine.state_count(self) -> Size { @rows.size }

pub fn Machine.move(self, state: Size, column: Size) -> Move<Output> { @rows[state][column] }

// Returns none if the states that `step` reaches from `start` are too many or too large. `size_of`
// counts the items that a state holds.
pub fn build<State: Key + Owned + Copy, Output: Plain + Key>(
  start: State,
  columns: Size,
  size_of: fn(State) -> Size,
  step: fn(State, Size) -> (State, Output),
) -> Machine<State, Output>? {
  require columns > 0

  // The machine starts as `step` does, gives the same outputs, and goes on doing so.
  claim if result is some(machine) {
    machine.rows.size > 0
      and is_closed(machine.rows, columns, machine.rows.size)
      and machine.stands_for(0, start)
  }

  claim if result is some(machine) {
    every number: Size {
      every state: State {
        if machine.stands_for(number, state) {
          number < machine.rows.size and every column in 0..columns {
            machine.rows[number][column].output == step(state, column).1
              and machine.stands_for(machine.rows[number][column].next, step(state, column).0)
          }
        }
      }
    }
  }

  // Each state is only kept here, as a copy that has no room to spare.
  var numbers = Map.of_pairs([(start, Size(0))])
  var rows = List<List<Move<Output>>>(), explored_size = size_of(start)
  while rows.size < numbers.size {
    spec states = numbers.keys()

    invariant rows.size <= states.size and states.size > 0 and states[0] == start
    invariant is_numbered(numbers) and is_closed(rows, columns, states.size)
    invariant every i, row in rows {
      every column, move in row { step(states[i], column) == (states[move.next], move.output) }
    }

    var row = List<Move<Output>>()
    row.reserve_exact(columns)
    for column in 0..columns {
      spec found = numbers.keys()

      invariant states.is_prefix_of(found) and row.size == column and is_numbered(numbers)
      invariant every done, move in row {
        move.next < found.size and step(states[rows.size], done) == (found[move.next], move.output)
      }

      (state, output) = step(numbers.key_at(rows.size), column)
      count = numbers.size
      next = number_of(edit numbers, state)
      if next == count {
        explored_size += size_of(state)
        if numbers.size > max_explored_states or explored_size > max_explored_size { return none }
      }

      row.push(Move { next: u16(next), output })
    }

    rows.push(row)
  }

  (smallest, groups) = minimized(rows)
  Machine { rows: smallest, explored: proof_only(numbers.keys()), groups: proof_only(groups) }
}

spec fn is_numbered<K: Key + Owned + Copy>(numbers: Map<K, Size>) -> Bool {
  every i, entry in numbers.entry_list() { entry.value == i }
}

// Numbers distinct keys from 0, in the order that they're first seen.
fn number_of<K: Key + Owned + Copy>(edit numbers: Map<K, Size>, key: K) -> Size {
  proved require is_numbered(numbers)
  claim is_numbered(numbers) and numbers.keys().get(result) == key
  claim numbers.keys()
    == if result < old numbers.size { (old numbers).keys() } else { (old numbers).keys() + [key] }

  unused = numbers.size
  numbers.get_or_insert(key, unused)
}

// Moore's algorithm: begin with all the states in one group, and split a group for as long as its
// states differ in their outputs or in the groups that they lead to.
// Returns the new rows, and each state's group.
fn minimized<Output: Plain + Key>(
  rows: [List<Move<Output>>],
) -> (List<List<Move<Output>>>, List<Size>) {
  claim result.1.size == rows.size and (rows.size == 0 or result.1[0] == 0)
  claim every state, row in rows {
    result.0.get(result.1[state]) is some(new_row) and is_regrouped(row, result.1, new_row)
  }

  claim every group in 0..result.0.size { result.1.has(group) }

  var groups = List.filled(rows.size, Size(0))
  loop {
    var distinct = Map<List<Move<Output>>, Size>(), finer = List<Size>()
    for at, row in rows {
      invariant is_numbered(distinct) and finer.size == at and (at == 0 or finer[0] == 0)
      invariant every state in 0..at {
        distinct.keys().get(finer[state]) is some(new_row)
          and is_regrouped(rows[state], groups, new_row)
      }

      invariant every group in 0..distinct.size { finer.has(group) }

      finer.push(number_of(edit distinct, row.map(move => Move {
        ..move,
        next: u16(groups[move.next]),
      })))
    }

    // If nothing split, each group kept its number, so the distinct rows are the new machine.
    if finer == groups { return (distinct.keys(), groups) }
    groups = finer
  }
}

spec fn is_regrouped<Output: Plain + Key>(
  row: [Move<Output>],
  groups: [Size],
  new_row: [Move<Output>],
) -> Bool {
  new_row.size == row.size and every column, move in row {
    groups.get(move.next) == new_row[column].next and new_row[column].output == move.output
  }
}
