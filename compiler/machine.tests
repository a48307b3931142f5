test "states that behave alike are merged" {
  // It counts to 12, but only says whether the count is a multiple of 3.
  machine = try build(0, 2, _ => 0, (count, input) => ((count + input) % 12, count % 3 == 0))
  expect machine.state_count() == 3
}

test "states that only differ far ahead stay apart" {
  machine = try build(0, 1, _ => 0, (count, _) => ((count + 1) % 50, count == 49))
  expect machine.state_count() == 50
}

type SmallState = Int where 0 <= it < 6

test "a machine gives its step function's outputs" (
  table: [(SmallState, Bool); 12],
  inputs: List<Bool>,
) {
  machine = try build(SmallState(0), 2, _ => 0, (state, input) => table[state * 2 + input])
  var plain_state = 0, state: Size = 0
  for input in inputs {
    (next, output) = table[plain_state * 2 + Int(input)]
    move = machine.move(state, Int(input))
    expect move.output == output
    (plain_state, state) = (next, move.next)
  }
}

test "the search gives up past 65,536 states" {
  expect build(0, 1, _ => 0, (count, _) => ((count + 1) % 65_536, false)) is not none
  expect build(0, 1, _ => 0, (count, _) => ((count + 1) % 65_537, false)) is none
}

test "the search gives up once its states hold more than 2^24 items" {
  expect build(0, 1, _ => 1 << 20, (count, _) => ((count + 1) % 16, false)) is not none
  expect build(0, 1, count => (1 << 20) + Int(count == 15), (count, _) => ((count + 1) % 16, false))
    is none
}
