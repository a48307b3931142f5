// How much wider an ellipsis makes a text. It may join the text's last character, so that depends
// on the state that the text ends in.

import ./compiler/tables { State }

pub type EllipsisWidths {
  pub readonly alone: Size,
  // This stops at the last state where the ellipsis is narrower, so it's empty if it never joins.
  by_state: List<Size> = [],
}
  claim every width in @by_state { width <= @alone }

pub fn EllipsisWidths.new(alone: Size) -> EllipsisWidths { EllipsisWidths { alone } }

pub fn EllipsisWidths.after(self, state: State) -> Size {
  claim result <= @alone

  @by_state.get(state) else @alone
}

// Whether it adds the same width after any text.
pub fn EllipsisWidths.is_fixed(self) -> Bool { @by_state.is_empty() }

pub fn EllipsisWidths.narrow(edit self, state: State, width: Size) {
  require width < @alone

  claim @after(state) == width
  claim every other: State { other == state or @after(other) == (old self).after(other) }

  @by_state.grow_to(Int(state) + 1, @alone)
  @by_state[state] = width
}
