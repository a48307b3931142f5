// Measures how much wider an ellipsis makes a text. It may join the text's last character, so that
// depends on the state that the text ends in.

import ./compiler/tables {
  State, Tables, are_compiled, is_in_rows, is_reached, last_step_for, reached_state_has_row,
  start_is_sound, state_of_row,
}
import ./model/cut { width_of }
import ./model/ellipsis { is_measured, width_added, widths_add_up }
import ./model/scan { Place, characters_of, final_reports, scan_goes_on }
import ./model/symbols { cut_short, leftover, symbols_of, whole_symbols }
import ./scanner { Segmenter }
import ./tercet

pub type EllipsisWidths {
  pub readonly alone: Size,
  // This stops at the last state where the ellipsis is narrower, so it's empty if it never joins.
  by_state: List<Size> = [],
}
  claim every width in @by_state { width <= @alone }

pub fn EllipsisWidths.new(alone: Size) -> EllipsisWidths { EllipsisWidths { alone } }

pub fn EllipsisWidths.after(self, state: State) -> Size {
  claim result <= @alone

  @by_state.get(state) else @alone
}

// Whether it adds the same width after any text.
pub fn EllipsisWidths.is_fixed(self) -> Bool { @by_state.is_empty() }

fn EllipsisWidths.narrow(edit self, state: State, width: Size) {
  require width < @alone

  claim @after(state) == width
  claim every other: State { other == state or @after(other) == (old self).after(other) }

  @by_state.grow_to(Int(state) + 1, @alone)
  @by_state[state] = width
}

// Some text would change how the ellipsis is read, so that the two could overflow the column.
pub data UnstableEllipsis {}

UnstableEllipsis is Shown {
  fn text(self) -> Text {
    "the ellipsis could take more room after some text than it does alone"
  }
}

// Segments the ellipsis alone, and then from each state that a text could end in.
pub fn measure(tables: Tables, ellipsis: [u8]) -> EllipsisWidths fails UnstableEllipsis {
  claim if succeeds { is_measured(tables, ellipsis, result) }
  claim if succeeds and are_compiled(tables) {
    result.alone == width_of(characters_of(tables, ellipsis))
  }

  // A trail byte would complete a symbol that was cut short.
  if ellipsis.first() is some(byte) and tercet.is_trail(byte) { fail UnstableEllipsis {} }

  alone = added_width(Segmenter(tables), ellipsis)
  var widths = EllipsisWidths(alone)
  proof if are_compiled(tables) { start_is_sound(tables) }
  for row in 0..tables.state_count() {
    invariant every state: State {
      widths.after(state)
        == if is_in_rows(tables, state, row) { width_added(tables, state, ellipsis) } else { alone }
    }

    state = state_of_row(tables, row)

    proof widths_add_up(tables, Place { state }, symbols_of(ellipsis))
    added = added_width(scanner.resume(tables, state), ellipsis)
    if added > alone { fail UnstableEllipsis {} }
    if added < alone { widths.narrow(state, added) }
  }

  prove every state: State {
    if is_reached(tables, state) { widths.after(state) == width_added(tables, state, ellipsis) }
  } by {
    reached_state_has_row(tables, state)
  }

  widths
}

fn added_width(take segmenter: Segmenter, text: [u8]) -> Size {
  spec tables = (old segmenter).tables_used()
  spec start = (old segmenter).place()
  proved require segmenter.pending() == []
  claim result
    == width_of(final_reports(tables, start, symbols_of(text)))
      - last_step_for(tables, start.state).width

  var width = -Int(segmenter.open_width())
  spec open_width = width
  proof scan_goes_on(tables, start, whole_symbols(text), cut_short(leftover(text)))
  segmenter.feed(text, character => {
    invariant width == open_width + width_of(segmenter.latest_reports())

    width += character.width
  })

  segmenter.finish(character => width += character.width)
  width
}
