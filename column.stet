// A place to fit text in, which truncation and wrapping share.

import ./compiler/tables {
  State, Tables, are_compiled, is_in_rows, is_reached, last_step_for, reached_state_has_row,
  role_of, start_is_sound, state_of_row,
}
import ./ellipsis_widths { EllipsisWidths }
import ./model/cut { Room, width_of }
import ./model/ellipsis { is_measured, width_added, widths_add_up }
import ./model/scan { Place, characters_of, final_reports, scan_goes_on }
import ./model/symbols { cut_short, leftover, symbols_of, whole_symbols }
import ./scanner { Segmenter }
import ./tercet { CodeOrDamaged }

// A width, and the ellipsis that marks text which was cut to it.
pub type Column {
  internal readonly tables: read Tables,
  pub readonly width: Size,
  pub readonly ellipsis: List<u8>,
  pub readonly trims: Bool,
  internal readonly ellipsis_widths: EllipsisWidths,
}

internal spec fn Column.tables_used(self) -> Tables { @tables }

internal spec fn Column.room(self) -> Room {
  Room { column: @width, ellipsis: @ellipsis_widths, trims: @trims }
}

// Some text would change how the ellipsis is read, so that the two could overflow the column.
pub data UnstableEllipsis {}

UnstableEllipsis is Shown {
  fn text(self) -> Text {
    "the ellipsis could take more room after some text than it does alone"
  }
}

// A column that `trims` leaves out any blanks and ends that would come just before its ellipsis.
pub fn Column.new(tables: Tables, width: Size, ellipsis: [u8], trims: Bool = false) -> Column
    fails UnstableEllipsis {
  from tables
  claim if succeeds {
    identical(result.tables_used(), tables)
      and result.ellipsis == ellipsis
      and result.room().column == width
      and result.room().trims == trims
      and if are_compiled(tables) {
        result.room().ellipsis.alone == width_of(characters_of(tables, ellipsis))
      }
  }

  claim if succeeds { is_measured(tables, ellipsis, result.room().ellipsis) }

  // A trail byte would complete a symbol that was cut short.
  if ellipsis.first() is some(byte) and tercet.is_trail(byte) { fail UnstableEllipsis {} }

  alone = added_width(Segmenter(tables), ellipsis)
  var widths = EllipsisWidths(alone)
  proof if are_compiled(tables) { start_is_sound(tables) }
  for row in 0..tables.state_count() {
    invariant every state: State {
      widths.after(state)
        == if is_in_rows(tables, state, row) { width_added(tables, state, ellipsis) } else { alone }
    }

    state = state_of_row(tables, row)

    proof widths_add_up(tables, Place { state }, symbols_of(ellipsis))
    added = added_width(scanner.resume(tables, state), ellipsis)
    if added > alone { fail UnstableEllipsis {} }
    if added < alone { widths.narrow(state, added) }
  }

  prove every state: State {
    if is_reached(tables, state) { widths.after(state) == width_added(tables, state, ellipsis) }
  } by {
    reached_state_has_row(tables, state)
  }

  Column { tables, width, ellipsis, trims, ellipsis_widths: widths }
}

// Whether a character that begins with this code is a gap, which the ellipsis can't follow.
internal fn Column.is_gap(self, code: CodeOrDamaged) -> Bool {
  @trims and role_of(@tables, code) != :content
}

fn added_width(take segmenter: Segmenter, text: [u8]) -> Size {
  spec tables = (old segmenter).tables_used()
  spec start = (old segmenter).place()
  proved require segmenter.pending() == []
  claim result
    == width_of(final_reports(tables, start, symbols_of(text)))
      - last_step_for(tables, start.state).width

  var width = -Int(segmenter.open_width())
  spec open_width = width
  proof scan_goes_on(tables, start, whole_symbols(text), cut_short(leftover(text)))
  segmenter.feed(text, character => {
    invariant width == open_width + width_of(segmenter.latest_reports())

    width += character.width
  })

  segmenter.finish(character => width += character.width)
  width
}
