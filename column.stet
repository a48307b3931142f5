// Works out how much of a text fits in a column, without keeping any of the text.

import ./compiler/tables {
  State, Tables, are_compiled, is_in_rows, is_reached, last_step_for, reached_state_has_row,
  role_of, start_is_sound, state_of_row, widest,
}
import ./ellipsis_widths { EllipsisWidths }
import ./model/codes { code_after, first_code, first_code_stays }
import ./model/cut { Room, cut_in, settled_is_kept, settled_stays, width_of }
import ./model/ellipsis { is_measured, width_added, widths_add_up }
import ./model/scan {
  Place, characters_of, ended_in, final_reports, scan_goes_on, text_ends, text_goes_on,
}
import ./model/symbols { cut_short, leftover, symbols_of, whole_symbols }
import ./scanner { Segmenter }
import ./tally { Fit, Tally }
import ./tercet { CodeOrDamaged }

// A ruler looks for an overflow after each piece, so it reads at most this far beyond one.
const piece_size = 64

// A width, and the ellipsis that marks text which was cut to it.
pub type Column {
  internal readonly tables: read Tables,
  pub readonly width: Size,
  pub readonly ellipsis: List<u8>,
  pub readonly trims: Bool,
  internal readonly ellipsis_widths: EllipsisWidths,
}

internal spec fn Column.tables_used(self) -> Tables { @tables }

internal spec fn Column.room(self) -> Room {
  Room { column: @width, ellipsis: @ellipsis_widths, trims: @trims }
}

// Some text would change how the ellipsis is read, so that the two could overflow the column.
pub data UnstableEllipsis {}

UnstableEllipsis is Shown {
  fn text(self) -> Text {
    "the ellipsis could take more room after some text than it does alone"
  }
}

// A column that `trims` leaves out any blanks and ends that would come just before its ellipsis.
pub fn Column.new(tables: Tables, width: Size, ellipsis: [u8], trims: Bool = false) -> Column
    fails UnstableEllipsis {
  from tables
  claim if succeeds {
    identical(result.tables_used(), tables)
      and result.ellipsis == ellipsis
      and result.room().column == width
      and result.room().trims == trims
      and if are_compiled(tables) {
        result.room().ellipsis.alone == width_of(characters_of(tables, ellipsis))
      }
  }

  claim if succeeds { is_measured(tables, ellipsis, result.room().ellipsis) }

  // A trail byte would complete a symbol that was cut short.
  if ellipsis.first() is some(byte) and tercet.is_trail(byte) { fail UnstableEllipsis {} }

  alone = added_width(Segmenter(tables), ellipsis)
  var widths = EllipsisWidths(alone)
  proof if are_compiled(tables) { start_is_sound(tables) }
  for row in 0..tables.state_count() {
    invariant every state: State {
      widths.after(state)
        == if is_in_rows(tables, state, row) { width_added(tables, state, ellipsis) } else { alone }
    }

    state = state_of_row(tables, row)

    proof widths_add_up(tables, Place { state }, symbols_of(ellipsis))
    added = added_width(scanner.resume(tables, state), ellipsis)
    if added > alone { fail UnstableEllipsis {} }
    if added < alone { widths.narrow(state, added) }
  }

  prove every state: State {
    if is_reached(tables, state) { widths.after(state) == width_added(tables, state, ellipsis) }
  } by {
    reached_state_has_row(tables, state)
  }

  Column { tables, width, ellipsis, trims, ellipsis_widths: widths }
}

// Whether a character that begins with this code is a gap, which the ellipsis can't follow.
fn Column.is_gap(self, code: CodeOrDamaged) -> Bool {
  @trims and role_of(@tables, code) != :content
}

fn added_width(take segmenter: Segmenter, text: [u8]) -> Size {
  spec tables = (old segmenter).tables_used()
  spec start = (old segmenter).place()
  proved require segmenter.pending() == []
  claim result
    == width_of(final_reports(tables, start, symbols_of(text)))
      - last_step_for(tables, start.state).width

  var width = -Int(segmenter.open_width())
  spec open_width = width
  proof scan_goes_on(tables, start, whole_symbols(text), cut_short(leftover(text)))
  segmenter.feed(text, character => {
    invariant width == open_width + width_of(segmenter.latest_reports())

    width += character.width
  })

  segmenter.finish(character => width += character.width)
  width
}

// Measures one text after another against a column.
pub type Ruler {
  column: read Column,
  segmenter: Segmenter,
  tally: Tally,
  widest: u8,
  // Whether the open character is a gap.
  is_in_gap: Bool = false,
  // The bytes of this text that the segmenter has read, and those that came after an overflow.
  taken: ProofOnly<List<u8>> = proof_only([]),
  skipped: ProofOnly<List<u8>> = proof_only([]),
}
  claim identical(@segmenter.tables_used(), @column.tables) and @widest == widest(@column.tables)
  claim @segmenter.has_read(@taken)
    and @tally.has_counted(
      @room(),
      @column.tables,
      first_code(@taken),
      ended_in(@column.tables, @taken),
    )
  claim if not @taken.is_empty() or not @column.trims {
    @is_in_gap == @room()
      .is_gap(@column.tables, code_after(first_code(@taken), ended_in(@column.tables, @taken)))
  }
  claim @skipped.is_empty() or @room().overflows(@column.tables, @taken)
  claim every method {
    identical(@tables_used(), (old self).tables_used()) and @room() == (old self).room()
  }

internal spec fn Ruler.tables_used(self) -> Tables { @segmenter.tables_used() }

internal spec fn Ruler.room(self) -> Room { @column.room() }

// All that has been fed since the last `finish`.
internal spec fn Ruler.text(self) -> [u8] { @taken + @skipped }

pub fn Ruler.new(column: Column) -> Ruler {
  claim identical(result.tables_used(), column.tables_used())
    and result.room() == column.room()
    and result.text() == []

  Ruler {
    column,
    segmenter: Segmenter(column.tables),
    tally: Tally(column.width, column.ellipsis_widths),
    widest: widest(column.tables),
  }
}

pub fn Ruler.feed(edit self, chunk: [u8]) {
  claim never allocates
  claim @text() == (old self).text() + chunk

  var rest = chunk
  while not rest.is_empty() and not @has_overflowed() {
    // No byte is passed over until the text has overflowed.
    invariant @text() + rest == (old self).text() + chunk

    piece = rest.first_items(piece_size)
    @take_piece(piece)
    rest = rest[piece.size..]
  }

  @skipped = proof_only(@skipped + rest)
}

fn Ruler.take_piece(edit self, piece: [u8]) {
  proved require @skipped.is_empty()
  claim @taken == old @taken + piece and @skipped.is_empty()

  spec ended = ended_in(@tables_used(), @taken)
  spec (room, tables, first) = (@room(), @tables_used(), first_code(@taken + piece))
  proof text_goes_on(tables, @taken, piece)
  proof first_code_stays(tables, @taken, piece)

  // Most ellipses never join, and run up to a tenth faster without the lookup.
  if @tally.ellipsis.is_fixed() and not @column.trims {
    @segmenter.feed(piece, character => {
      invariant @tally.has_counted(room, tables, first, ended + @segmenter.latest_reports())

      @tally.add(character, @tally.ellipsis.alone)
    })
  } else if @column.trims {
    // Asking this first, or writing its loop here, slows short untrimmed texts by a twentieth.
    @take_piece_with_gaps(piece)
    return
  } else {
    @segmenter.feed_with_states(piece, (character, state, _) => {
      invariant @tally.has_counted(room, tables, first, ended + @segmenter.latest_reports())

      @tally.add(character, @tally.ellipsis.after(state))
    })
  }

  @taken = proof_only(@taken + piece)
}

fn Ruler.take_piece_with_gaps(edit self, piece: [u8]) {
  proved require @skipped.is_empty()
  claim @taken == old @taken + piece and @skipped.is_empty()

  spec ended = ended_in(@tables_used(), @taken)
  spec (room, tables, first) = (@room(), @tables_used(), first_code(@taken + piece))
  proof text_goes_on(tables, @taken, piece)
  proof first_code_stays(tables, @taken, piece)

  // Each character's first code comes with the character before it, but for the text's first.
  if @segmenter.open_end() == 0 { @is_in_gap = @column.is_gap(@segmenter.next_code(piece)) }
  @segmenter.feed_with_states(piece, (character, state, next) => {
    invariant @tally.has_counted(room, tables, first, ended + @segmenter.latest_reports())
    invariant @is_in_gap
      == room.is_gap(tables, code_after(first, ended + @segmenter.latest_reports()))

    @tally.add(character, @tally.ellipsis.after(state), @is_in_gap)
    @is_in_gap = next is some(code) and @column.is_gap(code)
  })

  @taken = proof_only(@taken + piece)
}

// Once this is true the rest of the text makes no difference, so there's no need to feed it.
pub fn Ruler.has_overflowed(self) -> Bool {
  claim if are_compiled(@tables_used()) {
    result == @room().overflows(@tables_used(), @text())
  } by {
    settled_stays(@room(), @tables_used(), @taken, @skipped)
  }

  // A character never gets narrower, so there's no need to wait for the open one to end.
  @tally.seen.width + @segmenter.open_width() > @tally.column_width
}

// How many of the text's first bytes will be kept, however it goes on. After an overflow, that's
// all that will be.
pub fn Ruler.settled(self) -> Size {
  claim if are_compiled(@tables_used()) { result == @room().settled(@tables_used(), @text()) } by {
    settled_stays(@room(), @tables_used(), @taken, @skipped)
  }

  // The open character counts if it fits however wide it grows, as it may go on for ever.
  keeps_open = @tally.has_room_for(@widest) and not @is_in_gap
  if keeps_open { @segmenter.open_end() } else { @tally.short.size }
}

// Ends the text, and makes the ruler ready for another.
pub fn Ruler.finish(edit self) -> Fit {
  spec tables = (old self).tables_used()
  spec room = (old self).room()
  claim never allocates
  claim @text() == []
  claim if are_compiled(tables) { cut_in(result) == room.cut(tables, (old self).text()) }

  proof text_ends(tables, @taken)
  proof first_code_stays(tables, @taken, @skipped)
  proof if are_compiled(tables) {
    start_is_sound(tables)
    settled_stays(room, tables, @taken, @skipped)
    settled_is_kept(room, tables, @taken)
    settled_is_kept(room, tables, @text())
  }

  @segmenter.finish_with_states((character, state, next) => {
    @tally.add(character, @tally.ellipsis.after(state), @is_in_gap)
    @is_in_gap = next is some(code) and @column.is_gap(code)
  })

  prove if are_compiled(tables) {
    @tally.has_counted(room, tables, first_code(@taken), characters_of(tables, @taken))
  }

  fit = @tally.fit()
  @tally = Tally(@tally.column_width, @tally.ellipsis)
  (@taken, @skipped) = (proof_only([]), proof_only([]))
  fit
}
