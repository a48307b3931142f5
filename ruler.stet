// Works out how much of a text fits in a column, without keeping any of the text.

import ./code_tracker { CodeTracker, CodedCharacter }
import ./column { Column }
import ./compiler/tables { Tables, are_compiled, start_is_sound, widest }
import ./model/codes { code_after, first_code, first_code_stays }
import ./model/cut { Room, cut_in, settled_is_kept, settled_stays }
import ./model/scan { characters_of, ended_in, text_ends, text_goes_on }
import ./scanner { Segmenter }
import ./tally { Fit, Tally }

// A ruler looks for an overflow after each portion of a chunk, so it reads little beyond one.
const portion_size = 64

// Measures one text after another against a column.
pub type Ruler {
  column: read Column,
  segmenter: Segmenter,
  tally: Tally,
  widest: u8,
  // This is only kept up to date in a column that trims.
  codes: CodeTracker = CodeTracker(),
  // This follows from `codes`. It's kept for speed, since each write and flush asks for it.
  open_is_trimmable: Bool = false,
  // The bytes of this text that the segmenter has read, and those that came after an overflow.
  taken: ProofOnly<List<u8>> = proof_only([]),
  skipped: ProofOnly<List<u8>> = proof_only([]),
}
  claim identical(@segmenter.tables_used(), @column.tables) and @widest == widest(@column.tables)
  claim @segmenter.has_read(@taken)
    and @tally.has_counted(
      @room(),
      @column.tables,
      first_code(@taken),
      ended_in(@column.tables, @taken),
    )
  claim if @column.trims {
    @codes.open_code == code_after(first_code(@taken), ended_in(@column.tables, @taken))
  }
  claim if not @taken.is_empty() or not @column.trims {
    @open_is_trimmable == @room().is_trimmable(@column.tables, @codes.open_code)
  }
  claim @skipped.is_empty() or @room().overflows(@column.tables, @taken)
  claim every method {
    identical(@tables_used(), (old self).tables_used()) and @room() == (old self).room()
  }

internal spec fn Ruler.tables_used(self) -> Tables { @segmenter.tables_used() }

internal spec fn Ruler.room(self) -> Room { @column.room() }

// All that has been fed since the last `finish`.
internal spec fn Ruler.text(self) -> [u8] { @taken + @skipped }

pub fn Ruler.new(column: Column) -> Ruler {
  claim identical(result.tables_used(), column.tables_used())
    and result.room() == column.room()
    and result.text() == []

  Ruler {
    column,
    segmenter: Segmenter(column.tables),
    tally: Tally(column.width, column.ellipsis_widths),
    widest: widest(column.tables),
  }
}

pub fn Ruler.feed(edit self, chunk: [u8]) {
  claim never allocates
  claim @text() == (old self).text() + chunk

  var rest = chunk
  while not rest.is_empty() and not @has_overflowed() {
    // No byte is passed over until the text has overflowed.
    invariant @text() + rest == (old self).text() + chunk

    portion = rest.first_items(portion_size)
    @take_portion(portion)
    rest = rest[portion.size..]
  }

  @skipped = proof_only(@skipped + rest)
}

// Without `inline`, a column that trims is a fifth slower.
inline fn Ruler.take_portion(edit self, portion: [u8]) {
  proved require @skipped.is_empty()
  claim @taken == old @taken + portion and @skipped.is_empty()

  spec ended = ended_in(@tables_used(), @taken)
  spec (room, tables, first) = (@room(), @tables_used(), first_code(@taken + portion))
  proof text_goes_on(tables, @taken, portion)
  proof first_code_stays(tables, @taken, portion)

  // The last of these loops would do for any column. The first two are copies that stay for speed.
  // Both skip the codes, and the first also skips looking up the ellipsis's width.
  if @tally.ellipsis.is_fixed() and not @column.trims {
    @segmenter.feed(portion, character => {
      invariant @tally.has_counted(room, tables, first, ended + @segmenter.latest_reports())

      @tally.add(character, @tally.ellipsis.alone)
    })
  } else if not @column.trims {
    @segmenter.feed_in_detail(portion, (character, state, _) => {
      invariant @tally.has_counted(room, tables, first, ended + @segmenter.latest_reports())

      @tally.add(character, @tally.ellipsis.after(state))
    })
  } else {
    @codes.feed(edit @segmenter, portion, coded => {
      invariant @tally.has_counted(room, tables, first, ended + @segmenter.latest_reports())
      invariant @codes.open_code == code_after(first, ended + @segmenter.latest_reports())

      count(edit @tally, @column, coded)
    })

    @open_is_trimmable = @column.is_trimmable(@codes.open_code)
  }

  @taken = proof_only(@taken + portion)
}

// Tallies a character in any column.
fn count(edit tally: Tally, column: Column, coded: CodedCharacter) {
  tally.add(coded.character, tally.ellipsis.after(coded.state), column.is_trimmable(coded.code))
}

// Once this is true the rest of the text makes no difference, so there's no need to feed it.
pub fn Ruler.has_overflowed(self) -> Bool {
  claim if are_compiled(@tables_used()) {
    result == @room().overflows(@tables_used(), @text())
  } by {
    settled_stays(@room(), @tables_used(), @taken, @skipped)
  }

  // A character never gets narrower, so there's no need to wait for the open one to end.
  @tally.seen.width + @segmenter.open_width() > @tally.column_width
}

// How many of the text's first bytes will be kept, however it goes on. After an overflow, that's
// all that will be.
pub fn Ruler.settled(self) -> Size {
  claim if are_compiled(@tables_used()) { result == @room().settled(@tables_used(), @text()) } by {
    settled_stays(@room(), @tables_used(), @taken, @skipped)
  }

  // The open character counts if it fits however wide it grows, as it may go on for ever.
  keeps_open = @tally.has_room_for(@widest) and not @open_is_trimmable
  if keeps_open { @segmenter.open_end() } else { @tally.short.size }
}

// Ends the text, and makes the ruler ready for another.
pub fn Ruler.finish(edit self) -> Fit {
  spec tables = (old self).tables_used()
  spec room = (old self).room()
  claim never allocates
  claim @text() == []
  claim if are_compiled(tables) { cut_in(result) == room.cut(tables, (old self).text()) }

  proof text_ends(tables, @taken)
  proof first_code_stays(tables, @taken, @skipped)
  proof if are_compiled(tables) {
    start_is_sound(tables)
    settled_stays(room, tables, @taken, @skipped)
    settled_is_kept(room, tables, @taken)
    settled_is_kept(room, tables, @text())
  }

  @codes.finish(edit @segmenter, coded => count(edit @tally, @column, coded))
  prove if are_compiled(tables) {
    @tally.has_counted(room, tables, first_code(@taken), characters_of(tables, @taken))
  }

  fit = @tally.fit()
  @tally = Tally(@tally.column_width, @tally.ellipsis)
  (@taken, @skipped) = (proof_only([]), proof_only([]))
  fit
}
