// Works out how much of a text fits in a column, without keeping any of the text.

import ./compiler/tables { Tables, each_state, widest }
import ./scanner { Segmenter }
import ./tally { Fit, Tally }
import ./tercet

// A ruler looks for an overflow after each piece, so it reads at most this far beyond one.
const piece_size = 64

// A width, and the ellipsis that marks text which was cut to it.
pub type Column {
  tables: read Tables,
  pub readonly width: Size,
  pub readonly ellipsis: List<u8>,
  ellipsis_width: Size,
}

// Some text would change how the ellipsis is read, so that the two could overflow the column.
pub data UnstableEllipsis {}

UnstableEllipsis is Shown {
  fn text(self) -> Text {
    "the ellipsis could take more room after some text than it does alone"
  }
}

pub fn Column.new(tables: Tables, width: Size, ellipsis: [u8]) -> Column fails UnstableEllipsis {
  from tables

  // A trail byte would complete a symbol that was cut short.
  if ellipsis.first() is some(byte) and tercet.is_trail(byte) { fail UnstableEllipsis {} }

  ellipsis_width = added_width(Segmenter(tables), ellipsis)
  each_state(tables, state => {
    if added_width(scanner.resume(tables, state), ellipsis) > ellipsis_width {
      fail UnstableEllipsis {}
    }
  })

  Column { tables, width, ellipsis, ellipsis_width }
}

fn added_width(take segmenter: Segmenter, text: [u8]) -> Size {
  var width = -Int(segmenter.open_width())
  segmenter.feed(text, character => width += character.width)
  segmenter.finish(character => width += character.width)
  width
}

// Measures one text after another against a column.
pub type Ruler { segmenter: Segmenter, tally: Tally, widest: u8 }

pub fn Ruler.new(column: Column) -> Ruler {
  Ruler {
    segmenter: Segmenter(column.tables),
    tally: Tally { column_width: column.width, ellipsis_width: column.ellipsis_width },
    widest: widest(column.tables),
  }
}

pub fn Ruler.feed(edit self, chunk: [u8]) {
  claim never allocates

  for piece in chunk.chunks(piece_size) {
    if @has_overflowed() { break }
    @segmenter.feed(piece, character => @tally.add(character))
  }
}

// Once this is true the rest of the text makes no difference, so there's no need to feed it.
pub fn Ruler.has_overflowed(self) -> Bool {
  // A character never gets narrower, so there's no need to wait for the open one to end.
  @tally.seen.width + @segmenter.open_width() > @tally.column_width
}

// How many of the text's first bytes will be kept, however it goes on. After an overflow, that's
// all that will be.
pub fn Ruler.settled(self) -> Size {
  // The open character counts if it fits however wide it grows, as it may go on for ever.
  if @tally.has_room_for(@widest) { @segmenter.open_end() } else { @tally.short.size }
}

// Ends the text, and makes the ruler ready for another.
pub fn Ruler.finish(edit self) -> Fit {
  claim never allocates

  @segmenter.finish(character => @tally.add(character))
  fit = @tally.fit()
  @tally = Tally { column_width: @tally.column_width, ellipsis_width: @tally.ellipsis_width }
  fit
}
