// Runs the tables over text that arrives in chunks.

import ./compiler/tables { State, Step, Tables, first_state, step, step_at_end }
import ./tercet

// A visible character. `start` and `end` count bytes from the start of the text, and `starts_word`
// says whether there's a word boundary at `start`.
pub data Character { start: Size, end: Size, width: u8, starts_word: Bool }

// The character that has begun and not yet ended.
type OpenCharacter { state: State = first_state, start: Size = 0 }

pub type Segmenter {
  tables: read Tables,
  open: OpenCharacter = OpenCharacter {},
  // How many bytes of this text have been fed.
  pub readonly size: Size = 0,
  // The first bytes of a symbol that the last chunk ended inside.
  partial: [u8; 3] = [0; 3],
  partial_size: Size = 0,
} where partial_size <= 2
  claim @open.start + @partial_size <= @size

pub fn Segmenter.new(tables: Tables) -> Segmenter { Segmenter { tables } }

// A segmenter that's already inside a character, as some text would have left it.
pub fn resume(tables: Tables, state: State) -> Segmenter {
  Segmenter { tables, open: OpenCharacter { state } }
}

// The width so far of the character that hasn't ended, or 0 if there's none.
internal fn Segmenter.open_width(self) -> u8 { step_at_end(@tables, @open.state).width }

// Where the last whole symbol ends.
internal fn Segmenter.open_end(self) -> Size { @size - @partial_size }

// The last boundary that has been reported.
pub spec fn last_boundary(segmenter: Segmenter) -> Int { segmenter.open.start }

// Reports each character that the chunk brings to an end. A character ends when the first symbol of
// the next has arrived. If `report` fails, the chunk counts as not having been fed.
pub fn Segmenter.feed<E>(edit self, chunk: [u8], report: fn(Character) fails E) fails E {
  claim if succeeds { @size == old @size + chunk.size } else { identical(self, old self) }

  var open = @open, at: Size = 0
  if @partial_size > 0 {
    var joined = @partial
    joined_size = min(@partial_size + chunk.size, 3)
    joined[@partial_size..joined_size].copy_from(chunk[..joined_size - @partial_size])
    symbol = tercet.symbol_at(joined[..joined_size], 0) else {
      (@partial, @partial_size) = (joined, joined_size)
      @size += chunk.size
      return
    }

    open.advance(step(@tables, open.state, symbol.code), @open_end(), report)
    at = symbol.size - @partial_size
  }

  // Checking the sum once here keeps the check out of the loop.
  size: Size = @size + chunk.size
  while at < chunk.size {
    // A symbol of one byte is its own code. This copy of the step skips the table's first stage.
    if chunk[at] < 0x80 {
      open.advance(step(@tables, open.state, chunk[at]), @size + at, report)
      at += 1
    } else {
      symbol = tercet.symbol_at(chunk, at) else break
      open.advance(step(@tables, open.state, symbol.code), @size + at, report)
      at += symbol.size
    }
  }

  @open = open
  @size = size
  @partial_size = chunk.size - at
  @partial[..@partial_size].copy_from(chunk[at..])
}

// Reports what's left of the text, and makes the segmenter ready for another.
pub fn Segmenter.finish<E>(edit self, report: fn(Character) fails E) fails E {
  var open = copy @open
  if @partial_size > 0 {
    open.advance(step(@tables, open.state, tercet.damaged), @open_end(), report)
  }

  open.advance(step_at_end(@tables, open.state), @size, report)
  (@open, @size, @partial_size) = (OpenCharacter {}, 0, 0)
}

// `offset` is where the step's symbol begins.
inline fn OpenCharacter.advance<E>(
  edit self,
  next: Step,
  offset: Size,
  report: fn(Character) fails E,
) fails E {
  if next.mark != :continues {
    starts_word = next.mark == :ends_first_in_word
    report(Character { start: @start, end: offset, width: next.width, starts_word })
    @start = offset
  }

  @state = next.next
}
