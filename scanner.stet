// Runs the tables over text that arrives in chunks.

import ./compiler/tables { State, Step, Tables, first_state, step, step_at_end }
import ./model/scan { Place, Span, final_reports, place_after, place_in, reports, span_of }
import ./model/symbols { cut_short, first_symbol, first_symbol_stays, leftover, whole_symbols }
import ./tercet { CodeOrDamaged, Symbol }

// A visible character. `start` and `end` count bytes from the start of the text, and `starts_word`
// says whether there's a word boundary at `start`.
pub data Character { start: Size, end: Size, width: u8, starts_word: Bool }

// The character that has begun and not yet ended.
type OpenCharacter { state: State = first_state, start: Size = 0 }

pub type Segmenter {
  tables: read Tables,
  open: OpenCharacter = OpenCharacter {},
  // How many bytes of this text have been taken.
  pub readonly size: Size = 0,
  // The first bytes of a symbol that the last chunk ended inside.
  partial: [u8; 3] = [0; 3],
  partial_size: Size = 0,
  // What the latest call has passed to its `report`. Claims can't name a closure's calls.
  reported: ProofOnly<List<Span>> = proof_only([]),
} where partial_size <= 2
  claim @open.start + @partial_size <= @size
  claim first_symbol(@partial[..@partial_size]) is none

pub fn Segmenter.new(tables: Tables) -> Segmenter { Segmenter { tables } }

// A segmenter that's already inside a character, as some text would have left it.
pub fn resume(tables: Tables, state: State) -> Segmenter {
  Segmenter { tables, open: OpenCharacter { state } }
}

// The width so far of the character that hasn't ended, or 0 if there's none.
internal fn Segmenter.open_width(self) -> u8 { step_at_end(@tables, @open.state).width }

// Where the last whole symbol ends.
internal fn Segmenter.open_end(self) -> Size { @size - @partial_size }

// The symbol at `open_end`, if the text goes on with this chunk. Returns none if the chunk ends
// before that symbol does.
internal fn Segmenter.next_symbol(self, chunk: [u8]) -> Symbol? {
  require @partial_size + chunk.size > 0
  claim result == first_symbol(@pending() + chunk)

  (joined, size) = @partial_with(chunk)
  tercet.symbol_at(joined[..size], 0)
}

// The unfinished symbol's bytes, with as many of the chunk's as it could need, and their count.
inline fn Segmenter.partial_with(self, chunk: [u8]) -> ([u8; 3], Size) {
  spec bytes = @pending() + chunk

  var joined = @partial
  size = min(@partial_size + chunk.size, 3)
  joined[@partial_size..size].copy_from(chunk[..size - @partial_size])
  prove joined[..size] + bytes[size..] == bytes
  proof first_symbol_stays(joined[..size], bytes[size..])
  (joined, size)
}

internal spec fn Segmenter.tables_used(self) -> Tables { @tables }

internal spec fn Segmenter.place(self) -> Place { @open.place(@size - @partial_size) }

internal spec fn Segmenter.latest_reports(self) -> [Span] { @reported }

internal spec fn Segmenter.pending(self) -> [u8] { @partial[..@partial_size] }

spec fn OpenCharacter.place(self, end: Int) -> Place { Place { state: @state, start: @start, end } }

internal spec fn Segmenter.has_read(self, text: [u8]) -> Bool {
  @size == text.size and @place() == place_in(@tables, text) and @pending() == leftover(text)
}

// What the plain loop would report of a chunk that came next.
internal spec fn Segmenter.due(self, chunk: [u8]) -> [Span] {
  reports(@tables, @place(), whole_symbols(@pending() + chunk))
}

// The same, if the text ended here.
internal spec fn Segmenter.due_at_end(self) -> [Span] {
  final_reports(@tables, @place(), cut_short(@pending()))
}

// Reports each character that the chunk brings to an end. A character ends when the first symbol of
// the next has arrived. If `report` fails, the reports before it stand, and the chunk is only taken
// up to the symbol that brought the failed one. To go on, feed the text from `size`.
pub fn Segmenter.feed<E>(edit self, chunk: [u8], report: fn(Character) fails E) fails E {
  @feed_in_detail(chunk, (character, _, _) => report(character))
}

// The same, but this also reports the state that each character ends in, and the code that the next
// one begins with. code_tracker.stet gives each character its own.
internal fn Segmenter.feed_in_detail<E>(
  edit self,
  chunk: [u8],
  report: fn(Character, State, CodeOrDamaged?) fails E,
) fails E {
  claim old @size <= @size <= old @size + chunk.size

  // The next character begins where the last reported one ended, even after a failure.
  claim @place().start == (@reported.last()?.end else (old self).place().start)

  // It gets where the plain loop does, and reports the same characters in the same order.
  spec bytes = (old self).pending() + chunk
  spec goal = place_after(old @tables, (old self).place(), whole_symbols(bytes))
  spec due = (old self).due(chunk)
  claim if succeeds {
    @size == old @size + chunk.size
      and @place() == goal
      and @pending() == leftover(bytes)
      and @reported == due
  } else {
    // After a failure, the rest of the chunk would get it there.
    untaken = @pending() + chunk[@size - old @size..]
    place_after(@tables, @place(), whole_symbols(untaken)) == goal
      and leftover(untaken) == leftover(bytes)
      and @reported + reports(@tables, @place(), whole_symbols(untaken)) == due
  }

  @reported = proof_only([])
  var open = @open, at: Size = 0
  if @partial_size > 0 {
    (joined, joined_size) = @partial_with(chunk)
    symbol = tercet.symbol_at(joined[..joined_size], 0) else {
      (@partial, @partial_size) = (joined, joined_size)
      @size += chunk.size
      return
    }

    open.advance(
      step(@tables, open.state, symbol.code),
      symbol.code,
      @open_end(),
      edit @reported,
      report,
    )
    at = symbol.size - @partial_size
    prove bytes[symbol.size..] == chunk[at..]
  }

  // Checking the sum once here keeps the check out of the loop.
  size: Size = @size + chunk.size
  while at < chunk.size {
    spec rest = whole_symbols(chunk[at..])
    spec here = open.place(@size + at)

    invariant at <= chunk.size and open.start <= @size + at
    invariant open.start == (@reported.last()?.end else old @open.start)
    invariant leftover(chunk[at..]) == leftover(bytes)
    invariant place_after(@tables, here, rest) == goal
    invariant @reported + reports(@tables, here, rest) == due

    {
      // A symbol of one byte is its own code. This copy of the step skips the table's first stage.
      if chunk[at] < 0x80 {
        open.advance(
          step(@tables, open.state, chunk[at]),
          chunk[at],
          @size + at,
          edit @reported,
          report,
        )
        at += 1
      } else {
        symbol = tercet.symbol_at(chunk, at) else break
        open.advance(
          step(@tables, open.state, symbol.code),
          symbol.code,
          @size + at,
          edit @reported,
          report,
        )
        at += symbol.size
      }
    } catch failure {
      (@open, @size, @partial_size) = (open, @size + at, 0)
      fail failure
    }
  }

  @open = open
  @size = size
  @partial_size = chunk.size - at
  if @partial_size > 0 { @partial[..@partial_size].copy_from(chunk[at..]) }
}

// Reports what's left of the text, and makes the segmenter ready for another. If `report` fails,
// calling this again reports what's still left.
pub fn Segmenter.finish<E>(edit self, report: fn(Character) fails E) fails E {
  @finish_in_detail((character, _, _) => report(character))
}

internal fn Segmenter.finish_in_detail<E>(
  edit self,
  report: fn(Character, State, CodeOrDamaged?) fails E,
) fails E {
  claim if succeeds {
    @reported == (old self).due_at_end() and @place() == Place {} and @pending() == []
  } else {
    @reported + @due_at_end() == (old self).due_at_end()
  }

  @reported = proof_only([])
  if @partial_size > 0 {
    @open.advance(
      step(@tables, @open.state, tercet.damaged),
      tercet.damaged,
      @open_end(),
      edit @reported,
      report,
    )
    @partial_size = 0
  }

  @open.advance(step_at_end(@tables, @open.state), none, @size, edit @reported, report)
  (@open, @size) = (OpenCharacter {}, 0)
}

// `code` is that of the step's symbol, or none at the end of the text, and `offset` is where it
// begins. Nothing changes if `report` fails.
inline fn OpenCharacter.advance<E>(
  edit self,
  next: Step,
  code: CodeOrDamaged?,
  offset: Size,
  edit reported: ProofOnly<List<Span>>,
  report: fn(Character, State, CodeOrDamaged?) fails E,
) fails E {
  if next.mark != :continues {
    starts_word = next.mark == :ends_first_in_word
    character = Character { start: @start, end: offset, width: next.width, starts_word }
    report(character, @state, code)
    reported = proof_only(reported + [Span { ..span_of(character), state: @state, next: code }])
    @start = offset
  }

  @state = next.next
}
