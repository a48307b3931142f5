// Where a text is cut, and how much of that is known before the text has ended.

import ../compiler/tables { Tables, are_compiled, last_step_for, step_for, step_is_sound, widest }
import ../ellipsis_widths { EllipsisWidths }
import ../tally { Fit, Outcome }
import ../tercet { Symbol }
import ./boundaries { chain_rises, is_chain, is_sound, is_sound_in, stays_sound }
import ./scan {
  Place, Span, characters_of, end_of, ended_in, place_after, place_in, reports, text_ends,
  text_goes_on,
}
import ./symbols { cut_short, leftover, whole_symbols }

// A column's width, and its ellipsis's.
pub spec data Room { column: Size, ellipsis: EllipsisWidths }

// A Fit whose numbers have no limit.
pub spec data Cut { outcome: Outcome, kept: Int, width: Int }

pub spec fn cut_in(fit: Fit) -> Cut {
  Cut { outcome: fit.outcome, kept: fit.kept, width: fit.width }
}

pub spec fn width_of(spans: [Span]) -> Int { spans.sum(span => Int(span.width)) }

pub spec fn Room.width_with_ellipsis(self, run: [Span]) -> Int {
  last = run.last() else return @ellipsis.alone
  width_of(run) + @ellipsis.after(last.state)
}

// The longest run of the first characters that fits with the ellipsis, or else none of them.
pub spec fn Room.longest_run(self, spans: [Span]) -> [Span] {
  claim result.is_prefix_of(spans)
  claim result.is_empty() or @width_with_ellipsis(result) <= @column
  claim every longer in result.size + 1..=spans.size {
    @width_with_ellipsis(spans[..longer]) > @column
  }

  if spans.is_empty() or @width_with_ellipsis(spans) <= @column { return spans }
  @longest_run(spans[..spans.size - 1])
}

pub spec fn Room.cut(self, spans: [Span]) -> Cut {
  if width_of(spans) <= @column {
    Cut { outcome: :whole, kept: end_of(spans), width: width_of(spans) }
  } else {
    @cut_after(@longest_run(spans))
  }
}

pub spec fn Room.cut_after(self, run: [Span]) -> Cut {
  width = @width_with_ellipsis(run)
  if width > @column { return Cut { outcome: :no_room, kept: 0, width: 0 } }
  Cut { outcome: :truncated, kept: end_of(run), width }
}

spec fn width_so_far(tables: Tables, place: Place, ended: [Span]) -> Int {
  width_of(ended) + last_step_for(tables, place.state).width
}

spec fn Room.settled_at(self, tables: Tables, place: Place, ended: [Span]) -> Int {
  if width_of(ended) + widest(tables) + @ellipsis.alone <= @column {
    place.end
  } else {
    end_of(@longest_run(ended))
  }
}

// Whether a text that may go on is already too wide.
pub spec fn Room.overflows(self, tables: Tables, text: [u8]) -> Bool {
  width_so_far(tables, place_in(tables, text), ended_in(tables, text)) > @column
}

// How many of its bytes are sure to be kept. Those are the characters that have ended with room
// for the ellipsis, and the open one if it would have room at any width.
pub spec fn Room.settled(self, tables: Tables, text: [u8]) -> Int {
  @settled_at(tables, place_in(tables, text), ended_in(tables, text))
}

// How many of its bytes a writer has put out, and not taken back.
pub spec fn Room.written(self, tables: Tables, text: [u8]) -> Int {
  if @overflows(tables, text) { @settled(tables, text) } else { text.size }
}

// More text never takes back what's settled, and changes nothing after an overflow.
pub proof fn settled_stays(room: Room, tables: Tables, text: [u8], more: [u8]) {
  require are_compiled(tables)
  claim 0 <= room.settled(tables, text) <= room.settled(tables, text + more) <= (text + more).size
  claim if room.overflows(tables, text) {
    room.overflows(tables, text + more)
      and room.settled(tables, text + more) == room.settled(tables, text)
      and room.longest_run(ended_in(tables, text + more))
        == room.longest_run(ended_in(tables, text))
  }

  is_sound_in(tables, text)
  is_sound_in(tables, text + more)
  text_goes_on(tables, text, more)
  symbols_settle(
    room,
    tables,
    place_in(tables, text),
    ended_in(tables, text),
    whole_symbols(leftover(text) + more),
  )
  run_is_inside(room, tables, place_in(tables, text), ended_in(tables, text))
}

// What's settled is kept if the text ends here, and after an overflow nothing else is.
pub proof fn settled_is_kept(room: Room, tables: Tables, text: [u8]) {
  spec cut = room.cut(characters_of(tables, text))

  require are_compiled(tables)

  claim room.settled(tables, text) <= cut.kept <= text.size
  claim if room.overflows(tables, text) {
    cut == room.cut_after(room.longest_run(ended_in(tables, text)))
      and cut.kept == room.settled(tables, text)
  }

  (place, ended, last) = (place_in(tables, text), ended_in(tables, text), cut_short(leftover(text)))
  is_sound_in(tables, text)
  text_ends(tables, text)
  symbols_settle(room, tables, place, ended, last)
  stays_sound(tables, place, ended, last)
  end_settles(room, tables, place_after(tables, place, last), ended + reports(tables, place, last))
}

pub proof fn most_is_settled(room: Room, tables: Tables, text: [u8]) {
  spec ended = ended_in(tables, text)
  spec settled = room.settled(tables, text)

  require are_compiled(tables)

  claim if width_of(ended) + widest(tables) + room.ellipsis.alone <= room.column {
    settled >= text.size - 2
  }

  claim every count in 0..=ended.size {
    if room.width_with_ellipsis(ended[..count]) <= room.column { end_of(ended[..count]) <= settled }
  }

  run = room.longest_run(ended)
  is_sound_in(tables, text)
  prove every count in 0..=run.size { end_of(ended[..count]) <= end_of(run) } by {
    chain_rises(run, count)
  }
}

proof fn run_is_inside(room: Room, tables: Tables, place: Place, ended: [Span]) {
  require is_sound(tables, place, ended)
  claim 0 <= end_of(room.longest_run(ended)) <= end_of(ended) <= place.end

  chain_rises(ended, room.longest_run(ended).size)
}

proof fn symbols_settle(
  room: Room,
  tables: Tables,
  place: Place,
  ended: [Span],
  symbols: [Symbol],
) {
  spec last = place_after(tables, place, symbols)
  spec all = ended + reports(tables, place, symbols)

  require is_sound(tables, place, ended)
  decreases symbols.size

  claim room.settled_at(tables, place, ended) <= room.settled_at(tables, last, all)
  claim width_so_far(tables, place, ended) <= width_so_far(tables, last, all)
  claim if width_so_far(tables, place, ended) > room.column {
    room.longest_run(all) == room.longest_run(ended)
  }

  if symbols.first() is some(first) {
    step = step_for(tables, place.state, first.code)
    (next, more) = (place.after(tables, first), ended + place.ended_by(step, first.code))
    step_is_sound(tables, place.state, first)
    run_is_inside(room, tables, place, ended)
    prove room.width_with_ellipsis(more) <= width_of(more) + room.ellipsis.alone
    symbols_settle(room, tables, next, more, symbols[1..])
  }
}

proof fn end_settles(room: Room, tables: Tables, place: Place, ended: [Span]) {
  spec all = ended + place.ended_by(last_step_for(tables, place.state), none)

  require is_sound(tables, place, ended)

  claim room.settled_at(tables, place, ended) <= room.cut(all).kept <= place.end
  claim if width_so_far(tables, place, ended) > room.column {
    room.cut(all) == room.cut_after(room.longest_run(ended))
  }

  run_is_inside(room, tables, place, ended)
}
