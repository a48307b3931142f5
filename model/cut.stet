// Where a text is cut, and how much of that is known before the text has ended.

import ../compiler/tables {
  Tables, are_compiled, last_step_for, role_for, step_for, step_is_sound, widest,
}
import ../ellipsis_widths { EllipsisWidths }
import ../outcome { Outcome }
import ../tally { Fit }
import ../tercet { CodeOrDamaged, Symbol }
import ./boundaries { chain_rises, is_sound, is_sound_in, stays_sound }
import ./codes { code_after, first_code, first_code_stays, last_code }
import ./scan {
  Place, Span, characters_of, end_of, ended_in, place_after, place_in, reports, text_ends,
  text_goes_on,
}
import ./symbols { cut_short, leftover, whole_symbols }

// A column's width, its ellipsis's, and whether it trims.
pub spec data Room { column: Size, ellipsis: EllipsisWidths, trims: Bool }

// A Fit whose numbers have no limit.
pub spec data Cut { outcome: Outcome, kept: Int, width: Int }

pub spec fn cut_in(fit: Fit) -> Cut {
  Cut { outcome: fit.outcome, kept: fit.kept, width: fit.width }
}

pub spec fn width_of(spans: [Span]) -> Int { spans.sum(span => Int(span.width)) }

pub spec fn Room.width_with_ellipsis(self, run: [Span]) -> Int {
  last = run.last() else return @ellipsis.alone
  width_of(run) + @ellipsis.after(last.state)
}

// Whether the ellipsis can't follow a character that begins with this code.
pub spec fn Room.is_trimmable(self, tables: Tables, code: CodeOrDamaged) -> Bool {
  @trims and role_for(tables, code) != :content
}

// Whether a run fits with the ellipsis, and doesn't end in a trimmable character. Here and below,
// `first` is the code that the text begins with.
pub spec fn Room.may_keep(self, tables: Tables, first: CodeOrDamaged, run: [Span]) -> Bool {
  @width_with_ellipsis(run) <= @column
    and (run.is_empty() or not @is_trimmable(tables, last_code(first, run)))
}

// The longest run of the first characters that may be kept, or else none of them.
pub spec fn Room.longest_run(self, tables: Tables, first: CodeOrDamaged, spans: [Span]) -> [Span] {
  claim result.is_prefix_of(spans)
  claim result.is_empty() or @may_keep(tables, first, result)
  claim every longer in result.size + 1..=spans.size {
    not @may_keep(tables, first, spans[..longer])
  }

  if spans.is_empty() or @may_keep(tables, first, spans) { return spans }
  @longest_run(tables, first, spans[..spans.size - 1])
}

pub spec fn Room.cut(self, tables: Tables, text: [u8]) -> Cut {
  @cut_among(tables, first_code(text), characters_of(tables, text))
}

spec fn Room.cut_among(self, tables: Tables, first: CodeOrDamaged, spans: [Span]) -> Cut {
  if width_of(spans) <= @column {
    Cut { outcome: :whole, kept: end_of(spans), width: width_of(spans) }
  } else {
    @cut_after(@longest_run(tables, first, spans))
  }
}

pub spec fn Room.cut_after(self, run: [Span]) -> Cut {
  width = @width_with_ellipsis(run)
  if width > @column { return Cut { outcome: :no_room, kept: 0, width: 0 } }
  Cut { outcome: :truncated, kept: end_of(run), width }
}

spec fn width_so_far(tables: Tables, place: Place, ended: [Span]) -> Int {
  width_of(ended) + last_step_for(tables, place.state).width
}

spec fn Room.keeps_open(self, tables: Tables, first: CodeOrDamaged, ended: [Span]) -> Bool {
  width_of(ended) + widest(tables) + @ellipsis.alone <= @column
    and not @is_trimmable(tables, code_after(first, ended))
}

spec fn Room.settled_at(
  self,
  tables: Tables,
  first: CodeOrDamaged,
  place: Place,
  ended: [Span],
) -> Int {
  if @keeps_open(tables, first, ended) {
    place.end
  } else {
    end_of(@longest_run(tables, first, ended))
  }
}

// The longest run that may be kept, among the characters that have ended.
spec fn Room.run_so_far(self, tables: Tables, text: [u8]) -> [Span] {
  @longest_run(tables, first_code(text), ended_in(tables, text))
}

// Whether a text that may go on is already too wide.
pub spec fn Room.overflows(self, tables: Tables, text: [u8]) -> Bool {
  width_so_far(tables, place_in(tables, text), ended_in(tables, text)) > @column
}

// How many of its bytes are sure to be kept. Those are the characters that have ended with room
// for the ellipsis, and the open one if it would have room at any width, but for any trimmable
// ones at their end.
pub spec fn Room.settled(self, tables: Tables, text: [u8]) -> Int {
  @settled_at(tables, first_code(text), place_in(tables, text), ended_in(tables, text))
}

// How many of its bytes a writer has put out, and not taken back.
pub spec fn Room.written(self, tables: Tables, text: [u8]) -> Int {
  if @overflows(tables, text) { @settled(tables, text) } else { text.size }
}

// More text never takes back what's settled, and changes nothing after an overflow.
pub proof fn settled_stays(room: Room, tables: Tables, text: [u8], more: [u8]) {
  require are_compiled(tables)
  claim 0 <= room.settled(tables, text) <= room.settled(tables, text + more) <= (text + more).size
  claim if room.overflows(tables, text) {
    room.overflows(tables, text + more)
      and room.settled(tables, text + more) == room.settled(tables, text)
      and room.run_so_far(tables, text + more) == room.run_so_far(tables, text)
  }

  is_sound_in(tables, text)
  is_sound_in(tables, text + more)
  text_goes_on(tables, text, more)
  first_code_stays(tables, text, more)
  symbols_settle(
    room,
    tables,
    first_code(text + more),
    place_in(tables, text),
    ended_in(tables, text),
    whole_symbols(leftover(text) + more),
  )
  run_is_inside(room, tables, first_code(text), place_in(tables, text), ended_in(tables, text))
}

// What's settled is kept if the text ends here, and after an overflow nothing else is.
pub proof fn settled_is_kept(room: Room, tables: Tables, text: [u8]) {
  spec cut = room.cut(tables, text)

  require are_compiled(tables)

  claim room.settled(tables, text) <= cut.kept <= text.size
  claim if room.overflows(tables, text) {
    cut == room.cut_after(room.run_so_far(tables, text)) and cut.kept == room.settled(tables, text)
  }

  (place, ended, last) = (place_in(tables, text), ended_in(tables, text), cut_short(leftover(text)))
  is_sound_in(tables, text)
  text_ends(tables, text)
  symbols_settle(room, tables, first_code(text), place, ended, last)
  stays_sound(tables, place, ended, last)
  end_settles(
    room,
    tables,
    first_code(text),
    place_after(tables, place, last),
    ended + reports(tables, place, last),
  )
}

pub proof fn most_is_settled(room: Room, tables: Tables, text: [u8]) {
  spec ended = ended_in(tables, text)
  spec settled = room.settled(tables, text)

  require are_compiled(tables)

  claim if room.keeps_open(tables, first_code(text), ended) { settled >= text.size - 2 }

  claim every count in 0..=ended.size {
    if room.may_keep(tables, first_code(text), ended[..count]) { end_of(ended[..count]) <= settled }
  }

  run = room.run_so_far(tables, text)
  is_sound_in(tables, text)
  prove every count in 0..=run.size { end_of(ended[..count]) <= end_of(run) } by {
    chain_rises(run, count)
  }
}

proof fn run_is_inside(
  room: Room,
  tables: Tables,
  first: CodeOrDamaged,
  place: Place,
  ended: [Span],
) {
  require is_sound(tables, place, ended)
  claim 0 <= end_of(room.longest_run(tables, first, ended)) <= end_of(ended) <= place.end

  chain_rises(ended, room.longest_run(tables, first, ended).size)
}

proof fn symbols_settle(
  room: Room,
  tables: Tables,
  first: CodeOrDamaged,
  place: Place,
  ended: [Span],
  symbols: [Symbol],
) {
  spec last = place_after(tables, place, symbols)
  spec all = ended + reports(tables, place, symbols)

  require is_sound(tables, place, ended)
  decreases symbols.size

  claim room.settled_at(tables, first, place, ended) <= room.settled_at(tables, first, last, all)
  claim width_so_far(tables, place, ended) <= width_so_far(tables, last, all)
  claim if width_so_far(tables, place, ended) > room.column {
    room.longest_run(tables, first, all) == room.longest_run(tables, first, ended)
  }

  if symbols.first() is some(symbol) {
    step = step_for(tables, place.state, symbol.code)
    (next, more) = (place.after(tables, symbol), ended + place.ended_by(step, symbol.code))
    step_is_sound(tables, place.state, symbol)
    run_is_inside(room, tables, first, place, ended)
    prove room.width_with_ellipsis(more) <= width_of(more) + room.ellipsis.alone
    symbols_settle(room, tables, first, next, more, symbols[1..])
  }
}

proof fn end_settles(
  room: Room,
  tables: Tables,
  first: CodeOrDamaged,
  place: Place,
  ended: [Span],
) {
  spec all = ended + place.ended_by(last_step_for(tables, place.state), none)

  require is_sound(tables, place, ended)

  claim room.settled_at(tables, first, place, ended)
    <= room.cut_among(tables, first, all).kept
    <= place.end
  claim if width_so_far(tables, place, ended) > room.column {
    room.cut_among(tables, first, all) == room.cut_after(room.longest_run(tables, first, ended))
  }

  run_is_inside(room, tables, first, place, ended)
}
