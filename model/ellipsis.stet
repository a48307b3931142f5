// Why a run's last state tells how wide it is when it's read again, ellipsis and all.

import ../compiler/tables {
  State, Tables, are_compiled, is_reached, last_step_for, start_is_sound, step_for, step_is_sound,
}
import ../ellipsis_widths { EllipsisWidths }
import ../tercet { Symbol }
import ./cut { Room, width_of }
import ./scan { Place, characters_of, end_of, final_reports }
import ./symbols { head_comes_first, head_of, symbols_of }

// The width of the open character and the symbols that follow it, if the text ends there.
pub spec fn width_from(tables: Tables, state: State, symbols: [Symbol]) -> Int {
  decreases symbols.size

  step = if symbols.first() is some(first) {
    step_for(tables, state, first.code)
  } else {
    last_step_for(tables, state)
  }

  width = if step.mark == :continues { 0 } else { Int(step.width) }
  if symbols.is_empty() { width } else { width + width_from(tables, step.next, symbols[1..]) }
}

pub spec fn width_added(tables: Tables, state: State, ellipsis: [u8]) -> Int {
  width_from(tables, state, symbols_of(ellipsis)) - last_step_for(tables, state).width
}

// These are the widths that the ellipsis adds, after any text.
pub spec fn is_measured(tables: Tables, ellipsis: [u8], widths: EllipsisWidths) -> Bool {
  opaque

  not starts_with_trail(ellipsis) and every state: State {
    if is_reached(tables, state) { widths.after(state) == width_added(tables, state, ellipsis) }
  }
}

spec fn starts_with_trail(bytes: [u8]) -> Bool { bytes is [0x80..=0xbf, ..] }

pub proof fn run_reads_back(room: Room, tables: Tables, text: [u8], count: Int, ellipsis: [u8]) {
  spec run = characters_of(tables, text)[..count]

  require are_compiled(tables), is_measured(tables, ellipsis, room.ellipsis)
  require room.ellipsis.alone == width_of(characters_of(tables, ellipsis))
  require 0 <= count <= characters_of(tables, text).size

  claim 0 <= end_of(run) <= text.size
    and width_of(characters_of(tables, text[..end_of(run)] + ellipsis))
      == room.width_with_ellipsis(run)

  if count > 0 {
    start_is_sound(tables)
    run_adds_up(tables, Place {}, text, count, ellipsis, room.ellipsis)
    widths_add_up(tables, Place {}, symbols_of(text[..end_of(run)] + ellipsis))
  }
}

pub proof fn widths_add_up(tables: Tables, place: Place, symbols: [Symbol]) {
  decreases symbols.size
  claim width_of(final_reports(tables, place, symbols)) == width_from(tables, place.state, symbols)

  if symbols.first() is some(first) {
    widths_add_up(tables, place.after(tables, first), symbols[1..])
  }
}

pub proof fn first_report(tables: Tables, place: Place, first: Symbol, rest: [Symbol]) {
  claim final_reports(tables, place, [first] + rest)
    == place.ended_by(step_for(tables, place.state, first.code), first.code)
      + final_reports(tables, place.after(tables, first), rest)
}

// Even a damaged symbol reads the same before the ellipsis as it did in the text.
proof fn head_stays(text: [u8], kept: Int, ellipsis: [u8]) {
  require head_of(text).size <= kept <= text.size, not starts_with_trail(ellipsis)
  claim head_of(text[..kept] + ellipsis) == head_of(text)
}

proof fn run_adds_up(
  tables: Tables,
  place: Place,
  text: [u8],
  count: Int,
  ellipsis: [u8],
  widths: EllipsisWidths,
) {
  spec spans = final_reports(tables, place, symbols_of(text))
  spec kept = spans[count - 1].end - place.end

  require is_reached(tables, place.state),
    is_measured(tables, ellipsis, widths),
    1 <= count <= spans.size
  decreases text.size

  claim 0 <= kept <= text.size
    and width_from(tables, place.state, symbols_of(text[..kept] + ellipsis))
      == width_of(spans[..count]) + widths.after(spans[count - 1].state)

  unfold is_measured(tables, ellipsis, widths)
  prove widths.after(place.state) == width_added(tables, place.state, ellipsis)
  prove text[..0] + ellipsis == ellipsis
  if not text.is_empty() {
    head = head_of(text)
    rest = text[head.size..]
    ended = place.ended_by(step_for(tables, place.state, head.code), head.code)
    head_comes_first(text)
    first_report(tables, place, head, symbols_of(rest))
    step_is_sound(tables, place.state, head)
    if count > ended.size {
      next = place.after(tables, head)
      later = final_reports(tables, next, symbols_of(rest))
      run_adds_up(tables, next, rest, count - ended.size, ellipsis, widths)
      prove spans[..count] == ended + later[..count - ended.size]
      prove kept == head.size + later[count - ended.size - 1].end - next.end
      head_stays(text, kept, ellipsis)
      head_comes_first(text[..kept] + ellipsis)
      prove (text[..kept] + ellipsis)[head.size..] == rest[..kept - head.size] + ellipsis
    }
  }
}
