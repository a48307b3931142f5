// What's true of the plain loop's characters, for any tables that `compile` can make.

import ../compiler/tables {
  Tables, are_compiled, has_open_character, is_reached, last_step_for, start_is_sound, step_for,
  step_is_sound, widest,
}
import ../tercet { Symbol }
import ./scan {
  Place, Span, characters_of, end_of, ended_in, place_after, place_in, reports, text_ends,
  text_goes_on,
}
import ./symbols { leftover, size_of, symbols_of, whole_symbols }

// No character is empty, each begins where the one before it ended, and the first begins at 0.
pub spec fn is_chain(spans: [Span]) -> Bool {
  every i, span in spans { end_of(spans[..i]) == span.start < span.end }
}

// The loop has reported `ended`, and the open character has all the bytes since.
pub spec fn is_sound(tables: Tables, place: Place, ended: [Span]) -> Bool {
  open = last_step_for(tables, place.state)
  is_reached(tables, place.state)
    and is_chain(ended)
    and 0 <= place.start == end_of(ended)
    and open.width <= widest(tables)
    and if has_open_character(tables, place.state) {
      place.start < place.end
    } else {
      place.start == place.end and open.width == 0
    }
}

pub proof fn stays_sound(tables: Tables, place: Place, ended: [Span], symbols: [Symbol]) {
  spec last = place_after(tables, place, symbols)

  require is_sound(tables, place, ended)
  decreases symbols.size

  claim is_sound(tables, last, ended + reports(tables, place, symbols))
  claim last.end == place.end + size_of(symbols)

  if symbols.first() is some(first) {
    step_is_sound(tables, place.state, first)
    more = ended + place.ended_by(step_for(tables, place.state, first.code), first.code)
    stays_sound(tables, place.after(tables, first), more, symbols[1..])
  }
}

pub proof fn is_sound_in(tables: Tables, text: [u8]) {
  require are_compiled(tables)
  claim is_sound(tables, place_in(tables, text), ended_in(tables, text))
  claim place_in(tables, text).end + leftover(text).size == text.size

  start_is_sound(tables)
  stays_sound(tables, Place {}, [], whole_symbols(text))
}

pub proof fn chain_rises(spans: [Span], count: Int) {
  require is_chain(spans), 0 <= count <= spans.size
  claim 0 <= end_of(spans[..count]) <= end_of(spans)

  prove every i in 0..spans.size + 1 { 0 <= end_of(spans[..i]) }
  prove every i in count..spans.size + 1 { end_of(spans[..count]) <= end_of(spans[..i]) }
}

// Each byte is in exactly one character.
pub proof fn characters_cover_text(tables: Tables, text: [u8]) {
  require are_compiled(tables)
  claim is_chain(characters_of(tables, text)) and end_of(characters_of(tables, text)) == text.size

  start_is_sound(tables)
  stays_sound(tables, Place {}, [], symbols_of(text))
}

// What has been reported of a text stands, however the text goes on.
pub proof fn nothing_is_withdrawn(tables: Tables, text: [u8], more: [u8]) {
  claim ended_in(tables, text).is_prefix_of(characters_of(tables, text + more))

  text_goes_on(tables, text, more)
  text_ends(tables, text + more)
}
