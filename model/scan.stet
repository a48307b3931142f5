// The plain loop over the tables: one step for each symbol of the whole text, with no chunks.

import ../compiler/tables { State, Step, Tables, first_state, last_step_for, step_for }
import ../scanner { Character }
import ../tercet { CodeOrDamaged, Symbol }
import ./symbols { cut_short, leftover, symbols_go_on, symbols_of, whole_symbols }

// A Character whose offsets have no limit, with the state that the loop is in at its end, and the
// code that comes next.
pub spec data Span {
  start: Int,
  end: Int,
  width: u8,
  starts_word: Bool,
  state: State = first_state,
  next: CodeOrDamaged? = none,
}

pub spec fn span_of(character: Character) -> Span {
  Span {
    start: character.start,
    end: character.end,
    width: character.width,
    starts_word: character.starts_word,
  }
}

// What a caller is told of these characters.
pub spec fn without_states(spans: [Span]) -> [Span] {
  spans.map(span => Span { ..span, state: first_state, next: none })
}

pub spec fn end_of(spans: [Span]) -> Int { spans.last()?.end else 0 }

// The loop's state, and the bytes of the character that hasn't ended.
pub spec data Place { state: State = first_state, start: Int = 0, end: Int = 0 }

pub spec fn Place.after(self, tables: Tables, symbol: Symbol) -> Place {
  step = step_for(tables, @state, symbol.code)
  Place {
    state: step.next,
    start: if step.mark == :continues { @start } else { @end },
    end: @end + symbol.size,
  }
}

// The character that a step ends, if there's one.
pub spec fn Place.ended_by(self, step: Step, next: CodeOrDamaged?) -> [Span] {
  if step.mark == :continues { return [] }
  [
    Span {
      start: @start,
      end: @end,
      width: step.width,
      starts_word: step.mark == :ends_first_in_word,
      state: @state,
      next,
    },
  ]
}

pub spec fn place_after(tables: Tables, place: Place, symbols: [Symbol]) -> Place {
  decreases symbols.size

  first = symbols.first() else return place
  place_after(tables, place.after(tables, first), symbols[1..])
}

// The characters that some symbols bring to an end.
pub spec fn reports(tables: Tables, place: Place, symbols: [Symbol]) -> [Span] {
  decreases symbols.size

  first = symbols.first() else return []
  place.ended_by(step_for(tables, place.state, first.code), first.code)
    + reports(tables, place.after(tables, first), symbols[1..])
}

// The same, if the text ends after those symbols.
pub spec fn final_reports(tables: Tables, place: Place, symbols: [Symbol]) -> [Span] {
  last = place_after(tables, place, symbols)
  reports(tables, place, symbols) + last.ended_by(last_step_for(tables, last.state), none)
}

pub spec fn characters_of(tables: Tables, text: [u8]) -> [Span] {
  final_reports(tables, Place {}, symbols_of(text))
}

// Where the loop is, and what it has reported, in a text that may go on.
pub spec fn place_in(tables: Tables, text: [u8]) -> Place {
  place_after(tables, Place {}, whole_symbols(text))
}

pub spec fn ended_in(tables: Tables, text: [u8]) -> [Span] {
  reports(tables, Place {}, whole_symbols(text))
}

// The loop can stop after any symbol, and go on from there.
pub proof fn scan_goes_on(tables: Tables, place: Place, symbols: [Symbol], more: [Symbol]) {
  spec middle = place_after(tables, place, symbols)

  decreases symbols.size

  claim place_after(tables, place, symbols + more) == place_after(tables, middle, more)
  claim reports(tables, place, symbols + more)
    == reports(tables, place, symbols) + reports(tables, middle, more)

  if symbols.first() is some(first) {
    scan_goes_on(tables, place.after(tables, first), symbols[1..], more)
  }
}

pub proof fn text_goes_on(tables: Tables, text: [u8], more: [u8]) {
  spec next = whole_symbols(leftover(text) + more)
  claim leftover(text + more) == leftover(leftover(text) + more)
  claim place_in(tables, text + more) == place_after(tables, place_in(tables, text), next)
  claim ended_in(tables, text + more)
    == ended_in(tables, text) + reports(tables, place_in(tables, text), next)

  symbols_go_on(text, more)
  scan_goes_on(tables, Place {}, whole_symbols(text), next)
}

pub proof fn text_ends(tables: Tables, text: [u8]) {
  claim characters_of(tables, text)
    == ended_in(tables, text)
      + final_reports(tables, place_in(tables, text), cut_short(leftover(text)))

  scan_goes_on(tables, Place {}, whole_symbols(text), cut_short(leftover(text)))
}
