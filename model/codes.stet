// The code that each character begins with, which says whether it's a blank or an end.

import ../compiler/tables { Tables, are_compiled }
import ../tercet { CodeOrDamaged, damaged }
import ./boundaries { chain_rises, characters_cover_text }
import ./ellipsis { first_report }
import ./scan { Place, Span, characters_of, ended_in, final_reports, place_in }
import ./symbols { first_symbol, head_of, leftover, symbols_of }

pub spec fn code_at(text: [u8], at: Int) -> CodeOrDamaged? {
  if 0 <= at < text.size { first_code(text[at..]) } else { none }
}

// The code that the character after `spans` begins with, in a text that begins with `first`.
pub spec fn code_after(first: CodeOrDamaged, spans: [Span]) -> CodeOrDamaged {
  last = spans.last() else return first
  last.next else damaged
}

// The code that the last of `spans` begins with.
pub spec fn last_code(first: CodeOrDamaged, spans: [Span]) -> CodeOrDamaged {
  if spans.is_empty() { damaged } else { code_after(first, spans[..spans.size - 1]) }
}

pub spec fn first_code(text: [u8]) -> CodeOrDamaged { head_of(text).code }

// More text only changes the first code while nothing has been read.
pub proof fn first_code_stays(tables: Tables, text: [u8], more: [u8]) {
  claim if first_symbol(text) is none {
    place_in(tables, text) == Place {} and ended_in(tables, text) == []
  } else {
    leftover(text).size < text.size and first_code(text + more) == first_code(text)
  }
}

// The code that comes with each character is the one that the text has after it.
pub proof fn codes_are_the_texts(tables: Tables, text: [u8]) {
  spec characters = characters_of(tables, text)

  require are_compiled(tables)

  claim every i, character in characters {
    (character.next is none) == (i == characters.size - 1)
      and code_at(text, character.start) == code_after(first_code(text), characters[..i])
  } by {
    characters_cover_text(tables, text)
    next_codes_from(tables, Place {}, text)
    chain_rises(characters, i)
  }
}

proof fn next_codes_from(tables: Tables, place: Place, text: [u8]) {
  decreases text.size
  claim every span in final_reports(tables, place, symbols_of(text)) {
    span.end >= place.end and span.next == code_at(text, span.end - place.end)
  }

  if not text.is_empty() {
    head = head_of(text)
    first_report(tables, place, head, symbols_of(text[head.size..]))
    next_codes_from(tables, place.after(tables, head), text[head.size..])
  }
}
