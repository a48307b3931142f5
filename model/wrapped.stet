// What must never go wrong with a text's lines, and why it doesn't on a page. The definitions know
// only of characters and lines, and nothing of pieces or of how a page is filled.

part proofs/limited, proofs/wrapped

import ../column { Column }
import ../compiler/tables { Tables, are_compiled, role_for }
import ../layout { LineLimit }
import ../tercet { CodeOrDamaged }
import ./boundaries { characters_cover_text, is_chain }
import ./codes { code_after, code_at, codes_are_the_texts, first_code, last_code }
import ./lines { cell_for, page_after, page_of }
import ./page { Cell, Page, Row, width_of }
import ./scan { Span, characters_of, end_of }

// No line begins before an earlier one has ended, so no character is in two of them.
pub spec fn are_in_order(rows: [Row]) -> Bool {
  every i, row in rows {
    row.start <= row.end and every earlier in 0..i { rows[earlier].end <= row.start }
  }
}

// Each character that's neither a blank nor an end is whole in some line.
pub spec fn lose_nothing(rows: [Row], tables: Tables, text: [u8]) -> Bool {
  every character in characters_of(tables, text) {
    code_at(text, character.start) is some(code)
      and if role_for(tables, code) == :content { is_in_a_row(character, rows) }
  }
}

// Only a line that's a single character is wider than the column.
pub spec fn fit_column(rows: [Row], column: Int, characters: [Span]) -> Bool {
  every row in rows { fits(row, column, characters) }
}

// The limit was reached, and the last line says that the text was cut.
pub spec fn are_cut_short(rows: [Row], limit: LineLimit?) -> Bool {
  limit is some(count) and rows.size == count and rows[count - 1].outcome != :whole
}

// A character that's neither a blank nor an end falls after the first `count` lines.
pub spec fn need_more_than(rows: [Row], count: Int, tables: Tables, text: [u8]) -> Bool {
  last = rows.get(count - 1) else return false
  any character in characters_of(tables, text) {
    character.start >= last.end
      and code_at(text, character.start) is some(code)
      and role_for(tables, code) == :content
  }
}

spec fn holds(row: Row, character: Span) -> Bool {
  row.start <= character.start < character.end <= row.end
}

spec fn is_in_a_row(character: Span, rows: [Row]) -> Bool {
  any row in rows { holds(row, character) }
}

spec fn is_character(start: Int, end: Int, characters: [Span]) -> Bool {
  opaque

  any character in characters { character.start == start and character.end == end }
}

spec fn fits(row: Row, column: Int, characters: [Span]) -> Bool {
  row.width <= column or is_character(row.start, row.end, characters)
}

pub proof fn page_is_safe(column: Column, limit: LineLimit?, text: [u8]) {
  spec tables = column.tables_used()
  spec characters = characters_of(tables, text)
  spec rows = page_of(column, limit, text).rows

  require are_compiled(tables)

  claim are_in_order(rows) and fit_column(rows, column.width, characters)
  claim are_cut_short(rows, limit) or lose_nothing(rows, tables, text)
  claim if limit is some(count) { rows.size <= count }

  characters_cover_text(tables, text)
  codes_are_the_texts(tables, text)
  page_is_sound(column, limit, first_code(text), characters, characters.size)
}

pub proof fn limit_is_fair(column: Column, limit: LineLimit, text: [u8]) {
  spec tables = column.tables_used()
  spec characters = characters_of(tables, text)
  spec rows = page_of(column, limit, text).rows
  spec unlimited = page_of(column, none, text).rows

  require are_compiled(tables)

  claim if need_more_than(unlimited, limit, tables, text) {
    are_cut_short(rows, limit) and rows[..limit - 1] == unlimited[..limit - 1]
  } else {
    rows == unlimited.first_items(limit)
  }

  characters_cover_text(tables, text)
  codes_are_the_texts(tables, text)
  page_is_sound(column, limit, first_code(text), characters, characters.size)
  page_follows(column, limit, first_code(text), characters, characters.size)
  prove need_more_than(unlimited, limit, tables, text)
    == page_of(column, limit, text).has_passed_limit
}
