// What it is to fit a text to a column, as README.md defines it, and why a ruler's cut is that one.
// The definition only segments whole texts, and knows nothing of how a ruler works.

import ../compiler/tables { Tables, are_compiled, role_for, start_is_sound }
import ./boundaries { chain_rises, characters_cover_text }
import ./codes { code_at, codes_are_the_texts, first_code }
import ./cut { Cut, Room, width_of }
import ./ellipsis { is_measured, run_reads_back }
import ./scan { Span, characters_of, end_of }

pub spec fn text_width(tables: Tables, text: [u8]) -> Int { width_of(characters_of(tables, text)) }

// A character has the role of its first symbol.
pub spec fn is_blank_or_end(tables: Tables, text: [u8], character: Span) -> Bool {
  code_at(text, character.start) is some(code) and role_for(tables, code) != :content
}

// The first `size` bytes are a run of whole characters, which may be empty. In a column that trims,
// its last character is neither a blank nor an end.
pub spec fn is_run(tables: Tables, text: [u8], trims: Bool, size: Int) -> Bool {
  size == 0 or any character in characters_of(tables, text) {
    character.end == size and not (trims and is_blank_or_end(tables, text, character))
  }
}

// The ellipsis directly follows a blank or an end.
pub spec fn cuts_after_blank_or_end(cut: Cut, tables: Tables, text: [u8]) -> Bool {
  cut.outcome == :truncated and any character in characters_of(tables, text) {
    character.start < cut.kept <= character.end and is_blank_or_end(tables, text, character)
  }
}

// The bytes that are written.
pub spec fn shown(cut: Cut, text: [u8], ellipsis: [u8]) -> [u8] {
  require 0 <= cut.kept <= text.size

  text[..cut.kept] + if cut.outcome == :truncated { ellipsis } else { [] }
}

pub spec fn is_right_cut(
  cut: Cut,
  tables: Tables,
  text: [u8],
  column: Int,
  ellipsis: [u8],
  trims: Bool,
) -> Bool {
  opaque

  // Text that fits is left alone.
  if text_width(tables, text) <= column {
    return cut == Cut { outcome: :whole, kept: text.size, width: text_width(tables, text) }
  }

  // Other text keeps the longest run that fits with its ellipsis, or nothing if there's none.
  match cut.outcome {
    :whole => false
    :truncated => {
      0 <= cut.kept <= text.size
        and is_run(tables, text, trims, cut.kept)
        and text_width(tables, text[..cut.kept] + ellipsis) == cut.width <= column
        and every size in cut.kept + 1..=text.size {
          if is_run(tables, text, trims, size) {
            text_width(tables, text[..size] + ellipsis) > column
          }
        }
    }
    :no_room => {
      cut.kept == 0 and cut.width == 0 and every size in 0..=text.size {
        if is_run(tables, text, trims, size) {
          text_width(tables, text[..size] + ellipsis) > column
        }
      }
    }
  }
}

pub proof fn cut_is_right(room: Room, tables: Tables, text: [u8], ellipsis: [u8]) {
  spec characters = characters_of(tables, text)
  spec cut = room.cut(tables, text)

  require are_compiled(tables), is_measured(tables, ellipsis, room.ellipsis)
  require room.ellipsis.alone == text_width(tables, ellipsis)

  claim is_right_cut(cut, tables, text, room.column, ellipsis, room.trims)
  claim 0 <= cut.kept <= text.size
    and text_width(tables, shown(cut, text, ellipsis)) == cut.width <= room.column

  start_is_sound(tables)
  run = room.longest_run(tables, first_code(text), characters)
  characters_cover_text(tables, text)
  codes_are_the_texts(tables, text)
  prove run == characters[..run.size]
  run_reads_back(room, tables, text, run.size, ellipsis)
  prove every i, character in characters {
    if end_of(run) < character.end <= text.size
        and not (room.trims and is_blank_or_end(tables, text, character)) {
      text_width(tables, text[..character.end] + ellipsis) > room.column
    }
  } by {
    if i < run.size { chain_rises(run, i + 1) }
    run_reads_back(room, tables, text, i + 1, ellipsis)
  }

  unfold is_right_cut(cut, tables, text, room.column, ellipsis, room.trims)
}

pub proof fn ellipsis_follows_content(room: Room, tables: Tables, text: [u8]) {
  spec characters = characters_of(tables, text)

  require are_compiled(tables)

  claim if room.trims {
    not cuts_after_blank_or_end(room.cut(tables, text), tables, text)
  }

  run = room.longest_run(tables, first_code(text), characters)
  characters_cover_text(tables, text)
  codes_are_the_texts(tables, text)
  prove every i, character in characters {
    if character.start < end_of(run) <= character.end { i == run.size - 1 }
  } by {
    if i < run.size - 1 { chain_rises(characters[..run.size - 1], i + 1) }
    if i >= run.size { chain_rises(characters[..i], run.size) }
  }
}
