// What it is to fit a text to a column, as README.md defines it, and why a ruler's cut is that one.
// The definition only segments whole texts, and knows nothing of how a ruler works.

import ../compiler/tables { Tables, are_compiled, start_is_sound }
import ./boundaries { chain_rises, characters_cover_text }
import ./cut { Cut, Room, width_of }
import ./ellipsis { is_measured, run_reads_back }
import ./scan { Span, characters_of, end_of }

pub spec fn text_width(tables: Tables, text: [u8]) -> Int { width_of(characters_of(tables, text)) }

// The first `size` bytes are a run of whole characters, which may be empty.
pub spec fn is_run(characters: [Span], size: Int) -> Bool {
  size == 0 or any character in characters { character.end == size }
}

// The bytes that are written.
pub spec fn shown(cut: Cut, text: [u8], ellipsis: [u8]) -> [u8] {
  require 0 <= cut.kept <= text.size

  text[..cut.kept] + if cut.outcome == :truncated { ellipsis } else { [] }
}

pub spec fn is_right_cut(
  cut: Cut,
  tables: Tables,
  text: [u8],
  column: Int,
  ellipsis: [u8],
) -> Bool {
  opaque

  // Text that fits is left alone.
  if text_width(tables, text) <= column {
    return cut == Cut { outcome: :whole, kept: text.size, width: text_width(tables, text) }
  }

  // Other text keeps the longest run that fits with its ellipsis, or nothing if there's none.
  characters = characters_of(tables, text)
  match cut.outcome {
    :whole => false
    :truncated => {
      0 <= cut.kept <= text.size
        and is_run(characters, cut.kept)
        and text_width(tables, text[..cut.kept] + ellipsis) == cut.width <= column
        and every size in cut.kept + 1..=text.size {
          if is_run(characters, size) { text_width(tables, text[..size] + ellipsis) > column }
        }
    }
    :no_room => {
      cut.kept == 0 and cut.width == 0 and every size in 0..=text.size {
        if is_run(characters, size) { text_width(tables, text[..size] + ellipsis) > column }
      }
    }
  }
}

pub proof fn cut_is_right(room: Room, tables: Tables, text: [u8], ellipsis: [u8]) {
  spec characters = characters_of(tables, text)
  spec cut = room.cut(characters)

  require are_compiled(tables), is_measured(tables, ellipsis, room.ellipsis)
  require room.ellipsis.alone == text_width(tables, ellipsis)

  claim is_right_cut(cut, tables, text, room.column, ellipsis)
  claim 0 <= cut.kept <= text.size
    and text_width(tables, shown(cut, text, ellipsis)) == cut.width <= room.column

  start_is_sound(tables)
  run = room.longest_run(characters)
  characters_cover_text(tables, text)
  prove run == characters[..run.size]
  run_reads_back(room, tables, text, run.size, ellipsis)
  prove every i, character in characters {
    if end_of(run) < character.end <= text.size {
      text_width(tables, text[..character.end] + ellipsis) > room.column
    }
  } by {
    if i < run.size { chain_rises(run, i + 1) }
    run_reads_back(room, tables, text, i + 1, ellipsis)
  }

  unfold is_right_cut(cut, tables, text, room.column, ellipsis)
}
