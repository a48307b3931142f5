// What it is to fit a text to a column, as README.md defines it. This only segments whole texts,
// and knows nothing of how a ruler finds the cut.

import ../compiler/tables { Tables }
import ./cut { Cut, width_of }
import ./scan { Span, characters_of }

pub spec fn text_width(tables: Tables, text: [u8]) -> Int { width_of(characters_of(tables, text)) }

// The first `size` bytes are a run of whole characters, which may be empty.
pub spec fn is_run(characters: [Span], size: Int) -> Bool {
  size == 0 or any character in characters { character.end == size }
}

// The bytes that are written.
pub spec fn shown(cut: Cut, text: [u8], ellipsis: [u8]) -> [u8] {
  require 0 <= cut.kept <= text.size

  text[..cut.kept] + if cut.outcome == :truncated { ellipsis } else { [] }
}

pub spec fn is_right_cut(
  cut: Cut,
  tables: Tables,
  text: [u8],
  column: Int,
  ellipsis: [u8],
) -> Bool {
  opaque

  // Text that fits is left alone.
  if text_width(tables, text) <= column {
    return cut == Cut { outcome: :whole, kept: text.size, width: text_width(tables, text) }
  }

  // Other text keeps the longest run that fits with its ellipsis, or nothing if there's none.
  characters = characters_of(tables, text)
  match cut.outcome {
    :whole => false
    :truncated => {
      0 <= cut.kept <= text.size
        and is_run(characters, cut.kept)
        and text_width(tables, text[..cut.kept] + ellipsis) == cut.width <= column
        and every size in cut.kept + 1..=text.size {
          if is_run(characters, size) { text_width(tables, text[..size] + ellipsis) > column }
        }
    }
    :no_room => {
      cut.kept == 0 and cut.width == 0 and every size in 0..=text.size {
        if is_run(characters, size) { text_width(tables, text[..size] + ellipsis) > column }
      }
    }
  }
}
