// Wraps text that arrives in chunks, without keeping any of the text.

import ./column { Column }
import ./compiler/tables { State, line_verdict, role_of }
import ./layout { Item, Layout, Line, LineLimit }
import ./scanner { Character, Segmenter }
import ./tercet { CodeOrDamaged }

// A wrapper looks at its limit after each portion of a chunk, so it reads little beyond it.
const portion_size = 256

// Wraps one text after another to a column.
pub type Wrapper {
  column: read Column,
  segmenter: Segmenter,
  codes: FirstCodes = FirstCodes {},
  layout: Layout,
  // How many bytes of this text have been taken.
  pub readonly size: Size = 0,
}

// The codes that the open character and the one before it begin with, which give their classes.
data FirstCodes { previous: CodeOrDamaged = 0, open: CodeOrDamaged = 0 }

// A text that needs more than `limit` lines is truncated in the last of them.
pub fn Wrapper.new(column: Column, limit: LineLimit? = none) -> Wrapper {
  Wrapper {
    column,
    segmenter: Segmenter(column.tables),
    layout: Layout(column.width, column.ellipsis_widths.alone, limit),
  }
}

// Reports each line that the chunk settles. If `report` fails, the reports before it stand, and
// only some of the chunk is taken. To go on, feed the text from `size`.
pub fn Wrapper.feed<E>(edit self, chunk: [u8], report: fn(Line) fails E) fails E {
  for portion in chunk.chunks(portion_size) {
    if @has_passed_limit() { break }
    @take_portion(portion, report) catch failure {
      @size = @segmenter.size
      fail failure
    }
  }

  @size += chunk.size
}

fn Wrapper.take_portion<E>(edit self, portion: [u8], report: fn(Line) fails E) fails E {
  // Each character's first code comes with the character before it, and the text's first has none.
  if @segmenter.open_end() == 0 { @codes.open = @segmenter.next_code(portion) }

  @segmenter.feed_with_states(portion, (character, state, next) => {
    @layout.add(@codes.item_for(@column, character, state, next), report)
    @codes.advance(next)
  })
}

// Once this is true the last line has been reported, so there's no need to feed the rest of the
// text.
pub fn Wrapper.has_passed_limit(self) -> Bool { @layout.has_passed_limit }

// Reports the lines that are left, and makes the wrapper ready for another text. If `report` fails,
// calling this again reports those that are still left.
pub fn Wrapper.finish<E>(edit self, report: fn(Line) fails E) fails E {
  @segmenter.finish_with_states((character, state, next) => {
    @layout.add(@codes.item_for(@column, character, state, next), report)
    @codes.advance(next)
  })

  self = Wrapper(@column, @layout.limit)
}

// `next` is the code after the open character, or none at the end of the text.
fn FirstCodes.item_for(
  self,
  column: Column,
  character: Character,
  state: State,
  next: CodeOrDamaged?,
) -> Item {
  verdict = line_verdict(column.tables, @previous, @open)
  Item {
    start: character.start,
    end: character.end,
    width: character.width,
    ellipsis_width: column.ellipsis_widths.after(state),
    role: role_of(column.tables, @open),
    may_wrap: if verdict is none { character.starts_word } else { verdict == :split },
    ends_text: next is none,
  }
}

fn FirstCodes.advance(edit self, next: CodeOrDamaged?) {
  if next is some(code) { (@previous, @open) = (@open, code) }
}
