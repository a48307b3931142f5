// Wraps text that arrives in chunks, without keeping any of the text.

import ./column { Column }
import ./compiler/tables { line_verdict, role_of }
import ./layout { Item, Layout, Line }
import ./scanner { Character, Segmenter }
import ./tercet { CodeOrDamaged }

// Wraps one text after another to a column.
pub type Wrapper {
  column: read Column,
  segmenter: Segmenter,
  codes: FirstCodes = FirstCodes {},
  layout: Layout,
  // How many bytes of this text have been taken.
  pub readonly size: Size = 0,
}

// The codes that the open character and the one before it begin with, which give their classes.
data FirstCodes { previous: CodeOrDamaged = 0, open: CodeOrDamaged = 0 }

pub fn Wrapper.new(column: Column) -> Wrapper {
  Wrapper { column, segmenter: Segmenter(column.tables), layout: Layout(column.width) }
}

// Reports each line that the chunk settles. If `report` fails, the reports before it stand, and
// only some of the chunk is taken. To go on, feed the text from `size`.
pub fn Wrapper.feed<E>(edit self, chunk: [u8], report: fn(Line) fails E) fails E {
  // Each character's first code comes with the character before it, and the text's first has none.
  if @segmenter.open_end() == 0 and not chunk.is_empty() {
    @codes.open = @segmenter.next_code(chunk)
  }

  @segmenter.feed_with_states(chunk, (character, _, next) => {
    @layout.add(@codes.item_for(@column, character, next), report)
    @codes.advance(next)
  }) catch failure {
    @size = @segmenter.size
    fail failure
  }

  @size += chunk.size
}

// Reports the lines that are left, and makes the wrapper ready for another text. If `report` fails,
// calling this again reports those that are still left.
pub fn Wrapper.finish<E>(edit self, report: fn(Line) fails E) fails E {
  @segmenter.finish_with_states((character, _, next) => {
    @layout.add(@codes.item_for(@column, character, next), report)
    @codes.advance(next)
  })

  self = Wrapper(@column)
}

// `next` is the code after the open character, or none at the end of the text.
fn FirstCodes.item_for(self, column: Column, character: Character, next: CodeOrDamaged?) -> Item {
  verdict = line_verdict(column.tables, @previous, @open)
  Item {
    start: character.start,
    end: character.end,
    width: character.width,
    role: role_of(column.tables, @open),
    may_wrap: if verdict is none { character.starts_word } else { verdict == :split },
    ends_text: next is none,
  }
}

fn FirstCodes.advance(edit self, next: CodeOrDamaged?) {
  if next is some(code) { (@previous, @open) = (@open, code) }
}
