// Streams more than 4 GiB through a column that trims. A writer's buffer stays small while words
// follow the blanks, and a ruler goes back over a gap that's itself longer than that.

import segmenter { Column, Fit, Ruler, Tables, Writer }
import segmenter/sample
import segmenter/tercet

const units_in_chunk = 1 << 12
const chunk_count = (1 << 16) + 1
const units = units_in_chunk * chunk_count

// A unit is 16 bytes long.
fn chunk_of(unit: Str) -> List<u8> {
  tercet.from_text(unit.repeat(units_in_chunk)) else panic("the unit fits Tercet")
}

fn trims_long_text(tables: Tables) -> Bool {
  // A unit is 9 wide. The text is one too wide, and all three of its last blanks are trimmed.
  chunk = chunk_of("日本語 \u{301} \u{301} ")
  column = Column(tables, 9 * units - 1, ".", trims: true)
  var writer = Writer(column), buffer = List<u8>(), sent = 0, most_held = 0
  for _ in 0..chunk_count {
    writer.write(chunk, edit buffer)
    writer.flush(edit buffer, bytes => sent += bytes.size)
    most_held = max(most_held, buffer.size)
  }

  fit = writer.finish(edit buffer)
  expected = Fit { outcome: :truncated, kept: 16 * units - 7, width: 9 * units - 2 }
  Console.print("{fit}, with {sent + buffer.size} bytes written and at most {most_held} held")
  fit == expected and sent + buffer.size == expected.kept + 1 and most_held == 7
}

fn trims_long_gap(tables: Tables) -> Bool {
  // A unit is one blank, and only the last of them overflows the column.
  chunk = chunk_of(" " + "\u{20d0}".repeat(5))
  column = Column(tables, units + 1, ".", trims: true)
  var ruler = Ruler(column)
  ruler.feed("ab")
  for _ in 0..chunk_count { ruler.feed(chunk) }
  fit = ruler.finish()
  Console.print("{fit}")
  fit == Fit { outcome: :truncated, kept: 2, width: 3 }
}

fn main() -> u8 {
  tables = segmenter.compile(sample.rules)
  if trims_long_text(tables) and trims_long_gap(tables) { 0 } else { 1 }
}
