// Streams more than 4 GiB through a column that trims. A writer's buffer stays small while words
// follow the blanks, and a ruler goes back over a run of blanks that's itself longer than that.

import segmenter { Column, Fit, Ruler, Tables }
import segmenter/sample
import ../test/shared/long_text { Written, chunk_count, chunk_of, units, write_units }

fn trims_long_text(tables: Tables) -> Bool {
  // A unit is 9 wide. The text is one too wide, and all three of its last blanks are trimmed.
  column = Column(tables, 9 * units - 1, ".", trims: true)
  Written { fit, size, most_held } = write_units(column, "日本語 \u{301} \u{301} ")
  expected = Fit { outcome: :truncated, kept: 16 * units - 7, width: 9 * units - 2 }
  fit == expected and size == expected.kept + 1 and most_held == 7
}

fn trims_long_blanks(tables: Tables) -> Bool {
  // A unit is one blank, and only the last of them overflows the column.
  chunk = chunk_of(" " + "\u{20d0}".repeat(5))
  column = Column(tables, units + 1, ".", trims: true)
  var ruler = Ruler(column)
  ruler.feed("ab")
  for _ in 0..chunk_count { ruler.feed(chunk) }
  fit = ruler.finish()
  Console.print("{fit}")
  fit == Fit { outcome: :truncated, kept: 2, width: 3 }
}

fn main() -> u8 {
  tables = segmenter.compile(sample.rules)
  if trims_long_text(tables) and trims_long_blanks(tables) { 0 } else { 1 }
}
