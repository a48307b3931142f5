// Streams more than 4 GiB through a writer, to show that no offset is cut to 32 bits, and that the
// buffer in front of the output stays small.

import segmenter { Column, Fit }
import segmenter/sample
import ./shared/long_text { Written, units, write_units }

fn main() -> u8 {
  tables = segmenter.compile(sample.rules)

  // A unit is 7 wide. The text is one too wide, so its last two characters give way to the
  // ellipsis.
  column = Column(tables, 7 * units - 1, ".")
  Written { fit, size, most_held } = write_units(column, "日本語e\u{301}\u{323}\u{308}")
  expected = Fit { outcome: :truncated, kept: 16 * units - 10, width: 7 * units - 2 }
  if fit == expected and size == expected.kept + 1 and most_held < 16 { 0 } else { 1 }
}
