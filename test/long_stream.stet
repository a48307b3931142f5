// Streams more than 4 GiB through a writer, to show that no offset is cut to 32 bits, and that the
// buffer in front of the output stays small.

import segmenter { Column, Fit, Writer }
import segmenter/sample
import segmenter/tercet

// A unit is 16 bytes long and 7 wide.
const unit = "日本語e\u{301}\u{323}\u{308}"
const units_in_chunk = 1 << 12
const chunk_count = (1 << 16) + 1

fn main() -> u8 {
  tables = segmenter.compile(sample.rules)
  chunk = tercet.from_text(unit.repeat(units_in_chunk)) else panic("the unit fits Tercet")

  // The text is one too wide, so its last two characters give way to the ellipsis.
  units = units_in_chunk * chunk_count
  column = Column(tables, 7 * units - 1, ".")
  var writer = Writer(column), buffer = List<u8>(), sent = 0, most_held = 0
  for _ in 0..chunk_count {
    writer.write(chunk, edit buffer)
    writer.flush(edit buffer, bytes => sent += bytes.size)
    most_held = max(most_held, buffer.size)
  }

  fit = writer.finish(edit buffer)
  expected = Fit { outcome: :truncated, kept: 16 * units - 10, width: 7 * units - 2 }
  Console.print("{fit}, with {sent + buffer.size} bytes written and at most {most_held} held")
  if fit == expected and sent + buffer.size == expected.kept + 1 and most_held < 16 { 0 } else { 1 }
}
