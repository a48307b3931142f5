// What the scripts that truncate more than 4 GiB share. Their text is one unit of 16 bytes,
// repeated.

import segmenter { Column, Fit, Writer }
import segmenter/tercet

const units_in_chunk = 1 << 12
pub const chunk_count = (1 << 16) + 1
pub const units = units_in_chunk * chunk_count

pub fn chunk_of(unit: Str) -> List<u8> {
  tercet.from_text(unit.repeat(units_in_chunk)) else panic("the unit fits Tercet")
}

// `size` counts all the bytes that were written, and `most_held` the most that a flush left behind.
pub data Written { fit: Fit, size: Int, most_held: Int }

// Streams the text through a writer, with a flush after each chunk, and prints what came of it.
pub fn write_units(column: Column, unit: Str) -> Written {
  chunk = chunk_of(unit)
  var writer = Writer(column), buffer = List<u8>(), sent = 0, most_held = 0
  for _ in 0..chunk_count {
    writer.write(chunk, edit buffer)
    writer.flush(edit buffer, bytes => sent += bytes.size)
    most_held = max(most_held, buffer.size)
  }

  fit = writer.finish(edit buffer)
  written = Written { fit, size: sent + buffer.size, most_held }
  Console.print("{written}")
  written
}
