// Streams more than 4 GiB through a wrapper, to show that no offset is cut to 32 bits.

import segmenter { Column, Line, Wrapper }
import segmenter/sample
import segmenter/tercet

// A unit is 32 bytes long: a piece that's 2 wide, and a blank. Two units make a line.
const unit = "日" + "\u{20d0}".repeat(8) + "\u{301}\u{301} "
const lines_in_chunk = 1 << 10
const chunk_count = (1 << 16) + 1

// The text needs one line more than this.
const limit = lines_in_chunk * chunk_count - 1

fn expected_line(number: Size) -> Line {
  line = Line { start: 64 * number, end: 64 * number + 63, outcome: :whole, width: 5 }
  if number < limit - 1 { line } else { Line { ..line, outcome: :truncated, width: 6 } }
}

data Score { lines: Size = 0, wrong: Size = 0 }

fn Score.add(edit self, line: Line) {
  if line != expected_line(@lines) { @wrong += 1 }
  @lines += 1
}

fn main() -> u8 {
  tables = segmenter.compile(sample.rules)
  chunk = tercet.from_text(unit.repeat(2 * lines_in_chunk)) else panic("the unit fits Tercet")
  column = Column(tables, 6, ".")
  var wrapper = Wrapper(column, limit), score = Score {}
  for _ in 0..chunk_count { wrapper.feed(chunk, line => score.add(line)) }
  wrapper.finish(line => score.add(line))
  Console.print("{score}")
  if score == Score { lines: limit } { 0 } else { 1 }
}
