// What several files of tests share.

import random { Rng }
import segmenter { Column, Outcome, Ruler, Tables, Writer }
import segmenter/sample
import segmenter/tercet

pub const tables = segmenter.compile(sample.rules)

pub fn encoded(text: Str) -> List<u8> {
  tercet.from_text(text) else panic("a test's text fits Tercet")
}

// What a test's `report` or `send` fails with.
pub data Refused {}

// Refuses one report in `odds`, on average.
pub fn accept_some<T: Owned>(edit found: List<T>, take report: T, edit rng: Rng, odds: Size) {
  if rng.below(odds) == 0 { fail Refused {} }
  found.push(report)
}

// What's shown, and the parts of its Fit.
pub type Fitted = (Text, Outcome, Size, Size)

// Writes a byte at a time, with a flush after each. A ruler and `truncate` have to agree.
pub fn fitted_in(column: Column, text: [u8]) -> Fitted {
  var writer = Writer(column), buffer = List<u8>(), sent = List<u8>()
  for byte in text {
    writer.write([byte], edit buffer)
    writer.flush(edit buffer, ready => sent.extend(ready))
  }

  fit = writer.finish(edit buffer)
  var ruler = Ruler(column)
  ruler.feed(text)
  expect ruler.finish() == fit
  expect segmenter.truncate(column, text) == sent + buffer
  (tercet.to_text_lossy(sent + buffer), fit.outcome, fit.kept, fit.width)
}

pub fn fitted(rules: Tables, text: Str, width: Size, ellipsis: Str) -> Fitted {
  fitted_in(Column(rules, width, encoded(ellipsis)), encoded(text))
}
