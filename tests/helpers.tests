// What several files of tests share.

import random { Rng }
import segmenter { Column, Line, LineLimit, Outcome, Ruler, Tables, Wrapper, Writer }
import segmenter/sample
import segmenter/tercet

pub const tables = segmenter.compile(sample.rules)

pub fn encoded(text: Str) -> List<u8> {
  tercet.from_text(text) else panic("a test's text fits Tercet")
}

// Each character under the sample's rules, with its width.
pub fn characters_in(text: Str) -> Text {
  bytes = encoded(text)
  segmenter.characters(tables, bytes)
    .map(each => "{tercet.to_text_lossy(bytes[each.start..each.end])}{each.width}")
    .join(" ")
}

// What a test's `report` or `send` fails with.
pub data Refused {}

// Refuses one report in `odds`, on average.
pub fn accept_some<T: Owned>(edit found: List<T>, take report: T, edit rng: Rng, odds: Size) {
  if rng.below(odds) == 0 { fail Refused {} }
  found.push(report)
}

// What's shown, and the parts of its Fit.
pub type Fitted = (Text, Outcome, Size, Size)

// Writes a byte at a time, with a flush after each. A ruler and `truncate` have to agree.
pub fn fitted_in(column: Column, text: [u8]) -> Fitted {
  var writer = Writer(column), buffer = List<u8>(), sent = List<u8>()
  for byte in text {
    writer.write([byte], edit buffer)
    writer.flush(edit buffer, ready => sent.extend(ready))
  }

  fit = writer.finish(edit buffer)
  var ruler = Ruler(column)
  ruler.feed(text)
  expect ruler.finish() == fit
  expect segmenter.truncate(column, text) == sent + buffer
  (tercet.to_text_lossy(sent + buffer), fit.outcome, fit.kept, fit.width)
}

pub fn fitted(rules: Tables, text: Str, width: Size, ellipsis: Str) -> Fitted {
  fitted_in(Column(rules, width, encoded(ellipsis)), encoded(text))
}

// Each line's text from `wrap`, with what a wrapper reports of it when it's fed a byte at a time.
pub fn lines_in(column: Column, text: Str, limit: LineLimit? = none) -> List<Text> {
  var wrapper = Wrapper(column, limit), lines = List<Line>()
  for byte in encoded(text) { wrapper.feed([byte], line => lines.push(line)) }
  wrapper.finish(line => lines.push(line))

  shown = segmenter.wrap(column, encoded(text), limit)
  expect shown.map(line => line.width) == lines.map(line => line.width)
  List.filled_by(lines.size, i => {
    Line { start, end, outcome, width } = lines[i]
    mark: Text = if outcome == :whole { "" } else { " {outcome.name}" }
    "{tercet.to_text_lossy(shown[i].bytes)} ({start}, {end}, {width}){mark}"
  })
}

pub fn wrapped(text: Str, width: Size) -> List<Text> {
  lines_in(Column(tables, width, encoded("…")), text)
}
