// Which ellipses a column accepts, and what a ruler knows before its text ends.

import segmenter { Column, Fit, Ruler, UnstableEllipsis }
import ./helpers { encoded, tables }

test "a ruler knows of an overflow before the character that causes it has ended" {
  column = Column(tables, 3, ".")
  var ruler = Ruler(column)
  ruler.feed(encoded("ab❤"))
  expect not ruler.has_overflowed()
  ruler.feed(encoded("\u{fe0f}"))
  expect ruler.has_overflowed()
  expect ruler.finish() == Fit { outcome: :truncated, kept: 2, width: 3 }
}

test "the usual ellipses are accepted" {
  expect Column(tables, 5, encoded(each("", "…", "...", " [more]", "✂\u{fe0f}", "🇫🇷"))) succeeds
}

test "an ellipsis that could overflow the column is refused" {
  expect Column(tables, 5, [0x80]) fails UnstableEllipsis {}

  // Alone, "<.." is one character. After other text, it loses its "<" and the dots fall apart.
  odd = segmenter.compile("""
    class first 1 3C
    class rest 1 2E
    character join other | first
    character join ^ first rest* | rest
    """)
  expect Column(odd, 5, "<..") fails UnstableEllipsis {}
}
