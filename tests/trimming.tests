// Truncation in a column that trims.

import segmenter { Column, Tables, Writer }
import segmenter/tercet
import ./helpers { Fitted, encoded, fitted_in, tables }

fn trimmed_by(rules: Tables, text: Str, width: Size, ellipsis: Str = "…") -> Fitted {
  fitted_in(Column(rules, width, encoded(ellipsis), trims: true), encoded(text))
}

fn trimmed(text: Str, width: Size) -> Fitted { trimmed_by(tables, text, width) }

test trimmed {
  "Quarterly report", 11  => ("Quarterly…", :truncated, 9, 10)
  "Quarterly report", 12  => ("Quarterly r…", :truncated, 11, 12)
  "ab   cd", 6            => ("ab…", :truncated, 2, 3)
  "a b cde", 5            => ("a b…", :truncated, 3, 4)
  "ab  ", 4               => ("ab  ", :whole, 4, 4)
  "ab   ", 4              => ("ab…", :truncated, 2, 3)
  "   abc", 4             => ("…", :truncated, 0, 1)
  "   abc", 5             => ("   a…", :truncated, 4, 5)
  "ab \u{301}cd", 4       => ("ab…", :truncated, 2, 3)
  "ab \r\ncd", 4          => ("ab…", :truncated, 2, 3)
  "日本 語だ", 7          => ("日本…", :truncated, 6, 5)
  "日本\u{3000}語語語", 7 => ("日本…", :truncated, 6, 5)
  "\na\nbcd", 3           => ("\na\nb…", :truncated, 4, 3)
  "ab \tcd", 4            => ("ab \t…", :truncated, 4, 4)
  "", 0                   => ("", :whole, 0, 0)
}

test "a column doesn't trim unless it's asked to" {
  (text, ellipsis) = (encoded("Quarterly report"), encoded("…"))
  expect fitted_in(Column(tables, 11, ellipsis), text) == ("Quarterly …", :truncated, 10, 11)
  expect fitted_in(Column(tables, 12, ellipsis), text) == ("Quarterly r…", :truncated, 11, 12)
}

test "the line rules say what's trimmed" {
  classes = "class a 1 61-7A\nclass dash 1 2D\n"
  dashed = segmenter.compile(classes + "line blank dash")
  expect trimmed_by(dashed, "ab-cd", 4) == ("ab…", :truncated, 2, 3)
  expect trimmed_by(dashed, "ab cd", 4) == ("ab …", :truncated, 3, 4)
  expect trimmed_by(segmenter.compile(classes), "ab-cd", 4) == ("ab-…", :truncated, 3, 4)
}

test "there's no room if no run fits, or only one that ends in a blank" {
  expect trimmed_by(tables, "a bc", 2, "...") == ("", :no_room, 0, 0)

  dotted = segmenter.compile("""
    class space 1 20
    class dot 1 2E
    character join space dot* | dot
    line blank space
    """)
  expect fitted_in(Column(dotted, 2, "..."), "a bc") == ("a ...", :truncated, 2, 2)
  expect trimmed_by(dotted, "a bc", 2, "...") == ("", :no_room, 0, 0)
}

test "a text's first blank is trimmed even if it arrives in parts" {
  wide = segmenter.compile("class space 2 3000\nline blank space")
  expect trimmed_by(wide, "\u{3000}ab", 3) == ("…", :truncated, 0, 1)
}

test "a symbol is only trimmed as damaged if it turns out to be" {
  rules = segmenter.compile("line blank damaged")
  column = Column(rules, 2, ".", trims: true)
  expect fitted_in(column, encoded("日ab")) == ("日.", :truncated, 3, 2)
  expect fitted_in(column, [0xe0, 0x80, 'a', 'b']) == (".", :truncated, 0, 1)
}

test "a flushed list holds blanks and ends just until something that's kept follows them" {
  blanks = " \u{301}\n".repeat(100)
  (text, held) =
    each(("a" + blanks, 400), (blanks, 400), ("a" + blanks + "b\u{301}", 0), (blanks + blanks, 0))
  column = Column(tables, 150, ".", trims: true)
  var writer = Writer(column), buffer = List<u8>()
  writer.write(encoded(text), edit buffer)
  writer.flush(edit buffer, _ => {})
  expect buffer.size == held and writer.unsettled() == held
}

test "wrapping gives the same lines whether its column trims or not" {
  column = Column(tables, 11, encoded("…"), trims: each(false, true))
  lines = segmenter.wrap(column, "Quarterly report")
  expect lines.map(line => tercet.to_text_lossy(line.bytes)) == ["Quarterly", "report"]
}
