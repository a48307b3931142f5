// Wrapping, with and without a limit on lines.

import segmenter { Column, Line, LineLimit, Outcome, Wrapper }
import tasks
import ./helpers { Refused, encoded, lines_in, tables, wrapped }

const title = "Quarterly report for the board, (final)"

test "a line takes as many whole pieces as fit" {
  expect wrapped(title, 16)
    == ["Quarterly report (0, 16, 16)", "for the board, (17, 31, 14)", "(final) (32, 39, 7)"]
  expect wrapped(title, 13) == [
    "Quarterly (0, 9, 9)",
    "report for (10, 20, 10)",
    "the board, (21, 31, 10)",
    "(final) (32, 39, 7)",
  ]
}

test "each paragraph starts a line, and keeps its first blanks if there's room" {
  expect wrapped("  ab cd  \r\n \n    efgh\n", 6)
    == ["  ab (0, 4, 4)", "cd (5, 7, 2)", " (11, 11, 0)", "efgh (17, 21, 4)"]
}

test wrapped {
  "", 6           => []
  " ", 6          => [" (0, 0, 0)"]
  "\n\r", 6       => [" (0, 0, 0)", " (1, 1, 0)"]
  "a\n ", 6       => ["a (0, 1, 1)", " (2, 2, 0)"]
  " abc", 2       => ["ab (1, 3, 2)", "c (3, 4, 1)"]
  "a日b", 1       => ["a (0, 1, 1)", "日 (1, 4, 2)", "b (4, 5, 1)"]
  "\tＡ\t", 1     => ["\t (0, 1, 0)", "Ａ (1, 4, 2)", "\t (4, 5, 0)"]
  "a\u{3000}b", 3 => ["a (0, 1, 1)", "b (4, 5, 1)"]
  "an Acme™", 7   => ["an (0, 2, 2)", "Acme™ (3, 10, 5)"]
  " a b ", 0      => ["a (1, 2, 1)", "b (3, 4, 1)"]
  "a \u{301}b", 2 => ["a (0, 1, 1)", "b (4, 5, 1)"]
  "a  b", 1 << 56 => ["a  b (0, 4, 4)"]
}

const cafeteria = "a cafe\u{301}teria is"

test "a piece that's wider than the column is cut between characters" {
  expect wrapped(cafeteria, 4)
    == ["a (0, 1, 1)", "cafe\u{301} (2, 8, 4)", "teri (8, 12, 4)", "a is (12, 16, 4)"]
}

test "a line isn't reported until the next begins, or the text is finished" {
  column = Column(tables, 10, encoded("…"))
  hello = Line { start: 0, end: 5, outcome: :whole, width: 5 }
  var wrapper = Wrapper(column), lines = List<Line>()
  wrapper.feed("hello\n", line => lines.push(line))
  expect lines == []
  wrapper.feed("w", line => lines.push(line))
  expect lines == [hello]
  wrapper.finish(line => lines.push(line))
  expect lines == [hello, Line { start: 6, end: 7, outcome: :whole, width: 1 }]
}

test "after a failed report, the text can be fed again from the wrapper's size" {
  (column, text) = (Column(tables, 4, encoded("…")), encoded(cafeteria))
  var wrapper = Wrapper(column), lines = List<Line>()
  expect wrapper.feed(text, line => {
    if lines.size == 1 { fail Refused {} }
    lines.push(line)
  }) fails Refused {}

  wrapper.feed(text[wrapper.size..], line => lines.push(line))
  wrapper.finish(line => lines.push(line))
  expect lines.map(line => (line.start, line.end, line.width))
    == [(0, 1, 1), (2, 8, 4), (8, 12, 4), (12, 16, 4)]
}

test "Japanese is wrapped between characters, with its punctuation kept in place" {
  expect wrapped("日本語。「東京」へ", 5) == [
    "日本 (0, 6, 4)", "語。 (6, 12, 4)", "「東 (12, 18, 4)", "京」 (18, 24, 4)", "へ (24, 27, 2)",
  ]
}

test "a line is wrapped at word boundaries, unless a line rule applies" {
  source = "class a 1 61-7A\nclass dash 1 2D\nword join a | a\n"
  by_words = segmenter.compile(source)
  expect lines_in(Column(by_words, 5, encoded("…")), "ab-cd-ef")
    == ["ab-cd (0, 5, 5)", "-ef (5, 8, 3)"]

  by_rules = segmenter.compile(source + "line join any | dash\nline split a | dash")
  expect lines_in(Column(by_rules, 5, encoded("…")), "ab-cd-ef")
    == ["ab- (0, 3, 3)", "cd-ef (3, 8, 5)"]
}

fn limited(text: Str, width: Size, limit: LineLimit, ellipsis: Str = "…") -> List<Text> {
  lines_in(Column(tables, width, encoded(ellipsis)), text, limit)
}

test "a limit changes nothing for text that needs no more lines" {
  expect limited(title, 16, each(3, 4, Int.max_value())) == wrapped(title, 16)
  expect limited(each("ab\n", "ab\n\n", "ab\n "), 5, 1) == ["ab (0, 2, 2)"]
  expect limited("日  \r\n", 1, 1) == ["日 (0, 3, 2)"]
}

test "empty lines after the limit are dropped, and cost nothing" {
  total = "Total 1250 (0, 10, 10)"
  expect limited(each("Total 1250\n\n", "Total 1250\r\n  \n\n"), 10, 1) == [total]
  expect limited("Total 1250\n\n\n\n", 10, 2) == [total, " (11, 11, 0)"]
  expect limited("\n\n\n", 10, 2) == [" (0, 0, 0)", " (1, 1, 0)"]
  expect wrapped("Total 1250\n\n", 10) == [total, " (11, 11, 0)"]
}

test "the limit is only passed once something visible comes after it" {
  column = Column(tables, 10, encoded("…"))
  var wrapper = Wrapper(column, limit: 1), lines = List<Line>()
  wrapper.feed("Total 1250\r\n  \n\n", line => lines.push(line))
  expect not wrapper.has_passed_limit()
  wrapper.feed("xy", line => lines.push(line))
  expect wrapper.has_passed_limit()
  expect lines == [Line { start: 0, end: 9, outcome: :truncated, width: 10 }]
}

test "the last line allowed keeps the longest run that doesn't end in a blank" {
  expect limited(title, 14, 2) == ["Quarterly (0, 9, 9)", "report for th… (10, 23, 14) truncated"]
  expect limited(title, 12, 2) == ["Quarterly (0, 9, 9)", "report for… (10, 20, 11) truncated"]
}

test "the last line allowed begins where it would have" {
  expect limited("  abcd e", 5, 1) == ["abcd… (2, 6, 5) truncated"]
  expect limited("  a b", 3, 1) == ["… (0, 0, 1) truncated"]
  expect limited("a 日b", 1, 2) == ["a (0, 1, 1)", "… (2, 2, 1) truncated"]
}

test "the last line allowed gets the ellipsis even if only later paragraphs are lost" {
  expect limited(each("ab  \ncd", "ab\n\n\t", "ab\n c"), 5, 1) == ["ab… (0, 2, 3) truncated"]
  expect limited("Total 1250\n\nx", 10, 1) == ["Total 125… (0, 9, 10) truncated"]
  expect limited("Total 1250\n\nx", 10, 2) == ["Total 1250 (0, 10, 10)", "… (11, 11, 1) truncated"]
  expect limited(" \ncd", 5, 1) == ["… (0, 0, 1) truncated"]
}

test "the last line allowed is empty if no run fits with the ellipsis" {
  expect limited("ab cd", 2, 1, "...") == [" (0, 0, 0) no_room"]
}

test "a wrapper tells a line with no room from an empty one, and `wrap` doesn't" {
  expect limited("ab cd ef", 2, 2, "...") == ["ab (0, 2, 2)", " (3, 3, 0) no_room"]
  expect limited("ab\n\n", 2, 2, "...") == ["ab (0, 2, 2)", " (3, 3, 0)"]

  column = Column(tables, 2, "...")
  expect segmenter.wrap(column, "ab cd ef", limit: 2) == segmenter.wrap(column, "ab\n\n", limit: 2)
}

test "an ellipsis that joins the last line's picture is measured as part of it" {
  expect limited("x\na👩\u{200d}bc", 3, 2, "✂")[1] == "a👩\u{200d}✂ (2, 9, 3) truncated"
}

test "a caller can stop once the limit is passed, and then wrap another text" {
  column = Column(tables, 14, encoded("…"))
  var wrapper = Wrapper(column, limit: 2), lines = List<Line>()
  while not wrapper.has_passed_limit() {
    wrapper.feed([title.bytes[wrapper.size]], line => lines.push(line))
  }

  expect wrapper.size == "Quarterly report for the bo".size
  wrapper.finish(line => lines.push(line))
  expect not wrapper.has_passed_limit()
  wrapper.feed("a\nb", line => lines.push(line))
  wrapper.finish(line => lines.push(line))
  expect lines.map(line => (line.start, line.end)) == [(0, 9), (10, 23), (0, 1), (2, 3)]
}

test "a wrapper needs no memory for an endless piece, character or run of blanks" {
  // Each text is about 1 MB, between an "a" and a "z".
  (unit, line_count) = each(("bbbb", 104_858), ("\u{301}\u{301}", 1), ("\t\t\t\t", 1), ("    ", 2))
  (chunk, column) = (encoded(unit.repeat(256)), Column(tables, 10, encoded("✂")))
  found = tasks.isolated(limits: tasks.Limits { memory: 64 << 10 }, () => {
    var wrapper = Wrapper(column), count = 0
    wrapper.feed("a", _ => count += 1)
    for _ in 0..1024 { wrapper.feed(chunk, _ => count += 1) }
    wrapper.feed("z", _ => count += 1)
    wrapper.finish(_ => count += 1)
    count
  })

  expect found == line_count
}

test "a wrapper needs no memory for endless empty paragraphs after its last line" {
  (last, outcome) = each(("", Outcome.whole), ("z", Outcome.truncated))
  (chunk, column) = (encoded("\r\n \n".repeat(256)), Column(tables, 10, encoded("…")))
  found = tasks.isolated(limits: tasks.Limits { memory: 64 << 10 }, () => {
    var wrapper = Wrapper(column, limit: 1), lines = List<Line>()
    wrapper.feed("a", line => lines.push(line))
    for _ in 0..1024 { wrapper.feed(chunk, line => lines.push(line)) }
    wrapper.feed(last, line => lines.push(line))
    wrapper.finish(line => lines.push(line))
    lines
  })

  expect found.map(line => (line.start, line.end, line.outcome)) == [(0, 1, outcome)]
}
