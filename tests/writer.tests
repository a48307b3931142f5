// Truncation by a writer or `truncate`, and what a flushed list holds.

import segmenter { Column, Writer }
import tasks
import segmenter/tercet
import ./helpers { Refused, encoded, fitted, fitted_in, tables }

fn truncated(text: Str, width: Size, ellipsis: Str) -> Text {
  tercet.to_text_lossy(segmenter.truncate(Column(tables, width, encoded(ellipsis)), encoded(text)))
}

test truncated {
  "", 0, "…"                 => ""
  "hello", 5, "…"            => "hello"
  "hello", 4, "…"            => "hel…"
  "hello", 4, "..."          => "h..."
  "hello", 4, ""             => "hell"
  "hello", 1, "…"            => "…"
  "hello", 2, "..."          => ""
  "he", 2, "..."             => "he"
  "日本語", 4, "…"           => "日…"
  "cafe\u{301}", 4, "…"      => "cafe\u{301}"
  "cafe\u{301}s!", 5, "…"    => "cafe\u{301}…"
  "cafe\u{301}s", 4, "…"     => "caf…"
  "🇫🇷🇯🇵🇺🇸", 5, "…"           => "🇫🇷🇯🇵…"
  "a👩\u{200d}👧b", 3, "…"   => "a…"
  "まんか\u{3099}を", 7, "…" => "まんか\u{3099}…"
}

type Letter = narrow | wide

test "a letter is kept with all of its accents, or not at all" (
  letters: List<(Letter, u8)>,
  width: u8,
) {
  accented = letters.map(((letter, accents)) => {
    (if letter == :wide { "Ａ" } else { "e" }) + "\u{301}".repeat(accents)
  })

  shown = truncated(accented.join(""), width % 16, "…").trim_suffix("…")
  expect List.filled_by(accented.size + 1, count => accented[..count].join("")).has(shown)
}

test "accents of no width stay with their letter, even under rules that don't join them" {
  unjoined = segmenter.compile("class accent 0 301")
  shown = segmenter.truncate(Column(unjoined, 2, "."), encoded("a\u{301}\u{301}b\u{301}c"))
  expect shown == encoded("a\u{301}\u{301}.")
}

test "a long character passes through the buffer, or is dropped, without filling it" {
  accents = encoded("\u{301}".repeat(50))
  (start, sent_in_all) = each(("a", 1 + 200 * 100), ("abcdefghijk", 10))
  column = Column(tables, 10, ".")
  var writer = Writer(column), buffer = List<u8>(), sent = 0
  writer.write(start, edit buffer)
  for _ in 0..200 {
    writer.write(accents, edit buffer)
    writer.flush(edit buffer, bytes => sent += bytes.size)
    expect buffer.is_empty()
  }

  _ = writer.finish(edit buffer)
  expect sent + buffer.size == sent_in_all
}

test "a long character in the last column is kept whole, or taken back whole" {
  text = "ab" + "\u{301}".repeat(5000)
  (more, expected) = each(("", text), ("c", "a…"))
  column = Column(tables, 2, encoded("…"))
  var writer = Writer(column), out = encoded("| ")
  for chunk in encoded(text + more).chunks(7) { writer.write(chunk, edit out) }
  _ = writer.finish(edit out)
  expect out == encoded("| " + expected)
}

test "a flushed list holds a long character only if it's near the end of the column" {
  accents = encoded("\u{301}".repeat(1000))
  (letters, held) = each((8, 0), (9, 2001), (10, 2001), (11, 0))
  column = Column(tables, 10, encoded("…"))
  var writer = Writer(column), buffer = List<u8>()
  writer.write("a".repeat(letters).bytes + accents, edit buffer)
  writer.flush(edit buffer, _ => {})
  expect buffer.size == held and writer.unsettled() == held
}

test "no writer could pass that character on, since later text decides whether it's kept" {
  text = "a".repeat(9) + "\u{301}".repeat(1000)
  expect truncated(text, 10, "…") == text
  expect truncated(text + "\u{fe0f}b", 10, "…") == "a".repeat(8) + "…"
}

test "nor could it pass on short characters that have no width, however many there are" {
  text = "a".repeat(10) + "\n".repeat(1000)
  expect truncated(text, 10, "…") == text
  expect truncated(text + "b", 10, "…") == "a".repeat(9) + "…"

  column = Column(tables, 10, encoded("…"))
  var writer = Writer(column), buffer = List<u8>()
  writer.write(text, edit buffer)
  writer.flush(edit buffer, _ => {})
  expect buffer.size == 1001
}

test "an ellipsis in UTF-8 is read as Tercet, with no error" {
  in_utf8: List<u8> = [0xe2, 0x80, 0xa6]
  column = Column(tables, 11, in_utf8)
  expect segmenter.truncate(column, "Quarterly report") == concat(["Quarterly ", in_utf8])
  expect fitted_in(column, "Quarterly report") == ("Quarterly \u{28a6}", :truncated, 10, 11)
}

test "control codes pass through a cell, and a color code can be cut" {
  expect fitted(tables, "\u{1b}[31mError\u{1b}[0m", 8, "…") == ("\u{1b}[31mErr…", :truncated, 8, 8)
  expect fitted(tables, "paid\rowed", 8, "…") == ("paid\rowed", :whole, 9, 8)
}

test "an ellipsis that joins a picture is measured as part of it" {
  text = "a👩\u{200d}bc"
  expect fitted(tables, text, 4, "✂") == ("a👩\u{200d}✂", :truncated, 7, 3)
  expect fitted(tables, text, 3, "✂") == ("a👩\u{200d}✂", :truncated, 7, 3)
  expect fitted(tables, text, 2, "✂") == ("a✂", :truncated, 1, 2)
  expect fitted(tables, text, 3, "…") == ("a…", :truncated, 1, 2)
  expect fitted(tables, text, 4, "…") == ("a👩\u{200d}…", :truncated, 7, 4)
}

const dotted = segmenter.compile("""
  class a 1 61
  class dot 1 2E
  character join a dot* | dot
  """)

test "the longest run that fits is kept, even if a shorter one doesn't fit" {
  expect fitted(dotted, "babb", 3, "...") == ("ba...", :truncated, 2, 2)
}

test "there's no room only if no run fits, however wide the ellipsis is alone" {
  expect fitted(dotted, "aaa", 2, "...") == ("aa...", :truncated, 2, 2)
  expect fitted(dotted, "bbb", 2, "...") == ("", :no_room, 0, 0)
  expect fitted(dotted, "bb", 2, "...") == ("bb", :whole, 2, 2)
}

test "a character is flushed once it has ended, if the ellipsis fits by joining it" {
  (text, held) = each(("bab", "b"), ("bbb", "bbb"))
  column = Column(dotted, 3, "...")
  var writer = Writer(column), buffer = List<u8>()
  writer.write(text, edit buffer)
  writer.flush(edit buffer, _ => {})
  expect buffer == held.bytes
}

test "the widest column takes any text" { expect truncated("日本語", 1 << 56, "…") == "日本語" }

test "a writer and its list need less memory than the text that passes through" {
  // Each text is about 1 MB. The second overflows, and the third is a single character.
  ellipsis = encoded(each(".", "✂"))
  (unit, width, expected) = each(
    ("日a", 1 << 20, 1 << 20),
    ("日a", 3001, 4000 + ellipsis.size),
    ("\u{301}\u{301}", 10, 1 << 20),
  )
  (chunk, column) = (encoded(unit.repeat(256)), Column(tables, width, ellipsis))
  size = tasks.isolated(limits: tasks.Limits { memory: 64 << 10 }, () => {
    var writer = Writer(column), buffer = List<u8>(), sent = 0
    for _ in 0..1024 {
      writer.write(chunk, edit buffer)
      writer.flush(edit buffer, bytes => sent += bytes.size)
    }

    _ = writer.finish(edit buffer)
    sent + buffer.size
  })

  expect size == expected
}

test "a character isn't flushed while an accent could make it too wide" {
  width = each(2, 4, 100, 255)
  wide = segmenter.compile("class accent {width} 5E\ncharacter join any | accent")
  column = Column(wide, width + 1, ".")
  var writer = Writer(column), buffer = List<u8>(), sent = List<u8>()
  for byte in "ab^c".bytes {
    writer.write([byte], edit buffer)
    writer.flush(edit buffer, bytes => sent.extend(bytes))
  }

  _ = writer.finish(edit buffer)
  expect sent == "a".bytes and buffer == ".".bytes
}

test "bytes that couldn't be sent stay in the list, for the next flush" {
  column = Column(tables, 8, ".")
  var writer = Writer(column), buffer = List<u8>(), sent = List<u8>()
  writer.write("one two", edit buffer)
  expect writer.flush(edit buffer, _ => fail Refused {}) fails Refused {}
  expect buffer == "one two".bytes

  writer.write(" three", edit buffer)
  writer.flush(edit buffer, bytes => sent.extend(bytes))
  _ = writer.finish(edit buffer)
  expect sent == "one two".bytes and buffer == ".".bytes
}

test "a caller can stop at the overflow, and gets the same text" {
  text = encoded("one 日本語 two")
  column = Column(tables, 8, ".")
  var writer = Writer(column), out = List<u8>(), bytes_read = 0
  while not writer.has_overflowed() {
    writer.write([text[bytes_read]], edit out)
    bytes_read += 1
  }

  _ = writer.finish(edit out)
  expect bytes_read == encoded("one 日本語").size and out == encoded("one 日.")
}
