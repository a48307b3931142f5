// Where words end and how wide they are.

import segmenter { Segmenter, Word }
import segmenter/tercet
import ./helpers { tables }

fn words_of(text: Str) -> Text? {
  bytes = try tercet.from_text(text)
  segmenter.words(tables, bytes)
    .map(word => tercet.to_text_lossy(bytes[word.start..word.end]))
    .join("|")
}

test words_of {
  ""                       => ""
  "one  two"               => "one|  |two"
  "a \u{3000}b\u{200b}c"   => "a| \u{3000}|b|\u{200b}|c"
  "can't 'go'"             => "can't| |'|go|'"
  "a''b"                   => "a|'|'|b"
  "3.14, 2."               => "3.14|,| |2|."
  "cafe\u{301}'\u{301}s x" => "cafe\u{301}'\u{301}s| |x"
  "日本🇫🇷🇯🇵"               => "日|本|🇫🇷|🇯🇵"
}

test "a word is as wide as its characters together" {
  expect segmenter.words(tables, try tercet.from_text("Ａe\u{301} "))
    == [Word { start: 0, end: 6, width: 3 }, Word { start: 6, end: 7, width: 1 }]
}

test "a word can have no width, or more than a character can" {
  wide = segmenter.compile("class a 0 61\nclass b 255 62\nword join b | a,b")
  expect segmenter.words(wide, "abba")
    == [Word { start: 0, end: 1, width: 0 }, Word { start: 1, end: 4, width: 510 }]
}

test "the boundary before a quote waits for what follows the quote" {
  (next, starts_word) = each(("t", false), (" ", true))
  var stream = Segmenter(tables), starts = List<Bool>()
  stream.feed("can'", character => starts.push(character.starts_word))
  expect starts == [true, false, false]
  stream.feed(next, character => starts.push(character.starts_word))
  expect starts == [true, false, false, starts_word]
}
