// Where characters end and how wide they are, and when a segmenter reports them.

import segmenter { Character, Segmenter }
import ./helpers { Refused, characters_in, encoded, tables }

test characters_in {
  ""                         => ""
  "ab"                       => "a1 b1"
  "e\u{301}\u{323}x"         => "e\u{301}\u{323}1 x1"
  "\u{301}a"                 => "\u{301}0 a1"
  "\u{e19}\u{e49}\u{e33}"    => "\u{e19}\u{e49}\u{e33}2"
  "日本"                     => "日2 本2"
  "\r\n\n\u{301}"            => "\r\n0 \n0 \u{301}0"
  "🇫🇷🇯🇵🇺"                    => "🇫🇷2 🇯🇵2 🇺2"
  "🇫\u{301}🇷"                => "🇫\u{301}2 🇷2"
  "👩🏽\u{200d}👩\u{200d}👧👧" => "👩🏽\u{200d}👩\u{200d}👧2 👧2"
  "a\u{200d}👧"              => "a\u{200d}1 👧2"
  "❤❤\u{fe0f}"               => "❤1 ❤\u{fe0f}2"
}

test "a joined character is as wide as its widest symbol, at any width" {
  width = u8(each(0..256))
  wide = segmenter.compile("class a {width} 61\nclass b 0 62\ncharacter join any | any")
  expect segmenter.characters(wide, each("ab", "ba", "bab")).map(found => found.width) == [width]
}

test "damaged bytes are characters too" {
  found = segmenter.characters(tables, [0x80, 0xe0, 0x80, 'a', 0xc0])
  expect found.map(each => (each.start, each.end, each.width))
    == [(0, 1, 1), (1, 3, 1), (3, 4, 1), (4, 5, 1)]
}

test "a character is reported with the last byte of the symbol after it" {
  var stream = Segmenter(tables), reports = List<(Int, Int)>()
  for at, byte in encoded("e\u{301}日a") {
    stream.feed([byte], character => reports.push((at, character.end)))
  }

  expect reports == [(5, 3), (6, 6)]
}

test "a segmenter starts afresh after it finishes" {
  var stream = Segmenter(tables), found = List<Character>()
  stream.feed(encoded("🇫") + [0xe0], _ => {})
  stream.finish(_ => {})
  stream.feed(encoded("🇫🇷"), character => found.push(character))
  stream.finish(character => found.push(character))
  expect found == segmenter.characters(tables, encoded("🇫🇷"))
}

test "a character that was reported stands, even if the next report fails" {
  var stream = Segmenter(tables), found = List<Character>()
  stream.feed("e", character => found.push(character))
  expect stream.feed(encoded("\u{301}xy"), character => {
    if character.start > 0 { fail Refused {} }
    found.push(character)
  }) fails Refused {}

  stream.finish(character => found.push(character))
  expect found.map(each => (each.start, each.end)) == [(0, 3), (3, 4)]
}

test "after a failed report, the text can be fed again from the segmenter's size" {
  // The first report is brought by a symbol that began in the chunk before.
  (text, (refused_start, taken)) = (encoded("日本語"), each((0, 4), (3, 6)))
  var stream = Segmenter(tables), found = List<Character>()
  stream.feed(text[..4], character => found.push(character))
  expect stream.feed(text[4..], character => {
    if character.start == refused_start { fail Refused {} }
    found.push(character)
  }) fails Refused {}

  expect stream.size == taken
  stream.feed(text[taken..], character => found.push(character))
  stream.finish(character => found.push(character))
  expect found == segmenter.characters(tables, text)
}

test "a text whose last report failed can be finished again" {
  // The end of this text brings two reports, since its last symbol is cut short.
  (text, refused_start) = ("a".bytes + [0xe0], each(0, 1))
  var stream = Segmenter(tables), found = List<Character>()
  stream.feed(text, character => found.push(character))
  expect stream.finish(character => {
    if character.start == refused_start { fail Refused {} }
    found.push(character)
  }) fails Refused {}

  stream.finish(character => found.push(character))
  expect found == segmenter.characters(tables, text)
}
