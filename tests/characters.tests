import segmenter { Character, Column, Segmenter, TooComplex }
import unicode
import segmenter/tercet
import ./helpers { Refused, encoded, tables }

// Each character, with its width.
fn shown(text: Str) -> Text {
  bytes = encoded(text)
  segmenter.characters(tables, bytes)
    .map(each => "{tercet.to_text_lossy(bytes[each.start..each.end])}{each.width}")
    .join(" ")
}

test shown {
  ""                         => ""
  "ab"                       => "a1 b1"
  "e\u{301}\u{323}x"         => "e\u{301}\u{323}1 x1"
  "\u{301}a"                 => "\u{301}0 a1"
  "\u{e19}\u{e49}\u{e33}"    => "\u{e19}\u{e49}\u{e33}2"
  "日本"                     => "日2 本2"
  "\r\n\n\u{301}"            => "\r\n0 \n0 \u{301}0"
  "🇫🇷🇯🇵🇺"                    => "🇫🇷2 🇯🇵2 🇺2"
  "🇫\u{301}🇷"                => "🇫\u{301}2 🇷2"
  "👩🏽\u{200d}👩\u{200d}👧👧" => "👩🏽\u{200d}👩\u{200d}👧2 👧2"
  "a\u{200d}👧"              => "a\u{200d}1 👧2"
  "❤❤\u{fe0f}"               => "❤1 ❤\u{fe0f}2"
}

test "a joiner joins signs such as arrows and squares to pictures, but not to letters" {
  nodding = "\u{1f642}\u{200d}\u{2194}\u{fe0f}"
  expect shown(nodding) == "{nodding}2"
  expect shown("\u{263a}\u{fe0e}") == "\u{263a}\u{fe0e}1"
  expect shown("a\u{200d}\u{2b1b}") == "a\u{200d}1 \u{2b1b}2"
}

test "in the sample's scripts, each accent joins its letter and takes no room" {
  // These are Unicode's blocks from Latin to Cyrillic, and those of the kana.
  (letter, first, last) = each(("e", 0, 0x4ff), ("か", 0x3040, 0x30ff))
  width = unicode.display_width(letter)
  for code in first..=last {
    char = try Char.of(u32(code))
    if unicode.category(char) is :nonspacing_mark | :enclosing_mark {
      expect shown("{letter}{char}") == "{letter}{char}{width}"
    }

    // A letter that has its accents built in is one character when they're written apart, too.
    expect segmenter.characters(tables, encoded(unicode.nfd("{char}"))).size == 1
  }
}

test "a joined character is as wide as its widest symbol, at any width" {
  width = u8(each(0..256))
  wide = segmenter.compile("class a {width} 61\nclass b 0 62\ncharacter join any | any")
  expect segmenter.characters(wide, each("ab", "ba", "bab")).map(found => found.width) == [width]
}

test "damaged bytes are characters too" {
  found = segmenter.characters(tables, [0x80, 0xe0, 0x80, 'a', 0xc0])
  expect found.map(each => (each.start, each.end, each.width))
    == [(0, 1, 1), (1, 3, 1), (3, 4, 1), (4, 5, 1)]
}

test "a character is reported with the last byte of the symbol after it" {
  var stream = Segmenter(tables), reports = List<(Int, Int)>()
  for at, byte in encoded("e\u{301}日a") {
    stream.feed([byte], character => reports.push((at, character.end)))
  }

  expect reports == [(5, 3), (6, 6)]
}

test "a segmenter starts afresh after it finishes" {
  var stream = Segmenter(tables), found = List<Character>()
  stream.feed(encoded("🇫") + [0xe0], _ => {})
  stream.finish(_ => {})
  stream.feed(encoded("🇫🇷"), character => found.push(character))
  stream.finish(character => found.push(character))
  expect found == segmenter.characters(tables, encoded("🇫🇷"))
}

test "a character that was reported stands, even if the next report fails" {
  var stream = Segmenter(tables), found = List<Character>()
  stream.feed("e", character => found.push(character))
  expect stream.feed(encoded("\u{301}xy"), character => {
    if character.start > 0 { fail Refused {} }
    found.push(character)
  }) fails Refused {}

  stream.finish(character => found.push(character))
  expect found.map(each => (each.start, each.end)) == [(0, 3), (3, 4)]
}

test "after a failed report, the text can be fed again from the segmenter's size" {
  // The first report is brought by a symbol that began in the chunk before.
  (text, (refused_start, taken)) = (encoded("日本語"), each((0, 4), (3, 6)))
  var stream = Segmenter(tables), found = List<Character>()
  stream.feed(text[..4], character => found.push(character))
  expect stream.feed(text[4..], character => {
    if character.start == refused_start { fail Refused {} }
    found.push(character)
  }) fails Refused {}

  expect stream.size == taken
  stream.feed(text[taken..], character => found.push(character))
  stream.finish(character => found.push(character))
  expect found == segmenter.characters(tables, text)
}

test "a text whose last report failed can be finished again" {
  // The end of this text brings two reports, since its last symbol is cut short.
  (text, refused_start) = ("a".bytes + [0xe0], each(0, 1))
  var stream = Segmenter(tables), found = List<Character>()
  stream.feed(text, character => found.push(character))
  expect stream.finish(character => {
    if character.start == refused_start { fail Refused {} }
    found.push(character)
  }) fails Refused {}

  stream.finish(character => found.push(character))
  expect found == segmenter.characters(tables, text)
}

test "rules that need too many states are refused" {
  // The machine has to remember which of the last n symbols were an `a`.
  start =
    "class a 1 61\ncharacter join any | other\ncharacter split a {"any ".repeat(each(14, 40))}| a\n"
  expect segmenter.compile(start + "character join any | any") fails TooComplex {}
}

// Makes characters of `states - 1` symbols. The tables need a state for each count, from none up,
// and have a column for each kind and one for the end of the text.
fn counting_rules(states: Size, columns: Size) -> Text {
  built_in_kinds = 2
  classes = List.filled_by(columns - 1 - built_in_kinds, i => "class c{i} 1 {i.hex(1)}\n")
  "{classes.join("")}character split ^ {"any ".repeat(states - 1)}| any\ncharacter join any | any"
}

test "tables of exactly 65,536 steps work, up to their last step" {
  full = segmenter.compile(counting_rules(states: 256, columns: 256))
  expect full.state_count() == 256

  // FC is of the last kind, and takes two bytes. The text ends in the last state.
  found = segmenter.characters(full, encoded("\u{fc}".repeat(2 * 255)))
  expect found.map(each => (each.start, each.end)) == [(0, 510), (510, 1020)]
}

test "an ellipsis is measured up to the last state of the largest tables" {
  // It joins a character of 254 symbols, but not one of 255.
  full =
    segmenter.compile("character split any | damaged\n" + counting_rules(states: 256, columns: 256))
  expect full.state_count() == 256
  (symbols, kept) = each((254, 254), (255, 0))
  expect segmenter.truncate(Column(full, 1, "."), "a".repeat(symbols).bytes + [0x80])
    == "{"a".repeat(kept)}.".bytes
}

test "line rules take no room from the largest tables, and work up to their last kind" {
  line_rules = "\nline blank c252\nline split c251 | c251\nline join any | any"
  full = segmenter.compile(counting_rules(states: 256, columns: 256) + line_rules)
  expect full.state_count() == 256

  // Each character is 255 symbols long, and 1 wide.
  text = "\u{fb}\u{fb}a\u{fc}a".char_list().map(char => "{char}".repeat(255)).join("")
  lines = segmenter.wrap(Column(full, 2, ""), encoded(text))
  expect lines.map(line => line.width) == [1, 2, 1]
}

test "the next size of tables is refused" {
  // 65,537 is prime, so the next is 65,538.
  expect segmenter.compile(counting_rules(states: 331, columns: 198)) fails TooComplex {}
  expect segmenter.compile(counting_rules(states: 330, columns: 198)).state_count() == 330
}
