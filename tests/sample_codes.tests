// What the sample makes of each code that Tercet can hold: its width, what it joins, whether it's a
// letter, and whether a line may be wrapped before it.

import segmenter { Column }
import unicode
import segmenter/sample
import segmenter/tercet
import ./helpers { characters_in, encoded, fitted, tables, wrapped }
import ./unicode_14 { codes }

fn text_of(symbols: [Int]) -> List<u8> {
  var text = List<u8>()
  for code in symbols { tercet.put(edit text, code) }
  text
}

fn widths_of(symbols: [Int]) -> List<u8> {
  segmenter.characters(tables, text_of(symbols)).map(character => character.width)
}

// The first few codes that something isn't true of.
fn exceptions(is_right: fn(Int) -> Bool) -> List<Text> {
  var found = List<Text>()
  for code in 0..=tercet.max_code {
    if found.size < 8 and not is_right(code) { found.push(code.hex(1)) }
  }

  found
}

// The sample takes a few codes for accents that Unicode doesn't call marks.
const extra_accents = codes("E33 EB3 20D0-20FF 1F3FB-1F3FF")
const wide_accents = codes("E33 EB3 FE0F 1F3FB-1F3FF")
const joiner = 0x200d

fn is_accent(code: Int) -> Bool { unicode_14.marks.has(code) or extra_accents.has(code) }

const invisible = codes("0-1F 7F-9F 200B-200F 2060 FEFF")

// These blocks are wide all through, even where Unicode's codes are narrow or unassigned.
const wide_blocks = codes("3041-30FF 1F1E6-1F1FF 1F300-1FAFF")

fn right_width(code: Int) -> u8 {
  if unicode_14.spacing_marks.has(code) or wide_accents.has(code) { return 2 }
  if is_accent(code) or invisible.has(code) { return 0 }
  if unicode_14.wide.has(code) or wide_blocks.has(code) { 2 } else { 1 }
}

test "each code has its width" {
  expect exceptions(code => widths_of([code]) == [right_width(code)]) == []
}

test "wide signs take two cells, and invisible ones take none" {
  expect fitted(tables, "가나다라。「」", 9, "…") == ("가나다라…", :truncated, 12, 9)
  expect fitted(tables, "✅⭐ab", 5, "…") == ("✅⭐…", :truncated, 6, 5)
  expect fitted(tables, "a\u{200b}b\u{feff}", 2, "…") == ("a\u{200b}b\u{feff}", :whole, 8, 2)
  expect fitted(tables, "日本\u{3000}語語語", 7, "…") == ("日本\u{3000}…", :truncated, 9, 7)
}

test "just the accents and the joiner join a letter" {
  expect exceptions(code => {
    (widths_of(['a', code]).size == 1) == (is_accent(code) or code == joiner)
  }) == []
}

test "in the sample's scripts, each accent joins its letter and takes no room" {
  // These are Unicode's blocks from Latin to Cyrillic, and those of the kana.
  (letter, first, last) = each(("e", 0, 0x4ff), ("か", 0x3040, 0x30ff))
  width = unicode.display_width(letter)
  for code in first..=last {
    char = try Char.of(u32(code))
    if unicode.category(char) is :nonspacing_mark | :enclosing_mark {
      expect characters_in("{letter}{char}") == "{letter}{char}{width}"
    }

    // A letter that has its accents built in is one character when they're written apart, too.
    expect segmenter.characters(tables, encoded(unicode.nfd("{char}"))).size == 1
  }
}

// Whether three of these are only ever cut or wrapped between one and the next.
fn stays_whole(symbols: [Int]) -> Bool {
  one = text_of(symbols)
  text = one + one + one
  for width in 0..=6 {
    column = Column(tables, width, "")
    if segmenter.truncate(column, text).size % one.size != 0 { return false }
    for limit in [1, 3] {
      lines = segmenter.wrap(column, text, limit)
      if lines.any(line => line.bytes.size % one.size != 0) { return false }
    }
  }

  true
}

test "neither a cut nor a wrap separates a letter from any of Unicode's marks" {
  // These are of the classes `letter`, `other` and `japanese`.
  letter = Int(each('e', 'क', '가', 'か'))
  expect exceptions(code => not unicode_14.marks.has(code) or stays_whole([letter, code, code]))
    == []
}

test "Hindi and Hebrew letters are cut with their marks" {
  expect fitted(tables, "काकाका", 4, "…") == ("का…", :truncated, 6, 3)

  kept = "\u{5e9}\u{5b8}\u{5c1}\u{5dc}"
  expect fitted(tables, "{kept}\u{5d5}\u{5b9}\u{5dd}", 3, "…") == ("{kept}…", :truncated, 8, 3)
}

test "a Thai line doesn't begin with a tone mark" {
  expect wrapped("กินข้าว", 2) == ["กิน (0, 9, 2)", "ข้า (9, 18, 2)", "ว (18, 21, 1)"]
}

test "a mark that follows the non-joiner joins it, and not the letter before" {
  expect fitted(tables, "\u{995}\u{200c}\u{9be}bc", 2, "…") == ("\u{995}…", :truncated, 3, 2)

  kept = "\u{995}\u{200c}\u{9c1}"
  expect fitted(tables, "{kept}bc", 2, "…") == ("{kept}…", :truncated, 9, 2)
}

test "a keycap is kept whole" {
  keycap = "1\u{fe0f}\u{20e3}"
  expect fitted(tables, "{keycap}ab", 3, "…") == ("{keycap}…", :truncated, 7, 3)
}

test "each jamo is a character of its own" {
  expect characters_in("\u{1100}\u{1161}\u{11a8}") == "\u{1100}2 \u{1161}1 \u{11a8}1"
}

// These are pictures whatever Unicode says. The skin tones are left out.
const pictures = codes("2600-27BF 1F300-1F3FA 1F400-1FAFF")

fn is_joinable(code: Int) -> Bool { pictures.has(code) or unicode_14.pictographic.has(code) }

fn are_joined(first: Int, accents: [Int], second: Int) -> Bool {
  widths_of([first][..] + accents + [joiner, second]).size == 1
}

test "a joiner joins just the pictures and Unicode's pictographic codes, after any accents" {
  other = each(0x1f426, 0x2194)
  accents = [0xfe0f, 0x93e, 0x1f3fb].first_items(each(0, 3))
  expect exceptions(code => are_joined(code, accents, other) == is_joinable(code)) == []
  expect exceptions(code => {
    are_joined(other, accents, code) == (is_joinable(code) or is_accent(code) or code == joiner)
  }) == []
}

test "a joiner joins signs such as arrows and squares to pictures, but not to letters" {
  nodding = "\u{1f642}\u{200d}\u{2194}\u{fe0f}"
  expect characters_in(nodding) == "{nodding}2"
  expect characters_in("\u{263a}\u{fe0e}") == "\u{263a}\u{fe0e}1"
  expect characters_in("a\u{200d}\u{2b1b}") == "a\u{200d}1 \u{2b1b}2"
}

test "the black bird is kept whole" {
  bird = "\u{1f426}\u{200d}\u{2b1b}"
  expect fitted(tables, "{bird}abc", 3, "…") == ("{bird}…", :truncated, 9, 3)
}

fn word_widths(text: Str) -> List<Int>? {
  segmenter.words(tables, try tercet.from_text(text)).map(word => word.width)
}

test word_widths {
  "λόγος Άλφα"      => [5, 1, 4]
  "аґрус Қазақстан" => [5, 1, 9]
  "a×b"             => [1, 1, 1]
  "α\u{37e}β"       => [1, 1, 1]
  "а\u{482}б"       => [1, 1, 1]
}

test "from 0 to 4FF, the sample's letters are Unicode's, and have a width of 1" {
  var wrong = List<Text>()
  for code in 0..=0x4ff {
    char = try Char.of(u32(code))

    // Unicode leaves 3A2 unassigned, among the Greek capitals.
    is_letter = unicode.category(char).label.starts_with("L") or code == 0x3a2

    // Only letters are joined across a quote.
    if (word_widths("{char}'{char}") is some([3])) != is_letter { wrong.push(code.hex(1)) }
  }

  expect wrong == []
}

test "a letter past 4FF is a word of its own" {
  words = segmenter.words(tables, encoded("Vi\u{1ec7}t"))
  expect words.map(word => (word.start, word.end, word.width)) == [(0, 2, 2), (2, 5, 1), (5, 6, 1)]
}

// Kana but for their two accents, ideographs, flags and 「.
const other_starters = codes("3041-3098 309B-30FF 4E00-9FFF 1F1E6-1F1FF 300C")
const blanks_and_ends = codes("A D 20 3000")

test "a line may be wrapped between a letter and just the codes that start one" {
  // The line has room for all but the last letter, so it ends at its last place to wrap.
  expect exceptions(code => {
    column = Column(tables, widths_of(['a', ' ', 'b', code]).sum(width => Int(width)), "")
    first_line = segmenter.wrap(column, text_of(['a', ' ', 'b', code, 'c']))[0].bytes
    may_wrap = pictures.has(code) or other_starters.has(code) or blanks_and_ends.has(code)
    first_line == (if may_wrap { "a b" } else { "a" }).bytes
  }) == []
}

test "without a blank, the sample wraps just before a kana, ideograph, picture, flag or 「" {
  starters = ["ぁ", "カ", "一", "\u{9fff}", "❤", "🍳", "🇫🇷", "「"]
  others = ["a", "Ａ", "7", "'", ",", "-", "/", "。", "」", "”", ")", "]", "(", "[", "“", "\t"]
  for before in starters[..] + others {
    for after in starters[..] + others {
      // The pair fills the column, so its first half only stays with the tab if it's a piece.
      width = segmenter.characters(tables, encoded("{before}{after}")).sum(one => Int(one.width))
      lines = wrapped("\t {before}{after}", width)
      may_wrap = starters.has(after) and not ["(", "[", "“", "「"].has(before)
      expect lines[0].starts_with("\t {before} (") == may_wrap
    }
  }
}

test "a tab has no width, and isn't a place to wrap" {
  expect wrapped("one\ttwo\tthree", 8) == ["one\ttwo\tth (0, 10, 8)", "ree (10, 13, 3)"]
}

test "a lone skin tone joins the blank before it, and is left out with it at a wrap" {
  expect wrapped("ab \u{1f3fb} cd", 2) == ["ab (0, 2, 2)", "cd (7, 9, 2)"]
}

test "to characters and words, the sample's classes for wrapping are like `other`" {
  var source = sample.rules.lines().filter(line => not line.starts_with("line")).join("\n")
  for name in ["japanese", "opener", "corner"] { source = source.replace(name, "other") }
  without = segmenter.compile(source)
  symbols = "か日([“「a'7. \n\u{301}\u{200d}❤🇫-".char_list()
  for first in symbols {
    text = encoded(symbols.map(second => "{first}{second}{first}").join(""))
    expect segmenter.characters(tables, text) == segmenter.characters(without, text)
  }
}

test "the sample's tables are small" {
  expect tables.state_count() == 27 and tables.size_in_bytes() <= 24_000
}
