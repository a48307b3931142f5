// What the sample makes of each code that Tercet can hold.

import segmenter { Column }
import segmenter/tercet
import ./helpers { tables }
import ./unicode_14 { codes }

fn text_of(symbols: [Int]) -> List<u8> {
  var text = List<u8>()
  for code in symbols { tercet.put(edit text, code) }
  text
}

fn widths_of(symbols: [Int]) -> List<u8> {
  segmenter.characters(tables, text_of(symbols)).map(character => character.width)
}

// The first few codes that something isn't true of.
fn exceptions(is_right: fn(Int) -> Bool) -> List<Text> {
  var found = List<Text>()
  for code in 0..=tercet.max_code {
    if found.size < 8 and not is_right(code) { found.push(code.hex(1)) }
  }

  found
}

// The sample takes a few codes for accents that Unicode doesn't call marks.
const extra_accents = codes("E33 EB3 20D0-20FF 1F3FB-1F3FF")
const wide_accents = codes("E33 EB3 FE0F 1F3FB-1F3FF")
const joiner = 0x200d

fn is_accent(code: Int) -> Bool { unicode_14.marks.has(code) or extra_accents.has(code) }

const invisible = codes("0-1F 7F-9F 200B-200F 2060 FEFF")

// These blocks are wide all through, even where Unicode's codes are narrow or unassigned.
const wide_blocks = codes("3041-30FF 1F1E6-1F1FF 1F300-1FAFF")

fn right_width(code: Int) -> u8 {
  if unicode_14.spacing_marks.has(code) or wide_accents.has(code) { return 2 }
  if is_accent(code) or invisible.has(code) { return 0 }
  if unicode_14.wide.has(code) or wide_blocks.has(code) { 2 } else { 1 }
}

test "each code has its width" {
  expect exceptions(code => widths_of([code]) == [right_width(code)]) == []
}

test "just the accents and the joiner join a letter" {
  expect exceptions(code => {
    (widths_of(['a', code]).size == 1) == (is_accent(code) or code == joiner)
  }) == []
}

// Whether three of these are only ever cut or wrapped between one and the next.
fn stays_whole(symbols: [Int]) -> Bool {
  one = text_of(symbols)
  text = one + one + one
  for width in 0..=6 {
    column = Column(tables, width, "")
    if segmenter.truncate(column, text).size % one.size != 0 { return false }
    for limit in [1, 3] {
      lines = segmenter.wrap(column, text, limit)
      if lines.any(line => line.bytes.size % one.size != 0) { return false }
    }
  }

  true
}

test "neither a cut nor a wrap separates a letter from any of Unicode's marks" {
  // These are of the classes `letter`, `other` and `japanese`.
  letter = Int(each('e', 'क', '가', 'か'))
  expect exceptions(code => not unicode_14.marks.has(code) or stays_whole([letter, code, code]))
    == []
}

// These are pictures whatever Unicode says. The gap is the skin tones.
const pictures = codes("2600-27BF 1F300-1F3FA 1F400-1FAFF")

fn is_joinable(code: Int) -> Bool { pictures.has(code) or unicode_14.pictographic.has(code) }

fn are_joined(first: Int, accents: [Int], second: Int) -> Bool {
  widths_of([first][..] + accents + [joiner, second]).size == 1
}

test "a joiner joins just the pictures and Unicode's pictographic codes, after any accents" {
  other = each(0x1f426, 0x2194)
  accents = [0xfe0f, 0x93e, 0x1f3fb].first_items(each(0, 3))
  expect exceptions(code => are_joined(code, accents, other) == is_joinable(code)) == []
  expect exceptions(code => {
    are_joined(other, accents, code) == (is_joinable(code) or is_accent(code) or code == joiner)
  }) == []
}

// Kana but for their two accents, ideographs, flags and 「.
const other_starters = codes("3041-3098 309B-30FF 4E00-9FFF 1F1E6-1F1FF 300C")
const blanks_and_ends = codes("A D 20 3000")

test "a line may be wrapped between a letter and just the codes that start one" {
  // The line has room for all but the last letter, so it ends at its last place to wrap.
  expect exceptions(code => {
    column = Column(tables, widths_of(['a', ' ', 'b', code]).sum(width => Int(width)), "")
    first_line = segmenter.wrap(column, text_of(['a', ' ', 'b', code, 'c']))[0].bytes
    may_wrap = pictures.has(code) or other_starters.has(code) or blanks_and_ends.has(code)
    first_line == (if may_wrap { "a b" } else { "a" }).bytes
  }) == []
}
