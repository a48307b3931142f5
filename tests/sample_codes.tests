// What the sample makes of each code that Tercet can hold.

import segmenter
import segmenter/sample
import segmenter/tercet
import ./unicode_14 { codes }

const tables = segmenter.compile(sample.rules)

fn text_of(symbols: [Int]) -> List<u8> {
  var text = List<u8>()
  for code in symbols { tercet.put(edit text, code) }
  text
}

fn widths_of(symbols: [Int]) -> List<u8> {
  segmenter.characters(tables, text_of(symbols)).map(character => character.width)
}

// The first few codes that something isn't true of.
fn exceptions(is_right: fn(Int) -> Bool) -> List<Text> {
  var found = List<Text>()
  for code in 0..=tercet.max_code {
    if found.size < 8 and not is_right(code) { found.push(code.hex(1)) }
  }

  found
}

const invisible = codes("0-1F 7F-9F 200B-200F 20D0-20FF 2060 FEFF")

// These blocks are wide all through, even where Unicode's codes are narrow or unassigned.
const wide_blocks = codes("3041-30FF 1F1E6-1F1FF 1F300-1FAFF")

fn right_width(code: Int) -> u8 {
  if invisible.has(code) { return 0 }
  if unicode_14.wide.has(code) or wide_blocks.has(code) { 2 } else { 1 }
}

test "each code that isn't a mark has its width" {
  expect exceptions(code => unicode_14.marks.has(code) or widths_of([code]) == [right_width(code)])
    == []
}
