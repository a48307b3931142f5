// The largest rules that `compile` accepts, and the smallest that it refuses. The scripts in test/
// hold it to its memory.

import segmenter { Column, TooComplex }
import ./helpers { encoded }

test "rules that need too many states are refused" {
  // The machine has to remember which of the last n symbols were an `a`.
  start =
    "class a 1 61\ncharacter join any | other\ncharacter split a {"any ".repeat(each(14, 40))}| a\n"
  expect segmenter.compile(start + "character join any | any") fails TooComplex {}
}

// Makes characters of `states - 1` symbols. The tables need a state for each count, from none up,
// and have a column for each kind and one for the end of the text.
fn counting_rules(states: Size, columns: Size) -> Text {
  built_in_kinds = 2
  classes = List.filled_by(columns - 1 - built_in_kinds, i => "class c{i} 1 {i.hex(1)}\n")
  "{classes.join("")}character split ^ {"any ".repeat(states - 1)}| any\ncharacter join any | any"
}

test "tables of exactly 65,536 steps work, up to their last step" {
  full = segmenter.compile(counting_rules(states: 256, columns: 256))
  expect full.state_count() == 256

  // FC is of the last kind, and takes two bytes. The text ends in the last state.
  found = segmenter.characters(full, encoded("\u{fc}".repeat(2 * 255)))
  expect found.map(each => (each.start, each.end)) == [(0, 510), (510, 1020)]
}

test "an ellipsis is measured up to the last state of the largest tables" {
  // It joins a character of 254 symbols, but not one of 255.
  full =
    segmenter.compile("character split any | damaged\n" + counting_rules(states: 256, columns: 256))
  expect full.state_count() == 256
  (symbols, kept) = each((254, 254), (255, 0))
  expect segmenter.truncate(Column(full, 1, "."), "a".repeat(symbols).bytes + [0x80])
    == "{"a".repeat(kept)}.".bytes
}

test "line rules take no room from the largest tables, and work up to their last kind" {
  line_rules = "\nline blank c252\nline split c251 | c251\nline join any | any"
  full = segmenter.compile(counting_rules(states: 256, columns: 256) + line_rules)
  expect full.state_count() == 256

  // Each character is 255 symbols long, and 1 wide.
  text = "\u{fb}\u{fb}a\u{fc}a".char_list().map(char => "{char}".repeat(255)).join("")
  lines = segmenter.wrap(Column(full, 2, ""), encoded(text))
  expect lines.map(line => line.width) == [1, 2, 1]
}

test "the next size of tables is refused" {
  // 65,537 is prime, so the next is 65,538.
  expect segmenter.compile(counting_rules(states: 331, columns: 198)) fails TooComplex {}
  expect segmenter.compile(counting_rules(states: 330, columns: 198)).state_count() == 330
}
