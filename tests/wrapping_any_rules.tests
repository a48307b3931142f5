// What has to hold of wrapping under any rules, tried on rules and texts that are drawn at random.

import random { Rng }
import segmenter { Column, Line, Tables, Wrapper }
import ./plain

const column_widths = [2, 4, 8, 16, 60, 1000]

fn draw_column(edit rng: Rng, tables: Tables, widths: Size) -> Column {
  from tables

  width = rng.below(widths)
  Column(tables, width, plain.draw_text(edit rng, 3)) catch _ { Column(tables, width, [0x7f]) }
}

test "any chunks give the plain lines" (seed: u64) {
  var rng = random.new(seed)
  rules = plain.draw_rules(edit rng)
  tables = segmenter.compile(rules.source())
  for widths in column_widths {
    column = draw_column(edit rng, tables, widths)
    var wrapper = Wrapper(column)
    for _ in 0..4 {
      text = plain.draw_text(edit rng, 24)
      var found = List<Line>()
      for chunk in plain.draw_chunks(edit rng, text) {
        wrapper.feed(chunk, line => found.push(line))
      }

      expect wrapper.size == text.size
      wrapper.finish(line => found.push(line))
      expect found == rules.lines(text, column.width)
    }
  }
}

data Refused {}

// Refuses every other report, on average.
fn accept_some(edit found: List<Line>, line: Line, edit rng: Rng) {
  if rng.chance(0.5) { fail Refused {} }
  found.push(line)
}

test "whichever reports fail, going on gives each line once" (seed: u64) {
  var rng = random.new(seed)
  rules = plain.draw_rules(edit rng)
  tables = segmenter.compile(rules.source())
  for widths in column_widths {
    column = draw_column(edit rng, tables, widths)
    var wrapper = Wrapper(column)
    for _ in 0..4 {
      text = plain.draw_text(edit rng, 24)
      var found = List<Line>()
      while wrapper.size < text.size {
        chunk = text[wrapper.size..].first_items(rng.below(9))
        wrapper.feed(chunk, line => accept_some(edit found, line, edit rng)) catch _ {}
      }

      while wrapper.size > 0 {
        expect wrapper.size == text.size
        wrapper.finish(line => accept_some(edit found, line, edit rng)) catch _ {}
      }

      expect found == rules.lines(text, column.width)
    }
  }
}
