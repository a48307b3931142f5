// What has to hold of wrapping under any rules, tried on rules and texts that are drawn at random.

import random { Rng }
import segmenter { Column, Line, LineLimit, Tables, Wrapper }
import ./drawn { draw_chunks, draw_rules, draw_text }
import ./helpers { accept_some }

const column_widths = [2, 4, 8, 16, 60, 1000]

fn draw_column(edit rng: Rng, tables: Tables, widths: Size) -> Column {
  from tables

  width = rng.below(widths)
  Column(tables, width, draw_text(edit rng, 3)) catch _ { Column(tables, width, [0x7f]) }
}

fn draw_limit(edit rng: Rng) -> LineLimit? {
  if rng.chance(0.5) { 1 + rng.below(4) } else { none }
}

test "any chunks give the plain lines" (seed: u64) {
  var rng = random.new(seed)
  rules = draw_rules(edit rng)
  tables = segmenter.compile(rules.source())
  for widths in column_widths {
    (column, limit) = (draw_column(edit rng, tables, widths), draw_limit(edit rng))
    var wrapper = Wrapper(column, limit)
    for _ in 0..4 {
      text = draw_text(edit rng, 24)
      var found = List<Line>()
      for chunk in draw_chunks(edit rng, text) { wrapper.feed(chunk, line => found.push(line)) }

      expect wrapper.size == text.size
      wrapper.finish(line => found.push(line))
      expect found == rules.lines(text, column.width, column.ellipsis, limit)
    }
  }
}

test "a limit that has room for all that's visible changes none of its lines" (seed: u64) {
  var rng = random.new(seed)
  tables = segmenter.compile(draw_rules(edit rng).source())
  for widths in column_widths {
    (column, text) = (draw_column(edit rng, tables, widths), draw_text(edit rng, 12))
    lines = segmenter.wrap(column, text)
    last_visible = lines.find_last_where(line => not line.bytes.is_empty()) else 0
    for limit in last_visible + 1..=lines.size + 1 {
      expect segmenter.wrap(column, text, limit) == lines.first_items(limit)
    }
  }
}

test "a column that trims gives the same lines" (seed: u64) {
  var rng = random.new(seed)
  tables = segmenter.compile(draw_rules(edit rng).source())
  for widths in column_widths {
    (column, limit) = (draw_column(edit rng, tables, widths), draw_limit(edit rng))
    trimming = Column(tables, column.width, column.ellipsis, trims: true)
    text = draw_text(edit rng, 24)
    expect segmenter.wrap(trimming, text, limit) == segmenter.wrap(column, text, limit)
  }
}

test "a line that's shown is as wide as it says, and only a lone character overflows" (seed: u64) {
  var rng = random.new(seed)
  rules = draw_rules(edit rng)
  tables = segmenter.compile(rules.source())
  for widths in column_widths {
    column = draw_column(edit rng, tables, widths)
    for line in segmenter.wrap(column, draw_text(edit rng, 24), draw_limit(edit rng)) {
      expect rules.width(line.bytes) == line.width
      expect line.width <= column.width or rules.characters(line.bytes).size == 1
    }
  }
}

test "a reported line stands however the text goes on, and none follows the limit" (seed: u64) {
  var rng = random.new(seed)
  rules = draw_rules(edit rng)
  tables = segmenter.compile(rules.source())
  for widths in column_widths {
    (column, limit) = (draw_column(edit rng, tables, widths), draw_limit(edit rng))
    text = draw_text(edit rng, 10)
    var wrapper = Wrapper(column, limit), reported = List<Line>()
    for at, byte in text {
      wrapper.feed([byte], line => reported.push(line))
      other = text[..at + 1] + draw_text(edit rng, 2)
      in_the_end = rules.lines(other, column.width, column.ellipsis, limit)
      expect in_the_end.first_items(reported.size) == reported
      expect wrapper.has_passed_limit() == reported.any(line => line.outcome != :whole)
      if wrapper.has_passed_limit() { expect in_the_end == reported }
    }
  }
}

test "whichever reports fail, going on gives each line once" (seed: u64) {
  var rng = random.new(seed)
  rules = draw_rules(edit rng)
  tables = segmenter.compile(rules.source())
  for widths in column_widths {
    (column, limit) = (draw_column(edit rng, tables, widths), draw_limit(edit rng))
    var wrapper = Wrapper(column, limit)
    for _ in 0..4 {
      text = draw_text(edit rng, 24)
      var found = List<Line>()
      while wrapper.size < text.size {
        chunk = text[wrapper.size..].first_items(rng.below(9))
        wrapper.feed(chunk, line => accept_some(edit found, line, edit rng, odds: 2)) catch _ {}
      }

      while wrapper.size > 0 {
        expect wrapper.size == text.size
        wrapper.finish(line => accept_some(edit found, line, edit rng, odds: 2)) catch _ {}
      }

      expect found == rules.lines(text, column.width, column.ellipsis, limit)
    }
  }
}

test "nothing is lost or repeated, whatever is fed after a failure" (seed: u64) {
  var rng = random.new(seed)
  rules = draw_rules(edit rng)
  tables = segmenter.compile(rules.source())
  for widths in column_widths {
    column = draw_column(edit rng, tables, widths)
    var wrapper = Wrapper(column), found = List<Line>(), text = List<u8>(), failed_at = List<Size>()
    for _ in 0..12 {
      chunk = draw_text(edit rng, 4)
      wrapper.feed(chunk, line => accept_some(edit found, line, edit rng, odds: 2)) catch _ {
        failed_at.push(wrapper.size)
      }

      text.extend(chunk[..wrapper.size - text.size])
    }

    wrapper.finish(line => found.push(line))
    expect found.flat_map(line => [line.start, line.end]).is_sorted()

    // A symbol that the failed chunk cut short stays damaged, even if what's fed next would
    // complete it. From there on, the plain rules may find other characters than the wrapper was
    // given.
    rejoined =
      rules.symbols(text).first_where(symbol => failed_at.any(at => symbol.start < at < symbol.end))
    agreed = rejoined?.start else text.size
    for character in rules.with_roles(text[..agreed]).filter(each => each.role == "content") {
      expect found.count(line => line.start <= character.start and character.end <= line.end) == 1
    }
  }
}
