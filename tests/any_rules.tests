// What has to hold under any rules, tried on rules and texts that are drawn at random.

import random
import segmenter { Character, Column, Ruler, Segmenter, Writer }
import ./drawn { draw_chunks, draw_rules, draw_text }
import ./helpers { Refused, accept_some }

test "any chunks give the plain segmenter's answers" (seed: u64) {
  var rng = random.new(seed)
  rules = draw_rules(edit rng)
  tables = segmenter.compile(rules.source())
  var stream = Segmenter(tables)
  for _ in 0..20 {
    text = draw_text(edit rng, 24)
    var found = List<Character>()
    for chunk in draw_chunks(edit rng, text) {
      stream.feed(chunk, character => found.push(character))
    }

    stream.finish(character => found.push(character))
    expect found == rules.characters(text)
  }
}

test "words have the plain segmenter's edges and widths" (seed: u64) {
  var rng = random.new(seed)
  rules = draw_rules(edit rng)
  tables = segmenter.compile(rules.source())
  for _ in 0..20 {
    text = draw_text(edit rng, 24)
    expect segmenter.words(tables, text) == rules.words(text)
  }
}

test "what has been reported stands, however the text goes on" (seed: u64) {
  var rng = random.new(seed)
  rules = draw_rules(edit rng)
  tables = segmenter.compile(rules.source())
  text = draw_text(edit rng, 12)
  var stream = Segmenter(tables), reported = List<Character>()
  for at, byte in text {
    stream.feed([byte], character => reported.push(character))
    for _ in 0..4 {
      in_the_end = rules.characters(text[..at + 1] + draw_text(edit rng, 3))
      expect in_the_end.first_items(reported.size) == reported
    }
  }
}

test "whichever reports fail, trying again gives each character once" (seed: u64) {
  var rng = random.new(seed)
  rules = draw_rules(edit rng)
  tables = segmenter.compile(rules.source())
  var stream = Segmenter(tables)
  for _ in 0..20 {
    text = draw_text(edit rng, 24)
    var found = List<Character>()
    while stream.size < text.size {
      chunk = text[stream.size..].first_items(rng.below(9))
      stream.feed(
        chunk,
        character => accept_some(edit found, character, edit rng, odds: 3),
      ) catch _ {}
    }

    while stream.size > 0 {
      stream.finish(character => accept_some(edit found, character, edit rng, odds: 3)) catch _ {}
    }

    expect found == rules.characters(text)
  }
}

test "an accepted report stands, whatever is fed after a failure" (seed: u64) {
  var rng = random.new(seed)
  tables = segmenter.compile(draw_rules(edit rng).source())
  var stream = Segmenter(tables), found = List<Character>()
  for _ in 0..20 {
    chunk = draw_text(edit rng, 6)
    stream.feed(
      chunk,
      character => accept_some(edit found, character, edit rng, odds: 3),
    ) catch _ {}
  }

  size = stream.size
  stream.finish(character => found.push(character))
  expect [0] + found.map(each => each.end) == found.map(each => each.start) + [size]
}

test "each byte is in exactly one character" (seed: u64, text: List<u8>) {
  var rng = random.new(seed), covered = 0
  tables = segmenter.compile(draw_rules(edit rng).source())
  for character in segmenter.characters(tables, text) {
    expect character.start == covered and character.end > covered
    covered = character.end
  }

  expect covered == text.size
}

test "a ruler finds the plain fit, and the result is never wider than the column" (seed: u64) {
  trims = each(false, true)
  var rng = random.new(seed)
  rules = draw_rules(edit rng)
  tables = segmenter.compile(rules.source())
  for widths in [4, 8, 16, 60, 1000] {
    ellipsis = draw_text(edit rng, 3)
    column = Column(tables, rng.below(widths), ellipsis, trims) catch _ {
      // One symbol can't fall apart, so it's only refused if it's a stray trail byte.
      expect rules.symbols(ellipsis).size > 1 or (ellipsis[0] >> 6) == 2
      continue
    }

    var ruler = Ruler(column)
    for _ in 0..3 {
      text = draw_text(edit rng, min(column.width, 60) + 3)
      for chunk in draw_chunks(edit rng, text) { ruler.feed(chunk) }
      fit = ruler.finish()
      expect fit == rules.fit(text, column.width, ellipsis, trims)
      if fit.outcome == :truncated {
        expect rules.width(text[..fit.kept] + ellipsis) == fit.width <= column.width
      }
    }
  }
}

test "a writer writes the plain fit, and never takes back what it has flushed" (seed: u64) {
  trims = each(false, true)
  var rng = random.new(seed)
  rules = draw_rules(edit rng)
  tables = segmenter.compile(rules.source())
  for widths in [4, 8, 16, 60, 1000] {
    width = rng.below(widths)
    column = Column(tables, width, draw_text(edit rng, 4), trims) catch _ {
      Column(tables, width, [0x7f], trims)
    }

    var writer = Writer(column), buffer = List<u8>(), sent = List<u8>(), expected = List<u8>()
    for _ in 0..3 {
      text = draw_text(edit rng, min(column.width, 60) + 3)
      for chunk in draw_chunks(edit rng, text) {
        writer.write(chunk, edit buffer)
        if rng.chance(0.25) {
          writer.flush(edit buffer, _ => fail Refused {}) catch _ {}
        }

        if rng.chance(0.5) { writer.flush(edit buffer, bytes => sent.extend(bytes)) }
      }

      fit = rules.fit(text, column.width, column.ellipsis, trims)
      expect writer.finish(edit buffer) == fit
      var shown = copy text[..fit.kept]
      if fit.outcome == :truncated { shown.extend(column.ellipsis) }
      expected.extend(shown)
      expect sent + buffer == expected
      expect segmenter.truncate(column, text) == shown
      expect rules.width(shown) == fit.width
    }
  }
}

test "a trimmed text's ellipsis never directly follows a blank or an end" (seed: u64) {
  var rng = random.new(seed)
  rules = draw_rules(edit rng)
  tables = segmenter.compile(rules.source())
  for width in 0..20 {
    text = draw_text(edit rng, 24)
    column = Column(tables, width, [0x7f], trims: true)
    var writer = Writer(column), out = List<u8>()
    writer.write(text, edit out)
    if writer.finish(edit out).outcome != :truncated { continue }

    before_ellipsis = rules.with_roles(out[..out.size - 1])
    if before_ellipsis.last() is some(last) { expect last.role == "content" }
  }
}
