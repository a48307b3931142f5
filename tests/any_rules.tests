// What has to hold under any rules, tried on rules and texts that are drawn at random.

import random
import segmenter { Character, Segmenter }
import ./plain

test "any chunks give the plain segmenter's answers" (seed: u64) {
  var rng = random.new(seed)
  rules = plain.draw_rules(edit rng)
  tables = segmenter.compile(rules.source())
  var stream = Segmenter(tables)
  for _ in 0..20 {
    text = plain.draw_text(edit rng, 24)
    var found = List<Character>()
    for chunk in plain.draw_chunks(edit rng, text) {
      stream.feed(chunk, character => found.push(character))
    }

    stream.finish(character => found.push(character))
    expect found == rules.characters(text)
  }
}

test "what has been reported stands, however the text goes on" (seed: u64) {
  var rng = random.new(seed)
  rules = plain.draw_rules(edit rng)
  tables = segmenter.compile(rules.source())
  text = plain.draw_text(edit rng, 12)
  var stream = Segmenter(tables), reported = List<Character>()
  for at, byte in text {
    stream.feed([byte], character => reported.push(character))
    for _ in 0..4 {
      in_the_end = rules.characters(text[..at + 1] + plain.draw_text(edit rng, 3))
      expect in_the_end.first_items(reported.size) == reported
    }
  }
}

test "each byte is in exactly one character" (seed: u64, text: List<u8>) {
  var rng = random.new(seed), covered = 0
  tables = segmenter.compile(plain.draw_rules(edit rng).source())
  for character in segmenter.characters(tables, text) {
    expect character.start == covered and character.end > covered
    covered = character.end
  }

  expect covered == text.size
}
