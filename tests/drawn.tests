// Draws rules, texts and chunks at random, to compare the package with the slow model on.

import random { Rng }
import ./plain { ClassLine, PlainRule, PlainRules, RoleLine }

// There are few codes, so that rules often apply. They're at the edges of each length.
const codes = [0, 0x7f, 0x80, 0x87f, 0x880, 0x2087f]

const spellings: List<List<u8>> = [
  [0],
  [0x7f],
  [0xc0, 0x80],
  [0xdf, 0xbf],
  [0xe0, 0x80, 0x80],
  [0xff, 0xbf, 0xbf],
]

const class_names: List<Text> = ["a", "b", "c", "other", "damaged"]

pub fn draw_rules(edit rng: Rng) -> PlainRules {
  var rules = PlainRules { classes: [], character_rules: [], word_rules: [] }
  widths = [4, 4, 16, 256][rng.below(4)]
  for i in 0..3 + rng.below(3) {
    first = rng.below(codes.size)
    last = min(first + rng.below(2), codes.size - 1)
    name = class_names[if i < 3 { i } else { rng.below(class_names.size) }]
    rules.classes.push(ClassLine {
      name,
      width: u8(rng.below(widths)),
      first: codes[first],
      last: codes[last],
    })
  }

  for _ in 0..rng.below(6) {
    rules.character_rules.push(draw_rule(edit rng, max_after: 1))
  }

  for _ in 0..rng.below(6) { rules.word_rules.push(draw_rule(edit rng, max_after: 2)) }
  for _ in 0..rng.below(4) {
    term = if rng.chance(0.1) {
      draw_classes(edit rng)
    } else {
      class_names[rng.below(class_names.size)]
    }

    rules.roles.push(RoleLine { role: if rng.chance(0.6) { "blank" } else { "end" }, term })
  }

  for _ in 0..rng.below(4) {
    rules.line_rules.push(PlainRule {
      joins: rng.chance(0.7),
      is_anchored: false,
      before: [draw_classes(edit rng)],
      after: [draw_classes(edit rng)],
    })
  }

  rules
}

fn draw_rule(edit rng: Rng, max_after: Size) -> PlainRule {
  PlainRule {
    joins: rng.chance(0.7),
    is_anchored: rng.chance(0.25),
    before: List.filled_by(
      1 + rng.below(3),
      _ => draw_classes(edit rng) + "*".repeat(Int(rng.chance(0.4))),
    ),
    after: List.filled_by(1 + rng.below(max_after), _ => draw_classes(edit rng)),
  }
}

fn draw_classes(edit rng: Rng) -> Text {
  if rng.chance(0.25) { "any" } else { rng.sample(class_names, 1 + rng.below(3)).join(",") }
}

// Mostly whole symbols, with some that are cut short and some stray bytes.
pub fn draw_text(edit rng: Rng, max_symbols: Size) -> List<u8> {
  var text = List<u8>()
  for _ in 0..rng.below(max_symbols + 1) {
    spelling = spellings[rng.below(spellings.size)]
    match rng.below(12) {
      0 => text.extend(rng.bytes(1))
      1 => text.extend(spelling[..spelling.size - 1])
      else => text.extend(spelling)
    }
  }

  text
}

// Cuts the text into chunks, some of them empty.
pub fn draw_chunks(edit rng: Rng, text: [u8]) -> List<List<u8>> {
  var chunks = List<List<u8>>(), at: Size = 0
  longest = [1, 3, 8, 200][rng.below(4)]
  while at < text.size {
    chunk = text[at..].first_items(rng.below(longest + 1))
    chunks.push(copy chunk)
    at += chunk.size
  }

  chunks
}
