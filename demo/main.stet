// Shows a line's characters and words, and then fits it to narrower and narrower columns.

import segmenter { Character, Column, Segmenter, Writer }
import segmenter/sample
import segmenter/tercet

// As a constant, the tables are compiled when the program is built.
const tables = segmenter.compile(sample.rules)

const line = "Zoe\u{308}'s cafe\u{301} 🇫🇷🇯🇵 👩\u{200d}🍳 3.50"

fn encoded(text: Str) -> List<u8> {
  tercet.from_text(text) else panic("the demo's text fits Tercet")
}

fn print_boundaries(text: [u8]) {
  var stream = Segmenter(tables), marked = ""

  // Chunks of two bytes cut many of the symbols in half, which makes no difference.
  for chunk in text.chunks(2) {
    stream.feed(chunk, character => mark(edit marked, text, character))
  }

  stream.finish(character => mark(edit marked, text, character))
  Console.print("{marked}|")
}

fn mark(edit marked: Text, text: [u8], character: Character) {
  marked.add(if character.starts_word { "|" } else { "·" })
  marked.add(tercet.to_text_lossy(text[character.start..character.end]))
}

fn print_fitted(text: [u8], width: Size) {
  column = Column(tables, width, encoded("…"))
  var writer = Writer(column), out = List<u8>()
  for chunk in text.chunks(2) { writer.write(chunk, edit out) }
  fit = writer.finish(edit out)
  Console.print("[{tercet.to_text_lossy(out)}{" ".repeat(width - fit.width)}]")
}

fn main() {
  text = encoded(line)
  print_boundaries(text)
  for width in [23, 19, 15, 11, 10, 4] { print_fitted(text, width) }
}
