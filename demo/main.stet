// Shows a line's characters and words, fits it to narrower and narrower columns, trims the blank
// before its ellipsis, and then wraps it.

import segmenter { Character, Column, LineLimit, Segmenter, Writer }
import segmenter/sample
import segmenter/tercet

// As a constant, the tables are compiled when the program is built.
const tables = segmenter.compile(sample.rules)

const line = "Zoe\u{308}'s cafe\u{301} 🇫🇷🇯🇵 👩\u{200d}🍳 3.50"

fn encoded(text: Str) -> List<u8> {
  tercet.from_text(text) else panic("the demo's text fits Tercet")
}

fn print_boundaries(text: [u8]) {
  var stream = Segmenter(tables), marked = ""

  // Chunks of two bytes cut many of the symbols in half, which makes no difference.
  for chunk in text.chunks(2) {
    stream.feed(chunk, character => mark(edit marked, text, character))
  }

  stream.finish(character => mark(edit marked, text, character))
  Console.print("{marked}|")
}

fn mark(edit marked: Text, text: [u8], character: Character) {
  marked.add(if character.starts_word { "|" } else { "·" })
  marked.add(tercet.to_text_lossy(text[character.start..character.end]))
}

fn print_fitted(text: [u8], width: Size, trims: Bool = false) {
  column = Column(tables, width, encoded("…"), trims)
  var writer = Writer(column), out = List<u8>()
  for chunk in text.chunks(2) { writer.write(chunk, edit out) }
  fit = writer.finish(edit out)
  print_cell(out, width - fit.width)
}

fn print_wrapped(text: [u8], width: Size, limit: LineLimit?) {
  column = Column(tables, width, encoded("…"))
  Console.print("")
  for wrapped in segmenter.wrap(column, text, limit) {
    print_cell(wrapped.bytes, width - wrapped.width)
  }
}

fn print_cell(bytes: [u8], padding: Size) {
  Console.print("[{tercet.to_text_lossy(bytes)}{" ".repeat(padding)}]")
}

fn main() {
  text = encoded(line)
  print_boundaries(text)
  for width in [23, 19, 15, 11, 10, 4] { print_fitted(text, width) }
  Console.print("")
  for trims in [false, true] { print_fitted(text, 12, trims) }
  print_wrapped(text, 10, limit: none)
  print_wrapped(text, 10, limit: 2)
}
