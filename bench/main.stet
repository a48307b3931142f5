// Times the compiler, the segmenter, the writer and the wrapper. Its argument is how many MiB to
// stream of each kind of text, which is made once and fed again and again.

import random
import segmenter { Column, Segmenter, Tables, Wrapper, Writer }
import segmenter/sample
import segmenter/tercet

const mebibyte = 1 << 20
const chunk_size = 1 << 16

// Snippets in a random order, so that the processor can't learn where the boundaries are.
fn shuffled(snippets: Str) -> List<u8> {
  choices =
    snippets.split('/').map(snippet => tercet.from_text(snippet) else panic("it fits Tercet"))
  var rng = random.new(1), text = List<u8>()
  while text.size < mebibyte { text.extend(choices[rng.below(choices.size)]) }
  text
}

fn print_rate(name: Str, bytes: Int, start: MonotonicTime, answer: Str) {
  rate = F64(bytes) / 1e6 / (Clock.monotonic() - start).float_seconds()
  Console.print("{name.pad_end(14)}{rate.to_fixed(0).pad_start(6)} MB/s  {answer}")
}

fn time_segmenter(tables: Tables, name: Str, text: [u8], rounds: Int) {
  start = Clock.monotonic()
  var stream = Segmenter(tables), words = 0, width = 0
  for _ in 0..rounds {
    for chunk in text.chunks(chunk_size) {
      stream.feed(chunk, character => {
        words += Int(character.starts_word)
        width += character.width
      })
    }
  }

  print_rate(name, stream.size, start, "{words} words, {width} wide")
}

// The column is so wide that all of the text has to pass through.
fn time_writer(tables: Tables, name: Str, text: [u8], rounds: Int, trims: Bool = false) {
  start = Clock.monotonic()
  column = Column(tables, 1 << 50, "...", trims)
  var writer = Writer(column), buffer = List<u8>(), sent = 0
  for _ in 0..rounds {
    for chunk in text.chunks(chunk_size) {
      writer.write(chunk, edit buffer)
      writer.flush(edit buffer, bytes => sent += bytes.size)
    }
  }

  print_rate(name, text.size * rounds, start, "{sent} bytes sent")
}

fn time_wrapper(tables: Tables, name: Str, text: [u8], rounds: Int) {
  start = Clock.monotonic()
  column = Column(tables, 80, "...")
  var wrapper = Wrapper(column), lines = 0
  for _ in 0..rounds {
    for chunk in text.chunks(chunk_size) { wrapper.feed(chunk, _ => lines += 1) }
  }

  print_rate(name, wrapper.size, start, "{lines} lines")
}

fn main() -> u8 {
  rounds = Env.args().first()?.to_int() else {
    Log.line("usage: bench MEBIBYTES")
    return 2
  }

  start = Clock.monotonic()
  tables = segmenter.compile(sample.rules)
  took = Clock.monotonic() - start
  Console.print("{tables.state_count()} states and {tables.size_in_bytes()} bytes, in {took}")

  english = shuffled("the /a /segmenter /can't /of /3.14 /boundary, /writes /it. /column\n")
  mixed = shuffled("the /cafe\u{301} /слово /日本語/🇫🇷/👩\u{200d}🍳/naïve /λ/3.14 /❤\u{fe0f}")
  var rng = random.new(2)
  time_segmenter(tables, "English", english, rounds)
  time_segmenter(tables, "Russian", shuffled("и /слово /граница, /не /буква /столбец. "), rounds)
  time_segmenter(tables, "Japanese", shuffled("日本語/の/文字/を/カラム/。"), rounds)
  time_segmenter(tables, "mixed", mixed, rounds)
  time_segmenter(tables, "random bytes", rng.bytes(mebibyte), rounds)
  time_writer(tables, "write English", english, rounds)
  time_writer(tables, "write accents", shuffled("\u{301}/\u{323}"), rounds)
  time_writer(tables, "trim English", english, rounds, trims: true)
  time_wrapper(tables, "wrap English", english, rounds)
  time_wrapper(tables, "wrap mixed", mixed, rounds)
  0
}
