# segmenter
A Stet package that finds the edges of visible characters and words in multibyte text, and fits such
text to a column. You give it classes and joining rules. It compiles them into a two-stage class
table and one small state machine, and then reads text in chunks that may be cut anywhere.

Add it to a program with `stet add FOLDER text/segmenter`.

```stet
import text/segmenter { Column, Segmenter }
import text/segmenter/tercet

// As a constant, the tables are compiled when the program is built.
const tables = segmenter.compile("""
  class letter 1 41-5A 61-7A
  class accent 0 300-36F

  character join any | accent
  word join letter | letter
  """)

fn main() {
  text = tercet.from_text("Zoe\u{308} sings") else panic("these codes all fit")

  // Prints 0, 5 and 6.
  var stream = Segmenter(tables)
  for chunk in text.chunks(2) { stream.feed(chunk, print_word_start) }
  stream.finish(print_word_start)

  // Prints "Zoë...".
  column = Column(tables, 6, "...")
  Console.print(tercet.to_text_lossy(segmenter.truncate(column, text)))
}

fn print_word_start(character: segmenter.Character) {
  if character.starts_word { Console.print("{character.start}") }
}
```

demo/main.stet does more, with the rules in sample.stet, which cover flags and joined pictures too.
Build it with `stet build demo/main.stet -o tmp/demo`.

| Call | What it does |
|-|-|
| `compile(rules)` | Returns `Tables`. Fails with `BadLine`, which names the line, or with `TooComplex`. |
| `Segmenter(tables)` | `feed(chunk, report)` and `finish(report)` report each `Character`, with its `start`, `end`, `width` and `starts_word`. A character is reported when the next one's first symbol has arrived. |
| `Column(tables, width, ellipsis)` | A place to fit text. Fails if some text could make the ellipsis wider than it is alone. |
| `Writer(column)` | `write(chunk, edit out)` and `finish(edit out)` append the fitted text to a list. `finish` returns a `Fit`, with the width that was used. |
| `Ruler(column)` | `feed(chunk)` and `finish()` work out the same `Fit`, and write nothing. |
| `characters(tables, text)`, `words(tables, text)`, `truncate(column, text)` | The same jobs, for a text that's all at hand. |

A writer holds no text. It writes the column's last few characters to your list, and takes them back
if the text overflows, so leave the end of the list alone until `finish`. To stream, call
`writer.flush(edit out, bytes => …)` after each write, which moves out all that is final, and send
what's left in the list after `finish`. You can stop writing once `writer.has_overflowed()`.

## The encoding
Text is in Tercet, an invented encoding. It agrees with ASCII, but it isn't UTF-8.

| Bytes of a symbol | Its code, in hexadecimal |
|-|-|
| `0xxxxxxx` | 0 to 7F |
| `110xxxxx 10xxxxxx` | 80 plus the bits, up to 87F |
| `111xxxxx 10xxxxxx 10xxxxxx` | 880 plus the bits, up to 2087F |

A stray `10xxxxxx` byte is one damaged symbol, and so is a symbol that's cut short. No text is
refused. `tercet.put` writes a code, and `from_text` and `to_text_lossy` convert from and to Unicode.

## Classes and rules
Each line is a class or a rule, with spaces between its parts. `#` begins a comment.

    class NAME WIDTH CODES...
    character join|split BEFORE | AFTER
    word join|split BEFORE | AFTER

- Codes are hexadecimal, as in `27` or `41-5A`, and a width is from 0 to 255. A class may have several
  lines, with different widths. Where two lines list a code, the earlier wins. Unlisted codes are of
  the class `other`, and damaged symbols of the class `damaged`, both with a width of 1.
- A rule is about the gap at its `|`. **The earliest rule that applies decides,** and a gap that no
  rule applies to is split.
- Each side is a series of terms. A term is `any`, or classes that are declared above, as in
  `letter,digit`.
- BEFORE matches the end of the character or word so far, and never reaches into an earlier one. If
  it begins with `^`, it has to match all of it, so `^ flag | flag` makes pairs. A term there may end
  in `*`, for any number of them or none.
- AFTER is one term in a character rule, and one or two in a word rule.
- Character rules read symbols. Word rules read whole characters, each with the class of its first
  symbol, so accents don't get in their way. A character is as wide as its widest symbol.

The tables hold 256 pairs of a class and a width, and 65,536 steps, which is a step for each pair and
one more in each state. The compiler also gives up after exploring 65,536 states. The sample's tables
have 27 states and take under 8 KB.

## Speed
bench/main.stet measured these on one core of a Xeon server. The process stayed under 4 MB.

| Text | English | Russian | Japanese | Mixed, with pictures | Random bytes |
|-|-:|-:|-:|-:|-:|
| MB segmented in a second | 510 | 400 | 690 | 260 | 110 |

## What's proved
- Whatever the chunks and the tables, the first character that's reported begins at 0, and each later
  one begins where the last ended. So no report goes back over an earlier one.
- Of the rules that were found to match before a gap, the earliest that also matches after it
  decides. Finding them, matching a term to a class and building the tables are only tested.
- Given the characters' ends and widths, text that fits is kept whole. Other text is cut at the end of
  a character, and keeps the longest run that fits with the ellipsis, or nothing if the ellipsis is
  too wide. The width that results is never more than the column's. Finding the characters, stopping
  early and copying the bytes are only tested.
- Each code that `tercet.put` writes reads back. Damage never swallows the start of the next symbol,
  and a symbol that has been read reads the same once more bytes have arrived.
- A ruler, and the segmenter in it, never allocate as they're fed or finished.

## What's only tested
The package is compared with a slow, plain segmenter on rules, texts and chunks that are drawn at
random, with damaged text among them. That tests that the boundaries and widths are what the rules
say, that chunks make no difference, that nothing reported or flushed is contradicted by later text,
and that a writer's output is right and fits. Other tests check that letters keep their accents, and
that a flushed list stays small over 4 GiB of text.

Indexes and sums outside tercet.stet are checked at run time, and so is that a writer's list still
has as many bytes as it may take back.
