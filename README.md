# segmenter
This Stet package fits text into a column of a fixed width, such as a table's cell in a terminal,
without breaking any character that a reader sees. One such character may be a letter with accents, a
flag or several joined pictures. The package can truncate text with an ellipsis, wrap it into lines, or
tell you where its characters and words begin and how wide they are. It does each of those for a whole
text, or in constant memory for a stream of chunks that may be cut anywhere.

It reads text in Tercet, an invented encoding that agrees with ASCII but **isn't UTF-8.** Rules say
which codes belong together. You can use the sample rules, which borrow from Unicode 14, or write your
own.

## Getting started
Add the package to your program with `stet add FOLDER text/segmenter`. Then compile the rules, convert
both your text and your ellipsis to Tercet, make a `Column`, and convert the result back to show it.

```stet
import text/segmenter { Column }
import text/segmenter/sample
import text/segmenter/tercet

// As a constant, the rules are compiled when the program is built.
const tables = segmenter.compile(sample.rules)

data NotInTercet {}

fn encoded(text: Str) -> List<u8> { tercet.from_text(text) else fail NotInTercet {} }

fn show(bytes: [u8]) { Console.print(tercet.to_text_lossy(bytes)) }

fn main() {
  text = encoded("Zoë sings in 日本")
  ellipsis = encoded("…")

  // Truncate the text to 11 cells, and then again without the blank before the ellipsis.
  column = Column(tables, 11, ellipsis)
  show(segmenter.truncate(column, text))
  show(segmenter.truncate(Column(tables, 11, ellipsis, trims: true), text))

  // Wrap it to the same column.
  for line in segmenter.wrap(column, text) { show(line.bytes) }

  // Measure its characters.
  width = segmenter.characters(tables, text).sum(character => Int(character.width))
  Console.print("{width} cells")
}
```

The program prints this:

```text
Zoë sings …
Zoë sings…
Zoë sings
in 日本
17 cells
```

demo/main.stet also streams its text in chunks, and marks the edges of characters and words. You can
run it with `stet run demo/main.stet`.

## What to watch for
- **UTF-8 that you don't convert is read as Tercet, with no error.** If you pass `"…"` straight to
  `Column`, it reads back as the Braille sign 28A6. Only ASCII is safe to pass as it is.
- **`tercet.from_text` returns none for the whole text** if just one of its codes is past 2087F, as in
  the surname "𠮷田".
- **Control codes and color codes pass through a cell.** With the sample, "paid\rowed" is left whole
  in a column of 8, and a terminal shows it as "owed". A color code's letters and digits are measured
  like any others, so it can be cut, or the code that ends the color can be lost. Remove such codes
  before you fit the text.
- **A wrapper doesn't report a line until the next one begins,** or the text is finished. If you feed
  it "hello\n", it reports nothing yet, so a live log lacks its latest line.
- **`wrap` doesn't say that its limit cut the text.** If there's no room for the ellipsis, the last
  line is just empty. If you need to know, use a `Wrapper`, whose lines have an `outcome`.
- **A blank that's left out at a wrap takes its accents along.** With the sample, a skin tone that
  stands alone is an accent, so it joins the blank before it and is left out too.

## The calls
| Call | What it does |
|-|-|
| `compile(rules)` | Returns `Tables`. Fails with `BadLine`, which names the line, or with `TooComplex`. |
| `Segmenter(tables)` | `feed(chunk, report)` and `finish(report)` report each `Character`, with its `start`, `end`, `width` and `starts_word`. A character is reported when the next one's first symbol has arrived. |
| `Column(tables, width, ellipsis, trims)` | A place to fit text. `trims` is optional, and false unless you give it. Fails if the rules could make the ellipsis wider after some text than it is alone, or if it begins with a stray `10xxxxxx` byte. |
| `Writer(column)` | `write(chunk, edit out)` and `finish(edit out)` append the fitted text to a list. `finish` returns a `Fit`, with its `outcome`, how many bytes were `kept`, and the `width` of what was written. |
| `Ruler(column)` | `feed(chunk)` and `finish()` work out the same `Fit`, and write nothing. |
| `Wrapper(column, limit)` | `feed(chunk, report)` and `finish(report)` report each `Line`, with its `start` and `end` in the text, its `outcome`, and its `width` with any ellipsis. The limit on lines is optional. |
| `characters(tables, text)`, `words(tables, text)`, `truncate(column, text)` | The same jobs, for a text that's all at hand. |
| `wrap(column, text, limit)` | Wraps a text that's all at hand, and returns each line's `bytes`, ready to show, and its `width`. |

If `report` fails, the call stops and passes the failure on, and the reports before it stand. A
segmenter's or a wrapper's `size` says how many bytes of the text it has taken, so to go on, feed the
text from there, and not the whole chunk again. A `finish` that failed can just be called again.

## Truncation
Text that fits the column is left `whole`. Other text is `truncated` to the longest run of whole
characters that fits with the ellipsis, when the two are segmented as one text. An ellipsis that joins
the last character can take less room than it does alone, so a run may fit where a shorter one
doesn't. If no run fits, not even the empty one, the outcome is `no_room` and nothing is written.

A writer holds no text. It writes the column's last characters to your list, and takes them back if
the text overflows, so leave the end of the list alone until `finish`. To stream, call
`writer.flush(edit out, bytes => …)` after each write, which moves out all that is final, and send
what's left in the list after `finish`. You can stop writing once `writer.has_overflowed()`.

After a flush, in a column that doesn't trim, the list has at most two bytes, for as long as the
column has room for the ellipsis and a character of the rules' widest class. From there it holds the
last characters, **however many bytes they have,** until the text overflows or ends. With the
sample's rules, a column of 10 and the ellipsis "…", nine letters and a million accents leave
2,000,001 bytes, since later text decides whether the ninth letter is kept. Characters of no width
add up in the same way, so ten letters and a million newlines leave 1,000,001. If you can't trust
the text, set your own limit on `writer.unsettled()`, and not on the size of a character.

### Trimming
A column that's made with `trims: true` leaves no blank before its ellipsis. With the sample's rules,
"Quarterly report" in 11 gives "Quarterly…", and not "Quarterly …".

- Text that fits is still left whole, with any blanks at its end, and those count towards its width.
- Other text keeps the longest run that fits with the ellipsis, and whose last character is neither a
  blank nor an end. The empty run counts. If no such run fits, the outcome is `no_room`.
- The `line blank` and `line end` rules, below, say what those are, so without such rules nothing is
  trimmed. One that's trimmed takes its accents along. Those at the start or in the middle of the run
  stay.
- The `Fit` is that of the trimmed result. Wrapping gives the same lines whether its column trims or
  not.

Later text decides whether blanks and ends are trimmed. So **even far from the column's edge,** a
flushed list holds them, however many there are, until another character follows with room for the
ellipsis, or the text overflows or ends. `writer.unsettled()` counts them too.

## Wrapping
The `line` rules, below, say which characters are blanks, which end a paragraph, and where a line may
be wrapped. A piece is a run without blanks, from one place to wrap to the next.

1. Each paragraph starts a new line. The character that ends it is in no line. An empty or blank
   paragraph gives one empty line, at its start. Empty text gives no lines, and none follows an end
   that closes the text.
2. A line takes as many whole pieces as fit, with the blanks between them. Blanks at a wrap, or at a
   paragraph's end, are left out and need no room.
3. Blanks that begin a paragraph are kept if its first piece fits after them. Otherwise they're all
   left out.
4. A piece wider than the column starts a line, which takes its longest run of whole characters that
   fits. The rest is a piece like any other. **A character wider than the column gets a line to
   itself, at its real width.** No other line is wider than the column.
5. A limit of one or more lines is only passed if, without it, a character that's neither a blank nor
   an end would fall after the last line allowed. Otherwise you get the lines that you'd get without
   a limit, up to the limit, and the empty ones after it are dropped.
6. If the limit is passed, the last line allowed begins where it would have, and is `truncated`. It
   keeps the longest run of whole characters of its paragraph that doesn't end in a blank and fits
   with the ellipsis, which it gets even if only later paragraphs were lost. If no run fits, it's
   empty, with `no_room`.

A wrapper holds no text, so keep the bytes from the end of the last line that it reported if you
mean to show the next. You can stop feeding once `wrapper.has_passed_limit()`, which is true as soon
as it has reported the line that the limit cut. The last line allowed waits for as long as only blanks
and ends follow it, since later text decides whether it's cut.

```stet
var wrapper = Wrapper(column, limit: 2), lines = List<Line>()
for chunk in text.chunks(4096) {
  wrapper.feed(chunk, line => lines.push(line))
  if wrapper.has_passed_limit() { break }
}

wrapper.finish(line => lines.push(line))
```

## The encoding
Text is in Tercet, an invented encoding. It agrees with ASCII, but it isn't UTF-8.

| Bytes of a symbol | Its code, in hexadecimal |
|-|-|
| `0xxxxxxx` | 0 to 7F |
| `110xxxxx 10xxxxxx` | 80 plus the bits, up to 87F |
| `111xxxxx 10xxxxxx 10xxxxxx` | 880 plus the bits, up to 2087F |

A stray `10xxxxxx` byte is one damaged symbol, and so is a symbol that's cut short. No text is
refused. `tercet.put` writes a code, and `from_text` and `to_text_lossy` convert from and to Unicode.

## Classes and rules
`compile` turns your classes and rules into a two-stage class table and one small state machine. Each
line is a class or a rule, with spaces between its parts. `#` begins a comment.

    class NAME WIDTH CODES...
    character join|split BEFORE | AFTER
    word join|split BEFORE | AFTER
    line blank TERM
    line end TERM
    line join|split TERM | TERM

For example, these rules keep accents with their letters, make words of letters, and wrap at spaces:

    class letter 1 41-5A 61-7A
    class accent 0 300-36F
    class space  1 20

    character join any | accent
    word join letter | letter
    line blank space

- Codes are hexadecimal, as in `27` or `41-5A`, and a width is from 0 to 255. A class may have several
  lines, with different widths. Where two lines list a code, the earlier wins. Unlisted codes are of
  the class `other`, and damaged symbols of the class `damaged`, both with a width of 1.
- A rule is about the gap at its `|`. **The earliest rule that applies decides,** and a gap that no
  character or word rule applies to is split.
- Each side is a series of terms. A term is `any`, or classes that are declared above, as in
  `letter,digit`.
- BEFORE matches the end of the character or word so far, and never reaches into an earlier one. If
  it begins with `^`, it has to match all of it, so `^ flag | flag` makes pairs. A term there may end
  in `*`, for any number of them or none.
- AFTER is one term in a character rule, and one or two in a word rule.
- Character rules read symbols. Word rules read whole characters, each with the class of its first
  symbol, so accents don't get in their way. A character is as wide as its widest symbol.
- Line rules read whole characters too, and take no `*`, `^` or extra term. `blank` and `end` say
  which characters are blanks and which end a paragraph. For a class in both, the earlier line wins.
- A line may always be wrapped at blanks. Between two other characters, `join` forbids a wrap and
  `split` allows one. If neither applies, it's allowed just at a word boundary.

The tables hold 256 pairs of a class and a width, and 65,536 steps, which is a step for each pair and
one more in each state. Line rules have a table of their own, and take no steps.

The compiler also gives up after exploring 65,536 states, or once those hold 2^24 partly matched
rules in all, even if the finished machine would be small. So for any rules of up to 2 MB, it answers
**within 800 MB.** The costliest that were tried took about 600 MB.

Its time has no limit: 120 classes with a word rule each take 4 seconds, and rules that are made to be
costly take minutes or more. So compile rules that you can't trust in `tasks.isolated`, with a CPU
limit. Large rules, such as 50 classes with a word rule each, are too slow for a constant, and have
to be compiled when the program runs.

## The sample
`sample.rules` follows Unicode 14, up to 2087F. Its tables have 27 states and take under 24 KB.

- **Widths.** Each code that Unicode assigns and calls wide or fullwidth is 2 wide, unless it's a mark.
  So are flags, and all of 3041 to 30FF and 1F300 to 1FAFF. Control codes, 200B to 200F, 2060 and FEFF
  have no width.
- **Accents.** Each of Unicode's marks is one, and so are E33, EB3, the skin tones and all of 20D0 to
  20FF. The spacing marks, E33, EB3, FE0F and the skin tones make their character 2 wide. The rest have
  no width.
- **Pictures** are 2600 to 27BF and 1F300 to 1FAFF, but for the skin tones. The other codes that Unicode
  calls Extended_Pictographic, such as `™` and `⬛`, are signs. A joiner joins any two pictures or
  signs, with any accents before it. Flags are joined in pairs.
- **Words.** Letters are those of Latin, Greek and Cyrillic up to 4FF, and the fullwidth A to Z.
- **Places to wrap.** The space and the ideographic space are blanks, and returns and newlines are
  ends. The only other places to wrap are before a kana, ideograph, picture, flag or `「`, unless that
  directly follows `(`, `[`, `“` or `「`.

It still lacks these:
- Words in other scripts. Each character of Hindi, Thai or Korean is a word, and "Việt" is three.
- Places to wrap in Thai or Korean, or before the rarer ideographs, so a long run of those is cut at
  the column's edge. A tab, 200B or a sign isn't a place to wrap either.
- Characters of several letters, such as Indic conjuncts, or Hangul that's spelled in jamo. Each jamo
  for a vowel or a final consonant adds a cell.
- Invisible codes other than those above. The soft hyphen and 202A to 202E, for example, are 1 wide.
  200C is a character of its own, so an accent that follows it joins it, and not the letter before.
- Anything that's new since Unicode 14, or past 2087F.

## Speed
bench/main.stet measured these on one core of a Xeon server. The process stayed under 4 MB.

| Text | English | Russian | Japanese | Mixed, with pictures | Random bytes |
|-|-:|-:|-:|-:|-:|
| MB segmented in a second | 510 | 400 | 690 | 260 | 110 |

A wrapper takes about 40 MB of the English text in a second, and 65 MB of the mixed. A writer
takes about 480 MB of the English, or 280 MB if its column trims.

## What's proved
These hold for any rules that compile, any text, and any way of cutting it into chunks. They start
from the rules as they were read, and are about calls that return. After each promise comes the name of
the function that claims it, which is in the file that heads its list unless another is named. model/
has the plain definitions that the claims use.

### Characters and words, in laws/characters.stet
- The characters that are reported, their widths and their word starts are what the classes and rules
  say. Where two rules apply, or two lines list a code, the earlier wins (`segmenter_follows_rules`).
- Chunks make no difference (`chunks_change_no_character`), and what has been reported stands however
  the text goes on (`reported_characters_stand`).
- Each byte is in exactly one character, and no character is empty (`each_byte_is_in_one_character`).
- If `report` fails, the reports before it stand (`failed_report_withdraws_nothing`). Feeding the bytes
  that weren't taken, or finishing again, gives each remaining character exactly once
  (`feeding_again_loses_no_character` and `finishing_again_loses_no_character`).

### Line rules, in segmenter.stet
- The earliest line rule that applies decides whether a class is a blank or an end, and whether two
  classes are joined or split (`compile`).

### Truncation, in laws/truncation.stet
- Text that fits is kept whole. Other text keeps the longest run of whole characters that fits when
  it's segmented with its ellipsis. The outcome is `no_room` only if no run does
  (`ruler_finds_longest_run`, `writer_writes_longest_run` and `truncate_keeps_longest_run`).
- In a column that trims, that's the longest of the runs that don't end in a blank or an end, so the
  ellipsis never directly follows one. In any other column, the line rules make no difference (the
  same three).
- The result, when it's segmented again, is exactly as wide as its `Fit` says, and never wider than
  the column (`writer_writes_longest_run` and `truncate_keeps_longest_run`).

### Flushing, in laws/flushing.stet
- The count `ruler.settled()` never falls, and once `has_overflowed()` is true, it stays true until
  `finish` (`settled_bytes_stay_settled`). That many of the text's first bytes are always kept
  (`Ruler.settled` in ruler.stet, with `settled_is_kept` in model/cut.stet).
- Whenever you flush, what was sent, followed by what's in the list after `finish`, is exactly the
  kept run and its ellipsis. A `send` that fails counts as having sent nothing, so the next flush
  offers all of its bytes again (`flushes_change_no_byte`).
- A flush empties the list once the text has overflowed. Before that, it sends each character that has
  ended and has room for the ellipsis after it. If the latest character would have that room even at
  the rules' greatest width, and with an ellipsis that doesn't join it, at most two bytes stay. In a
  column that trims, those last two promises don't cover a blank or an end. Nothing limits the bytes of
  the characters that stay (`flush_leaves_only_undecided_bytes`).

### Wrapping, in laws/wrapping.stet
These hold as long as no report fails, and are proved of the lines that a wrapper works out. That each
of those reaches your `report`, or is returned by `wrap`, is only tested.
- Chunks make no difference to the lines (`chunks_change_no_line`).
- A line stands however the text goes on, and none follows once `has_passed_limit()` is true
  (`reported_lines_stand`).
- The lines are in order and never overlap. Each character that's neither a blank nor an end is whole
  in one line, unless the last line that the limit allows is `truncated` or has `no_room`. Only a line
  that's a single character has a `width` above the column's (`lines_fit_and_lose_nothing`).
- There are never more lines than the limit. It cuts its last line just if, without it, a character
  that's neither a blank nor an end would fall after that line, and the earlier lines are then
  unchanged. Otherwise the lines are those without a limit, up to the limit
  (`limit_only_cuts_for_visible_text`).

### Memory
- Feeding or finishing a ruler or a wrapper never allocates, and nor does the segmenter in either
  (`Ruler.feed` and `Ruler.finish` in ruler.stet, and `wrapper_never_allocates` in laws/wrapping.stet).
- Making a writer never allocates (`Writer.new` in writer.stet).

### The encoding, in tercet.stet
- Each code that `tercet.put` writes reads back (`put`).
- Damage never swallows the start of the next symbol (`symbol_at`).
- A symbol that has been read reads the same once more bytes have arrived (`more_bytes_change_nothing`).

A proof can't see your own `report` or `send`, so the claims use stand-ins that collect their input
or fail. Indexes and sums outside tercet.stet are checked at run time, and so is that a writer's list
still has as many bytes as it may take back.

## What's only tested
Tests check each of these, and no proof does:
- Reading the rules from text.
- Converting from and to Unicode, by `tercet.from_text` and `tercet.to_text_lossy`.
- That `compile` and `Column` accept what they should, since the proofs would let them refuse
  anything. The limits on kinds, steps and explored states are tried at their edges.
- That `compile` answers within 800 MB. Scripts give it large rules of many shapes, and 700 MB.
  slow/costliest_rules.stet is large in every way at once, and is run by hand.
- That a column doesn't trim if `trims` is left out, and that wrapping gives the same lines whether
  its column trims or not.
- That `words` puts characters together into words, and adds up their widths.
- That lines begin and end just where the line rules and the six rules of wrapping say.
- That the line that a limit cuts begins where it would have, and keeps the longest run of whole
  characters that fits.
- That a line is as wide as its `width` when it's segmented again.
- That a wrapper passes each line to `report`, and can go on after a failed one, with no line lost or
  repeated.
- That `wrap` returns a wrapper's lines, with their bytes and any ellipsis.
- That no call panics, and that each one ends.
- That a writer needs no memory but the caller's list. A test streams text under a memory limit, and
  a script streams 4 GiB. slow/long_trim.stet does that in a column that trims, and is run by hand.
- That the sample's widths, accents, joined pictures and places to wrap are as above, and that neither
  a cut nor a wrap separates a letter from a mark. Each code is tried.
- That each of Unicode's letters from 0 to 4FF is a letter of width 1 in the sample, and that no sign,
  punctuation or accent there is. Each of those codes is tried.
- That the example under Getting started prints what's shown there.

The whole package is also compared with a slow, plain version that shares nothing with it or with
model/. The rules, texts, ellipses, limits and chunks are drawn at random, with widths up to 255,
damaged text, columns that trim, and reports and sends that fail.
