# Reviews

## 2027-01-07, at 8355a6f
One small bug, in the compiler's memory. No wrong character, word, cut or line was found.

### What was tried
All of it was through a separate program that added the package with `stet add`.
- 240,000 drawn texts were compared with a new model, written from README.md, under the sample and
  4,000 drawn sets of rules. They covered characters, words, truncation, trimming and wrapping, with
  damaged text, ellipses that join, columns from 0 to 2^56, limits up to 2^63 - 1, any chunks,
  flushes, failed reports, and a second text after `finish`. All agreed. `Column` refused the
  ellipsis in 65 of them, each of several symbols under drawn rules, and those refusals weren't checked.
- 44 odd or broken rule texts, such as `0x61`, `any**`, a byte order mark and 257 pairs of a class and
  a width. None panicked, and each refusal named its line.
- Rules like Unicode's own, with Hangul and each general category. They compile at once to 57 states,
  and also as a constant.
- Ten million letters, blanks, newlines, tabs, accents, flags or joined pictures in a row. Wrapping
  and trimming each text took under a second.
- Rules that are made to be costly, which found the bug.
- README.md's first example and the demo, which print what they should.

### Bug: `compile` can take far more memory than README.md says
**Input:** these 3,495 bytes of rules.

```stet
source = "class a 1 61\n"
  + "character split a {"any ".repeat(20)}| a\n"
  + "character join any* | any\n".repeat(130)
```

**The right answer** is `TooComplex`, within about 700 MB. README.md gives that as what the compiler
may have used when it gives up, and test/costly_rules.stet expects an answer within 1 GiB. For rules
that can't be trusted, README.md only advises a CPU limit.

**What it did:** in `tasks.isolated` with that script's limit of 1 GiB, it gave no answer, and was
stopped with "the work ran out of memory". With a CPU limit of 2 seconds in its place, it answered
`TooComplex`, but the process had grown to 1.1 GB. Called directly, it peaked at 1.3 GB in about a
second. So a host that's sized by README.md could be brought down by a small file. Nobody would write
such rules by accident.

### For the owner to decide
These follow README.md and NOTES.md, so they aren't bugs, but each could hurt a user.
- **In a column that trims, newlines pile up in a flushed list.** With the sample, "a" and ten million
  newlines in a column of 80 leave 10,000,000 bytes there, and the text never overflows. Without
  trimming they leave none. You accepted such a list at the column's edge, where README.md's figures
  were right. With trimming it can happen anywhere, unless the caller watches `writer.unsettled()`.
- **The sample's tab is neither a blank nor a place to wrap, and has no width.** "ab \tcdefgh" trimmed
  to 4 gives "ab \t…", which shows the gap that trimming is for. "one\ttwo\tthree" wrapped in 8 gives
  "one\ttwo\tth" and "ree". The ideographic space isn't a blank either, so "日本　語語語" trimmed to 6
  gives "日本　…".
- **The sample separates letters from their accents in the scripts that it lacks.** Hindi "काकाका" in
  4 gives "काक…", which has lost a vowel sign, and Thai "กินข้าว" wrapped in 2 begins a line with a
  tone mark. It also takes Vietnamese "Việt" for three words.
- **The sample gives Hangul, `。`, `「` and `」` a width of 1,** where terminals show 2. So
  "가나다라。「」" is left whole in a column of 9, and takes 14 cells.
- **A skin tone that stands alone is lost at a wrap,** since the sample joins it to the space before
  it. "ab 🏻 cd" in 2 gives "ab" and "cd".
