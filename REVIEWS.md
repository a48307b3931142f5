# Reviews

## 2027-01-07, at 8355a6f
One small bug, in the compiler's memory. No wrong character, word, cut or line was found.

### What was tried
All of it was through a separate program that added the package with `stet add`.
- 240,000 drawn texts were compared with a new model, written from README.md, under the sample and
  4,000 drawn sets of rules. They covered characters, words, truncation, trimming and wrapping, with
  damaged text, ellipses that join, columns from 0 to 2^56, limits up to 2^63 - 1, any chunks,
  flushes, failed reports, and a second text after `finish`. All agreed. `Column` refused the
  ellipsis in 65 of them, each of several symbols under drawn rules, and those refusals weren't checked.
- 44 odd or broken rule texts, such as `0x61`, `any**`, a byte order mark and 257 pairs of a class and
  a width. None panicked, and each refusal named its line.
- Rules like Unicode's own, with Hangul and each general category. They compile at once to 57 states,
  and also as a constant.
- Ten million letters, blanks, newlines, tabs, accents, flags or joined pictures in a row. Wrapping
  and trimming each text took under a second.
- Rules that are made to be costly, which found the bug.
- README.md's first example and the demo, which print what they should.

### Bug: `compile` can take far more memory than README.md says
**Input:** these 3,495 bytes of rules.

```stet
source = "class a 1 61\n"
  + "character split a {"any ".repeat(20)}| a\n"
  + "character join any* | any\n".repeat(130)
```

**The right answer** is `TooComplex`, within about 700 MB. README.md gives that as what the compiler
may have used when it gives up, and test/costly_rules.stet expects an answer within 1 GiB. For rules
that can't be trusted, README.md only advises a CPU limit.

**What it did:** in `tasks.isolated` with that script's limit of 1 GiB, it gave no answer, and was
stopped with "the work ran out of memory". With a CPU limit of 2 seconds in its place, it answered
`TooComplex`, but the process had grown to 1.1 GB. Called directly, it peaked at 1.3 GB in about a
second. So a host that's sized by README.md could be brought down by a small file. Nobody would write
such rules by accident.

### For the owner to decide
These follow README.md and NOTES.md, so they aren't bugs, but each could hurt a user.
- **In a column that trims, newlines pile up in a flushed list.** With the sample, "a" and ten million
  newlines in a column of 80 leave 10,000,000 bytes there, and the text never overflows. Without
  trimming they leave none. You accepted such a list at the column's edge, where README.md's figures
  were right. With trimming it can happen anywhere, unless the caller watches `writer.unsettled()`.
- **The sample's tab is neither a blank nor a place to wrap, and has no width.** "ab \tcdefgh" trimmed
  to 4 gives "ab \t…", which shows the gap that trimming is for. "one\ttwo\tthree" wrapped in 8 gives
  "one\ttwo\tth" and "ree". The ideographic space isn't a blank either, so "日本　語語語" trimmed to 6
  gives "日本　…".
- **The sample separates letters from their accents in the scripts that it lacks.** Hindi "काकाका" in
  4 gives "काक…", which has lost a vowel sign, and Thai "กินข้าว" wrapped in 2 begins a line with a
  tone mark. It also takes Vietnamese "Việt" for three words.
- **The sample gives Hangul, `。`, `「` and `」` a width of 1,** where terminals show 2. So
  "가나다라。「」" is left whole in a column of 9, and takes 14 cells.
- **A skin tone that stands alone is lost at a wrap,** since the sample joins it to the space before
  it. "ab 🏻 cd" in 2 gives "ab" and "cd".

## 2027-01-07, a second look, at 8fb60e6
No new bug was found. The code hasn't changed since the review above, so its bug is still open.

### What was tried
This went where that review didn't, through separate programs that added the package.
- **Which ellipses `Column` refuses.** 18,000 ellipses under 1,500 drawn sets of rules were compared
  with a search through the characters that could come before them. All agreed, with 137 refused.
- **Answers from other programs.** Unicode 14's real classes, up to 2087F, with its rules for
  characters and its main rules for words, gave Perl's boundaries on 100,000 drawn texts. The sample
  wrapped real prose as Python's `textwrap` does, in 4,985 pairs of a paragraph and a width.
- **Calls in any order.** 100,000 drawn series of a wrapper's `feed` and `finish`, with failed reports
  and other text after them, never panicked. In 217,000 texts, whole lines had their stated widths, and
  only a limit lost anything. In 28,000 more, a call failed just after a symbol that was cut short, and
  6,224 of those differed from the bytes read as one text. Such a symbol stays damaged, even if the
  caller then feeds bytes that would complete it. README.md only offers going on with the same text.
- **Being a caller.** A program that uses each part of the package can be released, and
  `stet prove deps` passes. Copying a wrapper midway, sharing tables between tasks, Unicode's rules as
  a constant, and 90 MB through a development build all worked. Under `must only panic explicitly`,
  my caller had to test `out.size >= writer.unsettled()` itself before `flush`.
- **One byte at a time,** with a flush after each, on up to 8 MB of words, blanks, newlines or accents,
  in trimming columns from 0 to 2^40. The output and the count of lines were those of the whole text,
  and each run took under a second.
- **Large rules that someone might mean.** 100 widths of letter, or 200 abbreviations, compile in under
  a second. 170 classes with a word rule each take 22 seconds. A word rule for each pair of 63 classes
  takes 19 seconds, and 64 classes are `TooComplex`, both within what README.md says.

### For the owner to decide
None of these goes against README.md or NOTES.md, but each could hurt a user.
- **UTF-8 is taken for Tercet without a warning.** README.md's example passes `"..."` straight to
  `Column`. With `"…"` in its place it still compiles, and "Quarterly report" in 11 gives
  "Quarterly ⢦", with a Braille sign. An emoji in such a text is read as two characters, and can be
  cut in two.
- **`tercet.from_text` refuses a whole text for one code past 2087F,** and has no lossy form. The
  surname "𠮷田" and Scotland's flag both give none, at which README.md's example panics. Only the
  function's comment says that this can happen.
- **Control codes pass through a cell.** With the sample, "ab\ncd" is left whole in 4, and so is
  "paid\rowed" in 8, which a terminal shows as "owed". Color codes are measured as letters, so
  "\e[31mError\e[0m" in 8 gives "\e[31mErr…". That cuts a word that fits, and leaves the terminal red.
- **A blank last paragraph costs visible text under a limit.** "Total 1250\n\n", wrapped in 10 with a
  limit of 1, gives "Total 125…". With one newline it's whole.
- **`wrap` doesn't say that the limit cut the text,** since its lines have no `outcome`. "ab cd ef" in
  2, with a limit of 2 and the ellipsis "...", gives "ab" and an empty line, just as "ab\n\n" does.
- **A line isn't reported until the next one begins.** Fed "hello\n", a wrapper reports nothing until
  more text or `finish`, so a live log always lacks its latest line.
- **The sample splits some joined pictures.** The black bird, 1F426 200D 2B1B, is two characters, so it
  and "abc" in 3 give a plain bird and the ellipsis. 1F642 200D 2194 FE0F and 263A FE0E are split too.
  ✅ and ⭐ have a width of 1, where terminals show 2, and 200B, 200C and FEFF have 1, and not 0.
