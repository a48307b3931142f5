# Notes

## Open questions about the spec
- **Constant memory, or characters of any length?** A character in the last columns can't be passed
  on until it's known whether the text overflows, and it may carry any number of accents. No writer
  can do that with a fixed buffer and an output that only grows. Here the writer keeps no text: it
  appends to the caller's list, and takes back the end of it if the text overflows. So no length of
  character is refused, but the caller's list has to hold those last characters, which can be
  megabytes. So can a run of short characters that have no width, such as the sample's newlines. The
  alternative is a limit in bytes, past which the writer refuses the text or cuts it as if it had
  overflowed. A `Ruler` needs no such limit, for text that can be read twice.
- **Should the writer hold only what later text could really drop?** It takes it that the open
  character could grow as wide as the widest class, even if no rule joins that class to anything. So
  with a class of width 80, it holds even the first character of a column of 80 until that ends. The
  alternative is to compile how wide each state can grow. That would hold less, and with an empty
  ellipsis and accents of no width nothing, but it wouldn't settle the question above.
- **Does an ellipsis that joins the last character still take its own room?** Here it does. With the
  sample's rules, "✂" joins a picture that ends in a joiner, so the result is narrower than its `Fit`
  says, padding by the `Fit` falls short, and a longer run might have fitted. "…" and "..." never
  join under those rules. The alternatives are to measure the ellipsis after each character, or to
  have `Column` refuse one that can join.
- **What if even the ellipsis doesn't fit?** Text that fits the column is written whole. Other text
  is written as nothing at all, and reported as truncated.
- **What is an accent?** Whatever the rules join to a letter. The package doesn't overrule them,
  since the earlier rule has to win.
- **How wide is a joined character?** As wide as its widest symbol.
- **Which encoding?** The spec leaves it to be invented. It's fixed, and README.md describes it.

## Rules that must always hold
1. A boundary that I've been told of is never withdrawn, whatever text comes next, and even if a
   later `report` fails.
2. I get the same characters, words and widths however my text is cut into chunks, and each byte
   is in exactly one character, even if the text is damaged.
3. The tables do what my classes and rules say, and where two rules conflict, the earlier one wins.
4. Text that fits my column is left alone. Other text keeps the longest run of whole characters
   that fits with the ellipsis, and what's written is never wider than the column.
5. Truncation never separates a letter from its accents.
6. The segmenter and the writer use no more memory for a long text than for a short one.
7. Once I've flushed, my list holds only the characters that would give way to the ellipsis, taking
   the open one at the rules' greatest width, and the start of an unfinished symbol. A `send` that
   fails loses nothing.

## Other rules that a user would notice
- A line break is a character like any other, so a writer doesn't start a new line after one.
- A writer doesn't pad, and copies damaged bytes as they are.
- What lies between words, such as a space, is reported as a word too. Empty text has no characters
  and no words.
- After `finish`, a segmenter, a ruler or a writer is ready for another text, and offsets start at 0.
- A class counts even if earlier lines have taken all of its codes. So a rule about it can make
  `Column` refuse an ellipsis that no real text could widen.
