# Notes

## Rules that must always hold
1. A boundary or a line that I've been told of never changes, whatever text comes next, and even if a
   later `report` fails. If a `report` or a `send` fails and I go on, nothing is lost or repeated.
2. I get the same characters, words, widths, cuts and lines however my text is cut into chunks,
   whenever I flush, and even if I stop feeding as soon as I'm told that my limit is passed. Each byte
   is in exactly one character, even if the text is damaged.
3. The tables do what my classes and rules say, and where two rules conflict, the earlier one wins.
4. Truncation leaves text that fits my column alone. Other text keeps the longest run of whole
   characters that fits when it's segmented with the ellipsis as one text, and nothing is written if no
   run fits. What's written is exactly as wide as its `Fit` says, and never wider than the column. A
   column only trims if I ask, and then a run only counts if it's empty or its last character is neither
   a blank nor an end, so the ellipsis never directly follows one.
5. Truncation never separates a letter from its accents. An accent is whatever the rules join to it.
   With the sample, neither a cut nor a wrap separates a letter from a mark that directly follows it or
   its other accents. That goes for each of Unicode 14's marks that Tercet can hold.
6. A segmenter, a ruler, a writer and a wrapper use no more memory for a long text than for a short one,
   even for endless pieces, characters, blanks or empty paragraphs. My list holds a writer's undecided
   characters, with no limit in bytes. Once I've flushed, it holds only those that would give way to the
   ellipsis, taking the open one at the rules' greatest width, and the start of an unfinished symbol. If
   my column trims, the blanks and ends that my text so far ends in would give way too, however wide the
   column is.
7. Wrapping loses nothing, and gives the same lines whether my column trims or not. Unless my limit is
   passed, each character that's neither a blank nor an end is whole in exactly one line, in order. A
   limit is only passed if one of those would fall after the last line allowed, so it never costs me a
   visible character if all of them fit within it.
8. No line is wider than the column, unless it's a single character.
9. Compiling any rules of up to 2 MB answers within the memory that README.md states, which is under
   1 GiB.

## Other rules that a user would notice
- Only wrapping and trimming read the `line` rules. A ruler or a writer doesn't stop at a line break,
  even in a column that trims.
- A character of no width that's neither a blank nor an end keeps the blanks before it from being
  trimmed. In the sample, a tab is one.
- A writer doesn't pad, and copies damaged bytes as they are.
- What lies between words, such as a space, is reported as a word too. Empty text has no characters
  and no words.
- After `finish`, a segmenter, a ruler or a writer is ready for another text, and offsets start at 0.
- A class counts even if earlier lines have taken all of its codes. So a rule about it can make
  `Column` refuse an ellipsis that no real text could widen.
- The sample counts 3A2 as a letter. Unicode leaves that code unassigned, among the Greek capitals.
- The sample's kana and ideographs are 3041 to 30FF and 4E00 to 9FFF, but for two accents. So a line
  may begin with a sign from those blocks, such as `ー` or `・`.
- In the sample, those codes, the pictographic signs such as `©`, and `(`, `[`, `“` and `「` have classes
  of their own, so a rule that I add about `other` doesn't cover them.
- If a `report` fails just after a symbol that was cut short, that symbol stays damaged, even if I then
  feed other bytes that would complete it.
