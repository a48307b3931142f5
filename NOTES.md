# Notes

## Open questions about the spec
- Should 200C, the non-joiner, be an accent in the sample, as it is in Unicode's characters? It was only
  asked to have no width, and words were to stay as they are, so it's still a character of its own. A
  mark that follows it joins it, and so can be cut from the letter before the two.

## Rules that must always hold
1. A boundary that I've been told of is never withdrawn, whatever text comes next, and even if a
   later `report` fails.
2. I get the same characters, words and widths however my text is cut into chunks, and each byte
   is in exactly one character, even if the text is damaged.
3. The tables do what my classes and rules say, and where two rules conflict, the earlier one wins.
4. Truncation leaves text that fits my column alone. Other text keeps the longest run of whole
   characters that fits when it's segmented with the ellipsis as one text, however I cut it into
   chunks and whenever I flush. Nothing is written if no run fits. What's written is exactly as wide
   as its `Fit` says, and never wider than the column. If my column trims, a run only counts if it's
   empty or its last character is neither a blank nor an end.
5. Truncation never separates a letter from its accents. An accent is whatever the rules join to it.
   With the sample, neither a cut nor a wrap separates a letter from any of Unicode 14's marks that
   Tercet can hold.
6. A segmenter, a ruler and a writer use no more memory for a long text than for a short one. There's
   no limit in bytes: my list holds the undecided characters, however long or many.
7. Once I've flushed, my list holds only the characters that would give way to the ellipsis, taking
   the open one at the rules' greatest width, and the start of an unfinished symbol. If my column
   trims, the blanks and ends that my text so far ends in would give way too, however wide the column
   is. A `send` that fails loses nothing.
8. Wrapping loses nothing. Unless my limit is passed, each character that's neither a blank nor an
   end is whole in exactly one line, in order. A limit is only passed if one of those would fall after
   the last line allowed, so it never costs me a visible character if all of them fit within it.
9. No line is wider than the column, unless it's a single character.
10. I get the same lines however my text is cut into chunks, and a reported line never changes. If a
    `report` fails and I go on, no line is lost or repeated. If I stop feeding as soon as I'm told that
    my limit is passed, I still get the same lines.
11. A wrapper uses constant memory, even for endless pieces, characters, blanks or empty paragraphs.
12. In a column that trims, the ellipsis never directly follows a blank or an end.
13. A column only trims if I ask. Trimming changes neither the answers nor the speed of one that
    doesn't, and wrapping gives the same lines either way.
14. Compiling any rules of up to 2 MB answers within the memory that README.md states, which is under
    1 GiB.

## Other rules that a user would notice
- Only wrapping and trimming read the `line` rules. A ruler or a writer doesn't stop at a line break,
  even in a column that trims.
- A character of no width that's neither a blank nor an end keeps the blanks before it from being
  trimmed. In the sample, a tab is one.
- A writer doesn't pad, and copies damaged bytes as they are.
- What lies between words, such as a space, is reported as a word too. Empty text has no characters
  and no words.
- After `finish`, a segmenter, a ruler or a writer is ready for another text, and offsets start at 0.
- A class counts even if earlier lines have taken all of its codes. So a rule about it can make
  `Column` refuse an ellipsis that no real text could widen.
- The sample counts 3A2 as a letter. Unicode leaves that code unassigned, among the Greek capitals.
- The sample's kana and ideographs are 3041 to 30FF and 4E00 to 9FFF, but for two accents. So a line
  may begin with a sign from those blocks, such as `ー` or `・`.
- In the sample, those codes, the pictographic signs such as `©`, and `(`, `[`, `“` and `「` have classes
  of their own, so a rule that I add about `other` doesn't cover them.
- A blank that's left out of a line takes any accents that are joined to it along.
