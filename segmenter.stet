// Finds the edges of visible characters and words in Tercet text, by rules that you give it,
// and truncates or wraps such text to a column.

pub module

import ./column
import ./compiler/syntax
import ./compiler/tables
import ./ellipsis_widths
import ./layout
import ./model/scan { characters_of, span_of, text_ends, without_states }
import ./outcome
import ./ruler
import ./scanner
import ./tally
import ./wrapper
import ./writer

pub type Tables = tables.Tables
pub type BadLine = syntax.BadLine
pub type Problem = syntax.Problem
pub type TooComplex = tables.TooComplex
pub type Segmenter = scanner.Segmenter
pub type Character = scanner.Character
pub type Column = column.Column
pub type UnstableEllipsis = ellipsis_widths.UnstableEllipsis
pub type Ruler = ruler.Ruler
pub type Writer = writer.Writer
pub type Fit = tally.Fit
pub type Outcome = outcome.Outcome
pub type Wrapper = wrapper.Wrapper
pub type Line = layout.Line
pub type LineLimit = layout.LineLimit

// Compiles classes and joining rules, in the format that README.md describes.
pub fn compile(rules: Str) -> Tables fails BadLine | TooComplex {
  claim if succeeds {
    tables.follow_rules(result, syntax.parse(rules)) and tables.are_compiled(result)
  }

  claim if succeeds { tables.follow_line_rules(result, syntax.parse(rules)) }

  tables.compile(rules)
}

// The characters of a text that's all at hand.
pub fn characters(compiled: Tables, text: [u8]) -> List<Character> {
  claim result.map(span_of) == without_states(characters_of(compiled, text))

  var segmenter = Segmenter(compiled), found = List<Character>()
  segmenter.feed(text, character => {
    invariant found.map(span_of) == without_states(segmenter.latest_reports())

    found.push(character)
  })

  proof text_ends(compiled, text)
  segmenter.finish(character => found.push(character))
  found
}

// The bytes between two word boundaries. What lies between words, such as a space, is one too.
pub data Word { start: Size, end: Size, width: Int }

// The words of a text that's all at hand.
pub fn words(compiled: Tables, text: [u8]) -> List<Word> {
  var found = List<Word>()
  for character in characters(compiled, text) {
    if character.starts_word {
      found.push(Word { start: character.start, end: character.start, width: 0 })
    }

    edit word = found[found.size - 1]
    word.end = character.end
    word.width += character.width
  }

  found
}

// Truncates a text that's all at hand.
pub fn truncate(to: Column, text: [u8]) -> List<u8> {
  spec cut = to.room().cut(to.tables_used(), text)
  claim if tables.are_compiled(to.tables_used()) {
    0 <= cut.kept <= text.size
      and result == text[..cut.kept] + if cut.outcome == :truncated { to.ellipsis[..] } else { [] }
  }

  var stream = Writer(to), out = List<u8>()
  stream.write(text, edit out)
  _ = stream.finish(edit out)
  out
}

// A line that's ready to show, with any ellipsis.
pub data WrappedLine { bytes: List<u8>, width: Size }

// Wraps a text that's all at hand.
pub fn wrap(to: Column, text: [u8], limit: LineLimit? = none) -> List<WrappedLine> {
  var stream = Wrapper(to, limit), lines = List<Line>()
  stream.feed(text, line => lines.push(line))
  stream.finish(line => lines.push(line))
  lines.map(line => {
    var bytes = copy text[line.start..line.end]
    if line.outcome == :truncated { bytes.extend(to.ellipsis) }
    WrappedLine { bytes, width: line.width }
  })
}
