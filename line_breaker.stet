// Applies the line rules to each character that a segmenter reports, and passes it on to a layout.

import ./column { Column }
import ./compiler/tables { State, line_verdict, role_of }
import ./layout { Item, Layout, Line, LineLimit }
import ./model/codes { code_after, last_code }
import ./model/lines { page_after }
import ./model/scan { Span, span_of }
import ./scanner { Character }
import ./tercet { CodeOrDamaged, damaged }

pub type LineBreaker {
  pub readonly column: read Column,
  pub readonly layout: Layout,
  // The codes that the last character and the next begin with, which give their classes.
  previous_code: CodeOrDamaged = 0,
  code: CodeOrDamaged = damaged,
  // The text's first code, and the characters that have been added.
  pub readonly first_code: ProofOnly<CodeOrDamaged> = proof_only(damaged),
  pub readonly added: ProofOnly<List<Span>> = proof_only([]),
}

// It has the plain page of the characters that have been added.
pub spec fn LineBreaker.is_in_step(self) -> Bool {
  opaque

  claim if result {
    @layout.page() == page_after(@column, @layout.limit, @first_code, @added)
  }

  @layout.page() == page_after(@column, @layout.limit, @first_code, @added)
    and @previous_code == last_code(@first_code, @added)
    and @code == code_after(@first_code, @added)
}

pub fn LineBreaker.new(column: Column, limit: LineLimit?) -> LineBreaker {
  LineBreaker { column, layout: Layout(column.width, column.ellipsis_widths.alone, limit) }
}

// Each character's first code comes with the character before it, so the text's first comes here.
pub fn LineBreaker.begin_with(edit self, code: CodeOrDamaged) {
  (@code, @first_code) = (code, proof_only(code))
}

// `state` is the one that the character ends in, and `next` is the code after it, or none at the
// end of the text.
pub fn LineBreaker.add<E>(
  edit self,
  character: Character,
  state: State,
  next: CodeOrDamaged?,
  report: fn(Line) fails E,
) fails E {
  spec span = Span { ..span_of(character), state, next }
  claim if succeeds {
    @added == old @added + [span] and @first_code == old @first_code
  }

  claim if succeeds and (old self).is_in_step() { @is_in_step() }
  claim if succeeds and old @layout.has_passed_limit { @layout.page() == (old @layout).page() }

  verdict = line_verdict(@column.tables, @previous_code, @code)
  item = Item {
    start: character.start,
    end: character.end,
    width: character.width,
    ellipsis_adds: @column.ellipsis_widths.after(state),
    role: role_of(@column.tables, @code),
    may_wrap: if verdict is none { character.starts_word } else { verdict == :split },
    ends_text: next is none,
  }

  @layout.add(item, report)
  @added = proof_only(@added + [span])

  // No character follows the end of the text, so then any code will do.
  (@previous_code, @code) = (@code, next else 0)
}
