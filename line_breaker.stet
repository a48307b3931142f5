// Applies the line rules to each character that a segmenter reports, and passes it on to a layout.

import ./code_tracker { CodedCharacter }
import ./column { Column }
import ./compiler/tables { line_verdict, role_of }
import ./layout { Item, Layout, Line, LineLimit }
import ./model/codes { code_after, last_code }
import ./model/lines { page_after }
import ./model/scan { Span, span_of }
import ./tercet { CodeOrDamaged, damaged }

pub type LineBreaker {
  pub readonly column: read Column,
  pub readonly layout: Layout,
  // The code that the last character began with. No line is wrapped before a text's first
  // character, so until then any code will do.
  previous_code: CodeOrDamaged = damaged,
  // The characters that have been added.
  pub readonly added: ProofOnly<List<Span>> = proof_only([]),
}

// It has the plain page of the characters that have been added, in a text that begins with `first`.
pub spec fn LineBreaker.is_in_step(self, first: CodeOrDamaged) -> Bool {
  opaque

  claim if result {
    @layout.page() == page_after(@column, @layout.limit, first, @added)
  }

  @layout.page() == page_after(@column, @layout.limit, first, @added)
    and @previous_code == last_code(first, @added)
}

pub fn LineBreaker.new(column: Column, limit: LineLimit?) -> LineBreaker {
  LineBreaker { column, layout: Layout(column.width, column.ellipsis_widths.alone, limit) }
}

pub fn LineBreaker.add<E>(edit self, coded: CodedCharacter, report: fn(Line) fails E) fails E {
  spec span = Span { ..span_of(coded.character), state: coded.state, next: coded.next }
  claim if succeeds { @added == old @added + [span] }
  claim every first: CodeOrDamaged {
    if succeeds and (old self).is_in_step(first) and coded.code == code_after(first, old @added) {
      @is_in_step(first)
    }
  }

  claim if succeeds and (old @layout).has_passed_limit() { @layout.page() == (old @layout).page() }

  CodedCharacter { character, state, code, next } = coded
  verdict = line_verdict(@column.tables, @previous_code, code)
  item = Item {
    start: character.start,
    end: character.end,
    width: character.width,
    ellipsis_adds: @column.ellipsis_widths.after(state),
    role: role_of(@column.tables, code),
    may_wrap: if verdict is none { character.starts_word } else { verdict == :split },
    ends_text: next is none,
  }

  @layout.add(item, report)
  @previous_code = code
  @added = proof_only(@added + [span])
}
