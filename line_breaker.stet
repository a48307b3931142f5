// Applies the line rules to each character that a segmenter reports, and passes it on to a layout.

import ./code_tracker { CodedCharacter }
import ./column { Column }
import ./compiler/tables { line_verdict, role_of }
import ./layout { Item, Layout, Line, LineLimit }
import ./model/codes { last_code }
import ./model/lines { page_after }
import ./model/scan { Span }
import ./tercet { CodeOrDamaged, damaged }

pub type LineBreaker {
  pub readonly column: read Column,
  pub readonly layout: Layout,
  // The code that the last character began with. No line is wrapped before a text's first
  // character, so until then any code will do.
  previous_code: CodeOrDamaged = damaged,
}

// It has the plain page of these characters. `first` is the code that the text begins with.
pub spec fn LineBreaker.has_added(self, first: CodeOrDamaged, spans: [Span]) -> Bool {
  @layout.page() == page_after(@column, @layout.limit, first, spans)
    and @previous_code == last_code(first, spans)
}

pub fn LineBreaker.new(column: Column, limit: LineLimit?) -> LineBreaker {
  LineBreaker { column, layout: Layout(column.width, column.ellipsis_widths.alone, limit) }
}

pub fn LineBreaker.add<E>(edit self, coded: CodedCharacter, report: fn(Line) fails E) fails E {
  CodedCharacter { character, state, code, ends_text } = coded
  verdict = line_verdict(@column.tables, @previous_code, code)
  item = Item {
    start: character.start,
    end: character.end,
    width: character.width,
    ellipsis_adds: @column.ellipsis_widths.after(state),
    role: role_of(@column.tables, code),
    may_wrap: if verdict is none { character.starts_word } else { verdict == :split },
    ends_text,
  }

  @layout.add(item, report)
  @previous_code = code
}
