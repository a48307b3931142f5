// A text's lines: the plain loop's characters, laid out on a page, with no chunks.

import ../column { Column }
import ../compiler/tables { line_verdict_for, role_for }
import ../layout { LineLimit }
import ../tercet { CodeOrDamaged }
import ./boundaries { nothing_is_withdrawn }
import ./codes { code_after, first_code, last_code }
import ./page { Cell, Page }
import ./scan { Span, characters_of, ended_in, text_goes_on }

pub spec fn cell_for(
  column: Column,
  previous: CodeOrDamaged,
  code: CodeOrDamaged,
  span: Span,
) -> Cell {
  verdict = line_verdict_for(column.tables_used(), previous, code)
  Cell {
    start: span.start,
    end: span.end,
    width: span.width,
    ellipsis_adds: column.room().ellipsis.after(span.state),
    role: role_for(column.tables_used(), code),
    may_wrap: verdict == :split or (verdict is none and span.starts_word),
    ends_text: span.next is none,
  }
}

pub spec fn page_after(
  column: Column,
  limit: LineLimit?,
  first: CodeOrDamaged,
  spans: [Span],
) -> Page {
  last = spans.last()
    else return Page { column: column.width, ellipsis_alone: column.room().ellipsis.alone, limit }
  before = spans[..spans.size - 1]
  cell = cell_for(column, last_code(first, before), code_after(first, before), last)
  page_after(column, limit, first, before).after(cell)
}

// The page of a text that may go on.
pub spec fn page_in(column: Column, limit: LineLimit?, text: [u8]) -> Page {
  page_after(column, limit, first_code(text), ended_in(column.tables_used(), text))
}

// The page of a text that has ended.
pub spec fn page_of(column: Column, limit: LineLimit?, text: [u8]) -> Page {
  page_after(column, limit, first_code(text), characters_of(column.tables_used(), text))
}

// The later page has the earlier one's lines, and no more once the limit is passed.
pub spec fn goes_on(earlier: Page, later: Page) -> Bool {
  earlier.rows.is_prefix_of(later.rows) and if earlier.has_passed_limit { later == earlier }
}

pub proof fn lines_stand(column: Column, limit: LineLimit?, text: [u8], more: [u8]) {
  claim goes_on(page_in(column, limit, text), page_in(column, limit, text + more))
  claim goes_on(page_in(column, limit, text), page_of(column, limit, text + more))

  (tables, first) = (column.tables_used(), first_code(text + more))
  text_goes_on(tables, text, more)
  nothing_is_withdrawn(tables, text, more)
  page_goes_on(column, limit, first, ended_in(tables, text), ended_in(tables, text + more))
}

proof fn page_goes_on(
  column: Column,
  limit: LineLimit?,
  first: CodeOrDamaged,
  spans: [Span],
  all: [Span],
) {
  require spans.is_prefix_of(all)
  decreases all.size
  claim goes_on(page_after(column, limit, first, spans), page_after(column, limit, first, all))

  if spans.size < all.size {
    page_goes_on(column, limit, first, spans, all[..all.size - 1])
  }
}
