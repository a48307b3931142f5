// Wraps text that arrives in chunks, without keeping any of the text.

import ./code_tracker { CodeTracker }
import ./column { Column }
import ./layout { Line, LineLimit }
import ./line_breaker { LineBreaker }
import ./model/codes { code_after, first_code, first_code_stays }
import ./model/lines { lines_stand, page_in, page_of }
import ./model/page { Row }
import ./model/scan { ended_in, text_ends, text_goes_on }
import ./scanner { Segmenter }

// A wrapper looks at its limit after each portion of a chunk, so it reads little beyond it.
const portion_size = 256

// Wraps one text after another to a column.
pub type Wrapper {
  segmenter: Segmenter,
  codes: CodeTracker = CodeTracker(),
  breaker: LineBreaker,
  // How many bytes of this text have been taken.
  pub readonly size: Size = 0,
  // The bytes of this text that have been fed without a failure, and the lines of the last text.
  fed: ProofOnly<List<u8>> = proof_only([]),
  finished: ProofOnly<List<Row>> = proof_only([]),
}
  claim identical(@segmenter.tables_used(), @breaker.column.tables)
  claim every method { @is_set_up_as(old self) }

internal spec fn Wrapper.column(self) -> Column { @breaker.column }

internal spec fn Wrapper.limit(self) -> LineLimit? { @breaker.layout.limit }

internal spec fn Wrapper.text(self) -> [u8] { @fed }

internal spec fn Wrapper.rows(self) -> [Row] { @breaker.layout.page().rows }

internal spec fn Wrapper.finished_rows(self) -> [Row] { @finished }

internal spec fn Wrapper.is_set_up_as(self, other: Wrapper) -> Bool {
  identical(@column(), other.column()) and @limit() == other.limit()
}

// It has the plain page of its text, all of which it has read unless its limit is passed.
internal spec fn Wrapper.is_in_step(self) -> Bool {
  @breaker.layout.page() == page_in(@column(), @limit(), @fed)
    and if not @breaker.layout.has_passed_limit() {
      (first, ended) = (first_code(@fed), ended_in(@column().tables, @fed))
      @segmenter.has_read(@fed)
        and @codes.open_code == code_after(first, ended)
        and @breaker.is_in_step(first)
        and @breaker.added == ended
    }
}

// If something visible would come after `limit` lines, the last of them is truncated. If only empty
// lines would, they're dropped.
pub fn Wrapper.new(column: Column, limit: LineLimit? = none) -> Wrapper {
  claim identical(result.column(), column) and result.limit() == limit
  claim result.is_in_step() and result.text() == [] and result.rows() == []

  Wrapper { segmenter: Segmenter(column.tables), breaker: LineBreaker(column, limit) }
}

// Reports each line that the chunk settles. If `report` fails, the reports before it stand, and
// only some of the chunk is taken. To go on, feed the text from `size`.
pub fn Wrapper.feed<E>(edit self, chunk: [u8], report: fn(Line) fails E) fails E {
  claim if succeeds { @text() == (old self).text() + chunk }
  claim if succeeds and (old self).is_in_step() { @is_in_step() }

  var rest = chunk
  while not rest.is_empty() and not @has_passed_limit() {
    invariant if (old self).is_in_step() { @is_in_step() }

    portion = rest.first_items(portion_size)
    @take_portion(portion, report) catch failure {
      @size = @segmenter.size
      fail failure
    }

    rest = rest[portion.size..]
  }

  proof lines_stand(@column(), @limit(), @fed, rest)
  @fed = proof_only(@fed + rest)
  @size += chunk.size
}

fn Wrapper.take_portion<E>(edit self, portion: [u8], report: fn(Line) fails E) fails E {
  spec was_in_step = (old self).is_in_step() and not (old self).has_passed_limit()
  claim if succeeds { @fed == old @fed + portion }
  claim if succeeds and was_in_step { @is_in_step() }

  spec (first, ended) = (first_code(@fed + portion), @breaker.added)
  proof text_goes_on(@column().tables, @fed, portion)
  proof first_code_stays(@column().tables, @fed, portion)
  prove if was_in_step { @breaker.is_in_step(first) }
  @codes.feed(edit @segmenter, portion, coded => {
    invariant @breaker.added == ended + @segmenter.latest_reports()
    invariant if was_in_step {
      @breaker.is_in_step(first) and @codes.open_code == code_after(first, @breaker.added)
    }

    invariant identical(@breaker.column, old @breaker.column)
      and @breaker.layout.limit == old @breaker.layout.limit

    @breaker.add(coded, report)
  })

  prove if was_in_step { @segmenter.has_read(@fed + portion) }
  prove if was_in_step { @breaker.added == ended_in(@column().tables, @fed + portion) }
  @fed = proof_only(@fed + portion)
}

// Once this is true the last line has been reported, so there's no need to feed the rest of the
// text.
pub fn Wrapper.has_passed_limit(self) -> Bool { @breaker.layout.has_passed_limit() }

// Reports the lines that are left, and makes the wrapper ready for another text. If `report` fails,
// calling this again reports those that are still left.
pub fn Wrapper.finish<E>(edit self, report: fn(Line) fails E) fails E {
  claim if succeeds { @is_in_step() and @text() == [] and @rows() == [] }
  claim if succeeds and (old self).is_in_step() {
    @finished_rows() == page_of(@column(), @limit(), (old self).text()).rows
  }

  proof text_ends(@column().tables, @fed)
  proof lines_stand(@column(), @limit(), @fed, [])
  @codes.finish(edit @segmenter, coded => @breaker.add(coded, report))
  prove @breaker.added == old @breaker.added + @segmenter.latest_reports()
  self = Wrapper {
    ..Wrapper(@breaker.column, @breaker.layout.limit),
    finished: proof_only(@rows()),
  }
}
