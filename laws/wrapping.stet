// The laws of a wrapper's lines.

part of proved

pub fn wrapper_never_allocates(column: Column, limit: LineLimit?, chunks: [List<u8>]) -> Int {
  // A wrapper needs no memory but its own few fields, whatever the text.
  claim never allocates

  var wrapper = Wrapper(column, limit), count = 0
  for chunk in chunks { wrapper.feed(chunk, _ => count += 1) }
  wrapper.finish(_ => count += 1)
  count
}

pub fn layout_reports_its_rows(edit layout: Layout, item: Item) -> List<Line> {
  // A page's rows are the lines that `report` was given, so the laws below speak of those.
  claim layout.page().rows == (old layout).page().rows + result.map(row_of)

  spec earlier = layout.page().rows
  var found = List<Line>()
  layout.add(item, line => {
    invariant layout.page().rows == earlier + found.map(row_of)

    found.push(line)
  })

  found
}

fn feed_wrapper(column: Column, limit: LineLimit?, chunks: [List<u8>]) -> Wrapper {
  from column
  claim identical(result.column(), column) and result.limit() == limit
  claim result.is_in_step() and result.text() == whole_text(chunks)

  var wrapper = Wrapper(column, limit)
  for chunk in chunks {
    wrapper.feed(chunk, _ => {})
  }

  wrapper
}

pub fn reported_lines_stand(
  column: Column,
  limit: LineLimit?,
  chunks: [List<u8>],
  _more: [u8],
) -> Wrapper {
  from column
  spec in_the_end = page_of(column, limit, whole_text(chunks) + _more).rows

  // A reported line stands whatever text comes next, and none follows once the limit is passed.
  claim result.rows().is_prefix_of(in_the_end)
  claim if result.has_passed_limit() { result.rows() == in_the_end }

  proof lines_stand(column, limit, whole_text(chunks), _more)
  feed_wrapper(column, limit, chunks)
}

pub fn chunks_change_no_line(column: Column, limit: LineLimit?, chunks: [List<u8>]) -> Wrapper {
  from column

  // The lines are the plain page's, so the chunks make no difference.
  claim result.finished_rows() == page_of(column, limit, whole_text(chunks)).rows

  var wrapper = feed_wrapper(column, limit, chunks)
  wrapper.finish(_ => {})
  wrapper
}

pub fn lines_fit_and_lose_nothing(
  column: Column,
  limit: LineLimit?,
  chunks: [List<u8>],
) -> Wrapper {
  from column
  spec tables = column.tables_used()
  spec text = whole_text(chunks)
  spec lines = result.finished_rows()
  proved require are_compiled(tables)

  // Nothing is repeated or out of order. Nothing is lost, unless the last line allowed says so.
  claim are_in_order(lines)
  claim lose_nothing(lines, tables, text) or are_cut_short(lines, limit)

  // The text stays in its box, but for a character that's too wide for any line.
  claim fit_column(lines, column.width, characters_of(tables, text))

  proof page_is_safe(column, limit, text)
  chunks_change_no_line(column, limit, chunks)
}

pub fn limit_only_cuts_for_visible_text(
  column: Column,
  limit: LineLimit,
  chunks: [List<u8>],
) -> Wrapper {
  from column
  spec tables = column.tables_used()
  spec text = whole_text(chunks)
  spec lines = result.finished_rows()
  spec unlimited = page_of(column, none, text).rows
  proved require are_compiled(tables)

  // A limit only changes its last line, and only if something visible would have come after it.
  // Either way, there are no more lines than the limit.
  claim if need_more_than(unlimited, limit, tables, text) {
    are_cut_short(lines, limit) and lines[..limit - 1] == unlimited[..limit - 1]
  } else {
    lines == unlimited.first_items(limit)
  }

  proof limit_is_fair(column, limit, text)
  chunks_change_no_line(column, limit, chunks)
}
