// Laws about several calls. Each is a function that makes those calls, and is only here to be
// proved.

import ./column { Column }
import ./compiler/syntax
import ./compiler/tables { Tables, are_compiled, widest }
import ./layout { Item, Layout, Line, LineLimit }
import ./model/boundaries { characters_cover_text, is_chain, nothing_is_withdrawn }
import ./model/characters { characters_by_rules, characters_follow_rules }
import ./model/codes { code_after, first_code }
import ./model/cut { Cut, cut_in, most_is_settled, settled_stays, width_of }
import ./model/fitted {
  cut_is_right, cuts_after_blank_or_end, ellipsis_follows_content, is_right_cut, shown, text_width,
}
import ./model/lines { lines_stand, page_of }
import ./model/page { row_of }
import ./model/scan {
  characters_of, end_of, ended_in, place_after, span_of, text_ends, text_goes_on, without_states,
}
import ./model/symbols { leftover, whole_symbols }
import ./model/wrapped {
  are_cut_short, are_in_order, fit_column, limit_is_fair, lose_nothing, need_more_than,
  page_is_safe,
}
import ./ruler { Ruler }
import ./scanner { Character, Segmenter }
import ./segmenter { compile, truncate }
import ./tally { Fit }
import ./wrapper { Wrapper }
import ./writer { Writer }

spec fn whole_text(chunks: [List<u8>]) -> [u8] {
  last = chunks.last() else return []
  whole_text(chunks[..chunks.size - 1]) + last
}

fn feed_all(edit segmenter: Segmenter, chunks: [List<u8>]) -> List<Character> {
  spec tables = (old segmenter).tables_used()
  proved require segmenter.has_read([])
  claim identical(segmenter.tables_used(), tables) and segmenter.has_read(whole_text(chunks))
  claim result.map(span_of) == without_states(ended_in(tables, whole_text(chunks)))

  var found = List<Character>()
  for at, chunk in chunks {
    spec text = whole_text(chunks[..at])

    invariant segmenter.has_read(text)
      and found.map(span_of) == without_states(ended_in(tables, text))

    proof text_goes_on(tables, text, chunk)
    segmenter.feed(chunk, character => {
      invariant found.map(span_of)
        == without_states(ended_in(tables, text) + segmenter.latest_reports())

      found.push(character)
    })
  }

  found
}

pub fn reports_so_far(tables: Tables, chunks: [List<u8>], _more: [u8]) -> List<Character> {
  // Each character that has ended is reported, and stands whatever text comes next.
  claim result.map(span_of) == without_states(ended_in(tables, whole_text(chunks)))
  claim result.map(span_of)
    .is_prefix_of(without_states(characters_of(tables, whole_text(chunks) + _more)))

  proof nothing_is_withdrawn(tables, whole_text(chunks), _more)
  var segmenter = Segmenter(tables)
  feed_all(edit segmenter, chunks)
}

pub fn segment_chunks(tables: Tables, chunks: [List<u8>]) -> List<Character> {
  // The reports are the plain loop's, so the chunks make no difference.
  claim result.map(span_of) == without_states(characters_of(tables, whole_text(chunks)))

  // Each byte is in exactly one character.
  claim if are_compiled(tables) {
    is_chain(result.map(span_of)) and end_of(result.map(span_of)) == whole_text(chunks).size
  }

  var segmenter = Segmenter(tables), found = feed_all(edit segmenter, chunks)
  proof if are_compiled(tables) { characters_cover_text(tables, whole_text(chunks)) }
  proof text_ends(tables, whole_text(chunks))
  segmenter.finish(character => found.push(character))
  found
}

pub data Refused {}

// Takes any report but that of the character at `refused_start`.
fn accept(edit found: List<Character>, character: Character, refused_start: Size) {
  if character.start == refused_start { fail Refused {} }
  found.push(character)
}

pub fn feed_until(edit segmenter: Segmenter, chunk: [u8], refused_start: Size) -> List<Character> {
  // Even if a report fails, the next character begins where the last accepted one ended.
  claim segmenter.place().start == (result.last()?.end else (old segmenter).place().start)

  var found = List<Character>()
  segmenter.feed(chunk, character => {
    invariant found.map(span_of) == without_states(segmenter.latest_reports())

    accept(edit found, character, refused_start)
  }) catch _ {}

  found
}

pub fn feed_and_retry(
  edit segmenter: Segmenter,
  chunk: [u8],
  refused_start: Size,
) -> List<Character> {
  spec bytes = (old segmenter).pending() + chunk

  // A failed report changes nothing, once the bytes that weren't taken have been fed. No character
  // is lost or repeated.
  claim result.map(span_of) == without_states((old segmenter).due(chunk))
  claim segmenter.pending() == leftover(bytes)
    and segmenter.place()
      == place_after((old segmenter).tables_used(), (old segmenter).place(), whole_symbols(bytes))

  start = segmenter.size
  var found = List<Character>()
  segmenter.feed(chunk, character => {
    invariant found.map(span_of) == without_states(segmenter.latest_reports())

    accept(edit found, character, refused_start)
  }) catch _ {
    spec accepted = found.map(span_of)
    segmenter.feed(chunk[segmenter.size - start..], character => {
      invariant found.map(span_of) == accepted + without_states(segmenter.latest_reports())

      found.push(character)
    })
  }

  found
}

pub fn finish_and_retry(edit segmenter: Segmenter, refused_start: Size) -> List<Character> {
  // The same goes for the end of the text.
  claim result.map(span_of) == without_states((old segmenter).due_at_end())
    and segmenter.has_read([])

  var found = List<Character>()
  segmenter.finish(character => accept(edit found, character, refused_start)) catch _ {
    segmenter.finish(character => found.push(character))
  }

  found
}

pub fn compile_and_segment(source: Str, chunks: [List<u8>]) -> List<Character> {
  // From end to end, the characters, their widths and the word starts are what the rules say.
  claim if succeeds {
    result.map(span_of) == characters_by_rules(syntax.parse(source), whole_text(chunks))
  }

  tables = compile(source)
  proof characters_follow_rules(tables, syntax.parse(source), whole_text(chunks))
  segment_chunks(tables, chunks)
}

fn measure_chunks(column: Column, chunks: [List<u8>]) -> Fit {
  spec tables = column.tables_used()
  proved require are_compiled(tables)
  claim cut_in(result) == column.room().cut(tables, whole_text(chunks))

  var ruler = Ruler(column)
  for at, chunk in chunks {
    invariant ruler.text() == whole_text(chunks[..at])

    ruler.feed(chunk)
  }

  ruler.finish()
}

pub fn feed_ruler(edit ruler: Ruler, chunk: [u8]) -> Bool {
  proved require are_compiled(ruler.tables_used())

  // What's settled never goes back, and an overflow is final.
  claim result

  (settled, had_overflowed) = (ruler.settled(), ruler.has_overflowed())
  proof settled_stays(ruler.room(), ruler.tables_used(), ruler.text(), chunk)
  ruler.feed(chunk)
  if had_overflowed {
    ruler.has_overflowed() and ruler.settled() == settled
  } else {
    ruler.settled() >= settled
  }
}

pub type Action = write(List<u8>) | flush | flush_and_fail

spec fn text_of(actions: [Action]) -> [u8] {
  last = actions.last() else return []
  text_of(actions[..actions.size - 1]) + if last is :write(chunk) { chunk } else { [] }
}

// What has been flushed, and the list in front of it.
pub data Stream { sent: List<u8> = [], list: List<u8> = [] }

// No byte is lost or repeated, and only settled ones have been sent. So the list is as long as each
// of the writer's calls requires.
spec fn is_in_step(writer: Writer, stream: Stream) -> Bool {
  stream.sent.size <= writer.settled() <= writer.size_written() <= writer.text().size
    and stream.sent + stream.list == writer.text()[..writer.size_written()]
}

fn act(edit writer: Writer, action: Action, edit stream: Stream) {
  proved require writer.is_compiled() and is_in_step(writer, stream)
  claim is_in_step(writer, stream)
  claim writer.text() == (old writer).text() + if action is :write(chunk) { chunk } else { [] }
  claim writer.is_set_up_as(old writer)

  match action {
    :write(chunk) => writer.write(chunk, edit stream.list)
    :flush => writer.flush(edit stream.list, bytes => stream.sent.extend(bytes))
    :flush_and_fail => writer.flush(edit stream.list, _ => fail Refused {}) catch _ {}
  }
}

fn act_all(edit writer: Writer, actions: [Action]) -> Stream {
  proved require writer.is_compiled() and writer.text() == [] and writer.size_written() == 0
  claim writer.text() == text_of(actions) and is_in_step(writer, result)
  claim writer.is_set_up_as(old writer)

  var stream = Stream {}
  for action in actions { act(edit writer, action, edit stream) }

  stream
}

pub fn write_stream(column: Column, actions: [Action]) -> (Fit, Stream) {
  spec text = text_of(actions)
  proved require are_compiled(column.tables_used())

  // A writer finds the fit that a ruler does.
  claim cut_in(result.0) == column.room().cut(column.tables_used(), text)

  // The bytes are the kept run and its ellipsis, so nothing that was flushed had to be taken back.
  claim result.0.kept <= text.size
    and result.1.sent + result.1.list
      == text[..result.0.kept]
        + if result.0.outcome == :truncated { column.ellipsis[..] } else { [] }

  var writer = Writer(column), stream = act_all(edit writer, actions)
  fit = writer.finish(edit stream.list)
  (fit, stream)
}

// How much a list may hold once it has been flushed.
pub fn flush_stream(column: Column, actions: [Action]) -> Stream {
  spec tables = column.tables_used()
  spec room = column.room()
  spec text = text_of(actions)
  spec ended = ended_in(tables, text)
  proved require are_compiled(tables)

  // If the open character would leave room for the ellipsis at any width, and wouldn't be trimmed,
  // the list has at most the start of one symbol.
  claim if width_of(ended) + widest(tables) + room.ellipsis.alone <= room.column
      and not room.is_trimmable(tables, code_after(first_code(text), ended)) {
    result.list.size <= 2
  }

  // It has nothing up to a character that has ended with room for the ellipsis, and wouldn't be
  // trimmed.
  claim every count in 0..=ended.size {
    if room.may_keep(tables, first_code(text), ended[..count]) {
      result.list.size <= text.size - end_of(ended[..count])
    }
  }

  // After an overflow, it's empty.
  claim if room.overflows(tables, text) { result.list.is_empty() }

  var writer = Writer(column), stream = act_all(edit writer, actions)
  writer.flush(edit stream.list, bytes => stream.sent.extend(bytes))
  proof most_is_settled(room, tables, text)
  stream
}

pub fn measure_to_width(
  tables: Tables,
  width: Size,
  ellipsis: [u8],
  trims: Bool,
  chunks: [List<u8>],
) -> Fit {
  proved require are_compiled(tables)

  // Text that fits is left alone. Other text keeps the longest run of whole characters that fits
  // when it's segmented with its ellipsis, and if it's trimmed, doesn't end in a blank or an end.
  claim if succeeds {
    is_right_cut(cut_in(result), tables, whole_text(chunks), width, ellipsis, trims)
  }

  // The next column is never pushed out of line.
  claim if succeeds { result.width <= width }

  // A column that trims never shows a blank or an end just before its ellipsis.
  claim if succeeds and trims {
    not cuts_after_blank_or_end(cut_in(result), tables, whole_text(chunks))
  }

  column = Column(tables, width, ellipsis, trims)
  proof cut_is_right(column.room(), tables, whole_text(chunks), ellipsis)
  proof ellipsis_follows_content(column.room(), tables, whole_text(chunks))
  measure_chunks(column, chunks)
}

pub fn write_to_width(
  tables: Tables,
  width: Size,
  ellipsis: [u8],
  trims: Bool,
  actions: [Action],
) -> (Fit, Stream) {
  spec text = text_of(actions)
  proved require are_compiled(tables)

  // A writer writes that run, whatever the chunks and the flushes.
  claim if succeeds {
    is_right_cut(cut_in(result.0), tables, text, width, ellipsis, trims)
      and result.1.sent + result.1.list == shown(cut_in(result.0), text, ellipsis)
  }

  // A row that's padded by the Fit comes out straight.
  claim if succeeds {
    text_width(tables, result.1.sent + result.1.list) == result.0.width <= width
  }

  claim if succeeds and trims { not cuts_after_blank_or_end(cut_in(result.0), tables, text) }

  column = Column(tables, width, ellipsis, trims)
  proof cut_is_right(column.room(), tables, text, ellipsis)
  proof ellipsis_follows_content(column.room(), tables, text)
  write_stream(column, actions)
}

pub fn truncate_to_width(
  tables: Tables,
  width: Size,
  ellipsis: [u8],
  trims: Bool,
  text: [u8],
) -> List<u8> {
  proved require are_compiled(tables)

  // What's written never overflows the column, even if the rules join the ellipsis to the text.
  claim if succeeds { width_of(characters_of(tables, result)) <= width }
  claim if succeeds and width_of(characters_of(tables, text)) <= width { result == text }

  // It's the same run as a ruler's and a writer's.
  claim if succeeds {
    any cut: Cut {
      is_right_cut(cut, tables, text, width, ellipsis, trims)
        and result == shown(cut, text, ellipsis)
        and if trims { not cuts_after_blank_or_end(cut, tables, text) }
    }
  }

  column = Column(tables, width, ellipsis, trims)
  proof cut_is_right(column.room(), tables, text, ellipsis)
  proof ellipsis_follows_content(column.room(), tables, text)
  truncate(column, text)
}

pub fn count_lines(column: Column, limit: LineLimit?, chunks: [List<u8>]) -> Int {
  // A wrapper needs no memory but its own few fields, whatever the text.
  claim never allocates

  var wrapper = Wrapper(column, limit), count = 0
  for chunk in chunks { wrapper.feed(chunk, _ => count += 1) }
  wrapper.finish(_ => count += 1)
  count
}

pub fn add_and_collect(edit layout: Layout, item: Item) -> List<Line> {
  // A page's rows are the lines that `report` was given, so the laws below speak of those.
  claim layout.page().rows == (old layout).page().rows + result.map(row_of)

  spec earlier = layout.page().rows
  var found = List<Line>()
  layout.add(item, line => {
    invariant layout.page().rows == earlier + found.map(row_of)

    found.push(line)
  })

  found
}

fn feed_wrapper(column: Column, limit: LineLimit?, chunks: [List<u8>]) -> Wrapper {
  from column
  claim identical(result.column(), column) and result.limit() == limit
  claim result.is_in_step() and result.text() == whole_text(chunks)

  var wrapper = Wrapper(column, limit)
  for chunk in chunks {
    wrapper.feed(chunk, _ => {})
  }

  wrapper
}

pub fn lines_so_far(column: Column, limit: LineLimit?, chunks: [List<u8>], _more: [u8]) -> Wrapper {
  from column
  spec in_the_end = page_of(column, limit, whole_text(chunks) + _more).rows

  // A reported line stands whatever text comes next, and none follows once the limit is passed.
  claim result.rows().is_prefix_of(in_the_end)
  claim if result.has_passed_limit() { result.rows() == in_the_end }

  proof lines_stand(column, limit, whole_text(chunks), _more)
  feed_wrapper(column, limit, chunks)
}

pub fn wrap_chunks(column: Column, limit: LineLimit?, chunks: [List<u8>]) -> Wrapper {
  from column

  // The lines are the plain page's, so the chunks make no difference.
  claim result.finished_rows() == page_of(column, limit, whole_text(chunks)).rows

  var wrapper = feed_wrapper(column, limit, chunks)
  wrapper.finish(_ => {})
  wrapper
}

pub fn wrap_safely(column: Column, limit: LineLimit?, chunks: [List<u8>]) -> Wrapper {
  from column
  spec tables = column.tables_used()
  spec text = whole_text(chunks)
  spec lines = result.finished_rows()
  proved require are_compiled(tables)

  // Nothing is repeated or out of order. Nothing is lost, unless the last line allowed says so.
  claim are_in_order(lines)
  claim lose_nothing(lines, tables, text) or are_cut_short(lines, limit)

  // The text stays in its box, but for a character that's too wide for any line.
  claim fit_column(lines, column.width, characters_of(tables, text))
  claim if limit is some(count) { lines.size <= count }

  proof page_is_safe(column, limit, text)
  wrap_chunks(column, limit, chunks)
}

pub fn wrap_to_limit(column: Column, limit: LineLimit, chunks: [List<u8>]) -> Wrapper {
  from column
  spec tables = column.tables_used()
  spec text = whole_text(chunks)
  spec lines = result.finished_rows()
  spec unlimited = page_of(column, none, text).rows
  proved require are_compiled(tables)

  // A limit only changes its last line, and only if something visible would have come after it.
  claim if need_more_than(unlimited, limit, tables, text) {
    are_cut_short(lines, limit) and lines[..limit - 1] == unlimited[..limit - 1]
  } else {
    lines == unlimited.first_items(limit)
  }

  proof limit_is_fair(column, limit, text)
  wrap_chunks(column, limit, chunks)
}
