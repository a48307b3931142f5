// The laws of what's settled before a text ends, and of what a flush sends and leaves.

part of proved

// What a ruler says of its text so far.
pub data Reading { settled: Size, has_overflowed: Bool }

fn reading_of(ruler: Ruler) -> Reading {
  Reading { settled: ruler.settled(), has_overflowed: ruler.has_overflowed() }
}

pub fn settled_bytes_stay_settled(edit ruler: Ruler, chunk: [u8]) -> (Reading, Reading) {
  spec before = result.0
  spec after = result.1
  proved require are_compiled(ruler.tables_used())

  // What's settled never goes back, and an overflow is final.
  claim after.settled >= before.settled
  claim if before.has_overflowed { after == before }

  proof settled_stays(ruler.room(), ruler.tables_used(), ruler.text(), chunk)
  first = reading_of(ruler)
  ruler.feed(chunk)
  (first, reading_of(ruler))
}

pub type Action = write(List<u8>) | flush | flush_and_fail

spec fn text_of(actions: [Action]) -> [u8] {
  last = actions.last() else return []
  text_of(actions[..actions.size - 1]) + if last is :write(chunk) { chunk } else { [] }
}

// What has been flushed, and the list in front of it.
pub data Stream { sent: List<u8> = [], list: List<u8> = [] }

// No byte is lost or repeated, and only settled ones have been sent. So the list is as long as each
// of the writer's calls requires.
spec fn is_in_step(writer: Writer, stream: Stream) -> Bool {
  stream.sent.size <= writer.settled() <= writer.size_written() <= writer.text().size
    and stream.sent + stream.list == writer.text()[..writer.size_written()]
}

fn act(edit writer: Writer, action: Action, edit stream: Stream) {
  proved require writer.is_compiled() and is_in_step(writer, stream)
  claim is_in_step(writer, stream)
  claim writer.text() == (old writer).text() + if action is :write(chunk) { chunk } else { [] }
  claim writer.is_set_up_as(old writer)

  match action {
    :write(chunk) => writer.write(chunk, edit stream.list)
    :flush => writer.flush(edit stream.list, bytes => stream.sent.extend(bytes))
    :flush_and_fail => writer.flush(edit stream.list, _ => fail Refused {}) catch _ {}
  }
}

fn act_all(edit writer: Writer, actions: [Action]) -> Stream {
  proved require writer.is_compiled() and writer.text() == [] and writer.size_written() == 0
  claim writer.text() == text_of(actions) and is_in_step(writer, result)
  claim writer.is_set_up_as(old writer)

  var stream = Stream {}
  for action in actions { act(edit writer, action, edit stream) }

  stream
}

pub fn flushes_change_no_byte(column: Column, actions: [Action]) -> (Fit, Stream) {
  spec text = text_of(actions)
  proved require are_compiled(column.tables_used())

  // A writer finds the fit that a ruler does.
  claim cut_in(result.0) == column.room().cut(column.tables_used(), text)

  // The bytes are the kept run and its ellipsis, so nothing that was flushed had to be taken back.
  claim result.0.kept <= text.size
    and result.1.sent + result.1.list
      == text[..result.0.kept]
        + if result.0.outcome == :truncated { column.ellipsis[..] } else { [] }

  var writer = Writer(column), stream = act_all(edit writer, actions)
  fit = writer.finish(edit stream.list)
  (fit, stream)
}

pub fn flush_leaves_only_undecided_bytes(column: Column, actions: [Action]) -> Stream {
  spec tables = column.tables_used()
  spec room = column.room()
  spec text = text_of(actions)
  spec ended = ended_in(tables, text)
  proved require are_compiled(tables)

  // If the open character would leave room for the ellipsis at any width, and wouldn't be trimmed,
  // the list has at most the start of one symbol.
  claim if width_of(ended) + widest(tables) + room.ellipsis.alone <= room.column
      and not room.is_trimmable(tables, code_after(first_code(text), ended)) {
    result.list.size <= 2
  }

  // It has nothing up to a character that has ended with room for the ellipsis, and wouldn't be
  // trimmed.
  claim every count in 0..=ended.size {
    if room.may_keep(tables, first_code(text), ended[..count]) {
      result.list.size <= text.size - end_of(ended[..count])
    }
  }

  // After an overflow, it's empty.
  claim if room.overflows(tables, text) { result.list.is_empty() }

  var writer = Writer(column), stream = act_all(edit writer, actions)
  writer.flush(edit stream.list, bytes => stream.sent.extend(bytes))
  proof most_is_settled(room, tables, text)
  stream
}
