// Writes text to the end of a list, truncated to a column.
//
// Whether the last characters of the column give way to the ellipsis depends on what comes later,
// and they may be of any length. So the writer doesn't hold them: it writes them, and takes them
// back if it has to.

import ./column { Column }
import ./compiler/tables { Tables, are_compiled }
import ./model/cut { Room, cut_in, settled_is_kept, settled_stays }
import ./ruler { Ruler }
import ./tally { Fit }

// Until a text is finished, each call has to get the same list, with its end as the writer left it.
pub type Writer {
  ruler: Ruler,
  ellipsis: [u8],
  // How many of the text's bytes have been written and not taken back.
  written: Size = 0,
}
  claim if @is_compiled() { @written == @room().written(@tables_used(), @text()) }
  claim every method { @is_set_up_as(old self) }

internal spec fn Writer.tables_used(self) -> Tables { @ruler.tables_used() }

internal spec fn Writer.is_compiled(self) -> Bool { are_compiled(@tables_used()) }

internal spec fn Writer.room(self) -> Room { @ruler.room() }

// All that it has been given since the last `finish`.
internal spec fn Writer.text(self) -> [u8] { @ruler.text() }

// How many of those bytes can't be taken back.
internal spec fn Writer.settled(self) -> Int { @room().settled(@tables_used(), @text()) }

internal spec fn Writer.size_written(self) -> Int { @written }

internal spec fn Writer.ellipsis_used(self) -> [u8] { @ellipsis }

internal spec fn Writer.is_set_up_as(self, other: Writer) -> Bool {
  identical(@tables_used(), other.tables_used())
    and @room() == other.room()
    and @ellipsis == other.ellipsis
}

pub fn Writer.new(column: Column) -> Writer {
  claim never allocates
  claim identical(result.tables_used(), column.tables_used()) and result.room() == column.room()
  claim result.ellipsis_used() == column.ellipsis
    and result.text() == []
    and result.size_written() == 0

  Writer { ruler: Ruler(column), ellipsis: column.ellipsis }
}

pub fn Writer.write(edit self, chunk: [u8], edit out: List<u8>) {
  require out.size >= @unsettled()

  claim @text() == (old self).text() + chunk

  // The list gains some of the chunk, or loses some of its end. What's settled never goes back.
  claim if @is_compiled() {
    (old self).settled() <= @settled() <= @written <= old @written + chunk.size
      and out == (old out + chunk)[..old out.size + @written - old @written]
      and out.size >= @unsettled()
  }

  proof if @is_compiled() { settled_stays(@room(), @tables_used(), @text(), chunk) }
  @ruler.feed(chunk)
  end = if @ruler.has_overflowed() { @ruler.settled() } else { @written + chunk.size }
  if end >= @written {
    out.extend(chunk[..end - @written])
  } else {
    take_back(edit out, @written - end)
  }

  @written = end
}

// Once this is true the rest of the text makes no difference, so there's no need to write it.
pub fn Writer.has_overflowed(self) -> Bool {
  claim if @is_compiled() { result == @room().overflows(@tables_used(), @text()) }

  @ruler.has_overflowed()
}

// Moves all that can't be taken back out of the list, and passes it to `send`. With this, the list
// can be a small buffer in front of a terminal or a socket. What stays is the column's last
// characters and any that it may yet trim, however long or many, or else at most the two bytes of
// an unfinished symbol.
pub fn Writer.flush<E>(self, edit out: List<u8>, send: fn([u8]) fails E) fails E {
  require out.size >= @unsettled()

  // Just the unsettled bytes stay, or all of them if `send` fails.
  claim out == if succeeds { (old out)[old out.size - @unsettled()..] } else { old out }

  ready = out.size - @unsettled()
  if ready > 0 {
    send(out[..ready])
    out.remove_range(0, ready)
  }
}

// Ends the text, adds the ellipsis if it's needed, and makes the writer ready for another text.
pub fn Writer.finish(edit self, edit out: List<u8>) -> Fit {
  require out.size >= @unsettled()

  claim @text() == []
  claim if @is_compiled() {
    cut_in(result) == @room().cut(@tables_used(), (old self).text())
      and (old self).settled() <= result.kept <= old @written
      and out
        == (old out)[..old out.size - (old @written - result.kept)]
          + if result.outcome == :truncated { @ellipsis } else { [] }
  }

  proof if @is_compiled() { settled_is_kept(@room(), @tables_used(), @text()) }

  fit = @ruler.finish()
  take_back(edit out, @written - fit.kept)
  if fit.outcome == :truncated { out.extend(@ellipsis) }
  @written = 0
  fit
}

// How many bytes at the end of the list may yet be taken back.
pub fn Writer.unsettled(self) -> Size {
  claim if @is_compiled() { result == @written - @settled() }

  @written - @ruler.settled()
}

fn take_back(edit out: List<u8>, count: Size) { out.truncate(out.size - count) }
