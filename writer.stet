// Writes text to the end of a list, truncated to a column.
//
// Whether the last characters of the column give way to the ellipsis depends on what comes later,
// and they may be of any length. So the writer doesn't hold them: it writes them, and takes them
// back if it has to.

import ./column { Column, Ruler }
import ./tally { Fit }

// Until a text is finished, each call has to get the same list, with its end as the writer left it.
pub type Writer {
  ruler: Ruler,
  ellipsis: [u8],
  // How many of the text's bytes have been written and not taken back.
  written: Size = 0,
}

pub fn Writer.new(column: Column) -> Writer {
  Writer { ruler: Ruler(column), ellipsis: column.ellipsis }
}

pub fn Writer.write(edit self, chunk: [u8], edit out: List<u8>) {
  require out.size >= @unsettled()

  @ruler.feed(chunk)
  end = if @ruler.has_overflowed() { @ruler.settled() } else { @written + chunk.size }
  if end >= @written {
    out.extend(chunk[..end - @written])
  } else {
    take_back(edit out, @written - end)
  }

  @written = end
}

// Once this is true the rest of the text makes no difference, so there's no need to write it.
pub fn Writer.has_overflowed(self) -> Bool { @ruler.has_overflowed() }

// Moves all that can't be taken back out of the list, and passes it to `send`. With this, the list
// can be a small buffer in front of a terminal or a socket.
pub fn Writer.flush<E>(self, edit out: List<u8>, send: fn([u8]) fails E) fails E {
  require out.size >= @unsettled()

  ready = out.size - @unsettled()
  if ready > 0 {
    send(out[..ready])
    out.remove_range(0, ready)
  }
}

// Ends the text, adds the ellipsis if it's needed, and makes the writer ready for another text.
pub fn Writer.finish(edit self, edit out: List<u8>) -> Fit {
  require out.size >= @unsettled()

  fit = @ruler.finish()
  take_back(edit out, @written - fit.kept)
  if fit.outcome == :truncated { out.extend(@ellipsis) }
  @written = 0
  fit
}

// How many bytes at the end of the list may yet be taken back.
pub fn Writer.unsettled(self) -> Size { @written - @ruler.settled() }

fn take_back(edit out: List<u8>, count: Size) { out.truncate(out.size - count) }
