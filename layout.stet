// Decides where lines begin and end, from characters that it sees only once. It never looks back:
// the last piece may yet move to the next line, so it's measured both ways as it grows.

import ./compiler/syntax { Role }
import ./tally { Outcome }

// `start` and `end` count bytes from the start of the text, and `width` includes any ellipsis.
pub data Line { start: Size, end: Size, outcome: Outcome, width: Size }

// A character, with all that wrapping needs to know of it.
pub data Item {
  start: Size,
  end: Size,
  width: u8,
  role: Role,
  // Whether the rules allow a wrap before it. After a blank, one is allowed whatever this says.
  may_wrap: Bool,
  ends_text: Bool,
}

// The characters from `start` on, as a line that began there would have them.
data Draft {
  start: Size,
  // These two leave out any blanks at its end.
  end: Size,
  width: Size = 0,
  width_with_blanks: Size = 0,
}

fn Draft.new(start: Size) -> Draft { Draft { start, end: start } }

fn Draft.followed_by(self, item: Item) -> Draft {
  width = @width_with_blanks + item.width
  if item.role != :content { return Draft { ..self, width_with_blanks: width } }
  Draft { start: @start, end: item.end, width, width_with_blanks: width }
}

fn Draft.whole(self) -> Line {
  Line { start: @start, end: @end, outcome: :whole, width: @width }
}

pub type Layout {
  column_width: Size,
  // The line that hasn't been reported, its last piece, and what it was before that piece began.
  line: Draft,
  piece: Draft,
  before_piece: Draft,
}

pub fn Layout.new(column_width: Size) -> Layout {
  empty = Draft(0)
  Layout { column_width, line: empty, piece: empty, before_piece: empty }
}

// Reports each line that the item brings to an end. If `report` fails, adding the item again
// reports those that are left.
pub fn Layout.add<E>(edit self, item: Item, report: fn(Line) fails E) fails E {
  // A piece that has moved to a new line may still be too wide, so this can run twice.
  while @overflows(item) { @wrap_before(item, report) }

  if item.role == :end or item.ends_text {
    report(@line.followed_by(item).whole())
    @start_line(Draft(item.end))
  } else {
    if @starts_piece(item) { (@before_piece, @piece) = (@line, Draft(item.start)) }
    @line = @line.followed_by(item)
    @piece = @piece.followed_by(item)
  }
}

// Blanks need no room until something follows them, and a line's first character always stays.
fn Layout.overflows(self, item: Item) -> Bool {
  item.role == :content
    and @line.width_with_blanks + item.width > @column_width
    and @line.start < item.start
}

fn Layout.starts_piece(self, item: Item) -> Bool {
  follows_blank = @line.end < item.start
  item.role == :content and (item.may_wrap or follows_blank)
}

// Ends the line before the item's piece, or before the item itself if its piece fills the line.
fn Layout.wrap_before<E>(edit self, item: Item, report: fn(Line) fails E) fails E {
  (ended, rest) = if @starts_piece(item) or @piece.start == @line.start {
    (@line, Draft(item.start))
  } else {
    (@before_piece, @piece)
  }

  // Blanks that begin a paragraph get no line of their own.
  if ended.start < ended.end { report(ended.whole()) }
  @start_line(rest)
}

fn Layout.start_line(edit self, piece: Draft) { (@line, @piece) = (piece, piece) }
