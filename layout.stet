// Decides where lines begin and end, from characters that it sees only once. It never looks back:
// the last piece may yet move to the next line, so it's measured both ways as it grows.

import ./compiler/syntax { Role }
import ./model/page { Cell, Page, Row, Stretch, cell_of, row_of, width_of }
import ./outcome { Outcome }

// `start` and `end` count bytes from the start of the text, and `width` includes any ellipsis.
pub data Line { start: Size, end: Size, outcome: Outcome, width: Size }

pub type LineLimit = Int where it >= 1

// A character, with all that wrapping needs to know of it.
pub data Item {
  start: Size,
  end: Size,
  width: u8,
  // The width that the ellipsis would add after it.
  ellipsis_adds: Size,
  role: Role,
  // Whether the rules allow a wrap before it. After a blank, one is allowed whatever this says.
  may_wrap: Bool,
  ends_text: Bool,
}

// The characters from `start` on, as a line that began there would have them. A paragraph's end is
// in no line, so it's never one of them.
data Draft {
  start: Size,
  // These two leave out any blanks at its end.
  end: Size,
  width: Size = 0,
  width_with_blanks: Size = 0,
  // The longest run that doesn't end in a blank and fits with the ellipsis, unless that's empty.
  short: Shortened? = none,
  cells: ProofOnly<List<Cell>> = proof_only([]),
}

// `width` includes the ellipsis.
data Shortened { end: Size, width: Size }

spec fn Draft.stretch(self) -> Stretch { Stretch { start: @start, cells: @cells } }

spec fn Draft.is_measured(self, column_width: Size) -> Bool {
  (whole, short) = (@stretch().whole(), @stretch().shortened(column_width))
  @end == whole.end
    and @width == whole.width
    and @width_with_blanks == width_of(@cells)
    and if @short is some(kept) {
      short is some(row) and row.end == kept.end and row.width == kept.width
    } else {
      short is none
    }
}

fn Draft.new(start: Size) -> Draft { Draft { start, end: start } }

fn Draft.add(edit self, item: Item, column_width: Size) {
  proved require item.role != :end
  claim @stretch() == (old self).stretch().followed_by(cell_of(item))
  claim if (old self).is_measured(column_width) { @is_measured(column_width) }

  @cells = proof_only(@cells + [cell_of(item)])
  @width_with_blanks += item.width
  if item.role == :blank { return }

  (@end, @width) = (item.end, @width_with_blanks)
  cut_here = Shortened { end: @end, width: @width + item.ellipsis_adds }
  if cut_here.width <= column_width { @short = cut_here }
}

fn Draft.whole(self) -> Line {
  Line { start: @start, end: @end, outcome: :whole, width: @width }
}

// What comes after a line that has ended. After a paragraph that's `unknown`, for as long as only
// blanks and ends follow it.
type Sequel = visible | nothing | unknown

fn Item.sequel(self) -> Sequel {
  if @role == :content { :visible } else if @ends_text { :nothing } else { :unknown }
}

type Fate = whole | cut | held

// The rule for a limit. It only cuts the last line allowed, and only if something visible would
// come after that line, so the line is held until that's known.
table fate_of(is_last_allowed: Bool, sequel: Sequel) -> Fate {
  false | _        => :whole
  true  | :nothing => :whole
  true  | :visible => :cut
  true  | :unknown => :held
}

type Stage =
  | filling  // The open line is taking characters.
  | holding  // It's the last line allowed, and has ended, but its fate isn't known yet.
  | passed   // The limit has cut it, so the rest of the text makes no difference.

pub type Layout {
  column_width: Size,
  // The ellipsis's width on a line that has nothing else.
  ellipsis_alone: Size,
  pub readonly limit: LineLimit?,
  lines_reported: Size = 0,
  stage: Stage = :filling,
  // The line that hasn't been reported, its last piece, and what it was before that piece began.
  line: Draft,
  piece: Draft,
  before_piece: Draft,
  // What `report` has accepted. Claims can't name a closure's calls.
  reported: ProofOnly<List<Row>> = proof_only([]),
}
  claim @lines_reported == @reported.size
  claim @line.is_measured(@column_width)
    and @piece.is_measured(@column_width)
    and @before_piece.is_measured(@column_width)

pub spec fn Layout.page(self) -> Page {
  Page {
    column: @column_width,
    ellipsis_alone: @ellipsis_alone,
    limit: @limit,
    rows: @reported,
    has_passed_limit: @has_passed_limit(),
    line: @line.stretch(),
    piece: @piece.stretch(),
    before_piece: @before_piece.stretch(),
    is_held: @stage == :holding,
  }
}

pub fn Layout.new(column_width: Size, ellipsis_alone: Size, limit: LineLimit?) -> Layout {
  claim result.page() == Page { column: column_width, ellipsis_alone, limit }

  empty = Draft(0)
  Layout { column_width, ellipsis_alone, limit, line: empty, piece: empty, before_piece: empty }
}

pub fn Layout.has_passed_limit(self) -> Bool { @stage == :passed }

// Reports each line that the item brings to an end. If `report` fails, adding the item again
// reports those that are left.
pub fn Layout.add<E>(edit self, item: Item, report: fn(Line) fails E) fails E {
  spec cell = cell_of(item)
  claim (old self).page().after(cell) == if succeeds { @page() } else { @page().after(cell) }

  // A piece that has moved to a new line may still be too wide, so there can be two wraps. They're
  // written out for speed, since a loop takes half as many instructions again for each character.
  if @stage == :filling and @overflows(item) {
    @wrap_before(item, report)
    if @stage == :filling and @overflows(item) { @wrap_before(item, report) }
  }

  prove @page().with_cell(cell) == (old self).page().after(cell)

  if @stage == :passed { return }

  if @stage == :holding or item.role == :end {
    @end_line(@line, item.sequel(), next: Draft(item.end), report)
  } else if item.ends_text {
    // This is a copy, so that a failed report leaves the item out.
    var ended = copy @line
    ended.add(item, @column_width)
    @end_line(ended, :nothing, next: Draft(item.end), report)
  } else {
    if @starts_piece(item) { (@before_piece, @piece) = (@line, Draft(item.start)) }
    @line.add(item, @column_width)
    @piece.add(item, @column_width)
  }
}

// Blanks need no room until something follows them, and a line's first character always stays.
fn Layout.overflows(self, item: Item) -> Bool {
  item.role == :content
    and @line.width_with_blanks + item.width > @column_width
    and @line.start < item.start
}

fn Layout.starts_piece(self, item: Item) -> Bool {
  follows_blank = @line.end < item.start
  item.role == :content and (item.may_wrap or follows_blank)
}

// Ends the line before the item's piece, or before the item itself if its piece fills the line.
fn Layout.wrap_before<E>(edit self, item: Item, report: fn(Line) fails E) fails E {
  proved require @page().needs_wrap(cell_of(item))
  claim @page()
    == if succeeds { (old self).page().wrapped_for(cell_of(item)) } else { (old self).page() }

  (ended, rest) = if @starts_piece(item) or @piece.start == @line.start {
    (@line, Draft(item.start))
  } else {
    (@before_piece, @piece)
  }

  // Blanks that begin a paragraph get no line of their own.
  if ended.start < ended.end {
    @end_line(ended, :visible, next: rest, report)
  } else {
    @start_line(rest)
  }
}

// Does with a line what the limit calls for. Nothing changes if `report` fails.
fn Layout.end_line<E>(
  edit self,
  ended: Draft,
  sequel: Sequel,
  next: Draft,
  report: fn(Line) fails E,
) fails E {
  proved require ended.is_measured(@column_width) and next.is_measured(@column_width)
  proved require @stage != :passed

  match fate_of(is_last_allowed: @limit == @lines_reported + 1, sequel) {
    :whole => {
      @report_line(ended.whole(), report)
      @start_line(next)
    }
    :cut => {
      @report_line(@truncated_line(), report)
      @stage = :passed
    }
    :held => @stage = :holding
  }
}

fn Layout.report_line<E>(edit self, line: Line, report: fn(Line) fails E) fails E {
  report(line)
  @reported = proof_only(@reported + [row_of(line)])
  @lines_reported += 1
}

// The open line has reached the end of its paragraph or of the column, so no longer run could fit.
fn Layout.truncated_line(self) -> Line {
  start = @line.start
  short = @line.short else Shortened { end: start, width: @ellipsis_alone }
  if short.width > @column_width {
    return Line { start, end: start, outcome: :no_room, width: 0 }
  }

  Line { start, end: short.end, outcome: :truncated, width: short.width }
}

fn Layout.start_line(edit self, piece: Draft) {
  proved require piece.is_measured(@column_width)

  (@line, @piece, @stage) = (piece, piece, :filling)
}
