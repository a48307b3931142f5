// How characters are laid out in lines, one at a time. This keeps all the characters of the open
// line, where a Layout keeps only a few numbers.

import ../compiler/syntax { Role }
import ../layout { Item, Line, LineLimit }
import ../outcome { Outcome }

// An Item and a Line whose numbers have no limit.
pub spec data Cell {
  start: Int,
  end: Int,
  width: u8,
  ellipsis_adds: Size,
  role: Role,
  may_wrap: Bool,
  ends_text: Bool,
}

pub spec data Row { start: Int, end: Int, outcome: Outcome, width: Int }

pub spec fn cell_of(item: Item) -> Cell {
  Item { start, end, width, ellipsis_adds, role, may_wrap, ends_text } = item
  Cell { start, end, width, ellipsis_adds, role, may_wrap, ends_text }
}

pub spec fn row_of(line: Line) -> Row {
  Row { start: line.start, end: line.end, outcome: line.outcome, width: line.width }
}

// Some characters in a row, or none.
pub spec data Stretch { start: Int, cells: List<Cell> = [] }

pub spec fn Stretch.followed_by(self, cell: Cell) -> Stretch {
  Stretch { start: @start, cells: @cells + [cell] }
}

pub spec fn width_of(cells: [Cell]) -> Int { cells.sum(cell => Int(cell.width)) }

// The line that has all of it but the blanks at its end.
pub spec fn Stretch.whole(self) -> Row { whole_row(@start, @cells) }

spec fn whole_row(start: Int, cells: [Cell]) -> Row {
  claim result.start == start and result.outcome == :whole

  last = cells.last() else return Row { start, end: start, outcome: :whole, width: 0 }
  if last.role != :content { return whole_row(start, cells[..cells.size - 1]) }
  Row { start, end: last.end, outcome: :whole, width: width_of(cells) }
}

// Its longest run that doesn't end in a blank and fits with the ellipsis, unless that's empty.
pub spec fn Stretch.shortened(self, column: Int) -> Row? { short_row(@start, @cells, column) }

spec fn short_row(start: Int, cells: [Cell], column: Int) -> Row? {
  claim if result is some(row) {
    row.start == start and row.outcome == :truncated and row.width <= column
  }

  last = try cells.last()
  width = width_of(cells) + last.ellipsis_adds
  if last.role != :content or width > column {
    return short_row(start, cells[..cells.size - 1], column)
  }

  Row { start, end: last.end, outcome: :truncated, width }
}

pub spec data Page {
  column: Size,
  ellipsis_alone: Size,
  limit: LineLimit?,
  rows: List<Row> = [],
  has_passed_limit: Bool = false,
  line: Stretch = Stretch { start: 0 },
  piece: Stretch = Stretch { start: 0 },
  before_piece: Stretch = Stretch { start: 0 },
  // The line is the last one allowed, and its paragraph has ended.
  is_held: Bool = false,
}

pub spec fn Page.is_on_last_line(self) -> Bool { @limit is some(limit) and limit == @rows.size + 1 }

pub spec fn Page.after(self, cell: Cell) -> Page {
  opaque

  claim @rows.is_prefix_of(result.rows)
  claim if @has_passed_limit { result == self }

  @with_room_for(cell).with_cell(cell)
}

// The cell's piece first moves to a new line, and is then cut if it's still too wide.
pub spec fn Page.with_room_for(self, cell: Cell) -> Page { @wrapped_for(cell).wrapped_for(cell) }

pub spec fn Page.needs_wrap(self, cell: Cell) -> Bool {
  not (@has_passed_limit or @is_held)
    and cell.role == :content
    and width_of(@line.cells) + cell.width > @column
    and @line.start < cell.start
}

pub spec fn Page.wrapped_for(self, cell: Cell) -> Page {
  opaque

  claim @rows.is_prefix_of(result.rows)
  claim if @needs_wrap(cell) {
    result.has_passed_limit or result.piece == result.line
  } else {
    result == self
  }

  claim if @piece.start == @line.start { not result.needs_wrap(cell) }

  if not @needs_wrap(cell) { return self }
  (ended, rest) = if @starts_piece(cell) or @piece.start == @line.start {
    (@line, Stretch { start: cell.start })
  } else {
    (@before_piece, @piece)
  }

  if ended.whole().end <= ended.start { return Page { ..self, line: rest, piece: rest } }
  if @is_on_last_line() { @cut_short() } else { @with_row(ended, rest) }
}

pub spec fn Page.with_cell(self, cell: Cell) -> Page {
  if @has_passed_limit { return self }
  if @is_held or cell.role == :end { return @after_paragraph(cell) }
  line = @line.followed_by(cell)
  if cell.ends_text {
    @with_row(line, Stretch { start: cell.end })
  } else if @starts_piece(cell) {
    Page {
      ..self,
      line,
      piece: Stretch { start: cell.start }.followed_by(cell),
      before_piece: @line,
    }
  } else {
    Page { ..self, line, piece: @piece.followed_by(cell) }
  }
}

// The cell ends the open line's paragraph, or comes after that end.
pub spec fn Page.after_paragraph(self, cell: Cell) -> Page {
  if @is_on_last_line() {
    if cell.role == :content { return @cut_short() }
    if not cell.ends_text { return Page { ..self, is_held: true } }
  }

  @with_row(@line, Stretch { start: cell.end })
}

pub spec fn Page.starts_piece(self, cell: Cell) -> Bool {
  cell.role == :content and (cell.may_wrap or @line.whole().end < cell.start)
}

pub spec fn Page.with_row(self, ended: Stretch, next: Stretch) -> Page {
  Page { ..self, rows: @rows + [ended.whole()], line: next, piece: next, is_held: false }
}

pub spec fn Page.cut_short(self) -> Page {
  Page { ..self, rows: @rows + [@truncated_row()], has_passed_limit: true, is_held: false }
}

pub spec fn Page.truncated_row(self) -> Row {
  if @line.shortened(@column) is some(row) { return row }
  empty = Row { start: @line.start, end: @line.start, outcome: :no_room, width: 0 }
  if @ellipsis_alone > @column {
    empty
  } else {
    Row { ..empty, outcome: :truncated, width: @ellipsis_alone }
  }
}
