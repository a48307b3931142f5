// What stays true of a page as each character is added.

part of wrapped

// The page has had the characters up to the offset `at`.
spec fn is_sound(page: Page, at: Int, characters: [Span]) -> Bool {
  are_in_order(page.rows)
    and fit_column(page.rows, page.column, characters)
    and page.rows.size <= (page.limit else page.rows.size)
    and (not page.is_held or page.is_on_last_line())
    and if page.has_passed_limit {
      are_cut_short(page.rows, page.limit)
    } else {
      is_sound_line(page, at, characters) and every row in page.rows { row.end <= page.line.start }
    }
}

// The open line fits, and so does each of the two that it may be cut into.
spec fn is_sound_line(page: Page, at: Int, characters: [Span]) -> Bool {
  (line, piece, before) = (page.line.whole(), page.piece.whole(), page.before_piece.whole())
  line.start <= line.end <= at
    and line.start <= page.truncated_row().end
    and fits(line, page.column, characters)
    and if piece.start != line.start {
      line.start == before.start <= before.end <= piece.start <= piece.end == line.end
        and piece.start <= (page.piece.shortened(page.column)?.end else piece.start)
        and fits(before, page.column, characters)
        and piece.width <= page.column
        and width_of(page.piece.cells) <= width_of(page.line.cells)
    }
}

spec fn may_add_row(page: Page) -> Bool {
  page.has_passed_limit or if page.limit is some(count) { page.rows.size < count }
}

// The character is in a row, or else in the open line wherever that's cut.
spec fn keeps(page: Page, character: Span) -> Bool {
  if page.has_passed_limit or is_in_a_row(character, page.rows) { return true }
  holds(page.line.whole(), character)
    and if page.piece.start != page.line.start {
      holds(page.before_piece.whole(), character) or holds(page.piece.whole(), character)
    }
}

proof fn wrap_is_sound(page: Page, cell: Cell, characters: [Span]) {
  spec next = page.wrapped_for(cell)

  require is_sound(page, cell.start, characters), may_add_row(page)

  claim is_sound(next, cell.start, characters) and may_add_row(next)
  claim next.column == page.column and next.limit == page.limit
  claim every kept in characters {
    if keeps(page, kept) { keeps(next, kept) }
  }
}

proof fn cell_is_sound(page: Page, cell: Cell, characters: [Span]) {
  spec next = page.with_cell(cell)

  require is_sound(page, cell.start, characters), may_add_row(page), not page.needs_wrap(cell)
  require cell.start < cell.end, is_character(cell.start, cell.end, characters)

  claim is_sound_step(page, cell, next, characters)
}

spec fn is_sound_step(page: Page, cell: Cell, next: Page, characters: [Span]) -> Bool {
  is_sound(next, cell.end, characters)
    and next.column == page.column
    and next.limit == page.limit
    and (if cell.ends_text {
      next.has_passed_limit or next.line.cells.is_empty()
    } else {
      may_add_row(next)
    })
    and every kept in characters {
      is_new = cell.role == :content and kept.start == cell.start and kept.end == cell.end
      if is_new or keeps(page, kept) { keeps(next, kept) }
    }
}

proof fn step_is_sound(page: Page, cell: Cell, characters: [Span]) {
  require is_sound(page, cell.start, characters), may_add_row(page)
  require cell.start < cell.end, is_character(cell.start, cell.end, characters)

  claim is_sound_step(page, cell, page.after(cell), characters)

  // A piece that has moved to a new line may be wrapped again, so there are two wraps.
  wrap_is_sound(page, cell, characters)
  wrap_is_sound(page.wrapped_for(cell), cell, characters)
  cell_is_sound(page.with_room_for(cell), cell, characters)
}

proof fn page_is_sound(
  column: Column,
  limit: LineLimit?,
  first: CodeOrDamaged,
  characters: [Span],
  count: Int,
) {
  spec page = page_after(column, limit, first, characters[..count])

  require is_chain(characters), 0 <= count <= characters.size
  require every i, character in characters {
    (character.next is none) == (i == characters.size - 1)
  }

  decreases count

  claim is_sound(page, end_of(characters[..count]), characters)
  claim page.column == column.width and page.limit == limit
  claim if count < characters.size {
    may_add_row(page)
  } else {
    page.has_passed_limit or page.line.cells.is_empty()
  }

  claim every i in 0..count {
    if role_for(column.tables_used(), code_after(first, characters[..i])) == :content {
      keeps(page, characters[i])
    }
  }

  if count > 0 {
    before = characters[..count - 1]
    cell =
      cell_for(column, last_code(first, before), code_after(first, before), characters[count - 1])
    page_is_sound(column, limit, first, characters, count - 1)
    step_is_sound(page_after(column, limit, first, before), cell, characters)
  }
}
