// How a page with a limit keeps up with one that has none, as each character is added to both.

part of wrapped

// They're the same up to the last line allowed, and `free` has already reported one that's held.
spec fn follows(page: Page, free: Page, limit: LineLimit) -> Bool {
  page.limit == limit
    and free.limit is none
    and not free.has_passed_limit
    and not free.is_held
    and if page.has_passed_limit {
      page.rows.size == limit <= free.rows.size and page.rows[..limit - 1] == free.rows[..limit - 1]
    } else if page.is_held {
      page.is_on_last_line() and (page.rows + [page.line.whole()]).is_prefix_of(free.rows)
    } else {
      page.rows.size < limit and page == Page { ..free, limit }
    }
}

// A page whose text has ended within the limit has the other's lines, up to the limit.
spec fn keeps_up(page: Page, free: Page, limit: LineLimit, has_ended: Bool) -> Bool {
  if has_ended and not page.has_passed_limit {
    page.rows == free.rows.first_items(limit)
  } else {
    follows(page, free, limit)
  }
}

proof fn wrap_follows(page: Page, free: Page, limit: LineLimit, cell: Cell) {
  require follows(page, free, limit)
  claim follows(page.wrapped_for(cell), free.wrapped_for(cell), limit)
}

proof fn cell_follows(page: Page, free: Page, limit: LineLimit, cell: Cell) {
  require follows(page, free, limit), not page.needs_wrap(cell)
  claim keeps_up(page.with_cell(cell), free.with_cell(cell), limit, cell.ends_text)
  claim page.with_cell(cell).has_passed_limit
    == (page.has_passed_limit or (page.is_held and cell.role == :content))
  claim free.rows.is_prefix_of(free.with_cell(cell).rows)
}

proof fn step_follows(page: Page, free: Page, limit: LineLimit, cell: Cell, characters: [Span]) {
  require follows(page, free, limit), is_sound(free, cell.start, characters)

  claim keeps_up(page.after(cell), free.after(cell), limit, cell.ends_text)

  // Only a visible character passes the limit, and only one that comes after the last line allowed.
  claim if page.after(cell).has_passed_limit and not page.has_passed_limit {
    cell.role == :content and free.after(cell).rows[limit - 1].end <= cell.start
  }

  // A piece that has moved to a new line may be wrapped again, so there are two wraps.
  wrap_follows(page, free, limit, cell)
  wrap_follows(page.wrapped_for(cell), free.wrapped_for(cell), limit, cell)
  cell_follows(page.with_room_for(cell), free.with_room_for(cell), limit, cell)
}

proof fn page_follows(
  column: Column,
  limit: LineLimit,
  first: CodeOrDamaged,
  characters: [Span],
  count: Int,
) {
  spec page = page_after(column, limit, first, characters[..count])
  spec free = page_after(column, none, first, characters[..count])

  require is_chain(characters), 0 <= count <= characters.size
  require every i, character in characters {
    (character.next is none) == (i == characters.size - 1)
  }

  decreases count

  claim keeps_up(page, free, limit, count == characters.size)
  claim if page.has_passed_limit {
    any i in 0..count {
      role_for(column.tables_used(), code_after(first, characters[..i])) == :content
        and free.rows[limit - 1].end <= characters[i].start
    }
  }

  if count > 0 {
    before = characters[..count - 1]
    cell =
      cell_for(column, last_code(first, before), code_after(first, before), characters[count - 1])
    page_follows(column, limit, first, characters, count - 1)
    page_is_sound(column, none, first, characters, count - 1)
    step_follows(
      page_after(column, limit, first, before),
      page_after(column, none, first, before),
      limit,
      cell,
      characters,
    )
  }
}
