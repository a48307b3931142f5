// The laws of where a ruler, a writer and `truncate` cut a text.

part of proved

fn measure_chunks(column: Column, chunks: [List<u8>]) -> Fit {
  spec tables = column.tables_used()
  proved require are_compiled(tables)
  claim cut_in(result) == column.room().cut(tables, whole_text(chunks))

  var ruler = Ruler(column)
  for at, chunk in chunks {
    invariant ruler.text() == whole_text(chunks[..at])

    ruler.feed(chunk)
  }

  ruler.finish()
}

pub fn ruler_finds_longest_run(
  tables: Tables,
  width: Size,
  ellipsis: [u8],
  trims: Bool,
  chunks: [List<u8>],
) -> Fit {
  proved require are_compiled(tables)

  // Text that fits is left alone. Other text keeps the longest run of whole characters that fits
  // when it's segmented with its ellipsis, and if it's trimmed, doesn't end in a blank or an end.
  claim if succeeds {
    is_right_cut(cut_in(result), tables, whole_text(chunks), width, ellipsis, trims)
  }

  // A column that trims never shows a blank or an end just before its ellipsis.
  claim if succeeds and trims {
    not cuts_after_blank_or_end(cut_in(result), tables, whole_text(chunks))
  }

  column = Column(tables, width, ellipsis, trims)
  proof cut_is_right(column.room(), tables, whole_text(chunks), ellipsis)
  proof ellipsis_follows_content(column.room(), tables, whole_text(chunks))
  measure_chunks(column, chunks)
}

pub fn writer_writes_longest_run(
  tables: Tables,
  width: Size,
  ellipsis: [u8],
  trims: Bool,
  actions: [Action],
) -> (Fit, Stream) {
  spec text = text_of(actions)
  proved require are_compiled(tables)

  // A writer writes that run, whatever the chunks and the flushes.
  claim if succeeds {
    is_right_cut(cut_in(result.0), tables, text, width, ellipsis, trims)
      and result.1.sent + result.1.list == shown(cut_in(result.0), text, ellipsis)
  }

  // A row that's padded by the Fit comes out straight.
  claim if succeeds {
    text_width(tables, result.1.sent + result.1.list) == result.0.width <= width
  }

  claim if succeeds and trims { not cuts_after_blank_or_end(cut_in(result.0), tables, text) }

  column = Column(tables, width, ellipsis, trims)
  proof cut_is_right(column.room(), tables, text, ellipsis)
  proof ellipsis_follows_content(column.room(), tables, text)
  flushes_change_no_byte(column, actions)
}

pub fn truncate_keeps_longest_run(
  tables: Tables,
  width: Size,
  ellipsis: [u8],
  trims: Bool,
  text: [u8],
) -> List<u8> {
  proved require are_compiled(tables)

  // What's written never overflows the column, even if the rules join the ellipsis to the text.
  claim if succeeds { text_width(tables, result) <= width }

  // It's the same run as a ruler's and a writer's.
  claim if succeeds {
    any cut: Cut {
      is_right_cut(cut, tables, text, width, ellipsis, trims)
        and result == shown(cut, text, ellipsis)
        and if trims { not cuts_after_blank_or_end(cut, tables, text) }
    }
  }

  column = Column(tables, width, ellipsis, trims)
  proof cut_is_right(column.room(), tables, text, ellipsis)
  proof ellipsis_follows_content(column.room(), tables, text)
  truncate(column, text)
}
