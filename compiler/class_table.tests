import ../tercet { Code, max_code }

test "a code has the kind of the first range that holds it" (drawn: List<(Code, Code, u8)>) {
  ranges = drawn.map(((a, b, kind)) => CodeRange { first: min(a, b), last: max(a, b), kind })
  table = ClassTable(ranges)
  for edge in ranges.flat_map(range => [range.first, range.last]) + [0, max_code] {
    for code in max(edge - 1, 0)..=min(edge + 1, max_code) {
      first = ranges.first_where(range => range.first <= code <= range.last)
      expect table.kind_of(code) == (first?.kind else unlisted_kind)
    }
  }

  expect table.kind_of(damaged) == damaged_kind
}

test "blocks that are alike are stored once" {
  // The blocks are all unlisted, all of kind 2, and the one that holds `damaged`.
  table = ClassTable([CodeRange { first: 0x4e00, last: 0x9fff, kind: 2 }])
  expect table.blocks.size == 3
  expect table.size_in_bytes() == 128 + 4166 + 3 * 64
}

test "every code reads back when no two blocks are alike" {
  ranges = List.filled_by(2082, block => {
    code = block * 64 + block % 64
    CodeRange { first: code, last: code, kind: u8(2 + block / 64) }
  })

  table = ClassTable(ranges)
  expect table.blocks.size == 2083
  for code in 0..=max_code {
    range = ranges[code / 64]
    expect table.kind_of(code) == if code == range.first { range.kind } else { unlisted_kind }
  }
}
