// After the two that are built in, the kinds are a, b and a wider a.
fn table_of(lines: Str) -> LineTable {
  LineTable(syntax.parse("class a 1 61\nclass b 1 62\nclass a 2 63\n{lines}"))
}

test "a class that's both a blank and an end has the role of the earlier line" {
  table = table_of("line end b\nline blank a,b\nline end a,damaged")
  expect List.filled_by(5, kind => table.role(u8(kind))) == [:content, :end, :blank, :end, :blank]
}

test "the earliest rule that applies to a pair decides, at any of its classes' widths" {
  table = table_of("line join a | b\nline split a,b | a,b")
  (a, b) = (u8(each(2, 4)), u8(3))
  expect table.verdict(a, b) == :join and table.verdict(b, a) == :split
  expect table.verdict(a, syntax.unlisted_kind) is none
  expect table.verdict(syntax.unlisted_kind, a) is none
}
