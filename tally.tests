// Each character takes ten bytes, and the ellipsis joins none of them.
fn fit_of(widths: [u8], column_width: Size, ellipsis_alone: Size) -> (Outcome, Size, Size) {
  ellipsis = EllipsisWidths(ellipsis_alone)
  var tally = Tally(column_width, ellipsis)
  for i, width in widths {
    tally.add(
      Character { start: 10 * i, end: 10 * i + 10, width, starts_word: true },
      ellipsis_alone,
    )
  }

  fit = tally.fit()
  (fit.outcome, fit.kept, fit.width)
}

test fit_of {
  [], 0, 1              => (:whole, 0, 0)
  [1, 1, 1], 3, 1       => (:whole, 30, 3)
  [1, 1, 1, 1], 3, 1    => (:truncated, 20, 3)
  [1, 2, 1], 3, 1       => (:truncated, 10, 2)
  [1, 0, 0, 2, 0], 2, 1 => (:truncated, 30, 2)
  [2], 1, 1             => (:truncated, 0, 1)
  [1, 1], 2, 3          => (:whole, 20, 2)
  [0, 1, 1, 1], 2, 3    => (:no_room, 0, 0)
}
