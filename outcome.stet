// What became of a text that was fitted to a column, or of one of its lines.

pub type Outcome =
  | whole      // The text fits, and needs no ellipsis.
  | truncated  // Some characters are kept, or none, and the ellipsis follows them.
  | no_room    // The text doesn't fit, nor does any run with the ellipsis, so nothing is shown.
