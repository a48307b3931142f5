// What classes and rules mean, as README.md defines them. Nothing here knows of tables or states.

import ../compiler/syntax { CodeRange, damaged_kind, unlisted_kind }
import ../tercet { damaged }

// The position of a code's kind. Where two ranges hold the code, the earlier wins.
pub spec fn kind_number(ranges: [CodeRange], code: Int) -> u8 {
  if code == damaged { return damaged_kind }
  ranges.first_where(range => range.first <= code <= range.last)?.kind else unlisted_kind
}
