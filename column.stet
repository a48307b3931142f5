// A place to fit text in, which truncation and wrapping share.

import ./compiler/tables { Tables, are_compiled, role_of }
import ./ellipsis_widths { EllipsisWidths, UnstableEllipsis, measure }
import ./model/cut { Room, width_of }
import ./model/ellipsis { is_measured }
import ./model/scan { characters_of }
import ./tercet { CodeOrDamaged }

// A width, and the ellipsis that marks text which was cut to it.
pub type Column {
  internal readonly tables: read Tables,
  pub readonly width: Size,
  pub readonly ellipsis: List<u8>,
  pub readonly trims: Bool,
  internal readonly ellipsis_widths: EllipsisWidths,
}

internal spec fn Column.tables_used(self) -> Tables { @tables }

internal spec fn Column.room(self) -> Room {
  Room { column: @width, ellipsis: @ellipsis_widths, trims: @trims }
}

// A column that `trims` leaves out any blanks and ends that would come just before its ellipsis.
pub fn Column.new(tables: Tables, width: Size, ellipsis: [u8], trims: Bool = false) -> Column
    fails UnstableEllipsis {
  from tables
  claim if succeeds {
    identical(result.tables_used(), tables)
      and result.ellipsis == ellipsis
      and result.room().column == width
      and result.room().trims == trims
      and if are_compiled(tables) {
        result.room().ellipsis.alone == width_of(characters_of(tables, ellipsis))
      }
  }

  claim if succeeds { is_measured(tables, ellipsis, result.room().ellipsis) }

  Column { tables, width, ellipsis, trims, ellipsis_widths: measure(tables, ellipsis) }
}

// Whether a character that begins with this code is one that the ellipsis can't follow.
internal fn Column.is_trimmable(self, code: CodeOrDamaged) -> Bool {
  @trims and role_of(@tables, code) != :content
}
