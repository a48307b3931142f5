// Decides where to cut a text, from its characters' ends and widths, which it sees only once.

import ./compiler/tables { Tables }
import ./ellipsis_widths { EllipsisWidths }
import ./model/cut { Room, width_of }
import ./model/scan { Span, end_of }
import ./outcome { Outcome }
import ./scanner { Character }
import ./tercet { CodeOrDamaged }

// `kept` counts the text's bytes that are kept, and `width` is that of what's shown, with any
// ellipsis.
pub data Fit { outcome: Outcome, kept: Size, width: Size }

// The first characters of a text.
pub data Run { size: Size = 0, width: Size = 0 }

pub data Tally {
  column_width: Size,
  ellipsis: read EllipsisWidths,
  seen: Run = Run {},
  // The longest run that fits with the ellipsis and doesn't end in a trimmable character, or else
  // the empty one. Its width includes the ellipsis.
  short: Run,
}

pub fn Tally.new(column_width: Size, ellipsis: EllipsisWidths) -> Tally {
  Tally { column_width, ellipsis, short: Run { width: ellipsis.alone } }
}

// `first` is the code that the text begins with.
pub spec fn Tally.has_counted(
  self,
  room: Room,
  tables: Tables,
  first: CodeOrDamaged,
  spans: [Span],
) -> Bool {
  short = room.longest_run(tables, first, spans)
  @column_width == room.column
    and @ellipsis == room.ellipsis
    and @seen.size == end_of(spans)
    and @seen.width == width_of(spans)
    and @short.size == end_of(short)
    and @short.width == room.width_with_ellipsis(short)
}

// `ellipsis_adds` is the width that the ellipsis would add after this character. A trimmable one
// takes room like any other, but the ellipsis can't follow it.
pub fn Tally.add(edit self, character: Character, ellipsis_adds: Size, is_trimmable: Bool = false) {
  @seen = Run { size: character.end, width: @seen.width + character.width }
  width = @seen.width + ellipsis_adds
  if width <= @column_width and not is_trimmable { @short = Run { size: @seen.size, width } }
}

// Whether a further character of this width would leave room for the ellipsis, joined or not.
pub fn Tally.has_room_for(self, width: u8) -> Bool {
  @seen.width + width + @ellipsis.alone <= @column_width
}

// What to show if the text ends here.
pub fn Tally.fit(self) -> Fit {
  if @seen.width <= @column_width {
    Fit { outcome: :whole, kept: @seen.size, width: @seen.width }
  } else if @short.width <= @column_width {
    Fit { outcome: :truncated, kept: @short.size, width: @short.width }
  } else {
    Fit { outcome: :no_room, kept: 0, width: 0 }
  }
}
