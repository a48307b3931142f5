// Decides where to cut a text, from its characters' ends and widths, which it sees only once.

import ./model/cut { Room, width_of }
import ./model/scan { Span, end_of }
import ./scanner { Character }

pub type Outcome =
  | whole      // The text fits, and needs no ellipsis.
  | truncated  // Some characters are kept, or none, and the ellipsis follows them.
  | no_room    // Neither the text nor the ellipsis fits, so there's nothing to show.

// `kept` counts the text's bytes that are kept, and `width` includes any ellipsis.
pub data Fit { outcome: Outcome, kept: Size, width: Size }

// The first characters of a text.
pub data Run { size: Size = 0, width: Size = 0 }

pub data Tally {
  column_width: Size,
  ellipsis_width: Size,
  seen: Run = Run {},
  // The longest run that leaves room for the ellipsis.
  short: Run = Run {},
}

pub spec fn Tally.room(self) -> Room { Room { column: @column_width, ellipsis: @ellipsis_width } }

pub spec fn Tally.has_counted(self, spans: [Span]) -> Bool {
  short = @room().longest_run(spans)
  @seen.size == end_of(spans)
    and @seen.width == width_of(spans)
    and @short.size == end_of(short)
    and @short.width == width_of(short)
}

pub fn Tally.add(edit self, character: Character) {
  @seen = Run { size: character.end, width: @seen.width + character.width }
  if @has_room_for(0) { @short = @seen }
}

// Whether a further character of this width would leave room for the ellipsis.
pub fn Tally.has_room_for(self, width: u8) -> Bool {
  @seen.width + width + @ellipsis_width <= @column_width
}

// What to show if the text ends here.
pub fn Tally.fit(self) -> Fit {
  if @seen.width <= @column_width {
    Fit { outcome: :whole, kept: @seen.size, width: @seen.width }
  } else if @ellipsis_width <= @column_width {
    Fit { outcome: :truncated, kept: @short.size, width: @short.width + @ellipsis_width }
  } else {
    Fit { outcome: :no_room, kept: 0, width: 0 }
  }
}
