// Laws about several calls. Each is a function that makes those calls, and is only here to be
// proved.

import ./scanner { Character }
import ./tally { Fit, Tally }

spec fn width_of(characters: [Character]) -> Int {
  characters.sum(character => Int(character.width))
}

spec fn end_of(characters: [Character]) -> Int { characters.last()?.end else 0 }

pub fn fit_characters(characters: [Character], column_width: Size, ellipsis_width: Size) -> Fit {
  spec fits = width_of(characters) <= column_width

  // Text that fits is left alone.
  claim if fits {
    result.outcome == :whole
      and result.kept == end_of(characters)
      and result.width == width_of(characters)
  }

  // Otherwise the cut is at the end of a character. What's kept fits with the ellipsis, and no
  // longer run would.
  claim if not fits and ellipsis_width <= column_width {
    result.outcome == :truncated and any count in 0..characters.size {
      result.kept == end_of(characters[..count])
        and result.width == width_of(characters[..count]) + ellipsis_width
        and every longer in count + 1..=characters.size {
          width_of(characters[..longer]) + ellipsis_width > column_width
        }
    }
  }

  claim if not fits and ellipsis_width > column_width {
    result.outcome == :no_room and result.kept == 0
  }

  // The next column is never pushed out of line.
  claim result.width <= column_width

  var tally = Tally { column_width, ellipsis_width }
  spec var count = 0
  for at, character in characters {
    invariant tally.column_width == column_width and tally.ellipsis_width == ellipsis_width
    invariant tally.seen.size == end_of(characters[..at])
      and tally.seen.width == width_of(characters[..at])
    invariant 0 <= count <= at
    invariant tally.short.size == end_of(characters[..count])
      and tally.short.width == width_of(characters[..count])
    invariant count == 0 or tally.short.width + ellipsis_width <= column_width
    invariant every longer in count + 1..=at {
      width_of(characters[..longer]) + ellipsis_width > column_width
    }

    tally.add(character)
    spec count = if tally.seen.width + ellipsis_width <= column_width { at + 1 } else { count }
  }

  tally.fit()
}
