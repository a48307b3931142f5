// The laws about several calls. Each is a `pub` function in laws/ that makes those calls, is named
// for what it claims, and is only there to be proved. README.md names the law for each promise.

part laws/characters, laws/truncation, laws/flushing, laws/wrapping

import ./column { Column }
import ./compiler/syntax
import ./compiler/tables { Tables, are_compiled, widest }
import ./layout { Item, Layout, Line, LineLimit }
import ./model/boundaries { characters_cover_text, is_chain, nothing_is_withdrawn }
import ./model/characters { characters_by_rules, characters_follow_rules }
import ./model/codes { code_after, first_code }
import ./model/cut { Cut, cut_in, most_is_settled, settled_stays, width_of }
import ./model/fitted {
  cut_is_right, cuts_after_blank_or_end, ellipsis_follows_content, is_right_cut, shown, text_width,
}
import ./model/lines { lines_stand, page_of }
import ./model/page { row_of }
import ./model/scan {
  characters_of, end_of, ended_in, place_after, span_of, text_ends, text_goes_on, without_states,
}
import ./model/symbols { leftover, whole_symbols }
import ./model/wrapped {
  are_cut_short, are_in_order, fit_column, limit_is_fair, lose_nothing, need_more_than,
  page_is_safe,
}
import ./ruler { Ruler }
import ./scanner { Character, Segmenter }
import ./segmenter { compile, truncate }
import ./tally { Fit }
import ./wrapper { Wrapper }
import ./writer { Writer }

spec fn whole_text(chunks: [List<u8>]) -> [u8] {
  last = chunks.last() else return []
  whole_text(chunks[..chunks.size - 1]) + last
}

// What a stand-in for `report` or `send` fails with.
pub data Refused {}
