// Laws about several calls. Each is a function that makes those calls, and is only here to be
// proved.

import ./compiler/syntax
import ./compiler/tables { Tables, are_compiled }
import ./model/boundaries { characters_cover_text, is_chain }
import ./model/characters { characters_by_rules, characters_follow_rules }
import ./model/scan { characters_of, ended_in, span_of, text_ends, text_goes_on }
import ./scanner { Character, Segmenter }
import ./segmenter { compile }
import ./tally { Fit, Tally }

spec fn width_of(characters: [Character]) -> Int {
  characters.sum(character => Int(character.width))
}

spec fn end_of(characters: [Character]) -> Int { characters.last()?.end else 0 }

pub fn fit_characters(characters: [Character], column_width: Size, ellipsis_width: Size) -> Fit {
  spec fits = width_of(characters) <= column_width

  // Text that fits is left alone.
  claim if fits {
    result.outcome == :whole
      and result.kept == end_of(characters)
      and result.width == width_of(characters)
  }

  // Otherwise the cut is at the end of a character. What's kept fits with the ellipsis, and no
  // longer run would.
  claim if not fits and ellipsis_width <= column_width {
    result.outcome == :truncated and any count in 0..characters.size {
      result.kept == end_of(characters[..count])
        and result.width == width_of(characters[..count]) + ellipsis_width
        and every longer in count + 1..=characters.size {
          width_of(characters[..longer]) + ellipsis_width > column_width
        }
    }
  }

  claim if not fits and ellipsis_width > column_width {
    result.outcome == :no_room and result.kept == 0
  }

  // The next column is never pushed out of line.
  claim result.width <= column_width

  var tally = Tally { column_width, ellipsis_width }
  spec var count = 0
  for at, character in characters {
    invariant tally.seen.size == end_of(characters[..at])
      and tally.seen.width == width_of(characters[..at])
    invariant tally.short.size == end_of(characters[..count])
      and tally.short.width == width_of(characters[..count])
    invariant count == 0 or tally.short.width + ellipsis_width <= column_width
    invariant every longer in count + 1..=at {
      width_of(characters[..longer]) + ellipsis_width > column_width
    }

    tally.add(character)
    spec count = if tally.seen.width + ellipsis_width <= column_width { at + 1 } else { count }
  }

  tally.fit()
}

spec fn whole_text(chunks: [List<u8>]) -> [u8] {
  last = chunks.last() else return []
  whole_text(chunks[..chunks.size - 1]) + last
}

pub fn segment_chunks(tables: Tables, chunks: [List<u8>]) -> List<Character> {
  // The reports are the plain loop's, so the chunks make no difference.
  claim result.map(span_of) == characters_of(tables, whole_text(chunks))

  // Each byte is in exactly one character.
  claim if are_compiled(tables) {
    is_chain(result.map(span_of)) and end_of(result) == whole_text(chunks).size
  }

  var segmenter = Segmenter(tables), found = List<Character>()
  for at, chunk in chunks {
    spec text = whole_text(chunks[..at])

    invariant segmenter.has_read(text) and found.map(span_of) == ended_in(tables, text)

    proof text_goes_on(tables, text, chunk)
    segmenter.feed(chunk, character => {
      invariant found.map(span_of) == ended_in(tables, text) + segmenter.latest_reports()

      found.push(character)
    })
  }

  proof if are_compiled(tables) { characters_cover_text(tables, whole_text(chunks)) }
  proof text_ends(tables, whole_text(chunks))
  segmenter.finish(character => found.push(character))
  found
}

pub fn compile_and_segment(source: Str, chunks: [List<u8>]) -> List<Character> {
  // From end to end, the characters, their widths and the word starts are what the rules say.
  claim if succeeds {
    result.map(span_of) == characters_by_rules(syntax.parse(source), whole_text(chunks))
  }

  tables = compile(source)
  proof characters_follow_rules(tables, syntax.parse(source), whole_text(chunks))
  segment_chunks(tables, chunks)
}
