// Gives each character the code that it begins with, which is what the line rules go by.
//
// A segmenter reports that code along with the character before, since keeping it any longer would
// slow other callers by up to a tenth. So those who need it feed their segmenter through this.

import ./compiler/tables { State }
import ./scanner { Character, Segmenter }
import ./tercet { CodeOrDamaged, damaged }

pub data CodedCharacter {
  character: Character,
  // The state that it ends in.
  state: State,
  // The codes that it and the next character begin with. There's no next at the end of the text.
  code: CodeOrDamaged,
  next: CodeOrDamaged?,
}

pub type CodeTracker {
  // The code that the open character begins with. It's `damaged` until the text's first symbol has
  // arrived, since that's what the symbol is if the text ends inside it.
  pub readonly open_code: CodeOrDamaged = damaged,
}

pub fn CodeTracker.new() -> CodeTracker { CodeTracker {} }

// Feeds the segmenter, which mustn't have been fed any of this text in another way.
pub fn CodeTracker.feed<E>(
  edit self,
  edit segmenter: Segmenter,
  chunk: [u8],
  report: fn(CodedCharacter) fails E,
) fails E {
  // No character ends at the text's first symbol, so no report brings its code.
  if segmenter.open_end() == 0 and segmenter.next_symbol(chunk) is some(first) {
    @open_code = first.code
  }

  segmenter.feed_in_detail(chunk, (character, state, next) => {
    @pass_on(character, state, next, report)
  })
}

// Finishes the segmenter's text, which makes both ready for another.
pub fn CodeTracker.finish<E>(
  edit self,
  edit segmenter: Segmenter,
  report: fn(CodedCharacter) fails E,
) fails E {
  segmenter.finish_in_detail((character, state, next) => @pass_on(character, state, next, report))
  @open_code = damaged
}

// Nothing changes if `report` fails.
inline fn CodeTracker.pass_on<E>(
  edit self,
  character: Character,
  state: State,
  next: CodeOrDamaged?,
  report: fn(CodedCharacter) fails E,
) fails E {
  report(CodedCharacter { character, state, code: @open_code, next })
  @open_code = next else damaged
}
