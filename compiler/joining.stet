// Compiles the joining rules into one state machine, which takes a symbol at a time.
//
// The character rules and the word rules first get a machine each. Those are minimized before
// they're combined, which leaves far fewer pairs of states to explore.

import ./context { Context }
import ./machine { Machine }
import ./syntax { Kind, Rule, Rules }

// What a symbol, or the end of the text, does to the character before it. If it ends the character,
// the mark also says whether that character was the first of a word.
pub type Mark = continues | ends_later_in_word | ends_first_in_word

// `width` is that of the character which ends, and otherwise 0.
pub data Output { mark: Mark, width: u8 }

// Each machine has a column for each kind, and a last one for the end of the text. Returns none if
// the rules need too many states.
pub fn compile(rules: Rules) -> Machine<Both, Output>? {
  columns = rules.kinds.size + 1
  no_character: OpenCharacter? = none
  characters = try machine.build(no_character, columns, (open, column) => {
    character_step(rules.character_rules, open, rules.kinds.get(column))
  })

  no_word: OpenWord? = none
  words = try machine.build(no_word, columns, (open, column) => {
    word_step(rules.word_rules, open, rules.kinds.get(column)?.class)
  })

  machine.build(Both { character: 0, word: 0 }, columns, (states, column) => {
    combined_step(characters, words, states, column)
  })
}

data OpenCharacter { context: Context, width: u8 }

// `open` is none at the start of the text, and `symbol` at its end. The output is the open
// character's width, if it ends here.
fn character_step(rules: [Rule], open: OpenCharacter?, symbol: Kind?) -> (OpenCharacter?, u8?) {
  if open is some(character)
      and symbol is some(kind)
      and character.context.verdict(rules, [kind.class]) == :join {
    context = character.context.followed_by(rules, kind.class)
    return (OpenCharacter { context, width: max(character.width, kind.width) }, none)
  }

  next = symbol.map(kind => {
    OpenCharacter { context: Context(rules).followed_by(rules, kind.class), width: kind.width }
  })

  (next, open?.width)
}

// A word rule can look two characters past its gap, so the gap before the open character is only
// decided as the next one begins. `before` is the word up to that gap, or none if the open
// character is the text's first.
data OpenWord { before: Context?, open_class: Size }

// Takes the class of a character that begins, or none at the end of the text. The output says
// whether the character before that one starts a word.
fn word_step(rules: [Rule], word: OpenWord?, next_class: Size?) -> (OpenWord?, Bool) {
  open =
    word else return (next_class.map(class => OpenWord { before: none, open_class: class }), false)

  var upcoming: List<Size> = [open.open_class]
  if next_class is some(class) { upcoming.push(class) }

  var context = Context(rules), starts_word = true
  if open.before is some(before) and before.verdict(rules, upcoming) == :join {
    (context, starts_word) = (before, false)
  }

  with_open = context.followed_by(rules, open.open_class)
  (next_class.map(class => OpenWord { before: with_open, open_class: class }), starts_word)
}

pub data Both { character: Size, word: Size }

// The word machine only sees the first symbol of each character.
fn combined_step(
  characters: Machine<OpenCharacter?, u8?>,
  words: Machine<OpenWord?, Bool>,
  states: Both,
  column: Size,
) -> (Both, Output) {
  character = characters.move(states.character, column)
  word = words.move(states.word, column)
  if character.output is some(width) {
    mark: Mark = if word.output { :ends_first_in_word } else { :ends_later_in_word }
    return (Both { character: character.next, word: word.next }, Output { mark, width })
  }

  // No other state is merged with the first, as it alone has no character for the text's end to
  // end.
  is_first_symbol = states.character == 0
  next = Both {
    character: character.next,
    word: if is_first_symbol { word.next } else { states.word },
  }

  (next, Output { mark: :continues, width: 0 })
}
