// Compiles the joining rules into one state machine, which takes a symbol at a time.
//
// The character rules and the word rules first get a machine each. Those are minimized before
// they're combined, which leaves far fewer pairs of states to explore.

part proofs/joining

import ../model/progress { Progress, progress_after, widest_of }
import ../model/rules as model { SymbolList, has_every_kind, kind_number, kind_of }
import ../tercet { Symbol }
import ./context { Context }
import ./machine { Machine, Move, is_closed }
import ./syntax { Kind, Rule, Rules }

// What a symbol, or the end of the text, does to the character before it. If it ends the character,
// the mark also says whether that character was the first of a word.
pub type Mark = continues | ends_later_in_word | ends_first_in_word

// `width` is that of the character which ends, and otherwise 0.
pub data Output { mark: Mark, width: u8 }

// What the rules say that a symbol, or the end of the text, does.
pub spec fn output_for(rules: Rules, progress: Progress, next: Kind?) -> Output {
  if not progress.ends_before(rules.character_rules, next) {
    return Output { mark: :continues, width: 0 }
  }

  starts_word = progress.starts_word(rules.word_rules, next?.class)
  Output {
    mark: if starts_word { :ends_first_in_word } else { :ends_later_in_word },
    width: widest_of(progress.open),
  }
}

pub spec fn row_after(rows: [List<Move<Output>>], rules: Rules, symbols: [Symbol]) -> Size {
  last = symbols.last() else return 0
  row = rows.get(row_after(rows, rules, symbols[..symbols.size - 1])) else return 0
  row.get(kind_number(rules.ranges, last.code))?.next else 0
}

// After these symbols, each column has the output that the rules call for.
pub spec fn is_right_after(rows: [List<Move<Output>>], rules: Rules, symbols: [Symbol]) -> Bool {
  row = rows.get(row_after(rows, rules, symbols)) else return false
  every column, move in row {
    move.output == output_for(rules, progress_after(rules, symbols), rules.kinds.get(column))
  }
}

// Each machine has a column for each kind, and a last one for the end of the text. Returns none if
// the rules need too many states.
pub fn compile(rules: Rules) -> Machine<Both, Output>? {
  // This isn't a `proved require`, which would make each importing program prove it again.
  claim if has_every_kind(rules) and result is some(both) {
    is_closed(both.rows, rules.kinds.size + 1, both.rows.size)
      and every symbols: SymbolList { is_right_after(both.rows, rules, symbols.items) }
  }

  characters = try character_machine(rules)
  words = try word_machine(rules)
  both = try combined_machine(characters, words, rules.kinds.size + 1)
  prove every symbols: SymbolList {
    if has_every_kind(rules) { is_right_after(both.rows, rules, symbols.items) }
  } by {
    outputs_are_right(rules, characters, words, both, symbols.items)
  }

  both
}

type CharacterMachine = Machine<OpenCharacter?, u8?>
type WordMachine = Machine<OpenWord?, Bool>

fn character_machine(rules: Rules) -> CharacterMachine? {
  claim if result is some(characters) { runs_characters(characters, rules) }

  no_character: OpenCharacter? = none
  machine.build(
    no_character,
    rules.kinds.size + 1,
    open => open?.context.size() else 0,
    (open, column) => character_step(rules.character_rules, open, rules.kinds.get(column)),
  )
}

fn word_machine(rules: Rules) -> WordMachine? {
  claim if result is some(words) { runs_words(words, rules) }

  no_word: OpenWord? = none
  machine.build(
    no_word,
    rules.kinds.size + 1,
    open => open?.before?.size() else 0,
    (open, column) => word_step(rules.word_rules, open, rules.kinds.get(column)?.class),
  )
}

fn combined_machine(
  characters: CharacterMachine,
  words: WordMachine,
  columns: Size,
) -> Machine<Both, Output>? {
  require columns > 0
  claim if result is some(both) { runs_both(both, characters, words, columns) }

  machine.build(
    Both { character: 0, word: 0 },
    columns,
    _ => 0,
    (states, column) => combined_step(characters, words, states, column),
  )
}

data OpenCharacter { context: Context, width: u8 }

// `open` is none at the start of the text, and `symbol` at its end. The output is the open
// character's width, if it ends here.
fn character_step(rules: [Rule], open: OpenCharacter?, symbol: Kind?) -> (OpenCharacter?, u8?) {
  claim every progress: Progress {
    if describes_character(rules, open, progress.open) {
      result.1 == ending_width(rules, progress, symbol)
        and if symbol is some(kind) {
          describes_character(rules, result.0, open_after(rules, progress, kind))
        }
    }
  }

  if open is some(character)
      and symbol is some(kind)
      and character.context.verdict(rules, [kind.class]) == :join {
    context = character.context.followed_by(rules, kind.class)
    return (OpenCharacter { context, width: max(character.width, kind.width) }, none)
  }

  next = symbol.map(kind => {
    OpenCharacter { context: Context(rules).followed_by(rules, kind.class), width: kind.width }
  })

  (next, open?.width)
}

// A word rule can look two characters past its gap, so the gap before the open character is only
// decided as the next one begins. `before` is the word up to that gap, or none if the open
// character is the text's first.
data OpenWord { before: Context?, open_class: Size }

// Takes the class of a character that begins, or none at the end of the text. The output says
// whether the character before that one starts a word.
fn word_step(rules: [Rule], word: OpenWord?, next_class: Size?) -> (OpenWord?, Bool) {
  claim every progress: Progress {
    if describes_word(rules, word, progress) {
      (progress.open.is_empty() or result.1 == progress.starts_word(rules, next_class))
        and every kind: Kind {
          if next_class == kind.class {
            describes_word(rules, result.0, begun(rules, progress, kind))
          }
        }
    }
  }

  open =
    word else return (next_class.map(class => OpenWord { before: none, open_class: class }), false)

  var upcoming: List<Size> = [open.open_class]
  if next_class is some(class) { upcoming.push(class) }

  var context = Context(rules), starts_word = true
  if open.before is some(before) and before.verdict(rules, upcoming) == :join {
    (context, starts_word) = (before, false)
  }

  with_open = context.followed_by(rules, open.open_class)
  (next_class.map(class => OpenWord { before: with_open, open_class: class }), starts_word)
}

pub data Both { character: Size, word: Size }

// The word machine only sees the first symbol of each character.
fn combined_step(
  characters: CharacterMachine,
  words: WordMachine,
  states: Both,
  column: Size,
) -> (Both, Output) {
  character = characters.move(states.character, column)
  word = words.move(states.word, column)
  if character.output is some(width) {
    mark: Mark = if word.output { :ends_first_in_word } else { :ends_later_in_word }
    return (Both { character: character.next, word: word.next }, Output { mark, width })
  }

  // No other state is merged with the first, as it alone has no character for the text's end to
  // end.
  is_first_symbol = states.character == 0
  next = Both {
    character: character.next,
    word: if is_first_symbol { word.next } else { states.word },
  }

  (next, Output { mark: :continues, width: 0 })
}
