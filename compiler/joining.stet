// Compiles the joining rules into one state machine, which takes a symbol at a time.

import ./context { Context }
import ./machine { Machine }
import ./syntax { Kind, Rule, Rules }

// What a symbol, or the end of the text, does to the character before it.
pub type Mark = continues | ends

// `width` is that of the character which ends, and otherwise 0.
pub data Output { mark: Mark, width: u8 }

const no_output = Output { mark: :continues, width: 0 }

// The machine has a column for each kind, and a last one for the end of the text. Returns none if
// the rules need too many states.
pub fn compile(rules: Rules) -> Machine<Output>? {
  start: OpenCharacter? = none
  machine.build(start, rules.kinds.size + 1, (open, column) => {
    character_step(rules.character_rules, open, rules.kinds.get(column))
  })
}

data OpenCharacter { context: Context, width: u8 }

// `open` is none at the start of the text, and `symbol` at its end.
fn character_step(rules: [Rule], open: OpenCharacter?, symbol: Kind?) -> (OpenCharacter?, Output) {
  if open is some(character)
      and symbol is some(kind)
      and character.context.verdict(rules, [kind.class]) == :join {
    context = character.context.followed_by(rules, kind.class)
    return (OpenCharacter { context, width: max(character.width, kind.width) }, no_output)
  }

  next = symbol.map(kind => {
    OpenCharacter { context: Context(rules).followed_by(rules, kind.class), width: kind.width }
  })

  (next, open.map(character => Output { mark: :ends, width: character.width }) else no_output)
}
