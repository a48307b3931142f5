// Where characters and words end, by README.md's rules. This keeps the whole of the open character
// and its word, where the tables keep only a state.

import ../compiler/syntax { Kind, Rule, Rules }
import ../tercet { Symbol }
import ./rules { joins, kind_of }

pub spec data Progress {
  // The symbols of the character that hasn't ended. There are none at the start of the text.
  open: List<Kind> = [],
  // The classes of the characters before it, back to the start of their word.
  word: List<Size> = [],
}

// Takes one more symbol.
pub spec fn Progress.after(self, rules: Rules, next: Kind) -> Progress {
  if not @ends_before(rules.character_rules, next) {
    return Progress { open: @open + [next], word: @word }
  }

  Progress { open: [next], word: @word_with_open(rules.word_rules, next.class) }
}

// Whether the open character ends here. `next` is none at the end of the text.
pub spec fn Progress.ends_before(self, rules: [Rule], next: Kind?) -> Bool {
  if @open.is_empty() { return false }
  kind = next else return true
  not joins(rules, @open.map(each => each.class), [kind.class])
}

// Whether the open character starts a word, given the class of the character after it. A
// character has the class of its first symbol.
pub spec fn Progress.starts_word(self, rules: [Rule], next: Size?) -> Bool {
  if @word.is_empty() or @open.is_empty() { return true }
  not joins(
    rules,
    @word,
    if next is some(class) { [@open[0].class, class] } else { [@open[0].class] },
  )
}

pub spec fn Progress.word_with_open(self, rules: [Rule], next: Size?) -> [Size] {
  first = @open.first() else return []
  if @starts_word(rules, next) { [first.class] } else { @word + [first.class] }
}

// A character is as wide as its widest symbol.
pub spec fn widest_of(symbols: [Kind]) -> u8 {
  claim every symbol in symbols { symbol.width <= result }
  claim result == 0 or any symbol in symbols { symbol.width == result }

  last = symbols.last() else return 0
  max(widest_of(symbols[..symbols.size - 1]), last.width)
}

pub spec fn progress_after(rules: Rules, symbols: [Symbol]) -> Progress {
  last = symbols.last() else return Progress {}
  progress_after(rules, symbols[..symbols.size - 1]).after(rules, kind_of(rules, last.code))
}
