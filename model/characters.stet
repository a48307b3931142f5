// A text's characters by its rules alone, and why the loop over the tables finds the same.

import ../compiler/syntax { Kind, Rules }
import ../compiler/tables { Tables, follow_rules, state_after, step_follows_rules }
import ../tercet { Symbol }
import ./progress { progress_after, widest_of }
import ./rules { kind_of }
import ./scan {
  Place, Span, characters_of, end_of, place_after, reports, scan_goes_on, without_states,
}
import ./symbols { size_of, symbols_of }

pub spec fn characters_by_rules(rules: Rules, text: [u8]) -> [Span] {
  symbols = symbols_of(text)
  with_ending(rules, ended_by_rules(rules, symbols), symbols, none)
}

spec fn ended_by_rules(rules: Rules, symbols: [Symbol]) -> [Span] {
  last = symbols.last() else return []
  before = symbols[..symbols.size - 1]
  with_ending(rules, ended_by_rules(rules, before), before, kind_of(rules, last.code))
}

// Adds the character that's open after the symbols, if `next` or the end of the text ends it.
spec fn with_ending(rules: Rules, ended: [Span], symbols: [Symbol], next: Kind?) -> [Span] {
  progress = progress_after(rules, symbols)
  if not progress.ends_before(rules.character_rules, next) { return ended }
  ended + [
    Span {
      start: end_of(ended),
      end: size_of(symbols),
      width: widest_of(progress.open),
      starts_word: progress.starts_word(rules.word_rules, next?.class),
    },
  ]
}

pub proof fn characters_follow_rules(tables: Tables, rules: Rules, text: [u8]) {
  require follow_rules(tables, rules)
  claim without_states(characters_of(tables, text)) == characters_by_rules(rules, text)

  reports_follow_rules(tables, rules, symbols_of(text))
}

proof fn reports_follow_rules(tables: Tables, rules: Rules, symbols: [Symbol]) {
  spec ended = ended_by_rules(rules, symbols)

  require follow_rules(tables, rules)
  decreases symbols.size

  claim without_states(reports(tables, Place {}, symbols)) == ended
  claim place_after(tables, Place {}, symbols)
    == Place { state: state_after(tables, symbols), start: end_of(ended), end: size_of(symbols) }

  if symbols.last() is some(last) {
    before = symbols[..symbols.size - 1]
    prove before + [last] == symbols
    reports_follow_rules(tables, rules, before)
    step_follows_rules(tables, rules, before, last)
    scan_goes_on(tables, Place {}, before, [last])
  }
}
