// Why the combined machine does what the rules say. Each machine's states track a part of the
// model's Progress.

part of joining

spec fn describes_character(rules: [Rule], open: OpenCharacter?, symbols: [Kind]) -> Bool {
  character = open else return symbols.is_empty()
  not symbols.is_empty()
    and character.width == widest_of(symbols)
    and character.context.describes(rules, symbols.map(each => each.class))
}

spec fn describes_word(rules: [Rule], word: OpenWord?, progress: Progress) -> Bool {
  open = word else return progress.open.is_empty() and progress.word.is_empty()
  if progress.open.first()?.class != open.open_class { return false }
  before = open.before else return progress.word.is_empty()
  not progress.word.is_empty() and before.describes(rules, progress.word)
}

spec fn ending_width(rules: [Rule], progress: Progress, next: Kind?) -> u8? {
  if progress.ends_before(rules, next) { widest_of(progress.open) } else { none }
}

spec fn open_after(rules: [Rule], progress: Progress, next: Kind) -> [Kind] {
  if progress.ends_before(rules, next) { [next] } else { progress.open + [next] }
}

// A character begins with `next`.
spec fn begun(rules: [Rule], progress: Progress, next: Kind) -> Progress {
  Progress { open: [next], word: progress.word_with_open(rules, next.class) }
}

spec fn tracks_character(
  characters: CharacterMachine,
  rules: Rules,
  number: Int,
  symbols: [Kind],
) -> Bool {
  any open: OpenCharacter? {
    characters.stands_for(number, open)
      and describes_character(rules.character_rules, open, symbols)
  }
}

spec fn character_moves_right(
  characters: CharacterMachine,
  rules: Rules,
  number: Int,
  progress: Progress,
  column: Int,
) -> Bool {
  row = characters.rows.get(number) else return false
  move = row.get(column) else return false
  next = rules.kinds.get(column)
  move.output == ending_width(rules.character_rules, progress, next)
    and if next is some(kind) {
      tracks_character(
        characters,
        rules,
        move.next,
        open_after(rules.character_rules, progress, kind),
      )
    }
}

spec fn runs_characters(characters: CharacterMachine, rules: Rules) -> Bool {
  opaque

  tracks_character(characters, rules, 0, []) and every number: Size {
    every progress: Progress {
      if tracks_character(characters, rules, number, progress.open) {
        every column in 0..=rules.kinds.size {
          character_moves_right(characters, rules, number, progress, column)
        }
      }
    }
  }
}

spec fn tracks_word(words: WordMachine, rules: Rules, number: Int, progress: Progress) -> Bool {
  any open: OpenWord? {
    words.stands_for(number, open) and describes_word(rules.word_rules, open, progress)
  }
}

spec fn word_moves_right(
  words: WordMachine,
  rules: Rules,
  number: Int,
  progress: Progress,
  column: Int,
) -> Bool {
  row = words.rows.get(number) else return false
  move = row.get(column) else return false
  next = rules.kinds.get(column)
  (progress.open.is_empty() or move.output == progress.starts_word(rules.word_rules, next?.class))
    and if next is some(kind) {
      tracks_word(words, rules, move.next, begun(rules.word_rules, progress, kind))
    }
}

spec fn runs_words(words: WordMachine, rules: Rules) -> Bool {
  opaque

  tracks_word(words, rules, 0, Progress {}) and every number: Size {
    every progress: Progress {
      if tracks_word(words, rules, number, progress) {
        every column in 0..=rules.kinds.size {
          word_moves_right(words, rules, number, progress, column)
        }
      }
    }
  }
}

spec fn both_move_right(
  both: Machine<Both, Output>,
  characters: CharacterMachine,
  words: WordMachine,
  number: Int,
  states: Both,
  column: Int,
) -> Bool {
  move = both.rows.get(number)?.get(column) else return false
  character = characters.rows.get(states.character)?.get(column) else return true
  word = words.rows.get(states.word)?.get(column) else return true
  begins = character.output is not none or states.character == 0
  both.stands_for(move.next, Both {
    character: character.next,
    word: if begins { word.next } else { states.word },
  })
    and move.output.width == (character.output else 0)
    and (move.output.mark == :continues) == (character.output is none)
    and (move.output.mark == :ends_first_in_word) == (character.output is not none and word.output)
}

spec fn runs_both(
  both: Machine<Both, Output>,
  characters: CharacterMachine,
  words: WordMachine,
  columns: Int,
) -> Bool {
  is_closed(both.rows, columns, both.rows.size)
    and both.stands_for(0, Both { character: 0, word: 0 })
    and every number: Size {
      every states: Both {
        if both.stands_for(number, states) {
          every column in 0..columns {
            both_move_right(both, characters, words, number, states, column)
          }
        }
      }
    }
}

// The states that the two machines are in, after some symbols.
spec fn states_after(
  rules: Rules,
  characters: CharacterMachine,
  words: WordMachine,
  symbols: [Symbol],
) -> Both {
  last = symbols.last() else return Both { character: 0, word: 0 }
  states = states_after(rules, characters, words, symbols[..symbols.size - 1])
  column = kind_number(rules.ranges, last.code)
  character = characters.rows.get(states.character)?.get(column) else return states
  word = words.rows.get(states.word)?.get(column) else return states
  begins = character.output is not none or states.character == 0
  Both { character: character.next, word: if begins { word.next } else { states.word } }
}

proof fn states_track(
  rules: Rules,
  characters: CharacterMachine,
  words: WordMachine,
  both: Machine<Both, Output>,
  symbols: [Symbol],
) {
  spec states = states_after(rules, characters, words, symbols)
  spec progress = progress_after(rules, symbols)

  require has_every_kind(rules), runs_characters(characters, rules), runs_words(words, rules)
  require runs_both(both, characters, words, rules.kinds.size + 1)
  decreases symbols.size

  claim tracks_character(characters, rules, states.character, progress.open)
  claim tracks_word(words, rules, states.word, progress)
  claim both.stands_for(row_after(both.rows, rules, symbols), states)
  claim progress.open.is_empty() == symbols.is_empty()

  if symbols.last() is some(last) {
    earlier = symbols[..symbols.size - 1]
    states_track(rules, characters, words, both, earlier)
    was = states_after(rules, characters, words, earlier)
    so_far = progress_after(rules, earlier)
    column = kind_number(rules.ranges, last.code)
    prove character_moves_right(characters, rules, was.character, so_far, column)
    prove word_moves_right(words, rules, was.word, so_far, column)

    // Only the first state has no character for the end of the text to end.
    prove character_moves_right(characters, rules, was.character, so_far, rules.kinds.size)
    prove character_moves_right(characters, rules, 0, Progress {}, rules.kinds.size)
  }
}

proof fn outputs_are_right(
  rules: Rules,
  characters: CharacterMachine,
  words: WordMachine,
  both: Machine<Both, Output>,
  symbols: [Symbol],
) {
  require has_every_kind(rules), runs_characters(characters, rules), runs_words(words, rules)
  require runs_both(both, characters, words, rules.kinds.size + 1)
  claim is_right_after(both.rows, rules, symbols)

  states_track(rules, characters, words, both, symbols)
}
