// Decides whether a gap is joined or split, from what came before it and what comes after.

import ./syntax { Rule, Verdict }

// The first `terms` terms before a rule's gap match the text that has been read.
data Match { rule: Size, terms: Size }

// All that the rules need to know of the character or word so far, however long it is. The matches
// are sorted, so that texts which the rules can't tell apart have equal contexts.
pub type Context { matches: List<Match> }

// The context at the start of a character or a word.
pub fn Context.new(rules: [Rule]) -> Context {
  var matches = List<Match>()
  for index, rule in rules {
    add_match(edit matches, rule, Match { rule: index, terms: 0 })
  }

  Context { matches }
}

pub fn Context.followed_by(self, rules: [Rule], class: Size) -> Context {
  var matches = List<Match>()
  for so_far in @matches {
    rule = rules[so_far.rule]
    if rule.before.get(so_far.terms) is some(term) and term.classes.has(class) {
      terms = if term.is_repeated { so_far.terms } else { so_far.terms + 1 }
      add_match(edit matches, rule, Match { ..so_far, terms })
    }
  }

  for index, rule in rules {
    if not rule.is_anchored {
      add_match(edit matches, rule, Match { rule: index, terms: 0 })
    }
  }

  matches.sort_by(each => (each.rule, each.terms))
  matches.dedup()
  Context { matches }
}

// Also adds the matches that skip the repeated terms which come next.
fn add_match(edit matches: List<Match>, rule: Rule, first: Match) {
  matches.push(first)
  for terms in first.terms..rule.before.size {
    if not rule.before[terms].is_repeated { break }
    matches.push(Match { ..first, terms: terms + 1 })
  }
}

// `upcoming` has the classes after the gap, and is only shorter than a rule where the text ends.
pub fn Context.verdict(self, rules: [Rule], upcoming: [Size]) -> Verdict {
  // The earliest rule that applies wins, and with none the gap is split.
  claim every index in 0..rules.size {
    if @applies(rules, index, upcoming)
        and every earlier in 0..index { not @applies(rules, earlier, upcoming) } {
      result == rules[index].verdict
    }
  }

  claim result == :split or any index in 0..rules.size { @applies(rules, index, upcoming) }

  winner = @matches
      .filter(
        each => each.terms == rules[each.rule].before.size and precedes(rules[each.rule], upcoming)
      )
      .min_by(each => each.rule)
    else return :split

  rules[winner.rule].verdict
}

fn precedes(rule: Rule, upcoming: [Size]) -> Bool {
  if rule.after.size > upcoming.size { return false }
  for i, classes in rule.after {
    if not classes.has(upcoming[i]) { return false }
  }

  true
}

spec fn Context.applies(self, rules: [Rule], index: Int, upcoming: [Size]) -> Bool {
  rule = rules.get(index) else return false
  (any each in @matches { each.rule == index and each.terms == rule.before.size })
    and rule.after.size <= upcoming.size
    and every i in 0..rule.after.size { rule.after[i].has(upcoming[i]) }
}
