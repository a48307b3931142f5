// Decides whether a gap is joined or split, from what came before it and what comes after.

part proofs/context

import ../model/rules as model { ClassList }
import ./syntax { Rule, Verdict }

// The first `terms` terms before a rule's gap match the text that has been read.
data Match { rule: Size, terms: Size }

// All that the rules need to know of the character or word so far, however long it is. The matches
// are sorted, so that texts which the rules can't tell apart have equal contexts.
pub type Context { matches: List<Match> }

// The context has the matches that a character or word with these classes leads to, and no others.
pub spec fn Context.describes(self, rules: [Rule], before: [Size]) -> Bool {
  opaque

  every each: Match { @matches.has(each) == is_true_of(rules, each, before) }
}

// A repeated term that comes next may already have taken some of the text.
spec fn is_true_of(rules: [Rule], each: Match, before: [Size]) -> Bool {
  rule = rules.get(each.rule) else return false
  each.terms <= rule.before.size
    and model.matches(rule, each.terms + Int(is_repeated(rule, each.terms)), before)
}

spec fn is_repeated(rule: Rule, term: Int) -> Bool { rule.before.get(term)?.is_repeated else false }

// The context at the start of a character or a word.
pub fn Context.new(rules: [Rule]) -> Context {
  claim result.describes(rules, [])

  var matches = List<Match>()
  for index, rule in rules {
    add_match(edit matches, rule, Match { rule: index, terms: 0 })
  }

  Context { matches }
}

pub fn Context.size(self) -> Size { @matches.size }

pub fn Context.followed_by(self, rules: [Rule], class: Size) -> Context {
  claim every before: ClassList {
    if @describes(rules, before.items) { result.describes(rules, before.items + [class]) }
  }

  var matches = List<Match>()
  for at, so_far in @matches {
    invariant every each: Match {
      matches.has(each) == any i in 0..at { leads_to(rules, @matches[i], class, each) }
    }

    rule = rules[so_far.rule]
    if rule.before.get(so_far.terms) is some(term) and term.classes.has(class) {
      terms = if term.is_repeated { so_far.terms } else { so_far.terms + 1 }
      next = Match { ..so_far, terms }

      // Otherwise each term in a run of repeated ones would add all those after it again.
      if not is_in_last_run(matches, next) { add_match(edit matches, rule, next) }
    }
  }

  spec carried = matches
  for index, rule in rules {
    invariant every each: Match {
      matches.has(each) == (carried.has(each) or (each.rule < index and begins(rules, each)))
    }

    if not rule.is_anchored {
      add_match(edit matches, rule, Match { rule: index, terms: 0 })
    }
  }

  matches.sort_by(each => (each.rule, each.terms))
  matches.dedup()
  prove every before: ClassList {
    if @describes(rules, before.items) {
      Context { matches }.describes(rules, before.items + [class])
    }
  } by {
    next_describes(rules, self, class, Context { matches }, before.items)
  }

  Context { matches }
}

// Also adds the matches that skip the repeated terms which come next.
fn add_match(edit matches: List<Match>, rule: Rule, first: Match) {
  proved require first.terms <= rule.before.size
  claim every each: Match {
    matches.has(each)
      == ((old matches).has(each)
        or (each.rule == first.rule and skips(rule, first.terms, each.terms)))
  }

  matches.push(first)
  for terms in first.terms..rule.before.size {
    if not rule.before[terms].is_repeated { break }
    matches.push(Match { ..first, terms: terms + 1 })
  }
}

// Whether `wanted` is among the last matches, which `add_match` pushed one term apart.
fn is_in_last_run(matches: [Match], wanted: Match) -> Bool {
  last = matches.last() else return false
  matches.get(matches.size - 1 - (last.terms - wanted.terms)) == wanted
}

// `upcoming` has the classes after the gap, and is only shorter than a rule where the text ends.
pub fn Context.verdict(self, rules: [Rule], upcoming: [Size]) -> Verdict {
  // The earliest rule that applies wins, and with none the gap is split.
  claim every index in 0..rules.size {
    if @applies(rules, index, upcoming)
        and every earlier in 0..index { not @applies(rules, earlier, upcoming) } {
      result == rules[index].verdict
    }
  }

  claim result == :split or any index in 0..rules.size { @applies(rules, index, upcoming) }

  // So it's what the rules say of the text itself.
  claim every before: ClassList {
    if @describes(rules, before.items) {
      (result == :join) == model.joins(rules, before.items, upcoming)
    }
  }

  prove every before: ClassList {
    if @describes(rules, before.items) { is_decided(self, rules, before.items, upcoming) }
  } by {
    earliest_decides(self, rules, before.items, upcoming)
  }

  winner = @matches
      .filter(
        each => each.terms == rules[each.rule].before.size and precedes(rules[each.rule], upcoming)
      )
      .min_by(each => each.rule)
    else return :split

  rules[winner.rule].verdict
}

fn precedes(rule: Rule, upcoming: [Size]) -> Bool {
  if rule.after.size > upcoming.size { return false }
  for i, classes in rule.after {
    if not classes.has(upcoming[i]) { return false }
  }

  true
}

spec fn Context.applies(self, rules: [Rule], index: Int, upcoming: [Size]) -> Bool {
  rule = rules.get(index) else return false
  (any each in @matches { each.rule == index and each.terms == rule.before.size })
    and rule.after.size <= upcoming.size
    and every i in 0..rule.after.size { model.is_among(upcoming[i], rule.after[i]) }
}
