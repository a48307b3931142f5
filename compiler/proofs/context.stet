// Why a context's matches are those that the rules find in the text.

part of context

// The terms from `first` up to `end` are all repeated, so they can match nothing.
spec fn skips(rule: Rule, first: Int, end: Int) -> Bool {
  0 <= first <= end <= rule.before.size and every i in first..end { rule.before[i].is_repeated }
}

// One more class takes a match to another.
spec fn leads_to(rules: [Rule], so_far: Match, class: Size, next: Match) -> Bool {
  rule = rules.get(so_far.rule) else return false
  term = rule.before.get(so_far.terms) else return false
  next.rule == so_far.rule
    and model.is_among(class, term.classes)
    and skips(rule, if term.is_repeated { so_far.terms } else { so_far.terms + 1 }, next.terms)
}

// A rule that isn't anchored can begin after any class.
spec fn begins(rules: [Rule], next: Match) -> Bool {
  rules.get(next.rule) is some(rule) and not rule.is_anchored and skips(rule, 0, next.terms)
}

spec fn is_next(rules: [Rule], matches: [Match], class: Size, next: Match) -> Bool {
  begins(rules, next) or any so_far in matches { leads_to(rules, so_far, class, next) }
}

proof fn next_is_true(rules: [Rule], context: Context, class: Size, before: [Size], next: Match) {
  require context.describes(rules, before)
  decreases next.terms
  claim is_next(rules, context.matches, class, next) == is_true_of(rules, next, before + [class])

  if next.terms > 0 {
    previous = Match { rule: next.rule, terms: next.terms - 1 }
    next_is_true(rules, context, class, before, previous)
  }
}

proof fn next_describes(
  rules: [Rule],
  context: Context,
  class: Size,
  next: Context,
  before: [Size],
) {
  require every each: Match {
    next.matches.has(each) == is_next(rules, context.matches, class, each)
  }

  claim if context.describes(rules, before) { next.describes(rules, before + [class]) }

  if context.describes(rules, before) {
    prove every each: Match {
      next.matches.has(each) == is_true_of(rules, each, before + [class])
    } by {
      next_is_true(rules, context, class, before, each)
    }
  }
}

spec fn is_decided(context: Context, rules: [Rule], before: [Size], upcoming: [Size]) -> Bool {
  joins = model.joins(rules, before, upcoming)
  if rules.find_where(rule => model.applies(rule, before, upcoming)) is some(index) {
    context.applies(rules, index, upcoming)
      and (every earlier in 0..index { not context.applies(rules, earlier, upcoming) })
      and joins == (rules[index].verdict == :join)
  } else {
    not joins and every index in 0..rules.size { not context.applies(rules, index, upcoming) }
  }
}

proof fn earliest_decides(context: Context, rules: [Rule], before: [Size], upcoming: [Size]) {
  require context.describes(rules, before), rules.size <= 1 << 48
  claim is_decided(context, rules, before, upcoming)

  prove every index, rule in rules {
    context.applies(rules, index, upcoming) == model.applies(rule, before, upcoming)
  } by {
    prove context.matches.has(Match { rule: index, terms: rule.before.size })
      == model.matches(rule, rule.before.size, before)
  }
}
