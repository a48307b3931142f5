// What classes and rules mean, as README.md defines them. Nothing here knows of tables or states.

import ../compiler/syntax {
  Classes, CodeRange, Kind, Role, Rule, Rules, Verdict, damaged_kind, unlisted_kind,
}
import ../tercet { Symbol, damaged }

// Lets `every` range over lists of any length, where a List would stop at what memory can hold.
pub spec data ClassList { items: List<Size> }

pub spec data SymbolList { items: List<Symbol> }

// The position of a code's kind. Where two ranges hold the code, the earlier wins.
pub spec fn kind_number(ranges: [CodeRange], code: Int) -> u8 {
  if code == damaged { return damaged_kind }
  ranges.first_where(range => range.first <= code <= range.last)?.kind else unlisted_kind
}

// Rules that were read from text have a kind for every code.
pub spec fn kind_of(rules: Rules, code: Int) -> Kind {
  rules.kinds.get(kind_number(rules.ranges, code)) else Kind { class: 0, width: 0 }
}

pub spec fn has_every_kind(rules: Rules) -> Bool {
  rules.kinds.size >= 2 and every range in rules.ranges { range.kind < rules.kinds.size }
}

pub spec fn is_among(class: Size, classes: Classes) -> Bool {
  classes is :all or (classes is :only(listed) and listed.has(class))
}

// Whether the first `count` terms before a rule's gap match the end of `before`, or all of it if
// the rule is anchored.
pub spec fn matches(rule: Rule, count: Int, before: [Size]) -> Bool {
  decreases count + before.size

  if count <= 0 { return before.is_empty() or not rule.is_anchored }
  term = rule.before.get(count - 1) else return false
  if term.is_repeated and matches(rule, count - 1, before) { return true }

  class = before.last() else return false
  is_among(class, term.classes)
    and matches(rule, if term.is_repeated { count } else { count - 1 }, before[..before.size - 1])
}

// `before` has the classes of the character or word so far, and `after` those that follow the gap.
pub spec fn applies(rule: Rule, before: [Size], after: [Size]) -> Bool {
  matches(rule, rule.before.size, before)
    and rule.after.size <= after.size
    and every i in 0..rule.after.size { is_among(after[i], rule.after[i]) }
}

// The earliest rule that applies decides, and a gap that no rule applies to is split.
pub spec fn joins(rules: [Rule], before: [Size], after: [Size]) -> Bool {
  opaque

  rules.first_where(rule => applies(rule, before, after)) is some(rule) and rule.verdict == :join
}

// For a class that's both a blank and an end, the earlier line wins.
pub spec fn role_by_rules(rules: Rules, class: Size) -> Role {
  rules.role_rules.first_where(rule => is_among(class, rule.classes))?.role else :content
}

// The earliest line rule that applies decides, and there may be none.
pub spec fn verdict_by_rules(rules: Rules, before: Size, after: Size) -> Verdict? {
  rules.line_rules.first_where(
    rule => is_among(before, rule.before) and is_among(after, rule.after)
  )?.verdict
}
