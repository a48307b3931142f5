// Looks up the line rules by the kinds of characters' first symbols. They're kept out of the state
// machine, so they add no states, and cost nothing to those who don't wrap.

import ../model/rules as model
import ./syntax { Role, Rules, Verdict }

pub type LineTable {
  roles: List<Role>,
  // A row for each kind before a gap, with a column for each kind after it. A row that no rule is
  // about is empty.
  verdicts: List<List<Verdict?>>,
}

pub fn LineTable.new(rules: Rules) -> LineTable {
  claim every number, kind in rules.kinds {
    result.role_at(number) == model.role_by_rules(rules, kind.class)
  }

  claim every row, before in rules.kinds {
    every column, after in rules.kinds {
      result.verdict_at(row, column) == model.verdict_by_rules(rules, before.class, after.class)
    }
  }

  LineTable {
    roles: rules.kinds.map(kind => role_of(rules, kind.class)),
    verdicts: rules.kinds.map(kind => verdicts_after(rules, kind.class)),
  }
}

fn role_of(rules: Rules, class: Size) -> Role {
  claim result == model.role_by_rules(rules, class)

  rules.role_rules.first_where(rule => rule.classes.has(class))?.role else :content
}

fn verdicts_after(rules: Rules, class: Size) -> List<Verdict?> {
  claim every column, kind in rules.kinds {
    (if column < result.size { result[column] } else { none })
      == model.verdict_by_rules(rules, class, kind.class)
  }

  matching = rules.line_rules.filter(rule => rule.before.has(class))
  if matching.is_empty() { return [] }
  rules.kinds.map(kind => matching.first_where(rule => rule.after.has(kind.class))?.verdict)
}

pub spec fn LineTable.role_at(self, kind: Int) -> Role { @roles.get(kind) else :content }

pub spec fn LineTable.verdict_at(self, before: Int, after: Int) -> Verdict? {
  row = try @verdicts.get(before)
  try row.get(after)
}

pub fn LineTable.role(self, kind: u8) -> Role { @roles[kind] }

// Returns none if no rule applies.
pub fn LineTable.verdict(self, before: u8, after: u8) -> Verdict? {
  try @verdicts[before].get(after)
}

// An optional Verdict takes two bytes.
pub fn LineTable.size_in_bytes(self) -> Int { @roles.size + 2 * @verdicts.sum(row => row.size) }
