// Reads classes and joining rules from text. README.md describes the format.

import ../model/rules as model
import ../tercet { Code }

// The class table stores a kind in a byte.
const max_kinds = 256

// All that the tables know of a symbol. `class` is a position in Rules.class_names.
pub data Kind { class: Size, width: u8 }

// These two are in every set of rules, with the classes `other` and `damaged`.
pub const unlisted_kind: u8 = 0
pub const damaged_kind: u8 = 1

// `kind` is a position in Rules.kinds.
pub data CodeRange { first: Code, last: Code, kind: u8 }

pub type Classes = all | only(List<Size>)
pub data Term { classes: Classes, is_repeated: Bool }
pub type Verdict = join | split

// A rule is about one gap. `before` has to match the end of the character or word that leads up to
// the gap, or all of it if the rule is anchored. `after` has to match what follows the gap.
pub data Rule { verdict: Verdict, is_anchored: Bool, before: List<Term>, after: List<Classes> }

// What a character is to wrapping. It's `content` unless a line of the rules says otherwise.
pub type Role = content | blank | end
pub data RoleRule { role: Role, classes: Classes }

// Forbids or allows a wrap between two characters.
pub data LineRule { verdict: Verdict, before: Classes, after: Classes }

// Ranges and rules are in the order they were written in.
pub data Rules {
  class_names: List<Text> = ["other", "damaged"],
  kinds: List<Kind> = [Kind { class: 0, width: 1 }, Kind { class: 1, width: 1 }],
  ranges: List<CodeRange> = [],
  character_rules: List<Rule> = [],
  word_rules: List<Rule> = [],
  role_rules: List<RoleRule> = [],
  line_rules: List<LineRule> = [],
}

pub data BadLine { line_number: Size, problem: Problem }

pub type Problem =
  | unknown_line
  | bad_class_name(Text)
  | bad_width(Text)
  | bad_range(Text)
  | too_many_kinds
  | unknown_class(Text)
  | no_gap
  | looks_too_far
  | not_one_term

BadLine is Shown {
  fn text(self) -> Text {
    explanation: Text = match @problem {
      :unknown_line => "expected a class, a character rule, a word rule or a line rule"
      :bad_class_name(name) => "'{name}' can't be the name of a class"
      :bad_width(width) => "'{width}' isn't a width from 0 to 255"
      :bad_range(range) => "'{range}' isn't a code up to 2087F, or a rising range such as 41-5A"
      :too_many_kinds => "there are more than {max_kinds} pairs of a class and a width"
      :unknown_class(name) => "no class named '{name}' is declared above"
      :no_gap => "a rule needs one |, with classes on both sides"
      :looks_too_far => "after the |, a character rule takes one term and a word rule up to two"
      :not_one_term => "a line rule takes one term, or one on each side of its |, with no * or ^"
    }

    "line {@line_number}: {explanation}"
  }
}

pub fn Classes.has(self, class: Size) -> Bool {
  match self {
    :all => true
    :only(classes) => classes.has(class)
  }
}

pub fn parse(source: Str) -> Rules fails BadLine {
  claim if succeeds { model.has_every_kind(result) }

  var rules = Rules {}
  for index, line in source.lines() {
    (content, _) = line.cut('#')
    rules.add_line(content.words().list()) catch problem {
      fail BadLine { line_number: index + 1, problem }
    }
  }

  rules
}

fn Rules.add_line(edit self, words: [Str]) fails Problem {
  match words {
    [] => {}
    ["class", name, width, _, ..] => @add_class(name, width, words[3..])
    ["character", ..] => @character_rules.push(@parse_rule(words[1..], max_after: 1))
    ["word", ..] => @word_rules.push(@parse_rule(words[1..], max_after: 2))
    ["line", "blank", ..] => @role_rules.push(@parse_role_rule(:blank, words[2..]))
    ["line", "end", ..] => @role_rules.push(@parse_role_rule(:end, words[2..]))
    ["line", "join", ..] => @line_rules.push(@parse_line_rule(:join, words[2..]))
    ["line", "split", ..] => @line_rules.push(@parse_line_rule(:split, words[2..]))
    else => fail :unknown_line
  }
}

fn Rules.add_class(edit self, name: Str, width_text: Str, ranges: [Str]) fails Problem {
  is_name = name.bytes.all(byte => byte.is_letter() or byte.is_digit() or byte == '_')
  if not is_name or name == "any" { fail :bad_class_name(name) }

  width = parse_width(width_text) else fail :bad_width(width_text)
  class = find_or_push(edit @class_names, name)
  position = find_or_push(edit @kinds, Kind { class, width })
  if position >= max_kinds { fail :too_many_kinds }

  for range in ranges {
    @ranges.push(parse_range(range, u8(position)) else fail :bad_range(range))
  }
}

fn find_or_push<T: Equal + Owned>(edit items: List<T>, take item: T) -> Size {
  if items.find(item) is some(position) { return position }
  items.push(item)
  items.size - 1
}

fn parse_width(text: Str) -> u8? { u8.of(try text.to_u64()) }

fn parse_code(text: Str) -> Code? { Code.of(try Int.of(try text.parse_digits(16))) }

fn parse_range(text: Str, kind: u8) -> CodeRange? {
  (first_text, last_text) = text.cut('-')
  first = try parse_code(first_text)
  last = try parse_code(last_text else first_text)
  if first <= last { CodeRange { first, last, kind } } else { none }
}

fn Rules.parse_rule(self, words: [Str], max_after: Int) -> Rule fails Problem {
  verdict: Verdict = match words {
    ["join", ..] => :join
    ["split", ..] => :split
    else => fail :unknown_line
  }

  is_anchored = words is [_, "^", ..]
  terms = words[1 + Int(is_anchored)..]
  gap = terms.find("|") else fail :no_gap
  if gap == 0 or gap == terms.size - 1 or terms[gap + 1..].has("|") { fail :no_gap }

  // A boundary can't be reported until all that's after the gap has arrived, so that has to be
  // short.
  after = terms[gap + 1..]
  if after.size > max_after or after.any(term => term.ends_with("*")) { fail :looks_too_far }

  Rule {
    verdict,
    is_anchored,
    before: terms[..gap].map(term => @parse_term(term)),
    after: after.map(term => @parse_classes(term)),
  }
}

fn Rules.parse_role_rule(self, role: Role, terms: [Str]) -> RoleRule fails Problem {
  RoleRule { role, classes: @parse_only_term(terms) }
}

fn Rules.parse_line_rule(self, verdict: Verdict, terms: [Str]) -> LineRule fails Problem {
  gap = terms.find("|") else fail :no_gap
  LineRule {
    verdict,
    before: @parse_only_term(terms[..gap]),
    after: @parse_only_term(terms[gap + 1..]),
  }
}

fn Rules.parse_only_term(self, terms: [Str]) -> Classes fails Problem {
  [term] = terms else fail :not_one_term
  if term.ends_with("*") { fail :not_one_term }
  @parse_classes(term)
}

fn Rules.parse_term(self, text: Str) -> Term fails Problem {
  Term { classes: @parse_classes(text.trim_suffix("*")), is_repeated: text.ends_with("*") }
}

fn Rules.parse_classes(self, text: Str) -> Classes fails Problem {
  if text == "any" { return :all }
  :only(text.split(',').map(name => @class_names.find(name) else fail Problem.unknown_class(name)))
}
