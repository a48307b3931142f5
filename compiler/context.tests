import ./syntax

// Each letter of `before` and `after` names a class, and `lines` are word rules.
fn verdict_of(lines: [Str], before: Str, after: Str) -> Verdict {
  source =
    "class a 1 61\nclass b 1 62\nclass c 1 63\n" + lines.map(line => "word {line}\n").join("")
  rules = syntax.parse(source).word_rules
  var context = Context(rules)
  for letter in before.bytes { context = context.followed_by(rules, class_of(letter)) }
  context.verdict(rules, after.bytes.map(class_of))
}

fn class_of(letter: u8) -> Size { 2 + Int(letter) - Int('a') }

test verdict_of {
  [], "a", "b"                                   => :split
  ["join a | b"], "ca", "bc"                     => :join
  ["join a | b"], "ac", "b"                      => :split
  ["join a | b", "split a | b"], "a", "b"        => :join
  ["split a | b", "join a | b"], "a", "b"        => :split
  ["split any | any", "join c a | b"], "ca", "b" => :split
  ["split c a | b", "join any | any"], "aa", "b" => :join
  ["join ^ a | b"], "a", "b"                     => :join
  ["join ^ a | b"], "aa", "b"                    => :split
  ["join a b* c* | a"], "a", "a"                 => :join
  ["join a b* c* | a"], "abbcc", "a"             => :join
  ["join a b* c* | a"], "acb", "a"               => :split
  ["join a | b a,c"], "a", "bc"                  => :join
  ["join a | b a,c"], "a", "bb"                  => :split
  ["join a | b any"], "a", "b"                   => :split
}
