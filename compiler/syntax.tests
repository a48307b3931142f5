const every_feature = """
  # A comment, and then a blank line.

  class letter 1 41-5A 61  # Another comment.
  class accent 0 300-36f
  class letter 2 2087F
  character join ^ letter,other accent* | accent
  word split any | letter damaged
  """

test "each part of the format is read" {
  rules = parse(every_feature)
  expect rules.class_names == ["other", "damaged", "letter", "accent"]
  expect rules.kinds[2..].map(kind => (kind.class, kind.width)) == [(2, 1), (3, 0), (2, 2)]
  expect rules.ranges.map(range => (range.first, range.last, range.kind))
    == [(0x41, 0x5a, 2), (0x61, 0x61, 2), (0x300, 0x36f, 3), (0x2087f, 0x2087f, 4)]

  letter_or_other = Term { classes: :only([2, 0]), is_repeated: false }
  accents = Term { classes: :only([3]), is_repeated: true }
  expect rules.character_rules == [
    Rule {
      verdict: :join,
      is_anchored: true,
      before: [letter_or_other, accents],
      after: [:only([3])],
    },
  ]

  any_one = Term { classes: :all, is_repeated: false }
  expect rules.word_rules == [
    Rule {
      verdict: :split,
      is_anchored: false,
      before: [any_one],
      after: [:only([2]), :only([1])],
    },
  ]
}

fn problem_in(source: Str) -> Problem? {
  _ = parse(source) catch e { return e.problem }
  none
}

test problem_in {
  ""                             => none
  "class a 255 0-2087F"          => none
  "letter 1 41"                  => :unknown_line
  "class a 1"                    => :unknown_line
  "word"                         => :unknown_line
  "word glue any | any"          => :unknown_line
  "class any 1 41"               => :bad_class_name("any")
  "class a,b 1 41"               => :bad_class_name("a,b")
  "class a 256 41"               => :bad_width("256")
  "class a -1 41"                => :bad_width("-1")
  "class a 1 20880"              => :bad_range("20880")
  "class a 1 FFFFFFFFFFFFFFFF"   => :bad_range("FFFFFFFFFFFFFFFF")
  "class a 1 42-41"              => :bad_range("42-41")
  "class a 1 41-"                => :bad_range("41-")
  "word join a | any"            => :unknown_class("a")
  "word join other, | any"       => :unknown_class("")
  "word join any any"            => :no_gap
  "word join ^ | any"            => :no_gap
  "word join any |"              => :no_gap
  "word join any | any | any"    => :no_gap
  "word join any | any*"         => :looks_too_far
  "word join any | any any any"  => :looks_too_far
  "character join any | any any" => :looks_too_far
  "line blank other,damaged"     => none
  "line split any | other"       => none
  "line"                         => :unknown_line
  "line glue any | any"          => :unknown_line
  "line join any any"            => :no_gap
  "line join any |"              => :not_one_term
  "line join any any | any"      => :not_one_term
  "line join any | any*"         => :not_one_term
  "line join any | any | any"    => :not_one_term
  "line blank any*"              => :not_one_term
  "line blank ^ any"             => :not_one_term
  "line end other damaged"       => :not_one_term
}

test "a line rule takes only plain terms, of classes that are declared" {
  (line, problem) = each(
    ("line join a* | a", Problem.not_one_term),
    ("line split ^ a | a", Problem.not_one_term),
    ("line join a | dash a", Problem.not_one_term),
    ("line blank", Problem.not_one_term),
    ("line end nothing", Problem.unknown_class("nothing")),
  )
  source = "class a 1 61-7A\nclass dash 1 2D\nword join a | a\n{line}"
  expect parse(source) fails BadLine { line_number: 4, .. }
  expect problem_in(source) == problem
}

test "a failure names its line" {
  message = (parse("\r\nclass a 1 41\r\nword join a | b").class_names.join(" ")) catch e { "{e}" }
  expect message == "line 3: no class named 'b' is declared above"
}

test "there may be 256 kinds, with the two that are built in" {
  source = List.filled_by(254, width => "class a {width} 41\n").join("")
  expect parse(source).kinds.size == 256
  expect parse(source + "class b 1 41") fails BadLine { line_number: 255, problem: :too_many_kinds }
}
