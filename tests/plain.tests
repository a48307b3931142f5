// The slow model: an obvious way to segment, truncate and wrap, written from README.md. It calls
// nothing of the package's, and shares nothing with model/.

import segmenter { Character, Fit, Line, Word }

pub data ClassLine { name: Text, width: u8, first: Int, last: Int }

// Each term is as it's written, such as "a,b*".
pub data PlainRule { joins: Bool, is_anchored: Bool, before: List<Text>, after: List<Text> }

// `role` is "blank" or "end".
pub data RoleLine { role: Text, term: Text }

pub data PlainRules {
  classes: List<ClassLine>,
  character_rules: List<PlainRule>,
  word_rules: List<PlainRule>,
  roles: List<RoleLine> = [],
  line_rules: List<PlainRule> = [],
}

pub data PlainSymbol { start: Size, end: Size, class: Text, width: u8 }

pub fn PlainRules.characters(self, text: [u8]) -> List<Character> {
  symbols = @symbols(text)
  starts = segment_starts(@character_rules, symbols.map(symbol => symbol.class))
  word_starts = segment_starts(@word_rules, starts.map(start => symbols[start].class))
  var found = List<Character>()
  for i, start in starts {
    inside = symbols[start..starts.get(i + 1) else symbols.size]
    found.push(Character {
      start: inside[0].start,
      end: inside[inside.size - 1].end,
      width: inside.map(symbol => symbol.width).max() else panic("a character has a symbol"),
      starts_word: word_starts.has(i),
    })
  }

  found
}

pub fn PlainRules.width(self, text: [u8]) -> Int { @characters(text).sum(each => Int(each.width)) }

pub fn PlainRules.words(self, text: [u8]) -> List<Word> {
  characters = @characters(text)
  edges = characters.filter(each => each.starts_word).map(each => each.start) + [text.size]
  List.filled_by(edges.size - 1, i => {
    inside = characters.filter(each => edges[i] <= each.start < edges[i + 1])
    Word { start: edges[i], end: edges[i + 1], width: inside.sum(each => Int(each.width)) }
  })
}

// Tries every run of whole characters, from the longest down, and segments it with the ellipsis.
pub fn PlainRules.fit(self, text: [u8], column_width: Size, ellipsis: [u8], trims: Bool) -> Fit {
  if @width(text) <= column_width {
    return Fit { outcome: :whole, kept: text.size, width: @width(text) }
  }

  characters = @with_roles(text)
  for i, dropped in reverse characters {
    if trims and i > 0 and characters[i - 1].role != "content" { continue }
    width = @width(text[..dropped.start] + ellipsis)
    if width <= column_width {
      return Fit { outcome: :truncated, kept: dropped.start, width }
    }
  }

  Fit { outcome: :no_room, kept: 0, width: 0 }
}

// `role` is "blank", "end" or "content".
pub data PlainCharacter { start: Size, end: Size, width: u8, role: Text, starts_piece: Bool }

pub fn PlainRules.with_roles(self, text: [u8]) -> List<PlainCharacter> {
  characters = @characters(text)
  classes = characters.map(each => @symbols(text[each.start..each.end])[0].class)
  roles = classes.map(
    class => @roles.first_where(line => matches([line.term], [class]))?.role else "content"
  )
  List.filled_by(characters.size, i => {
    Character { start, end, width, starts_word } = characters[i]
    rule = @line_rules.first_where(each => each.applies(classes[..i].last_items(1), classes[i..]))
    joins = rule?.joins else (not starts_word)
    starts_piece = roles[i] == "content" and (i == 0 or roles[i - 1] != "content" or not joins)
    PlainCharacter { start, end, width, role: roles[i], starts_piece }
  })
}

pub fn PlainRules.lines(
  self,
  text: [u8],
  column_width: Size,
  ellipsis: [u8],
  limit: Int?,
) -> List<Line> {
  lines = @all_lines(text, column_width)
  count = limit else return lines
  last = lines.get(count - 1) else return lines
  if not @with_roles(text).any(each => each.role == "content" and each.start >= last.end) {
    return copy lines[..count]
  }

  lines[..count - 1] + [@truncated_line(text, last.start, column_width, ellipsis)]
}

// Tries every run of the paragraph from `start`, from the longest down, and segments it with the
// ellipsis.
fn PlainRules.truncated_line(
  self,
  text: [u8],
  start: Size,
  column_width: Size,
  ellipsis: [u8],
) -> Line {
  rest = @with_roles(text).filter(each => each.start >= start)
  paragraph = rest[..rest.find_where(each => each.role == "end") else rest.size]
  ends = [start] + paragraph.filter(each => each.role != "blank").map(each => each.end)
  for end in reverse ends {
    width = @width(text[start..end] + ellipsis)
    if width <= column_width { return Line { start, end, outcome: :truncated, width } }
  }

  Line { start, end: start, outcome: :no_room, width: 0 }
}

fn PlainRules.all_lines(self, text: [u8], column_width: Size) -> List<Line> {
  characters = @with_roles(text)
  var lines = List<Line>(), rest = characters[..]
  while not rest.is_empty() {
    size = rest.find_where(each => each.role == "end") else rest.size
    if rest[..size].all(each => each.role == "blank") {
      lines.push(Line { start: rest[0].start, end: rest[0].start, outcome: :whole, width: 0 })
    } else {
      lines.append(paragraph_lines(rest[..size], column_width))
    }

    rest = rest[min(size + 1, rest.size)..]
  }

  lines
}

// These count characters, and not bytes.
data Piece { start: Size, end: Size }

fn pieces_of(paragraph: [PlainCharacter]) -> List<Piece> {
  var pieces = List<Piece>()
  for i, character in paragraph {
    if character.starts_piece { pieces.push(Piece { start: i, end: i }) }
    if character.role == "content" { pieces[pieces.size - 1].end = i + 1 }
  }

  pieces
}

fn width_of(run: [PlainCharacter]) -> Int { run.sum(each => Int(each.width)) }

fn paragraph_lines(paragraph: [PlainCharacter], column_width: Size) -> List<Line> {
  var pieces = pieces_of(paragraph), lines = List<Line>()
  while not pieces.is_empty() {
    first = pieces[0]
    keeps_blanks = lines.is_empty() and width_of(paragraph[..first.end]) <= column_width
    start = if keeps_blanks { 0 } else { first.start }

    // The line takes one character, or the longest run of its first piece, or the most whole
    // pieces.
    var end = first.start + 1
    for longer in first.start + 2..=paragraph.size {
      may_end = longer < first.end or pieces.any(piece => piece.end == longer)
      if may_end and width_of(paragraph[start..longer]) <= column_width { end = longer }
    }

    run = paragraph[start..end]
    lines.push(Line {
      start: run[0].start,
      end: run[run.size - 1].end,
      outcome: :whole,
      width: width_of(run),
    })

    pieces.retain(piece => piece.end > end)
    if end < first.end { pieces[0].start = end }
  }

  lines
}

pub fn PlainRules.symbols(self, text: [u8]) -> List<PlainSymbol> {
  var symbols = List<PlainSymbol>(), start: Size = 0
  while start < text.size {
    lead = text[start]
    size = if lead >= 0xe0 { 3 } else if lead >= 0xc0 { 2 } else { 1 }
    var end = start + 1, bits = Int(lead) & if size == 1 { 0x7f } else { 0x1f }
    while end < min(start + size, text.size) and (text[end] >> 6) == 2 {
      bits = (bits << 6) | (text[end] & 0x3f)
      end += 1
    }

    code = bits + [0, 0x80, 0x880][size - 1]
    if (lead >> 6) == 2 or end < start + size {
      symbols.push(PlainSymbol { start, end, class: "damaged", width: 1 })
    } else if @classes.first_where(line => line.first <= code <= line.last) is some(line) {
      symbols.push(PlainSymbol { start, end, class: line.name, width: line.width })
    } else {
      symbols.push(PlainSymbol { start, end, class: "other", width: 1 })
    }

    start = end
  }

  symbols
}

fn segment_starts(rules: [PlainRule], classes: [Text]) -> List<Size> {
  var starts = List<Size>()
  for gap in 0..classes.size {
    if starts.last() is some(start) {
      winner = rules.first_where(rule => rule.applies(classes[start..gap], classes[gap..]))
      if winner is some(rule) and rule.joins { continue }
    }

    starts.push(gap)
  }

  starts
}

fn PlainRule.applies(self, before: [Text], after: [Text]) -> Bool {
  if not matches(@after, after.first_items(@after.size)) { return false }
  for skipped in 0..=if @is_anchored { 0 } else { before.size } {
    if matches(@before, before[skipped..]) { return true }
  }

  false
}

fn matches(terms: [Text], classes: [Text]) -> Bool {
  term = terms.first() else return classes.is_empty()
  names = term.trim_suffix("*")
  takes_first = classes.first() is some(class) and (names == "any" or names.split(',').has(class))
  if term.ends_with("*") {
    matches(terms[1..], classes) or (takes_first and matches(terms, classes[1..]))
  } else {
    takes_first and matches(terms[1..], classes[1..])
  }
}

pub fn PlainRules.source(self) -> Text {
  var source = ""
  for line in @classes {
    source.add("class {line.name} {line.width} {line.first.hex(1)}-{line.last.hex(1)}\n")
  }

  for rule in @character_rules { source.add("character {rule.source()}\n") }
  for rule in @word_rules { source.add("word {rule.source()}\n") }
  for line in @roles { source.add("line {line.role} {line.term}\n") }
  for rule in @line_rules { source.add("line {rule.source()}\n") }
  source
}

fn PlainRule.source(self) -> Text {
  verdict = if @joins { "join" } else { "split" }
  "{verdict} {if @is_anchored { "^" } else { "" }} {@before.join(" ")} | {@after.join(" ")}"
}
