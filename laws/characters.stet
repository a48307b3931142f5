// The laws of a segmenter: what it reports, and what a failed report does.

part of proved

fn feed_all(edit segmenter: Segmenter, chunks: [List<u8>]) -> List<Character> {
  spec tables = (old segmenter).tables_used()
  proved require segmenter.has_read([])
  claim identical(segmenter.tables_used(), tables) and segmenter.has_read(whole_text(chunks))
  claim result.map(span_of) == without_states(ended_in(tables, whole_text(chunks)))

  var found = List<Character>()
  for at, chunk in chunks {
    spec text = whole_text(chunks[..at])

    invariant segmenter.has_read(text)
      and found.map(span_of) == without_states(ended_in(tables, text))

    proof text_goes_on(tables, text, chunk)
    segmenter.feed(chunk, character => {
      invariant found.map(span_of)
        == without_states(ended_in(tables, text) + segmenter.latest_reports())

      found.push(character)
    })
  }

  found
}

pub fn reported_characters_stand(
  tables: Tables,
  chunks: [List<u8>],
  _more: [u8],
) -> List<Character> {
  // Each character that has ended is reported, and stands whatever text comes next.
  claim result.map(span_of) == without_states(ended_in(tables, whole_text(chunks)))
  claim result.map(span_of)
    .is_prefix_of(without_states(characters_of(tables, whole_text(chunks) + _more)))

  proof nothing_is_withdrawn(tables, whole_text(chunks), _more)
  var segmenter = Segmenter(tables)
  feed_all(edit segmenter, chunks)
}

pub fn chunks_change_no_character(tables: Tables, chunks: [List<u8>]) -> List<Character> {
  // The reports are the plain loop's, so the chunks make no difference.
  claim result.map(span_of) == without_states(characters_of(tables, whole_text(chunks)))

  var segmenter = Segmenter(tables), found = feed_all(edit segmenter, chunks)
  proof text_ends(tables, whole_text(chunks))
  segmenter.finish(character => found.push(character))
  found
}

pub fn each_byte_is_in_one_character(tables: Tables, chunks: [List<u8>]) -> List<Character> {
  proved require are_compiled(tables)

  // The characters follow one another from the text's start to its end, and none is empty.
  claim is_chain(result.map(span_of)) and end_of(result.map(span_of)) == whole_text(chunks).size

  proof characters_cover_text(tables, whole_text(chunks))
  chunks_change_no_character(tables, chunks)
}

// Takes any report but that of the character at `refused_start`.
fn accept(edit found: List<Character>, character: Character, refused_start: Size) {
  if character.start == refused_start { fail Refused {} }
  found.push(character)
}

pub fn failed_report_withdraws_nothing(
  edit segmenter: Segmenter,
  chunk: [u8],
  refused_start: Size,
) -> List<Character> {
  // Even if a report fails, the next character begins where the last accepted one ended.
  claim segmenter.place().start == (result.last()?.end else (old segmenter).place().start)

  var found = List<Character>()
  segmenter.feed(chunk, character => {
    invariant found.map(span_of) == without_states(segmenter.latest_reports())

    accept(edit found, character, refused_start)
  }) catch _ {}

  found
}

pub fn feeding_again_loses_no_character(
  edit segmenter: Segmenter,
  chunk: [u8],
  refused_start: Size,
) -> List<Character> {
  spec bytes = (old segmenter).pending() + chunk

  // A failed report changes nothing, once the bytes that weren't taken have been fed. No character
  // is lost or repeated.
  claim result.map(span_of) == without_states((old segmenter).due(chunk))
  claim segmenter.pending() == leftover(bytes)
    and segmenter.place()
      == place_after((old segmenter).tables_used(), (old segmenter).place(), whole_symbols(bytes))

  start = segmenter.size
  var found = List<Character>()
  segmenter.feed(chunk, character => {
    invariant found.map(span_of) == without_states(segmenter.latest_reports())

    accept(edit found, character, refused_start)
  }) catch _ {
    spec accepted = found.map(span_of)
    segmenter.feed(chunk[segmenter.size - start..], character => {
      invariant found.map(span_of) == accepted + without_states(segmenter.latest_reports())

      found.push(character)
    })
  }

  found
}

pub fn finishing_again_loses_no_character(
  edit segmenter: Segmenter,
  refused_start: Size,
) -> List<Character> {
  // The same goes for the end of the text.
  claim result.map(span_of) == without_states((old segmenter).due_at_end())
    and segmenter.has_read([])

  var found = List<Character>()
  segmenter.finish(character => accept(edit found, character, refused_start)) catch _ {
    segmenter.finish(character => found.push(character))
  }

  found
}

pub fn segmenter_follows_rules(source: Str, chunks: [List<u8>]) -> List<Character> {
  // From end to end, the characters, their widths and the word starts are what the rules say.
  claim if succeeds {
    result.map(span_of) == characters_by_rules(syntax.parse(source), whole_text(chunks))
  }

  tables = compile(source)
  proof characters_follow_rules(tables, syntax.parse(source), whole_text(chunks))
  chunks_change_no_character(tables, chunks)
}
