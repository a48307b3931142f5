// The symbols of a text, as README.md defines them. Like all of model/, this is only for claims to
// use, and is never built.

import ../tercet { Symbol, damaged }

// Returns none if the bytes end before their first symbol does.
pub spec fn first_symbol(bytes: [u8]) -> Symbol? {
  opaque

  claim if result is some(symbol) { symbol.size <= bytes.size } else { bytes.size < 3 }

  match bytes {
    [0..=0x7f, ..] => Symbol { code: bytes[0], size: 1 }
    [0x80..=0xbf, ..] => Symbol { code: damaged, size: 1 }
    [0xc0..=0xdf, 0x80..=0xbf, ..] => {
      Symbol { code: 0x80 + bytes[0] % 32 * 64 + bytes[1] % 64, size: 2 }
    }
    [0xe0..=0xff, 0x80..=0xbf, 0x80..=0xbf, ..] => {
      Symbol { code: 0x880 + bytes[0] % 32 * 4096 + bytes[1] % 64 * 64 + bytes[2] % 64, size: 3 }
    }
    [0xe0..=0xff, 0x80..=0xbf, _, ..] => Symbol { code: damaged, size: 2 }
    [] | [_] | [0xe0..=0xff, 0x80..=0xbf] => none
    else => Symbol { code: damaged, size: 1 }
  }
}

// The symbols that have arrived, in a text that may go on.
pub spec fn whole_symbols(bytes: [u8]) -> [Symbol] {
  decreases bytes.size

  symbol = first_symbol(bytes) else return []
  [symbol] + whole_symbols(bytes[symbol.size..])
}

// What's left after those: the first bytes of a symbol, or nothing.
pub spec fn leftover(bytes: [u8]) -> [u8] {
  decreases bytes.size
  claim first_symbol(result) is none
  claim size_of(whole_symbols(bytes)) + result.size == bytes.size

  symbol = first_symbol(bytes) else return bytes
  leftover(bytes[symbol.size..])
}

// What a leftover becomes if the text ends.
pub spec fn cut_short(rest: [u8]) -> [Symbol] {
  if 1 <= rest.size <= 2 { [Symbol { code: damaged, size: rest.size }] } else { [] }
}

// The symbols of a text that has ended.
pub spec fn symbols_of(text: [u8]) -> [Symbol] { whole_symbols(text) + cut_short(leftover(text)) }

pub spec fn size_of(symbols: [Symbol]) -> Int { symbols.sum(symbol => symbol.size) }

// Reading can stop anywhere, and go on from the leftover.
pub proof fn symbols_go_on(text: [u8], more: [u8]) {
  decreases text.size
  claim whole_symbols(text + more) == whole_symbols(text) + whole_symbols(leftover(text) + more)
  claim leftover(text + more) == leftover(leftover(text) + more)

  if first_symbol(text) is some(symbol) {
    first_symbol_stays(text, more)
    symbols_go_on(text[symbol.size..], more)
  }
}

pub proof fn first_symbol_stays(text: [u8], more: [u8]) {
  claim if first_symbol(text) is some(symbol) { first_symbol(text + more) == symbol }
}

// The first symbol of a text that has ended.
pub spec fn head_of(text: [u8]) -> Symbol {
  first_symbol(text) else Symbol { code: damaged, size: if text.size == 2 { 2 } else { 1 } }
}

pub proof fn head_comes_first(text: [u8]) {
  spec head = head_of(text)

  require not text.is_empty()

  claim head.size <= text.size and symbols_of(text) == [head] + symbols_of(text[head.size..])
}
