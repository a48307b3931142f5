// Tercet, the invented encoding that the segmenter reads. Each symbol takes one to three bytes:
//
//   0xxxxxxx                      the codes 0 to 7F
//   110xxxxx 10xxxxxx             80 to 87F, as 80 plus the 11 bits
//   111xxxxx 10xxxxxx 10xxxxxx    880 to 2087F, as 880 plus the 17 bits
//
// Each length begins where the one before it ends, so no code has two spellings. A trail byte
// (10xxxxxx) that follows no lead byte is one damaged symbol, and so is a symbol that's cut short.

pub module

must only panic explicitly

import ./model/symbols { first_symbol }

const first_of_two = 0x80
const first_of_three = 0x880
pub const max_code = 0x2087f

// Stands in for the code of a damaged symbol.
pub const damaged = max_code + 1

pub type Code = Int where 0 <= it <= max_code
pub type CodeOrDamaged = Int where 0 <= it <= damaged
pub type SymbolSize = Int where 1 <= it <= 3
pub data Symbol { code: CodeOrDamaged, size: SymbolSize }

pub fn is_trail(byte: u8) -> Bool { 0x80 <= byte < 0xc0 }

// Appends the bytes of one symbol.
pub fn put(edit out: List<u8>, code: Code) {
  claim out.size > old out.size and out[..old out.size] == old out
  claim symbol_at(out, old out.size) is some(symbol)
    and symbol.code == code
    and symbol.size == out.size - old out.size

  if code < first_of_two {
    out.push(u8(code))
  } else if code < first_of_three {
    bits = code - first_of_two
    out.extend([u8(0xc0 + bits / 64), u8(0x80 + bits % 64)])
  } else {
    bits = code - first_of_three
    out.extend([u8(0xe0 + bits / 4096), u8(0x80 + bits / 64 % 64), u8(0x80 + bits % 64)])
  }
}

// Reads the symbol that begins at `at`. Returns none if the bytes end before it does.
pub inline fn symbol_at(bytes: [u8], at: Size) -> Symbol? {
  require at < bytes.size

  claim result == first_symbol(bytes[at..])
  claim if result is some(symbol) { at + symbol.size <= bytes.size } else { bytes.size - at < 3 }

  // Damage never swallows the start of the next symbol.
  claim if result is some(symbol) {
    every i in at + 1..at + symbol.size { 0x80 <= bytes[i] < 0xc0 }
  }

  lead = Int(bytes[at])
  if lead < 0x80 { return Symbol { code: lead, size: 1 } }
  if lead < 0xc0 { return Symbol { code: damaged, size: 1 } }

  second = try bytes.get(at + 1)
  if not is_trail(second) { return Symbol { code: damaged, size: 1 } }
  if lead < 0xe0 {
    return Symbol { code: first_of_two + (lead - 0xc0) * 64 + (second - 0x80), size: 2 }
  }

  third = try bytes.get(at + 2)
  if not is_trail(third) { return Symbol { code: damaged, size: 2 } }
  bits = (lead - 0xe0) * 4096 + (Int(second) - 0x80) * 64 + (third - 0x80)
  Symbol { code: first_of_three + bits, size: 3 }
}

// A symbol reads the same once more bytes have arrived.
pub proof fn more_bytes_change_nothing(bytes: [u8], arrived: Size, at: Size) {
  require at < arrived <= bytes.size

  claim if symbol_at(bytes[..arrived], at) is some(symbol) { symbol_at(bytes, at) == symbol }
}

// Encodes Unicode text, with each Char's number as its code. Returns none if one is past max_code.
pub fn from_text(text: Str) -> List<u8>? {
  var out = List<u8>()
  for char in text.chars { put(edit out, try Code.of(Int(char))) }
  out
}

// Undoes from_text. A damaged symbol, or a code that Unicode has no Char for, becomes U+FFFD.
pub fn to_text_lossy(bytes: [u8]) -> Text {
  var text = "", at: Size = 0
  while at < bytes.size {
    decreases bytes.size - at

    symbol = symbol_at(bytes, at) else Symbol { code: damaged, size: bytes.size - at }
    char = if symbol.code == damaged { none } else { Char.of(u32(symbol.code)) }
    text.push_char(char else '\u{fffd}')
    at += symbol.size
  }

  text
}
