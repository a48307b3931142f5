fn encoded(code: Code) -> List<u8> {
  var out = List<u8>()
  put(edit out, code)
  out
}

test encoded {
  0       => [0x00]
  0x7f    => [0x7f]
  0x80    => [0xc0, 0x80]
  0x87f   => [0xdf, 0xbf]
  0x880   => [0xe0, 0x80, 0x80]
  0x18c2  => [0xe1, 0x81, 0x82]
  0x2087f => [0xff, 0xbf, 0xbf]
}

test "every code reads back, and is incomplete without its last byte" {
  for code in 0..=max_code {
    bytes = encoded(code)
    expect symbol_at(bytes, 0) == Symbol { code, size: bytes.size }
    if bytes.size > 1 { expect symbol_at(bytes[..bytes.size - 1], 0) is none }
  }
}

test to_text_lossy {
  [0x80, 0xbf, 'a']       => "��a"
  [0xc0, 'a']             => "�a"
  [0xe0, 0x80, 'a']       => "�a"
  [0xe0, 0xc1, 0xa9]      => "�é"
  ['a', 0xe0, 0x80]       => "a�"
  [0xec, 0xbe, 0x80, 'a'] => "�a"  // D800, a surrogate
}

test "text reads back, unless it has a Char past the last code" (text: Text) {
  if from_text(text) is some(bytes) {
    expect to_text_lossy(bytes) == text
  } else {
    expect text.chars.any(char => Int(char) > 0x2087f)
  }
}

expect from_text("\u{2087f}") is some([0xff, 0xbf, 0xbf])
expect from_text("a\u{20880}") is none
