// Finds the characters in bytes that may not all be UTF-8.

// Returns how many bytes from `at` on become one Char in `utf8_lossy`.
pub fn size_at(bytes: [u8], at: Size) -> Size {
  if bytes.decode_char(at) is some((_, size)) { return size }
  [3, 2].first_where(size => bytes.slice(at, at + size)?.utf8_lossy() == "\u{fffd}") else 1
}

expect size_at("aé", 1) == 2 and size_at([0xff, 0xff], 0) == 1
expect size_at([0xe4, 0xb8, 'a'], 0) == 2 and size_at([0xf0, 0x9f, 0x98], 0) == 3
