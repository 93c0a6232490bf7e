// Finds the characters in bytes that may not all be UTF-8.
import unicode

// Returns how many bytes from `at` on become one Char in `utf8_lossy`.
pub fn size_at(bytes: [u8], at: Size) -> Size {
  if bytes.decode_char(at) is some((_, size)) { return size }
  [3, 2].first_where(size => bytes.slice(at, at + size)?.utf8_lossy() == "\u{fffd}") else 1
}

expect size_at("aé", 1) == 2 and size_at([0xff, 0xff], 0) == 1
expect size_at([0xe4, 0xb8, 'a'], 0) == 2 and size_at([0xf0, 0x9f, 0x98], 0) == 3

// A whole file could be one grapheme, so one that's longer than this is taken a Char at a time.
const max_size = 256

// Reading this much more on each side of some bytes is enough to find their characters.
pub const context = 2 * max_size

// Calls `visit` with each character that a person sees, and where it starts in the bytes.
pub fn each_one(bytes: [u8], visit: fn(Str, Size)) {
  var at = 0
  for grapheme in unicode.graphemes(bytes.utf8_lossy()) {
    if grapheme.size <= max_size { visit(grapheme, at) }
    for char in grapheme.chars {
      if grapheme.size > max_size { visit("{char}", at) }
      at += size_at(bytes, at)
    }
  }
}

// Returns where the character that has the byte `at` starts.
pub fn start_of(bytes: [u8], at: Size) -> Size {
  from = max(at - context, 0)
  var found = from
  each_one(bytes[from..min(at + context, bytes.size)], (_, start) => {
    if from + start <= at { found = from + start }
  })

  found
}

expect start_of("aé", 2) == 1 and start_of("ae\u{301}b", 2) == 1 and start_of("a\r\n", 2) == 1
expect start_of("e" + "\u{301}".repeat(1000), 1000) == 999
