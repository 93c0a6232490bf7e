// Chooses how to show a file, and lays that out in rows. This module is never told a file's name.
import ./layout { HexShape }
import ./printable

// How much of a file is read. That's more than a preview has room for on a large screen.
pub const sample_size = 64 * 1024

pub type Preview = text(Text) | hex(List<u8>)

// A file is text unless it has a NUL, or over a tenth of its characters are odd. So a stray byte in
// a log, or the accents in a Latin-1 letter, don't turn it into hex.
pub fn Preview.of(sample: [u8]) -> Preview {
  claim if sample.has(0) { result is :hex(_) }
  claim if result is :hex(bytes) { bytes == sample }

  // Ordinary UTF-8 is never shown as hex.
  claim if sample.utf8() is some(text) and not sample.has(0) and is_ordinary(text) {
    result is :text(shown) and shown == text
  }

  if sample.has(0) { return :hex(sample) }
  text = sample.utf8_lossy()
  chars = text.char_list()
  odd_count = chars.count(is_odd_control) + count_invalid(sample)
  if odd_count * 10 > chars.size { :hex(sample) } else { :text(text) }
}

// Decoding puts U+FFFD for each sequence that isn't UTF-8, but the file may have some of its own.
fn count_invalid(sample: [u8]) -> Size {
  if sample.utf8() is not none { return 0 }
  sample.replace("\u{fffd}", "?").utf8_lossy().count("\u{fffd}")
}

spec fn is_ordinary(text: Str) -> Bool {
  every char in text.chars.remaining() {
    char is '\t' | '\n' | '\r' or not printable.is_control(char)
  }
}

// Backspace, form feed and Escape aren't odd, since manuals and colored logs are full of them.
table is_odd_control(char: Char) -> Bool {
  '\x08'..='\r' or '\x1b' => false
  '\x00'..='\x1f'         => true
  '\x7f'..='\u{9f}'       => true
  else                    => false
}

// Returns the rows that fill a space of this size.
pub fn Preview.rows(self, width: Size, height: Size) -> List<Text> {
  match self {
    :text(text) => text_rows(text, width, height)
    :hex(bytes) => hex_rows(bytes, width, height)
  }
}

fn text_rows(text: Str, width: Size, height: Size) -> List<Text> {
  var rows = List<Text>()
  for line in text.lines() {
    if rows.size >= height { break }
    for row in layout.wrap(line, width) { rows.push(row.trim_end()) }
  }

  rows.truncate(height)
  rows
}

fn hex_rows(bytes: [u8], width: Size, height: Size) -> List<Text> {
  shape = HexShape.new(bytes.size, width)
  shape.rows(bytes.first_items(shape.per_row * height), 0).map(row => row.text)
}
