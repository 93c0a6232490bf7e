// Chooses how to show a file, and lays that out in rows. This module is never told a file's name.
import extra/tui
import ./printable

// How much of a file is read. That's more than a preview has room for on a large screen.
pub const sample_size = 64 * 1024

pub type Preview = text(Text) | hex(List<u8>)

// A file is text unless it has a NUL, or over a tenth of its characters are odd. So a stray byte in
// a log, or the accents in a Latin-1 letter, don't turn it into hex.
pub fn Preview.of(sample: [u8]) -> Preview {
  claim if sample.has(0) { result is :hex(_) }
  claim if result is :hex(bytes) { bytes == sample }

  // Ordinary UTF-8 is never shown as hex.
  claim if sample.utf8() is some(text) and not sample.has(0) and is_ordinary(text) {
    result is :text(shown) and shown == text
  }

  if sample.has(0) { return :hex(sample) }
  text = sample.utf8_lossy()
  chars = text.char_list()
  odd_count = chars.count(is_odd_control) + count_invalid(sample)
  if odd_count * 10 > chars.size { :hex(sample) } else { :text(text) }
}

// Decoding puts U+FFFD for each sequence that isn't UTF-8, but the file may have some of its own.
fn count_invalid(sample: [u8]) -> Size {
  if sample.utf8() is not none { return 0 }
  sample.replace("\u{fffd}", "?").utf8_lossy().count("\u{fffd}")
}

spec fn is_ordinary(text: Str) -> Bool {
  every char in text.chars.remaining() {
    char is '\t' | '\n' | '\r' or not printable.is_control(char)
  }
}

// Backspace, form feed and Escape aren't odd, since manuals and colored logs are full of them.
table is_odd_control(char: Char) -> Bool {
  '\x08'..='\r' or '\x1b' => false
  '\x00'..='\x1f'         => true
  '\x7f'..='\u{9f}'       => true
  else                    => false
}

// Returns the rows that fill a space of this size.
pub fn Preview.rows(self, width: Size, height: Size) -> List<Text> {
  match self {
    :text(text) => text_rows(text, width, height)
    :hex(bytes) => hex_rows(bytes, width, height)
  }
}

fn text_rows(text: Str, width: Size, height: Size) -> List<Text> {
  var rows = List<Text>()
  for line in text.lines() {
    if rows.size >= height { break }
    wrapped = tui.wrap([tui.Run { text: printable_line(line) }], width)
    if wrapped.is_empty() { rows.push("") }
    for runs in wrapped {
      rows.append(split_if_wide(runs.map(run => run.text).join("").trim_end(), width))
    }
  }

  rows.truncate(height)
  rows
}

// `tui.wrap` never splits a grapheme, however wide it is. No character takes over two columns.
fn split_if_wide(row: Str, width: Size) -> List<Text> {
  if tui.display_width(row) <= width { return [row] }
  row.char_list().chunks(max(width / 2, 1)).map(chars => chars.map(char => "{char}").join(""))
}

// The preview is narrow, so its tab stops are closer than a terminal's.
const tab_width = 4

// Turns tabs into spaces and other controls into stand-ins, which take up room before a tab stop.
fn printable_line(line: Str) -> Text {
  var expanded = "", gap = 0
  for piece in line.split('\t').map(piece => printable.of(piece)) {
    expanded.add(" ".repeat(gap) + piece)
    gap = tab_width - tui.display_width(piece) % tab_width
  }

  expanded
}

// A row has an offset, the bytes in hex, and the same bytes as ASCII.
fn hex_rows(bytes: [u8], width: Size, height: Size) -> List<Text> {
  per_row = [16, 8, 4, 2].first_where(count => hex_row_width(count) <= width) else 1
  var rows = List<Text>()
  for chunk in bytes.first_items(per_row * height).chunks(per_row) {
    offset = (rows.size * per_row).hex(4)
    digits = chunk.map(byte => Int(byte).hex(2)).join(" ").pad_end(3 * per_row - 1)
    letters = chunk.map(byte => if byte is ' '..='~' { "{Char(byte)}" } else { "." }).join("")
    rows.push("{offset}  {digits} {letters}")
  }

  rows
}

fn hex_row_width(byte_count: Int) -> Int { 6 + 4 * byte_count }
