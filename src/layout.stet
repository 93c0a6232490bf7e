// Lays a file's bytes out in rows, as wrapped text or as hex.
import unicode
import extra/tui
import ./characters
import ./printable

// The bytes from `start` up to `end`, which isn't one of them.
pub data Span { start: Size, end: Size }

pub fn Span.has(self, at: Int) -> Bool { @start <= at < @end }

pub fn Span.overlaps(self, other: Span) -> Bool { @start < other.end and other.start < @end }

// `bytes` is the part of the file that the row stands for, and `marked` has the parts of its text
// that show the match, if it was laid out with one.
pub type Row { pub readonly bytes: Span, pub readonly text: Text, pub readonly marked: List<Span> }

// Each row stands for some bytes, and starts where the one above it ends.
pub spec fn are_consecutive(rows: [Row]) -> Bool {
  (every row in rows { row.bytes.start < row.bytes.end })
    and every i in 1..rows.size { rows[i - 1].bytes.end == rows[i].bytes.start }
}

// Returns the text of each of a line's rows.
pub fn wrap(line: Str, width: Size) -> List<Text> {
  line_rows(Line { text: line }, width).map(row => row.text)
}

// A line whose `text` begins at the byte `start`. Its rows also stand for bytes that aren't drawn:
// any byte-order mark before the text, and the line break after it.
pub data Line { text: [u8], start: Size = 0, mark_size: Size = 0, break_size: Size = "\n".size }

pub fn line_rows(line: Line, width: Size, found: Span? = none) -> List<Row> {
  claim are_consecutive(result)

  bytes = Span {
    start: line.start - line.mark_size,
    end: line.start + line.text.size + line.break_size,
  }

  (shown, origins) = printable_line(line.text, line.start)
  var rows = List<Row>(), start = bytes.start, from = 0
  for to in row_ends(shown, width) {
    invariant are_consecutive(rows) and if rows.last() is some(last) { last.bytes.end == start }

    end = if to == shown.size { bytes.end } else { origins[to] }

    // A break among a tab's spaces could leave a row that stands for nothing.
    if start < end {
      text = fitted(shown[from..to], width)
      marked = marked_in(origins[from..from + text.size], found)
      rows.push(Row { bytes: Span { start, end }, text, marked })
      start = end
    }

    from = to
  }

  rows
}

fn marked_in(origins: [Size], found: Span?) -> List<Span> {
  wanted = found else return []
  start = origins.count(origin => origin < wanted.start)
  end = origins.count(origin => origin < wanted.end)
  if start < end { [Span { start, end }] } else { [] }
}

// `tui.wrap` gives a soft hyphen no room, though it's drawn in a column. So it's given this
// Armenian hyphen instead, which has as many bytes and also lets a row end.
const soft_hyphen = "\u{ad}"
const drawn_hyphen = "\u{58a}"

// Returns where in the text each of its rows ends. Even an empty text has a row.
fn row_ends(shown: Str, width: Size) -> List<Size> {
  if shown.is_empty() { return [0] }
  var ends = List<Size>(), start = 0
  for runs in tui.wrap([tui.Run { text: shown.replace(soft_hyphen, drawn_hyphen) }], width) {
    end = start + runs.sum(run => run.text.size)

    // Spaces of any kind may pass the edge.
    (words, _) = unicode.split_suffix_where(shown[start..end], char => char.is_space())
    for split in splits_if_wide(words, width) { ends.push(start + split) }
    ends.push(end)
    start = end
  }

  ends
}

// `tui.wrap` never splits a grapheme, however wide it is. No character takes over two columns.
fn splits_if_wide(row: Str, width: Size) -> List<Size> {
  if tui.display_width(row) <= width { return [] }
  var splits = List<Size>(), at = 0
  for count, char in row.char_list() {
    if count > 0 and count % max(width / 2, 1) == 0 { splits.push(at) }
    at += char.utf8_size()
  }

  splits
}

// Any number of spaces may pass a row's edge. This keeps no more plain ones than could be seen.
fn fitted(row: Str, width: Size) -> Str { row.first_bytes(row.trim_end().size + width) }

// The preview is narrow, so tab stops are closer than a terminal's.
const tab_width = 4

// Turns tabs into spaces and other controls into stand-ins, which take up room before a tab stop.
// For each byte of that text, it also returns where its character is in the file.
fn printable_line(line: [u8], start: Size) -> (Text, List<Size>) {
  var expanded = "", origins = List<Size>(), gap = 0, at = 0
  for piece in line.split('\t') {
    for _ in 0..gap {
      expanded.push(' ')
      origins.push(start + at - 1)
    }

    shown = printable.of(piece.utf8_lossy())
    expanded.add(shown)
    for char in shown.chars {
      origins.grow_by(char.utf8_size(), start + at)
      at += characters.size_at(line, at)
    }

    gap = tab_width - tui.display_width(shown) % tab_width
    at += 1
  }

  (expanded, origins)
}

// A hex row has an offset, the bytes in hex, and the same bytes as ASCII.
pub type HexShape { offset_digits: Size, pub readonly per_row: Size }

pub fn HexShape.new(file_size: Size, width: Size) -> HexShape {
  offset_digits = max(file_size - 1, 0).hex(4).size
  per_row = [16, 8, 4, 2].first_where(count => offset_digits + 2 + 4 * count <= width) else 1
  HexShape { offset_digits, per_row }
}

// `start` is where the bytes are in the file.
pub fn HexShape.rows(self, bytes: [u8], start: Size, found: Span? = none) -> List<Row> {
  claim are_consecutive(result)

  var rows = List<Row>(), offset = start
  for chunk in bytes.chunks(@per_row) {
    invariant are_consecutive(rows) and if rows.last() is some(last) { last.bytes.end == offset }

    span = Span { start: offset, end: offset + chunk.size }
    digits = chunk.map(byte => Int(byte).hex(2)).join(" ").pad_end(3 * @per_row - 1)
    letters = chunk.map(byte => if byte is ' '..='~' { "{Char(byte)}" } else { "." }).join("")
    text = "{offset.hex(@offset_digits)}  {digits} {letters}"
    rows.push(Row { bytes: span, text, marked: @marked_in(span, found) })
    offset = span.end
  }

  rows
}

fn HexShape.marked_in(self, row: Span, found: Span?) -> List<Span> {
  wanted = found else return []
  if not wanted.overlaps(row) { return [] }
  first = max(wanted.start, row.start) - row.start
  end = min(wanted.end, row.end) - row.start
  digits = @offset_digits + 2
  letters = digits + 3 * @per_row
  [
    Span { start: digits + 3 * first, end: digits + 3 * end - 1 },
    Span { start: letters + first, end: letters + end },
  ]
}
