// Lays a file's bytes out in rows, as wrapped text or as hex.
import extra/tui
import ./characters
import ./printable

// The bytes from `start` up to `end`, which isn't one of them.
pub data Span { start: Size, end: Size }

pub fn Span.has(self, at: Int) -> Bool { @start <= at < @end }

pub fn Span.overlaps(self, other: Span) -> Bool { @start < other.end and other.start < @end }

// `bytes` is the part of the file that the row stands for.
pub type Row { pub readonly bytes: Span, pub readonly text: Text, origins: Origins }

// For text, this is where each of its bytes came from. For hex, it's where two of its parts start.
type Origins = text(List<Size>) | hex(digits: Size, letters: Size)

// Returns the parts of the row's text that show these bytes of the file.
pub fn Row.parts_showing(self, wanted: Span) -> List<Span> {
  if not @bytes.overlaps(wanted) { return [] }
  match @origins {
    :text(origins) => [
      Span {
        start: origins.count(origin => origin < wanted.start),
        end: origins.count(origin => origin < wanted.end),
      },
    ]
    :hex(digits, letters) => {
      (first, end) =
        (max(wanted.start - @bytes.start, 0), min(wanted.end, @bytes.end) - @bytes.start)
      [
        Span { start: digits + 3 * first, end: digits + 3 * end - 1 },
        Span { start: letters + first, end: letters + end },
      ]
    }
  }
}

// `bytes` is where the line is in the file, with its line break, which `line` leaves out.
pub fn line_rows(line: [u8], width: Size, bytes: Span) -> List<Row> {
  (shown, origins) = printable_line(line, bytes.start)
  var rows = List<Row>(), start = bytes.start, from = 0
  for to in row_ends(shown, width) {
    end = if to == shown.size { bytes.end } else { origins[to] }

    // A break among a tab's spaces could leave a row that stands for nothing.
    if start < end {
      text = fitted(shown[from..to], width)
      rows.push(Row {
        bytes: Span { start, end },
        text,
        origins: :text(origins[from..from + text.size]),
      })
    }

    (start, from) = (end, to)
  }

  rows
}

// Returns where in the text each of its rows ends. Even an empty text has a row.
fn row_ends(shown: Str, width: Size) -> List<Size> {
  if shown.is_empty() { return [0] }
  var ends = List<Size>(), start = 0
  for runs in tui.wrap([tui.Run { text: shown }], width) {
    end = start + runs.sum(run => run.text.size)
    for split in splits_if_wide(shown[start..end].trim_end(), width) { ends.push(start + split) }
    ends.push(end)
    start = end
  }

  ends
}

// `tui.wrap` never splits a grapheme, however wide it is. No character takes over two columns.
fn splits_if_wide(row: Str, width: Size) -> List<Size> {
  if tui.display_width(row) <= width { return [] }
  var splits = List<Size>(), at = 0
  for count, char in row.char_list() {
    if count > 0 and count % max(width / 2, 1) == 0 { splits.push(at) }
    at += char.utf8_size()
  }

  splits
}

// Any number of spaces may pass a row's edge. This keeps no more than could be seen.
fn fitted(row: Str, width: Size) -> Str { row.first_bytes(row.trim_end().size + width) }

// The preview is narrow, so tab stops are closer than a terminal's.
const tab_width = 4

// Turns tabs into spaces and other controls into stand-ins, which take up room before a tab stop.
// For each byte of that text, it also returns where its character is in the file.
fn printable_line(line: [u8], start: Size) -> (Text, List<Size>) {
  var expanded = "", origins = List<Size>(), gap = 0, at = 0
  for piece in line.split('\t') {
    for _ in 0..gap {
      expanded.push(' ')
      origins.push(start + at - 1)
    }

    shown = printable.of(piece.utf8_lossy())
    expanded.add(shown)
    for char in shown.chars {
      origins.grow_by(char.utf8_size(), start + at)
      at += characters.size_at(line, at)
    }

    gap = tab_width - tui.display_width(shown) % tab_width
    at += 1
  }

  (expanded, origins)
}

// A hex row has an offset, the bytes in hex, and the same bytes as ASCII.
pub type HexShape { offset_digits: Size, pub readonly per_row: Size }

pub fn HexShape.new(file_size: Size, width: Size) -> HexShape {
  offset_digits = max(file_size - 1, 0).hex(4).size
  per_row = [16, 8, 4, 2].first_where(count => offset_digits + 2 + 4 * count <= width) else 1
  HexShape { offset_digits, per_row }
}

// `start` is where the bytes are in the file.
pub fn HexShape.rows(self, bytes: [u8], start: Size) -> List<Row> {
  var rows = List<Row>()
  for chunk in bytes.chunks(@per_row) {
    offset = start + rows.size * @per_row
    digits = chunk.map(byte => Int(byte).hex(2)).join(" ").pad_end(3 * @per_row - 1)
    letters = chunk.map(byte => if byte is ' '..='~' { "{Char(byte)}" } else { "." }).join("")
    rows.push(Row {
      bytes: Span { start: offset, end: offset + chunk.size },
      text: "{offset.hex(@offset_digits)}  {digits} {letters}",
      origins: :hex(@offset_digits + 2, @offset_digits + 2 + 3 * @per_row),
    })
  }

  rows
}
