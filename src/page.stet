// Reads one screenful of rows, from anywhere in a file.
import io
import ./block { Block }
import ./disk { Source }
import ./layout { HexShape, Row, Span, are_consecutive }

pub type Form = text | hex

// The room that the screen has for a file's rows.
pub data Area { width: Extent, height: Extent }

pub type Extent = Size where it >= 1

pub type Page {
  pub readonly rows: List<Row>,
  pub readonly form: Form,
  pub readonly area: Area,
  pub readonly file_size: Size,
}
  // Nothing on a page is skipped, doubled or out of order, or falls below the screen.
  claim are_consecutive(@rows) and @rows.size <= @area.height

pub spec fn Page.shows(self, byte: Int) -> Bool {
  any row in @rows { row.bytes.has(byte) }
}

// Returns the page whose top is `shift` rows below the row that has the byte `at`, as far as the
// file's ends allow. If `at` is past the end, that's the last page.
pub fn Page.read(
  source: Source,
  form: Form,
  area: Area,
  at: Size,
  shift: Int = 0,
  found: Span? = none,
) -> Page fails io.Error {
  claim if succeeds {
    result.form == form and result.area == area and result.file_size == source.size()
  }

  // Scrolling stops with the last row at the bottom, so a page is full unless it's the whole file.
  claim if succeeds {
    result.rows.size == area.height
      or (result.bytes().start == 0 and result.bytes().end >= source.size())
  }

  // The byte that's asked for is on the page, unless the shift takes it off.
  claim if succeeds and at < source.size() and -area.height < shift <= 0 { result.shows(at) }

  file_size = source.size()
  if file_size == 0 { return Page { rows: [], form, area, file_size } }

  (anchor, wanted) = if at < file_size { (at, shift) } else { (file_size - 1, 0) }
  var finder = RowFinder { form, width: area.width, found }
  var rows = finder.rows_around(source, anchor)
  var top = wanted + (rows.find_where(row => row.bytes.has(anchor)) else panic("a byte has a row"))
  while rows.size < max(top, 0) + area.height and span_of(rows).end < file_size {
    invariant are_consecutive(rows)
      and 0 <= top - wanted < rows.size
      and rows[top - wanted].bytes.has(anchor)

    below = finder.rows_around(source, span_of(rows).end)
    rows = joined(rows, below)
  }

  spec var held = top - wanted
  top = min(top, rows.size - area.height)
  while top < 0 and span_of(rows).start > 0 {
    invariant are_consecutive(rows) and 0 <= held < rows.size and rows[held].bytes.has(anchor)
    invariant top + area.height <= rows.size
    invariant if -area.height < wanted <= 0 { top <= held < top + area.height }

    above = finder.rows_around(source, span_of(rows).start - 1)
    top += above.size
    spec held += above.size
    rows = joined(above, rows)
  }

  Page { rows: copy rows[max(top, 0)..].first_items(area.height), form, area, file_size }
}

fn span_of(rows: [Row]) -> Span {
  Span { start: rows.first()?.bytes.start else 0, end: rows.last()?.bytes.end else 0 }
}

// Rows only fail to meet if the file was rewritten between two reads.
fn joined(take above: List<Row>, take below: List<Row>) -> List<Row> fails io.Error {
  claim if succeeds { result == old above + old below }
  claim if succeeds and are_consecutive(old above) and are_consecutive(old below) {
    are_consecutive(result)
  }

  if above.last()?.bytes.end != below.first()?.bytes.start { fail io.error(".", :changed) }
  above.append(below)
  above
}

// `block` is the one that was last read, since the next line is usually in it too.
type RowFinder { form: Form, width: Size, found: Span?, block: Block? = none }

// Returns the row that has the byte `at`, and any others of its line.
fn RowFinder.rows_around(edit self, source: Source, at: Size) -> List<Row> fails io.Error {
  claim if succeeds { are_consecutive(result) }

  match @form {
    :hex => {
      shape = HexShape.new(source.size(), @width)
      start = at - at % shape.per_row
      shape.rows(source.read(start, start + shape.per_row), start, @found)
    }
    :text => {
      if @block is some(last) and last.has(at) { return last.line_rows(at, @width, @found) }
      block = Block.around(source, at)
      rows = block.line_rows(at, @width, @found)
      @block = block
      rows
    }
  }
}

// The part of the file that's on the page.
pub fn Page.bytes(self) -> Span { span_of(@rows) }

pub fn Page.percent(self) -> Int {
  if @file_size == 0 { 100 } else { @bytes().end * 100 / @file_size }
}
