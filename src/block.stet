// Divides a file into blocks that can each be laid out alone. Where they meet depends only on the
// bytes nearby, so a row is the same from whichever side it's reached, however large the file is.
import io
import ./characters
import ./disk { Source }
import ./layout { Line, Row, Span }

// A line of up to this size is never split between blocks.
pub const block_size = 64 * 1024

pub type Block { start: Size, bytes: List<u8> }

pub fn Block.has(self, at: Size) -> Bool { @start <= at < @start + @bytes.size }

pub fn Block.around(source: Source, at: Size) -> Block fails io.Error {
  require at < source.size()

  var mark = at - at % block_size
  var start = edge_before(source, mark)
  loop {
    mark += block_size
    end = if mark < source.size() { edge_before(source, mark) } else { source.size() }
    if at < end { return Block { start, bytes: source.read(start, end) } }
    start = end
  }
}

// Each multiple of `block_size` gives an edge between blocks. It's the start of the line there, or
// if that's too far back, the start of a character.
fn edge_before(source: Source, mark: Size) -> Size fails io.Error {
  from = max(mark - block_size - "\r\n".size, 0)
  bytes = source.read(from, mark + characters.context)
  if bytes[..mark - from].find_last('\n') is some(at) { return from + at + 1 }
  if from == 0 { return 0 }

  // If the line ends at the mark, this leaves its last row more than a line break.
  from + characters.start_of(bytes, mark - from - "\r\n".size)
}

const byte_order_mark = "\u{feff}"

// Returns the rows of the line that has the file's byte `at`, as far as that line is in this block.
pub fn Block.line_rows(self, at: Size, width: Size, found: Span?) -> List<Row> {
  require @has(at)

  index = at - @start
  from = if @bytes[..index].find_last('\n') is some(before) { before + 1 } else { 0 }
  to = if @bytes[index..].find('\n') is some(after) { index + after + 1 } else { @bytes.size }

  whole = @bytes[from..to]
  unbroken = whole.strip_suffix("\r\n") else whole.strip_suffix("\n") else whole
  has_mark = @start + from == 0 and unbroken.starts_with(byte_order_mark)
  mark_size = if has_mark { byte_order_mark.size } else { 0 }
  line = Line {
    text: unbroken[mark_size..],
    start: @start + from + mark_size,
    mark_size,
    break_size: whole.size - unbroken.size,
  }

  layout.line_rows(line, width, found)
}
