import random
import ./block { block_size }
import ./helpers { source_of }
import ./preview { Preview }

fn texts(rows: [Row]) -> List<Text> { rows.map(row => Text(row.text.trim_end())) }

// Scrolls `step` rows at a time from one end to the other, and returns the rows that came on
// screen.
fn scroll_through(bytes: [u8], form: Form, area: Area, step: Int) -> List<Text> {
  source = source_of(bytes)
  var page = Page.read(source, form, area, if step > 0 { 0 } else { bytes.size })
  var seen = texts(page.rows)
  loop {
    was = page.bytes()
    page = Page.read(source, form, area, was.start, step)
    fresh = texts(page.rows.filter(row => not was.has(row.bytes.start)))
    if fresh.is_empty() { return seen }
    expect page.rows.size == area.height
    expect fresh.size == step.abs() or page.bytes().start == 0 or page.bytes().end == bytes.size
    seen = if step > 0 { seen + fresh } else { fresh + seen }
  }
}

const pieces: List<List<u8>> = [
  "word",
  " ",
  "\t",
  "\n",
  "\r",
  "日",
  "\u{301}",
  "\u{feff}",
  "\x00",
].map(text => copy text.bytes) + [[0xe4], [0xb8]]

type Piece = Int where 0 <= it < pieces.size
type Width = Int where 1 <= it <= 40
type Height = Int where 1 <= it <= 6

test "scrolling either way shows the rows of a preview that has room for the whole file" (
  chosen: List<Piece>,
  form: Form,
  width: Width,
  height: Height,
) {
  bytes = chosen.flat_map(piece => pieces[piece])
  whole: Preview = if form is :text { :text(bytes.utf8_lossy()) } else { :hex(bytes) }
  rows = whole.rows(width, 1_000_000).map(row => Text(row.trim_end()))

  // A byte-order mark alone has no line to preview, but its bytes need a row.
  expected = if rows.is_empty() and not bytes.is_empty() { [Text()] } else { rows }
  for step in [1, -1, height, -height] {
    expect scroll_through(bytes, form, Area { width, height }, step) == expected
  }
}

const tall = Area { width: 80, height: 700 }

test "a line of 64 KiB has no extra breaks, wherever it lies" {
  lead = "a".repeat(block_size + each(-3..=0))
  text = "{lead}\n{"x".repeat(65_536)}{each("\n", "\r\n")}end"
  expect scroll_through(text, :text, tall, each(700, -700)) == Preview.of(text).rows(80, 1_000_000)
}

test "a line over 64 KiB is only broken between characters" {
  character = each("é", "😀", "e\u{301}", "👩\u{200d}🚀")
  lead = "x".repeat(each(0..3))
  text = lead + character.repeat(140_000 / character.size)
  rows = scroll_through(text, :text, tall, 700)
  expect rows.join("") == text and rows[1..].all(row => row.starts_with(character))
  expect scroll_through(text, :text, tall, -700) == rows
}

test "a line over 64 KiB that ends near a block's edge gains no empty row" {
  line = "x".repeat(2 * block_size + each(-3..=1))
  rows = scroll_through("{line}\r\nend", :text, tall, 700)
  expect rows.join("") == line + "end" and not rows.has("")
}

test "a mix of long and short lines is the same going down and going up" {
  var rng = random.new(each(1..=3)), bytes = List<u8>()
  for _ in 0..8 {
    for _ in 0..rng.below([5, 20_000, 60_000][rng.below(3)]) {
      bytes.extend(pieces[rng.below(pieces.size)].replace("\n", ""))
    }

    bytes.push('\n')
  }

  rows = scroll_through(bytes, :text, tall, 700)
  expect scroll_through(bytes, :text, tall, -700) == rows
  whole = Preview.text(bytes.utf8_lossy()).rows(80, 1_000_000)
  expect rows.join("").replace(" ", "") == whole.join("").replace(" ", "")
}

test "a place past the end gives the last page, whichever way he was going" {
  page = Page.read(source_of("a\nb\nc\nd"), :text, Area { width: 9, height: 2 }, 7, each(-2..=2))
  expect texts(page.rows) == ["c", "d"] and page.percent() == 100
}
