import unicode

fn rows_of(line: [u8], width: Size) -> List<Row> {
  line_rows(Line { text: line, start: 100 }, width)
}

test "a row knows its bytes, whatever is drawn for them" {
  rows = rows_of(concat(["\ta\x1b é", [0xe4, 0xb8], "b last one"]), 7)
  expect rows.map(row => row.text) == ["    a␛ ", "é\u{fffd}b ", "last ", "one"]
  expect rows.map(row => row.bytes.end) == [104, 110, 115, 119]
}

type Width = Int where 1 <= it <= 20

table Piece | bytes: [u8] {
  letter    | "a"
  space     | " "
  tab       | "\t"
  bracket   | "("
  wide      | "日"
  accent    | "\u{301}"
  joined    | "\u{200d}😀"
  escape    | "\x1b"
  lead      | [0xf0]
  trail     | [0x9f]
}

test "a line's rows share out its bytes, and each shows its own" (
  pieces: List<Piece>,
  width: Width,
) {
  line = pieces.flat_map(piece => copy piece.bytes)
  var start = 100
  for row in rows_of(line, width) {
    expect row.bytes.start == start and start < row.bytes.end
    own = line[start - 100..min(row.bytes.end - 100, line.size)].utf8_lossy()
    expect row.text.replace(" ", "") == printable.of(own.replace("\t", "").replace(" ", ""))
    start = row.bytes.end
  }

  expect start == 100 + line.size + 1
}

// What may end a syllable. Of the spaces, the first is the ordinary one and the last is wide.
const joints: List<Text> = [
  "\u{ad}",
  "\u{200b}",
  "\u{2010}",
  " ",
  "\u{1680}",
  "\u{2000}",
  "\u{2002}",
  "\u{2003}",
  "\u{2009}",
  "\u{200a}",
  "\u{205f}",
  "\u{3000}",
]

const letters: List<Text> = ["a", "é", "e\u{301}", "ж", "a\u{2060}b"]

type Syllable { letter: Letter, length: Length, joint: Joint }
type Letter = Int where 0 <= it < letters.size
type Length = Int where 1 <= it <= 4
type Joint = Int where 0 <= it < joints.size
type Room = Int where 9 <= it <= 30  // Any one syllable fits.

fn ink_width(text: Str) -> Size { tui.display_width(unicode.trim(text)) }

test "each row has as many whole syllables as fit when they're drawn" (
  syllables: List<Syllable>,
  width: Room,
) {
  var expected: List<Text> = [""]
  for syllable in syllables {
    text = letters[syllable.letter].repeat(syllable.length) + joints[syllable.joint]
    last = expected.size - 1
    if ink_width(expected[last] + text) <= width {
      expected[last].add(text)
    } else {
      expected.push(text)
    }
  }

  expect rows_of(expected.join(""), width).map(row => row.text) == expected
}

test "a hex row makes room for its file's longest offset" {
  expect HexShape.new(10 << 30, 75).per_row == 16 and HexShape.new(10 << 30, 74).per_row == 8
  expect HexShape.new(10 << 30, 20).rows("abc", 0xd0).map(row => row.text)
    == ["0000000d0  61 62 ab", "0000000d2  63    c"]
}
