import random
import unicode
import extra/tui

fn is_text(sample: [u8]) -> Bool { Preview.of(sample) is :text(_) }

expect is_text("plain\r\nlines\t") and is_text("привет, 世界") and is_text("\x1b[31mred\x1b[0m")
expect is_text(concat(["un caf", [0xe9], " au lait"]))
expect is_text(concat(["a log with one bell \x07 and a cut character ", [0xe4, 0xb8]]))
expect not is_text("almost all text, but for one NUL\x00")
expect not is_text([0xff, 0xd8, 0xff, 0xe0, 'J', 'F', 'I', 'F'])
expect is_text("123456789\x01") and not is_text("12345678\x01")

test "a replacement character that's really in the file isn't invalid UTF-8" {
  expect is_text("Jos\u{fffd}\n") and is_text("name: \u{fffd}\u{fffd}\u{fffd}\u{fffd}\n")
  expect is_text(concat(["\u{fffd}".repeat(9), [0xff]]))
  expect not is_text(concat(["\u{fffd}".repeat(8), [0xff]]))
}

test "the only controls that a text file may be full of are those in manuals and logs" {
  char = Char.of(u32(each(0..=0xff))) else panic("it's a character")
  is_usual = "\x08\t\n\x0b\x0c\r\x1b".chars.has(char)
  expect is_text("{char}") == (is_usual or char is ' '..='~' | '\u{a0}'..='\u{ff}')
}

test "noise is shown as hex, even with no NUL in it" {
  var rng = random.new(7)
  expect not is_text(List.filled_by(500, _ => u8(1 + rng.below(255))))
}

test "text wraps between words, and inside a word that's too long" {
  preview = Preview.of("\u{feff}one two three\r\n\r\nabcdefghijkl\n日本語日本語")
  expect preview.rows(9, 10) == ["one two", "three", "", "abcdefghi", "jkl", "日本語日", "本語"]
  expect preview.rows(9, 1) == ["one two"]
}

test "characters that are joined into something wider than a row are wrapped too" {
  joined = each("😀" + "\u{200d}😀".repeat(8), "क्".repeat(30))
  rows = Preview.of(joined).rows(10, 20)
  expect rows.all(row => tui.display_width(row) <= 10) and rows.join("") == joined
}

test "tabs become spaces, and other control characters pictures" {
  expect Preview.of("\ta\tbcde\tf").rows(40, 5) == ["    a   bcde    f"]
  expect Preview.of("\x1b[2Jover\rwritten\x0c").rows(40, 5) == ["␛[2Jover␍written␌"]
}

test "a direction mark doesn't move the tab stops" {
  expect Preview.of("\u{200e}ab\tc").rows(40, 5) == ["\u{fffd}ab c"]
}

test "a tab reaches a tab stop, whatever is drawn before it" (cells: List<Text>) {
  line = cells.map(cell => cell.replace("\n", "") + "\t").join("")
  expect text_rows(line + "end", 1_000_000, 1) is [row]
    and row.ends_with("end")
    and tui.display_width(row) % 4 == 3
}

test "hex has as many bytes in a row as fit" {
  preview = Preview.of("\x7fELF\x02\x01\x01\x00\x1b[")
  expect preview.rows(38, 5)
    == ["0000  7f 45 4c 46 02 01 01 00 .ELF....", "0008  1b 5b                   .["]
  expect preview.rows(37, 2) == ["0000  7f 45 4c 46 .ELF", "0004  02 01 01 00 ...."]
}

test "hex shows each printable ASCII byte as itself, and any other as a dot" {
  byte = u8(each(0..=0xff))
  letter = if 0x20 <= byte <= 0x7e { "{Char(byte)}" } else { "." }
  expect hex_rows([byte], 10, 1) == ["0000  {Int(byte).hex(2)} {letter}"]
}

type Width = Int where 10 <= it <= 100

test "wrapping loses nothing but spaces, and every row fits" (text: Text, width: Width) {
  rows = text_rows(text, width, 1_000_000)
  for row in rows {
    (words, _) = unicode.split_suffix_where(row, char => char.is_space())
    expect tui.display_width(words) <= width
  }

  lines = text.lines().map(line => printable.of(line.replace("\t", "")))
  expect rows.join("").replace(" ", "") == lines.join("").replace(" ", "")
}

test "the hex digits read back as the bytes" (bytes: List<u8>, width: Width) {
  var read = List<u8>()
  for row in hex_rows(bytes, width, bytes.size) {
    words = row.words().list()
    expect row.size <= width and words[0].parse_digits(16) == read.size
    count =
      min(bytes.size - read.size, [16, 8, 4, 2, 1].first_where(n => 6 + 4 * n <= width) else 0)
    for word in words[1..=count] { read.push(u8(word.parse_digits(16) else panic("not hex"))) }
  }

  expect read == bytes
}
