// Makes names and file contents safe to show on a terminal.

// The characters that a terminal may obey: C0, DEL and C1, and those that reorder a line.
pub spec fn is_control(char: Char) -> Bool {
  Int(char) is 0..=0x1f | 0x7f..=0x9f | 0x202a..=0x202e | 0x2066..=0x2069
}

pub spec fn has_no_controls(text: Str) -> Bool {
  every char in text.chars.remaining() { not is_control(char) }
}

// Unicode has a picture for each C0 character, such as ␛ for Escape, in the same order from here.
const first_picture = 0x2400

fn stand_in(char: Char) -> Char {
  claim not is_control(result) and not result.is_unsafe_to_print()
  claim result == char or char.is_unsafe_to_print()

  match Int(char) {
    0..=0x1f => Char.of(u32(first_picture + Int(char))) else panic("a picture is a character")
    0x7f => '␡'
    _ if char.is_unsafe_to_print() => '\u{fffd}'
    else => char
  }
}

// Returns the text with a visible stand-in for each control character.
pub fn of(text: Str) -> Text {
  claim has_no_controls(result)
  claim result.chars.remaining() == text.chars.remaining().map(stand_in)

  var shown = ""
  for char in text.chars {
    invariant shown.chars.remaining() + _rest.chars.remaining().map(stand_in)
      == text.chars.remaining().map(stand_in)

    shown.push_char(stand_in(char))
  }

  shown
}

expect of("naïve 日本語.txt") == "naïve 日本語.txt"
expect of("\x1b[2J\r\n\t\x00\x7f") == "␛[2J␍␊␉␀␡"
expect of("\u{9b}2J \u{202e}gpj.exe") == "\u{fffd}2J \u{fffd}gpj.exe"
