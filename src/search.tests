import tasks
import unicode
import ./entry { Entry }
import ./helpers { source_of }

fn found_in(text: Str, typed: Str) -> List<Text> {
  matches(text, search_key(typed)).map(found => Text(text[found.start..found.end]))
}

test "case is ignored, and accents aren't, however they're stored" {
  text = "CAFE\u{301} cafe Café \u{212a}m"
  expect found_in(text, "café") == ["CAFE\u{301}", "Café"] and found_in(text, "CAFE") == ["cafe"]
  expect found_in(text, "km") == ["\u{212a}m"] and found_in(text, "") == []
}

expect found_in("aAa", "aa") == ["aA", "Aa"]

const pieces: List<List<u8>> = [
  "e",
  "É",
  "\u{301}",
  "\u{323}",
  "k",
  "\u{212a}",
  "\u{1100}",
  "\u{1161}",
  "가",
  "\r",
  "\n",
].map(text => copy text.bytes) + [[0xe4], [0xb8]]

type Piece = Int where 0 <= it < pieces.size

test "a search matches a file's text just as a filter matches a name" (
  chosen: List<Piece>,
  first: Piece,
  second: Piece?,
) {
  bytes = chosen.flat_map(piece => pieces[piece])
  query =
    Filter.new((pieces[first] + (second.map(piece => copy pieces[piece]) else [])).utf8_lossy())
  source = source_of(bytes)
  for found in [first_from(source, query, 0), last_before(source, query, bytes.size)] {
    expect (found is not none) == query.accepts(Entry.new(bytes.utf8_lossy(), :file))
    if found is some(span) {
      expect query.accepts(Entry.new(bytes[span.start..span.end].utf8_lossy(), :file))
    }
  }
}

test "the edge of a chunk neither hides a match nor makes one" {
  word = "\u{212a}\u{212a}e\u{301}"
  filler = "x".repeat(chunk_size - each(0..=word.size))
  source = source_of(filler + word + filler)
  span = Span { start: filler.size, end: filler.size + word.size }
  for (typed, expected) in [
    ("kké", some(span)),
    ("kke", none),
    ("\u{301}", none),
    ("\u{fffd}", none),
  ] {
    expect first_from(source, Filter.new(typed), 0) == expected
    expect last_before(source, Filter.new(typed), source.size()) == expected
  }
}

test "a match is found inside a grapheme of any length" {
  lead = "क्".repeat(50_000)
  expect first_from(source_of(lead + "ख"), Filter.new("ख"), 0)?.start == lead.size
}

test "no character shrinks more than a chunk allows for" {
  for code in 0..0x30000 {
    text = "{Char.of(u32(code)) else continue}"
    expect max(text.size, unicode.nfd(text).size) <= max_shrinkage * search_key(text).size
  }
}

test "a search that's cancelled stops, even if it needs no disk" {
  tasks.cancel_when(
    () => {
      _ = tasks.sleep(1s)
      expect first_from(source_of("a"), Filter.new("a"), 0) fails io.Error { reason: :canceled, .. }
    },
    () => {},
  )
}
