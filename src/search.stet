// Finds a filter's text in a file, a chunk at a time.
import io
import ./characters
import ./disk { Source }
import ./entry { Filter, search_key }
import ./layout { Span }

// The screen only gets its turn between two chunks.
const chunk_size = 128 * 1024

// Returns the first match that starts at `from` or later.
pub fn first_from(source: Source, query: Filter, from: Size) -> Span? fails io.Error {
  var start = from
  while start < source.size() {
    end = min(start + chunk_size, source.size())
    if starting_in(source, query, Span { start, end }).first() is some(found) { return found }
    start = end
  }

  none
}

// Returns the last match that starts before `limit`.
pub fn last_before(source: Source, query: Filter, limit: Size) -> Span? fails io.Error {
  var end = min(limit, source.size())
  while end > 0 {
    start = max(end - chunk_size, 0)
    if starting_in(source, query, Span { start, end }).last() is some(found) { return found }
    end = start
  }

  none
}

pub fn is_match(source: Source, query: Filter, span: Span) -> Bool fails io.Error {
  span.end <= source.size() and starting_in(source, query, span).has(span)
}

// No text is over this many times the size of its key.
const max_shrinkage = 4

fn starting_in(source: Source, query: Filter, chunk: Span) -> List<Span> fails io.Error {
  from = max(chunk.start - characters.context, 0)
  bytes = source.read(from, chunk.end + max_shrinkage * query.key.size + characters.context)
  matches(bytes, query.key)
    .map(found => Span { start: from + found.start, end: from + found.end })
    .filter(found => chunk.has(found.start))
}

// Returns every match in order, each widened to whole characters. They may overlap.
fn matches(bytes: [u8], query_key: Str) -> List<Span> {
  if query_key.is_empty() or not search_key(bytes.utf8_lossy()).contains(query_key) { return [] }

  // A key isn't the size of its text, so this has where each of its bytes came from.
  var key = "", origins = List<Size>()
  characters.each_one(bytes, (character, start) => {
    key.add(search_key(character))
    origins.grow_to(key.size, start)
  })

  var found = List<Span>(), at = 0
  while key.bytes[at..].find_bytes(query_key) is some(skipped) {
    at += skipped
    last = at + query_key.size - 1
    end = origins[last..].first_where(origin => origin > origins[last]) else bytes.size
    found.push(Span { start: origins[at], end })
    at += 1
  }

  found
}
