// How folders are sorted. Subfolders always come before files.
import ./entry { Entry }

pub table SortKey | title: Str      | reversed_title: Str {
  name            | "A to Z"        | "Z to A"
  size            | "largest first" | "smallest first"
  modified        | "newest first"  | "oldest first"
}

pub data Order { key: SortKey = :name, is_reversed: Bool = false }

pub fn Order.title(self) -> Str {
  if @is_reversed { @key.reversed_title } else { @key.title }
}

pub fn Order.next(self) -> Order {
  Order { key: SortKey.all[(Int(@key) + 1) % SortKey.all.size] }
}

pub fn Order.reversed(self) -> Order { Order { ..self, is_reversed: not @is_reversed } }

// Ties go by name, so the result doesn't depend on the order that the entries were in.
pub fn Order.sorted(self, take entries: List<Entry>) -> Frozen<List<Entry>> {
  claim is_permutation(result.value, old entries)
  claim every i in 1..result.size {
    if result[i].kind is :folder { result[i - 1].kind is :folder }
  }

  entries.sort_by(entry => (@rank(entry), entry.key[..], entry.name[..]))
  if @is_reversed { entries.reverse() }
  entries.sort_by(entry => entry.kind is not :folder)
  Frozen.of(entries)
}

fn Order.rank(self, entry: Entry) -> Int {
  match @key {
    :name => 0
    :size => -(entry.size else 0)
    :modified => -(entry.modified?.micros() else 0)
  }
}
