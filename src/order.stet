// How folders are sorted. Subfolders always come before files.
import cores
import runtime
import ./entry { Entry }

pub table SortKey | title: Str      | reversed_title: Str {
  name            | "A to Z"        | "Z to A"
  size            | "largest first" | "smallest first"
  modified        | "newest first"  | "oldest first"
}

pub data Order { key: SortKey = :name, is_reversed: Bool = false }

pub fn Order.title(self) -> Str {
  if @is_reversed { @key.reversed_title } else { @key.title }
}

pub fn Order.next(self) -> Order {
  Order { key: SortKey.all[(Int(@key) + 1) % SortKey.all.size] }
}

pub fn Order.reversed(self) -> Order { Order { ..self, is_reversed: not @is_reversed } }

// Whether `a` may be above `b` when the order isn't reversed. This mustn't use `rank`, which it
// checks.
spec fn may_precede(key: SortKey, a: Entry, b: Entry) -> Bool {
  by_name = a.key < b.key or (a.key == b.key and a.name <= b.name)
  (a_amount, b_amount) = match key {
    :name => return by_name
    :size => (a.size else 0, b.size else 0)
    :modified => (a.modified?.micros() else 0, b.modified?.micros() else 0)
  }

  a_amount > b_amount or (a_amount == b_amount and by_name)
}

pub spec fn Order.is_sorted(self, entries: [Entry]) -> Bool {
  every i in 1..entries.size {
    (above, below) = (entries[i - 1], entries[i])
    if (above.kind is :folder) != (below.kind is :folder) {
      above.kind is :folder
    } else if @is_reversed {
      may_precede(@key, below, above)
    } else {
      may_precede(@key, above, below)
    }
  }
}

// Ties go by name, so the result doesn't depend on the order that the entries were in.
pub fn Order.sorted(self, take entries: List<Entry>) -> Frozen<List<Entry>> {
  claim is_permutation(result.value, old entries)
  claim @is_sorted(result.value)

  entries.sort_by(entry => (@rank(entry), entry.key[..], entry.name[..]))
  if @is_reversed { entries.reverse() }
  entries.sort_by(entry => entry.kind is not :folder)
  Frozen.of(entries)
}

// Sorting a huge folder takes seconds, so this has another thread do it while the screen answers.
// A cancel ends the whole command here, since nothing that it finds would be kept.
pub fn Order.sorted_in_background(self, entries: List<Entry>) -> Frozen<List<Entry>> {
  claim result == @sorted(entries)
  claim is_permutation(result.value, entries) and @is_sorted(result.value)

  cores.compute(() => @sorted(entries)) else runtime.abort_task(:transient("canceled"))
}

fn Order.rank(self, entry: Entry) -> Int {
  match @key {
    :name => 0
    :size => -(entry.size else 0)
    :modified => -(entry.modified?.micros() else 0)
  }
}
