// A folder's entries, with a cursor on one of them.
import ./entry { Entry }

// The list is Frozen because the event loop copies the whole state at each key.
pub type Column { pub readonly shown: Frozen<List<Entry>>, pub readonly cursor: Size }
  claim @cursor < @shown.size or @cursor == 0

// What's remembered of a column. The cursor is a name, since a row number would go stale.
pub data Spot { cursor: Text? = none }

pub spec fn Column.is_on(self, name: Str) -> Bool {
  @cursor < @shown.size and @shown[@cursor].name == name
}

pub spec fn Column.has_restored(self, entries: [Entry], spot: Spot) -> Bool {
  if spot.cursor is some(name) and entries.any(entry => entry.name == name) { @is_on(name) }
}

// If the spot's entry is gone, the cursor starts at the top.
pub fn Column.new(take entries: List<Entry>, spot: Spot) -> Column {
  claim result.has_restored(old entries, spot)

  cursor = entries.find_where(entry => entry.name == spot.cursor) else 0
  Column { shown: Frozen.of(entries), cursor }
}

pub fn Column.spot(self) -> Spot { Spot { cursor: @selected()?.name } }

pub fn Column.selected(self) -> read Entry? { @shown.get(@cursor) }

pub type Motion = up(Size) | down(Size) | first | last

// The cursor stops at either end.
pub fn Column.move_cursor(edit self, motion: Motion) {
  last = max(@shown.size - 1, 0)
  @cursor = match motion {
    :up(rows) => max(@cursor - rows, 0)
    :down(rows) => min(@cursor + rows, last)
    :first => 0
    :last => last
  }
}

// Returns the entry that goes in the top one of `rows` rows. A long list scrolls so that the cursor
// stays in the middle.
pub fn Column.first_in_view(self, rows: Size) -> Size {
  // The cursor is in view, and no row is wasted.
  claim if rows > 0 { result <= @cursor < result + rows }
  claim result == 0 or result + rows <= @shown.size

  max(min(@cursor - rows / 2, @shown.size - rows), 0)
}
