// A folder's entries, narrowed by a filter and by hiding dot files, with a cursor on one of them.
import ./entry { Dots, Entry, Filter }

// The lists are Frozen because each command works on a copy of the whole app. `intended` is
// where the cursor was meant to be, so that it can return there from a filter that matches nothing.
// `total` is how many entries would be shown with no filter.
pub type Column {
  pub readonly entries: Frozen<List<Entry>>,
  pub readonly filter: Filter,
  pub readonly shown: Frozen<List<Entry>>,
  pub readonly total: Size,
  pub readonly cursor: Size,
  intended: Text?,
}
  claim @cursor < @shown.size or @cursor == 0

// The column leaves out just what its filter and this setting for dot files do.
pub spec fn Column.obeys(self, dots: Dots) -> Bool {
  @shown.value == @entries.filter(entry => not dots.hides(entry.name) and @filter.accepts(entry))
    and @total == @entries.count(entry => not dots.hides(entry.name))
    and @loses_no_other_name(dots)
    and (dots is :shown or @has_no_dot_file())
}

// Only the filter ever leaves out a name that doesn't begin with a dot. This and the next mustn't
// use `hides`, which they check.
spec fn Column.loses_no_other_name(self, dots: Dots) -> Bool {
  every entry in @entries.value {
    if @filter.accepts(entry) and (dots is :shown or entry.name.get(0) != '.') { @shown.has(entry) }
  }
}

spec fn Column.has_no_dot_file(self) -> Bool {
  every entry in @shown.value { entry.name.get(0) != '.' }
}

// What's remembered of a column. The cursor is a name, since a row number would go stale.
pub data Spot { cursor: Text? = none, filter: Filter = Filter.new("") }

pub spec fn Column.is_on(self, name: Str) -> Bool {
  @cursor < @shown.size and @shown[@cursor].name == name
}

pub spec fn Column.is_on_dot_file(self) -> Bool {
  @cursor < @shown.size and @shown[@cursor].name.get(0) == '.'
}

pub spec fn Column.is_on_if_listed(self, name: Str) -> Bool {
  if @entries.any(entry => entry.name == name) { @is_on(name) }
}

// The column has the spot's filter, and its cursor too unless that entry isn't shown.
pub spec fn Column.has_restored(self, spot: Spot, dots: Dots) -> Bool {
  @filter == spot.filter and every entry in @entries.value {
    if spot.cursor == entry.name and spot.filter.accepts(entry) and not dots.hides(entry.name) {
      @is_on(entry.name)
    }
  }
}

// The column has no filter, but its cursor is where the spot's would be. That's on the spot's own
// entry, unless the spot's filter leaves that out and lets another in.
pub spec fn Column.previews(self, spot: Spot) -> Bool {
  has_match = @shown.any(entry => spot.filter.accepts(entry))
  @filter.typed.is_empty()
    and (not has_match or @shown.any(entry => @is_on(entry.name) and spot.filter.accepts(entry)))
    and every entry in @shown.value {
      if spot.cursor == entry.name and (spot.filter.accepts(entry) or not has_match) {
        @is_on(entry.name)
      }
    }
}

// The column has this filter, unless that would leave out the entry under the cursor.
pub spec fn Column.has_kept(self, filter: Filter) -> Bool {
  @filter == filter or @entries.any(entry => @is_on(entry.name) and not filter.accepts(entry))
}

// If the spot's entry is gone, filtered out or hidden, the cursor starts at the top.
pub fn Column.new(take entries: Frozen<List<Entry>>, spot: Spot, dots: Dots) -> Column {
  claim result.entries == old entries and result.obeys(dots) and result.has_restored(spot, dots)

  shown = entries.filter(entry => not dots.hides(entry.name) and spot.filter.accepts(entry))
  total = entries.count(entry => not dots.hides(entry.name))
  cursor = shown.find_where(entry => entry.name == spot.cursor) else 0
  Column {
    entries,
    filter: spot.filter,
    shown: Frozen.of(shown),
    total,
    cursor,
    intended: spot.cursor,
  }
}

// A column beside the current folder isn't filtered, but has its cursor where the filter would.
pub fn Column.unfiltered(take entries: Frozen<List<Entry>>, spot: Spot, dots: Dots) -> Column {
  claim result.entries == old entries and result.obeys(dots) and result.previews(spot)

  var column = Column.new(entries, spot, dots)
  if not spot.filter.typed.is_empty() { column.narrow(Filter.new(""), dots) }
  column
}

pub fn Column.spot(self) -> Spot {
  Spot { cursor: @selected()?.name else @intended, filter: @filter }
}

// The cursor stays on its entry if that's still shown.
pub fn Column.narrow(edit self, take filter: Filter, dots: Dots) {
  self = Column.new(@entries, Spot { ..@spot(), filter }, dots)
}

pub fn Column.selected(self) -> read Entry? { @shown.get(@cursor) }

pub type Motion = up(Size) | down(Size) | first | last

// The cursor stops at either end.
pub fn Column.move_cursor(edit self, motion: Motion) {
  last = max(@shown.size - 1, 0)
  @cursor = match motion {
    :up(rows) => max(@cursor - rows, 0)
    :down(rows) => min(@cursor + rows, last)
    :first => 0
    :last => last
  }
}

// Returns the entry that goes in the top one of `rows` rows. A long list scrolls so that the cursor
// stays in the middle.
pub fn Column.first_in_view(self, rows: Size) -> Size {
  // The cursor is in view, and no row is wasted.
  claim if rows > 0 { result <= @cursor < result + rows }
  claim result == 0 or result + rows <= @shown.size

  max(min(@cursor - rows / 2, @shown.size - rows), 0)
}
