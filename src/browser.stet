// Where the user is, and what's remembered of the folders where he has been. This module is given
// each folder's entries, and doesn't read the disk.
import ./column { Column, Motion, Spot }
import ./entry { Dots, Entry, Filter, Typing }
import ./location { Location }
import ./order { Order }

// `order` and `dots` apply to every folder. `spots` has how each one was when it was last left.
pub type Browser {
  pub readonly location: Location,
  pub readonly column: Column,
  pub readonly order: Order,
  pub readonly dots: Dots,
  spots: Map<Location, Spot>,
}
  claim @order.is_sorted(@column.entries.value)
  claim @column.obeys(@dots)

pub fn Browser.new(start: Location, take entries: List<Entry>) -> Browser {
  (order, dots) = (Order {}, Dots.shown)
  Browser {
    location: start,
    column: Column.new(order.sorted(entries), Spot {}, dots),
    order,
    dots,
    spots: Map(),
  }
}

pub fn Browser.spot_at(self, folder: Location) -> Spot {
  // The current folder's spot is what's on the screen, so that's what is kept when he leaves.
  claim if folder == @location {
    result.filter == @column.filter
      and if @column.selected() is some(entry) { result.cursor == entry.name }
  }

  if folder == @location { @column.spot() } else { @spots.get(folder) else Spot {} }
}

// Returns where the entry under the cursor is.
pub fn Browser.selection(self) -> Location? { @location.child((try @column.selected()).name) }

// What the side columns are beside: the current folder, and the entry under the cursor.
pub data Focus { folder: Location, selection: Location? }

pub fn Browser.focus(self) -> Focus { Focus { folder: @location, selection: @selection() } }

pub fn Browser.is_in_hidden_folder(self) -> Bool {
  @location.names.last() is some(name) and @dots.hides(name)
}

pub fn Browser.move_cursor(edit self, motion: Motion) { @column.move_cursor(motion) }

pub fn Browser.edit_filter(edit self, typing: Typing) {
  @column.narrow(@column.filter.after(typing), @dots)
}

pub fn Browser.toggle_dots(edit self) {
  dots: Dots = if @dots is :shown { :hidden } else { :shown }
  @column.narrow(@column.filter, dots)
  @dots = dots
}

pub fn Browser.sort(edit self, order: Order) {
  claim @order == order and @column.entries == order.sorted(copy old @column.entries.value)

  // The cursor stays on its entry, and the filter stays too.
  claim if (old self).column.selected() is some(entry) { @column.is_on(entry.name) }
  claim @column.filter == old @column.filter

  @order = order
  @column = Column.new(order.sorted_in_background(@column.entries.value), @column.spot(), @dots)
}

// Goes to a folder that holds `entries`. If he's going back, `through` is the entry that he came
// through.
pub fn Browser.arrive(edit self, folder: Location, entries: List<Entry>, through: Text?) {
  claim @location == folder and is_permutation(@column.entries.value, entries)

  // Going back puts the cursor on the entry that he came through, if it's still there.
  claim if through is some(name) { @column.is_on_if_listed(name) }
  claim @column.has_kept((old self).spot_at(folder).filter)

  // Dot files are only shown again if that entry is one of them.
  claim @dots == old @dots or (through is not none and @column.is_on_dot_file())

  // Otherwise the folder is as he left it.
  claim if through is none { @column.has_restored((old self).spot_at(folder), @dots) }

  // No other folder forgets anything.
  claim every other: Location {
    other == folder or @spot_at(other) == (old self).spot_at(other)
  }

  var spot = @spot_at(folder), dots = @dots
  if through is some(name) {
    spot.cursor = name

    // A jump can take him into a folder that its parent's filter leaves out.
    is_filtered_out = entries.any(entry => entry.name == name and not spot.filter.accepts(entry))
    if is_filtered_out { spot.filter = Filter.new("") }

    // Hiding dot files gives way in the same manner, since the cursor has to be on that entry.
    if dots.hides(name) and entries.any(entry => entry.name == name) { dots = :shown }
  }

  @spots[@location] = @column.spot()
  (@location, @dots) = (folder, dots)
  @column = Column.new(@order.sorted_in_background(entries), spot, dots)
}
