// The terms in which app.stet's claims state the rules of NOTES.md. None of this is run.
part of app

// The letter that the command marks, if it answers the question that Ctrl-K asks.
spec fn App.letter_marked_by(self, command: ColumnCommand) -> Char? {
  if @prompt is some(:mark) { letter_of(command) } else { none }
}

// The folder that the command asks for: the one under the cursor, or a bookmark.
spec fn App.goal_of(self, command: ColumnCommand) -> Location? {
  match (@prompt, command) {
    (none, :enter) => @browser.selection()
    (some(:jump), _) if letter_of(command) is some(letter) => @bookmarks.get(letter)
    else => none
  }
}

// The input is for the columns, unless it opened a file or failed to. A name that turned out to
// be a folder is theirs.
spec fn App.gives_columns(self, input: Input) -> Bool {
  @reader is none
    and input.in_columns() is some(command)
    and (@file_opened_by(command) is none or any Reader.open failed e { e.reason is :is_folder })
}

// It was tried, and couldn't be listed.
spec fn is_unlistable(names: [Text]) -> Bool {
  any disk.list(folder) failed _ { folder.names == names }
}

// He's at the goal. He's only still at `start` if there's no goal, or it can't be listed.
spec fn has_gone_to(goal: Location?, browser: Browser, start: Location) -> Bool {
  if goal is some(folder) {
    browser.location == folder or (browser.location == start and is_unlistable(folder.names))
  } else {
    browser.location == start
  }
}

// He's in the nearest folder above `start` that can be listed, on the entry that he came through.
// He's only still at `start` if there's no such folder.
spec fn has_gone_up(browser: Browser, start: Location) -> Bool {
  names = start.names
  depth = browser.location.names.size
  if browser.location == start {
    every above in 0..depth { is_unlistable(names[..above]) }
  } else {
    depth < names.size
      and browser.location.names == names[..depth]
      and browser.column.is_on_if_listed(names[depth])
      and every passed in depth + 1..names.size { is_unlistable(names[..passed]) }
  }
}

// He's at the nearest folder in that direction that can be listed. He only stays if there's none.
spec fn has_stepped(direction: Direction, was: History, now: History) -> Bool {
  has_stayed = now.at == was.at
  now.folders == was.folders and match direction {
    :back => now.at <= was.at and every passed in 0..was.at {
      if has_stayed or now.at < passed { is_unlistable(was.folders[passed].names) }
    }
    :forward => now.at >= was.at and every passed in was.at + 1..was.folders.size {
      if has_stayed or passed < now.at { is_unlistable(was.folders[passed].names) }
    }
  }
}

// If he went from this folder into one of its entries, the cursor is on that entry.
spec fn App.is_on_way_out(self) -> Bool {
  if @history.way_out(@history.at) is some(name) { @browser.column.is_on_if_listed(name) }
}

// Every folder but the one where he ends up has the cursor and filter that it had.
spec fn App.keeps_other_spots(self, was: App) -> Bool {
  every folder: Location {
    folder == @browser.location or @browser.spot_at(folder) == was.browser.spot_at(folder)
  }
}

// The folder where he ends up is as he left it, apart from what the command is meant to change.
spec fn App.keeps_spot(self, command: ColumnCommand, was: App) -> Bool {
  column = @browser.column
  spot = was.browser.spot_at(@browser.location)
  match (was.prompt, command) {
    (none, :move_cursor(_)) => column.filter == spot.filter
    (none, :edit_filter(_) | :clear_or_quit) =>
      column.has_restored(Spot { ..spot, filter: column.filter }, @browser.dots)
    (none, :leave) if @browser.location != was.browser.location => column.has_kept(spot.filter)
    (none, :step(_))
      if @history.at < was.history.at and @history.way_out(@history.at) is not none =>
        column.has_kept(spot.filter)
    else => column.has_restored(spot, @browser.dots)
  }
}

// The column has what a listing of that folder returned.
spec fn has_listing(column: Column, folder: Location) -> Bool {
  any disk.list(listed) returned entries {
    listed == folder and is_permutation(column.entries.value, entries)
  }
}

// The side has all of the folder, with the browser's settings and this spot's cursor, unless it
// can't be listed.
spec fn shows_folder(side: Side, folder: Location, browser: Browser, spot: Spot) -> Bool {
  match side {
    :folder(column) => has_listing(column, folder)
      and browser.order.is_sorted(column.entries.value)
      and column.obeys(browser.dots)
      and column.previews(spot)
    :note(_) => is_unlistable(folder.names)
    :nothing | :file(_) => false
  }
}

// The side depends on nothing but the file's first 64 KiB, unless those can't be read. The number
// is from NOTES.md, and is repeated here so that it checks `sample_size`.
spec fn shows_file(side: Side, file: Location) -> Bool {
  (side is :note(_) and disk.read_start(file) failed _)
    or any disk.read_start(read, max_bytes) returned sample {
      read == file
        and max_bytes == 65_536
        and if sample.is_empty() {
          side is :note("empty file")
        } else {
          side is :file(preview) and preview.value == Preview.of(sample)
        }
    }
}

spec fn shows_parent(side: Side, browser: Browser) -> Bool {
  match browser.location.parent() {
    some((folder, name)) => shows_folder(side, folder, browser, Spot { cursor: name })
    none => side is :nothing
  }
}

spec fn shows_selection(side: Side, browser: Browser) -> Bool {
  if browser.column.selected() is some(entry) {
    location = browser.location.child(entry.name)
    match entry.kind {
      :folder => shows_folder(side, location, browser, browser.spot_at(location))
      :file => shows_file(side, location)
      :special | :unknown => side is :note(_)
    }
  } else {
    side is :nothing
  }
}

// All that he can see or come back to is the same, apart from a question or a message.
pub spec fn App.is_as_before(self, was: App) -> Bool {
  identical(self, App { ..was, prompt: @prompt, notice: @notice })
}

// His folder, cursors, filters, order, history and bookmarks are the same, as are the side columns.
spec fn App.has_columns_of(self, was: App) -> Bool {
  identical(self, App {
    ..was,
    reader: @reader,
    places: @places,
    notice: @notice,
    wants_to_quit: @wants_to_quit,
  })
}
