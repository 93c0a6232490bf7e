// The folders that have been visited, in order, as in a web browser.
import ./location { Location }

pub type History { pub readonly folders: List<Location>, pub readonly at: Size }
  claim @at < @folders.size

pub type Direction = back | forward

pub fn History.new(start: Location) -> History { History { folders: [start], at: 0 } }

pub fn History.current(self) -> read Location { @folders[@at] }

// Going somewhere new drops the steps forward. Staying in the same folder isn't a step.
pub spec fn History.has_visited(self, folder: Location, was: History) -> Bool {
  if folder == was.current() {
    self == was
  } else {
    @folders == was.folders[..=was.at] + [folder] and @at == was.at + 1
  }
}

pub fn History.visit(edit self, folder: Location) {
  claim @current() == folder and @has_visited(folder, old self)

  if folder == @current() { return }
  @folders.truncate(@at + 1)
  @folders.push(folder)
  @at += 1
}

// Returns the position that's one step from `from`, or none at the end.
pub fn History.step_from(self, from: Size, direction: Direction) -> Size? {
  to = match direction {
    :back => from - 1
    :forward => from + 1
  }

  if 0 <= to < @folders.size { to } else { none }
}

pub fn History.move_to(edit self, position: Size) {
  require position < @folders.size

  @at = position
}

// Returns the entry that he entered from the folder at `position`, if that's how he left it.
pub fn History.way_out(self, position: Size) -> Text? {
  claim every name: Text {
    if position + 1 < @folders.size {
      (result == name) == (@folders[position + 1] == @folders[position].child(name))
    }
  }

  (parent, name) = try (try @folders.get(position + 1)).parent()
  if parent == @folders[position] { name } else { none }
}

test "a new visit drops the steps forward" {
  var history = History.new(Location.parse("/a"))
  for path in ["/a/b", "/a/b", "/c"] { history.visit(Location.parse(path)) }
  expect history.folders.size == 3 and history.way_out(0) == "b" and history.way_out(1) is none
  history.move_to(0)
  history.visit(Location.parse("/d"))
  expect history.folders.map(folder => folder.path()) == ["/a", "/d"]
}
