// The folders that have been visited, in order, as in a web browser.
import ./location { Location }

pub type History { pub readonly places: List<Location>, pub readonly at: Size }
  claim @at < @places.size

pub type Direction = back | forward

pub fn History.new(start: Location) -> History { History { places: [start], at: 0 } }

pub fn History.current(self) -> read Location { @places[@at] }

// Going somewhere new drops the steps forward. Staying in the same folder isn't a step.
pub spec fn History.has_visited(self, folder: Location, was: History) -> Bool {
  if folder == was.current() {
    self == was
  } else {
    @places == was.places[..=was.at] + [folder] and @at == was.at + 1
  }
}

pub fn History.visit(edit self, folder: Location) {
  claim @current() == folder and @has_visited(folder, old self)

  if folder == @current() { return }
  @places.truncate(@at + 1)
  @places.push(folder)
  @at += 1
}

// Returns the position that's one step from `from`, or none at the end.
pub fn History.step_from(self, from: Size, direction: Direction) -> Size? {
  to = match direction {
    :back => from - 1
    :forward => from + 1
  }

  if 0 <= to < @places.size { to } else { none }
}

pub fn History.move_to(edit self, position: Size) {
  require position < @places.size

  @at = position
}

// Returns the entry that he entered from the folder at `position`, if that's how he left it.
pub fn History.way_out(self, position: Size) -> Text? {
  claim every name: Text {
    if position + 1 < @places.size {
      (result == name) == (@places[position + 1] == @places[position].child(name))
    }
  }

  (parent, name) = try (try @places.get(position + 1)).parent()
  if parent == @places[position] { name } else { none }
}

test "a new visit drops the steps forward" {
  var history = History.new(Location.parse("/a"))
  for path in ["/a/b", "/a/b", "/c"] { history.visit(Location.parse(path)) }
  expect history.places.size == 3 and history.way_out(0) == "b" and history.way_out(1) is none
  history.move_to(0)
  history.visit(Location.parse("/d"))
  expect history.places.map(place => place.path()) == ["/a", "/d"]
}
