// Where a folder or a file is, as the names that lead to it from the root. A link stays in it as
// the name that was entered, so leaving a linked folder goes back through the link.
pub data Location { names: List<Text> }

pub fn Location.parse(absolute_path: Str) -> Location {
  var names = List<Text>()
  for name in absolute_path.split('/') {
    if not name.is_empty() { names.push(name) }
  }

  Location { names }
}

pub fn Location.path(self) -> Text { "/" + @names.join("/") }

pub fn Location.child(self, name: Str) -> Location {
  claim result.names.size == @names.size + 1
  claim result.names.starts_with(@names) and result.names.last() == name

  var names = @names
  names.push(name)
  Location { names }
}

// Returns the folder above, and this one's name in it.
pub fn Location.parent(self) -> (Location, Text)? {
  claim (result is none) == @names.is_empty()
  claim if result is some((folder, name)) { folder.child(name) == self }

  var names = @names
  name = try names.pop()
  (Location { names }, name)
}

expect Location.parse("/").path() == "/"
expect Location.parse("/").child("usr").child("a b").path() == "/usr/a b"
expect Location.parse("/usr/lib").names == ["usr", "lib"]
