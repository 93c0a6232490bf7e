fn column_of(names: [Str]) -> Column {
  Column.new(Frozen.of(names.map(name => Entry.new(name, :file))), Spot {}, :shown)
}

test "the cursor stops at either end" {
  var column = column_of(["a", "b", "c"])
  column.move_cursor(:down(10))
  expect column.selected()?.name == "c"
  column.move_cursor(:up(1))
  expect column.selected()?.name == "b"
  column.move_cursor(:up(10))
  expect column.selected()?.name == "a"
}

test "an empty folder has nothing to select" (motion: Motion) {
  var column = column_of([])
  column.move_cursor(motion)
  expect column.selected() is none
}

test "the cursor stays on its entry while the filter accepts it" {
  var column = column_of(["ant", "bee", "beetle", "moth"])
  column.move_cursor(:down(2))
  column.narrow(Filter.new("ee"), :shown)
  expect column.shown.size == 2 and column.selected()?.name == "beetle"
  column.narrow(Filter.new("o"), :shown)
  expect column.selected()?.name == "moth"
  column.narrow(Filter.new(""), :shown)
  expect column.shown.size == 4 and column.selected()?.name == "moth"
}

test "a typo that matches nothing doesn't lose the cursor" {
  var column = column_of(["ant", "bee"])
  column.move_cursor(:last)
  column.narrow(Filter.new("x"), :shown)
  expect column.selected() is none
  column.narrow(Filter.new(""), :shown)
  expect column.selected()?.name == "bee"
}

test "only a name that begins with a dot is hidden" {
  kept: List<Str> = ["a.", "a.b", " .a", "․a", "．a", "…", "\u{feff}.a"]
  var column = column_of(kept + [".a", "..a", "...", ". ", ".\u{301}"])
  column.narrow(column.filter, :hidden)
  expect column.shown.map(entry => entry.name[..]) == kept and column.total == 7
  column.narrow(column.filter, :shown)
  expect column.shown.size == 12 and column.total == 12
}

test "a filter finds no hidden entry, even if it begins with a dot" {
  var column = column_of([".b", "a.b", "c"])
  column.narrow(column.filter, :hidden)
  column.narrow(Filter.new(".b"), :hidden)
  expect column.shown.map(entry => entry.name) == ["a.b"] and column.total == 2
}

test "hiding the cursor's entry sends it to the top, and not to a neighbor" {
  var column = column_of(["a", "b", ".c", "d"])
  column.move_cursor(:down(2))
  column.narrow(column.filter, :hidden)
  expect column.selected()?.name == "a"
  column.narrow(column.filter, :shown)
  expect column.selected()?.name == "a"
}

test "hiding every entry doesn't lose the cursor" {
  var column = column_of([".a", ".b"])
  column.move_cursor(:last)
  column.narrow(column.filter, :hidden)
  expect column.selected() is none
  column.narrow(column.filter, :shown)
  expect column.selected()?.name == ".b"
}
