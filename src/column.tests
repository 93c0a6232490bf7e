fn column_of(names: [Str]) -> Column {
  Column.new(Frozen.of(names.map(name => Entry.new(name, :file))), Spot {})
}

test "the cursor stops at either end" {
  var column = column_of(["a", "b", "c"])
  column.move_cursor(:down(10))
  expect column.selected()?.name == "c"
  column.move_cursor(:up(1))
  expect column.selected()?.name == "b"
  column.move_cursor(:up(10))
  expect column.selected()?.name == "a"
}

test "an empty folder has nothing to select" (motion: Motion) {
  var column = column_of([])
  column.move_cursor(motion)
  expect column.selected() is none
}

test "the cursor stays on its entry while the filter accepts it" {
  var column = column_of(["ant", "bee", "beetle", "moth"])
  column.move_cursor(:down(2))
  column.set_filter(Filter.new("ee"))
  expect column.shown.size == 2 and column.selected()?.name == "beetle"
  column.set_filter(Filter.new("o"))
  expect column.selected()?.name == "moth"
  column.set_filter(Filter.new(""))
  expect column.shown.size == 4 and column.selected()?.name == "moth"
}

test "a typo that matches nothing doesn't lose the cursor" {
  var column = column_of(["ant", "bee"])
  column.move_cursor(:last)
  column.set_filter(Filter.new("x"))
  expect column.selected() is none
  column.set_filter(Filter.new(""))
  expect column.selected()?.name == "bee"
}
