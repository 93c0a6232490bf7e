fn files(names: [Str]) -> List<Entry> { names.map(name => Entry { name, kind: :file }) }

test "the cursor stops at either end" {
  var column = Column.new(files(["a", "b", "c"]), Spot {})
  column.move_cursor(:down(10))
  expect column.selected()?.name == "c"
  column.move_cursor(:up(1))
  expect column.selected()?.name == "b"
  column.move_cursor(:up(10))
  expect column.selected()?.name == "a"
}

test "an empty folder has nothing to select" (motion: Motion) {
  var column = Column.new([], Spot {})
  column.move_cursor(motion)
  expect column.selected() is none
}
