// Hiding dot files, on the whole screen.
import io
import system { FakeDisk }
import ./helpers {
  Driver, back, clear_filter, down, end, enter, forward, jump, left, mark, quit, reload, right,
  row_words, status, tab, toggle_dots, up,
}

with Fs, Disk, FileInfo, FileControl = FakeDisk.new()

fn at_home() -> Driver {
  for folder in ["/users/.snap", "/users/me/.cache"] { io.make_folders(system.any_path(folder)) }
  for name in ["docs/.draft", "docs/plan.txt", "keys/.key"] {
    Fs.write_file("/users/me/{name}", "inside {name}")
  }

  for (name, size) in [(".bashrc", 30), ("a.txt", 10), ("b.log", 20)] {
    Fs.write_file("/users/me/{name}", "x".repeat(size))
  }

  Driver.open("/users/me", (80, 24))
}

const all_six: List<Text> = [".cache/", "docs/", "keys/", ".bashrc", "a.txt", "b.log"]

// Types the keys, and checks the label under the cursor and the status line.
fn expect_on(edit driver: Driver, keys: Str, label: Str, status_line: Str) {
  expect driver.cursor_after(keys) == label
  expect status(driver.press("")).trim_prefix("Type to filter ") == status_line
}

test "Ctrl-D hides dot files in all three columns, and then shows them again" {
  var driver = at_home()
  expect_on(edit driver, "", ".cache/", "1/6")
  expect_on(edit driver, toggle_dots, "docs/", "1/4")
  expect driver.labels() == ["docs/", "keys/", "a.txt", "b.log"]
  expect driver.rows(:parent) == ["›me/"] and driver.rows(:preview) == ["›plan.txt"]
  expect row_words(driver.press(""), 0) == "/users/me dots hidden A to Z"
  expect_on(edit driver, toggle_dots, "docs/", "2/6")
  expect driver.labels() == all_six and row_words(driver.press(""), 0) == "/users/me A to Z"
  expect driver.rows(:parent) == [".snap/", "›me/"]
  expect driver.rows(:preview) == ["›.draft", "plan.txt"]
}

test "a column whose entries are all hidden says so" {
  var driver = at_home()
  expect_on(edit driver, end + toggle_dots, "b.log", "4/4")
  expect driver.cursor_after(up + up) == "keys/" and driver.rows(:preview) == ["only dot files"]
  expect_on(edit driver, right, "", "0/0")
  expect driver.rows(:middle) == ["only dot files"] and driver.rows(:preview) == []
  before = driver.press("").text()
  expect driver.press(enter).text() == before
  expect_on(edit driver, toggle_dots, ".key", "1/1")
  expect driver.rows(:preview) == ["inside keys/.key"]
}

test "a column of hidden entries says so under any filter, and an empty one says it's empty" {
  (lead, note) = each((down + down, "only dot files"), ("", "empty folder"))
  filter = each("key", "zzz")
  var driver = at_home()
  expect_on(edit driver, lead + right + toggle_dots + filter, "", "Filter: {filter} 0/0 of 0")
  expect driver.rows(:middle) == [note]
}

test "a filter and the counts leave the hidden entries out" {
  var driver = at_home()
  expect_on(edit driver, "b", ".bashrc", "Filter: b 1/2 of 6")
  expect_on(edit driver, toggle_dots, "b.log", "Filter: b 1/1 of 4")
  expect_on(edit driver, clear_filter + ".ba", "", "Filter: .ba 0/0 of 4")
  expect driver.rows(:middle) == ["nothing matches"]
  expect_on(edit driver, toggle_dots, ".bashrc", "Filter: .ba 1/1 of 6")
}

test "hiding and sorting leave each other alone, and Ctrl-D isn't a step in the history" {
  var driver = at_home()
  _ = driver.press(toggle_dots + tab)
  expect driver.labels() == ["docs/", "keys/", "b.log", "a.txt"]
  _ = driver.press(toggle_dots)
  expect driver.labels() == [".cache/", "docs/", "keys/", ".bashrc", "b.log", "a.txt"]
  expect row_words(driver.press(""), 0) == "/users/me largest first"
  expect status(driver.press(back)) == "The history goes no further back"
}

test "dot files stay hidden in another folder, after a reload and after reading" {
  var driver = at_home()
  expect driver.cursor_after(toggle_dots + right) == "plan.txt"
  for name in [".new", "new"] { Fs.write_file("/users/me/docs/{name}", "") }
  expect driver.cursor_after(reload) == "plan.txt" and driver.labels() == ["new", "plan.txt"]
  before = driver.press(enter).text()
  expect before.contains("text/hex") and driver.press(toggle_dots).text() == before
  _ = driver.press(left)
  expect row_words(driver.press(""), 0) == "/users/me/docs dots hidden A to Z"
  expect driver.path_after(quit) == "/users/me/docs" and driver.session.has_quit()
}

test "Ctrl-D only cancels a question" {
  var driver = at_home()
  expect_on(edit driver, each(mark, jump) + toggle_dots, ".cache/", "1/6")
  expect driver.app.bookmarks.is_empty() and driver.labels() == all_six
}

test "the hints name every key in 80 columns" {
  var driver = at_home()
  expect row_words(driver.press(""), 23)
    == "←↓↑→ move Tab sort ^O back ^F forward ^K mark ^G go to ^D dots Esc quit"
}

test "going back out of a hidden folder shows dot files, to put the cursor on it" {
  var driver = at_home()
  expect driver.path_after(right + toggle_dots) == "/users/me/.cache"
  expect_on(edit driver, each(left, back), ".cache/", "1/6")
  expect row_words(driver.press(""), 0) == "/users/me A to Z"
    and driver.rows(:parent) == [".snap/", "›me/"]
}

test "dot files stay hidden if the folder that he came through is gone" {
  var driver = at_home()
  _ = driver.press(right + toggle_dots)
  io.remove("/users/me/.cache")
  expect_on(edit driver, each(left, back), "docs/", "1/4")
}

test "a bookmark or the history still leads into a hidden folder" {
  var driver = at_home()
  _ = driver.press("{right}{mark}c{back}{toggle_dots}" + each("{jump}c", forward))
  expect row_words(driver.press(""), 0) == "/users/me/.cache dots hidden A to Z"
}

test "a folder keeps its cursor on a dot file that was hidden while he was elsewhere" {
  Fs.write_file("/users/me/docs/.old", "")
  var driver = at_home()
  expect driver.cursor_after(down + right + down) == ".old"
  expect driver.cursor_after(left + toggle_dots + toggle_dots + right) == ".old"
}

test "the left column marks no other entry in place of a hidden folder that he's in" {
  var driver = at_home()
  _ = driver.press(right + toggle_dots)
  expect driver.rows(:parent) == ["docs/", "keys/", "a.txt", "b.log"]
  _ = driver.press(toggle_dots)
  expect driver.rows(:parent)[0] == "›.cache/"
}

test "the preview marks where the cursor will be, once Ctrl-D changes what a filter finds" {
  (keys, marked) = each(("b", "b.log"), (toggle_dots + "rc", ".bashrc"))
  var driver = at_home()
  _ = driver.press(keys + left + toggle_dots)
  expect driver.rows(:preview).has("›{marked}") and driver.rows(:preview).has("docs/")
  expect driver.cursor_after(right) == marked
}

test "the heading that says dots are hidden is drawn on a screen of any width" {
  Fs.write_file("/users/me/.key", "")
  width = each(1..40)
  var driver = Driver.open("/users/me", (width, 6))
  _ = driver.press(toggle_dots + tab)
  if width >= 28 {
    expect row_words(driver.press(""), 0).ends_with("dots hidden largest first")
  }
}
