import file_details
import io
import system
import ./helpers {
  Driver, back, disk_with, down, end, home, jump, left, mark, name_part, page_down, page_up, paste,
  right, status, tab, up,
}

with Fs, Disk, FileInfo, FileControl = disk_with(["/top/docs/a.txt", "/top/notes"])

test "the screen shows the folder and what's in it" {
  file_details.make_symlink("/top/docs", "/top/link")
  file_details.make_symlink("/top/nowhere", "/top/lost")
  var driver = Driver.open("/top")
  expect driver.press("").text().starts_with(" /top ")
  expect driver.labels() == ["docs/", "link@/", "lost@", "notes"]
}

test "a folder that can be read but not searched has its names listed" {
  file_details.chmod("/top/docs", 0o400)
  var driver = Driver.open("/top/docs")
  expect driver.labels() == ["a.txt"] and driver.rows(:preview) == ["can't be looked up"]
}

test "control characters in names are drawn as pictures" {
  Fs.write_file("/odd\x07/\x1b[2J\n", "")
  var driver = Driver.open("/odd\x07")
  expect driver.press("").text().starts_with(" /odd␇ ")
  expect driver.labels() == ["␛[2J␊"]
}

test "a long folder scrolls with the cursor" {
  for number in 10..50 { Fs.write_file("/long/{number}", "") }
  var driver = Driver.open("/long", (80, 6))
  expect driver.cursor_after(down) == "11"
  expect driver.cursor_after(page_down) == "14" and driver.labels() == ["13", "14", "15"]
  expect driver.cursor_after(end) == "49" and driver.labels() == ["47", "48", "49"]
  expect driver.press("").text().contains("40/40")
  expect driver.cursor_after(page_up + up) == "45"
  expect driver.cursor_after(home) == "10"
}

test "a screen of any size can be drawn" {
  var driver = Driver.open("/top", (each(1..30), each(1..6)))
  _ = driver.press(right)
  _ = driver.press(left + page_down)
  expect driver.app.browser.column.cursor == 1
}

test "a resize wraps the preview again, with no key" {
  Fs.write_file("/files/a", "word ".repeat(30))
  var driver = Driver.open("/files", (80, 24))
  before = driver.press("").text()
  expect driver.rows(:preview).map(row => row.count("word")) == [7, 7, 7, 7, 2]
  driver.session.resize((120, 24))
  expect driver.rows(:preview).map(row => row.count("word")) == [11, 11, 8]
  driver.session.resize((80, 24))
  expect driver.press("").text() == before
}

test "the columns move left as a folder is entered, and right as it's left" {
  Fs.write_file("/top/docs/b.txt", "")
  var driver = Driver.open("/top")
  expect driver.rows(:parent).has("›top/") and driver.rows(:preview) == ["›a.txt", "b.txt"]
  _ = driver.press(right + down)
  expect driver.rows(:parent) == ["›docs/", "notes"] and driver.labels() == ["a.txt", "b.txt"]
  _ = driver.press(left)
  expect driver.labels() == ["docs/", "notes"] and driver.rows(:preview) == ["a.txt", "›b.txt"]
  _ = driver.press(left)
  expect driver.rows(:parent) == []
}

test "a long name stays in its column" {
  Fs.write_file("/wide/{"日本語".repeat(20)}", "")
  var driver = Driver.open("/wide")
  expect driver.rows(:middle) == ["日本語日本語日本… 0 B"]
}

test "the preview says why it has nothing to show" {
  file_details.make_folder("/top/docs/empty", 0o700)
  file_details.make_folder("/top/docs/locked", 0)
  file_details.make_symlink("/top/docs/loop", "/top/docs/loop")
  file_details.make_pipe("/top/docs/pipe", 0o600)
  io.remove("/top/docs/a.txt")
  var driver = Driver.open("/top/docs")
  for note in [
    "empty folder",
    "access is denied",
    "a link that can't be followed",
    "a pipe, socket or device",
  ] {
    expect driver.rows(:preview) == [note]
    _ = driver.press(down)
  }
}

test "the status line says why a folder isn't entered, even if its path is long" {
  folder = "/home/someone/projects/customer-portal/node_modules/@babel/plugin-transform"
  Fs.write_file("{folder}/lib/index.js", "")
  var driver = Driver.open(folder)
  io.remove_tree(system.any_path("{folder}/lib"))
  expect driver.press(right).text().contains("plugin-transform/lib: no such file or folder")
}

type Width = Int where 50 <= it <= 200
type Depth = Int where 0 <= it <= 15

test "a filter's status line has the cursor's place, the matches and the total" {
  for name in ["ab", "b", "ca", "da"] { Fs.write_file("/files/{name}", "") }
  var driver = Driver.open("/files")
  expect status(driver.press("a" + down)).ends_with(" 2/3 of 4")
}

test "any path is cut to fit, and the reason isn't" (text: Text, depth: Depth, width: Width) {
  folder = "/a{name_part(text)}".repeat(depth) + "/in"
  Fs.write_file("{folder}/shut/file", "")
  file_details.chmod(system.any_path("{folder}/shut"), 0)
  var driver = Driver.open(folder, (width, 6))
  line = status(driver.press(right))
  expect line.starts_with("Can't open ") and line.ends_with("/in/shut: access is denied")
}

test "the end of any filter stays in view as it's typed" (text: Text, depth: Depth, width: Width) {
  pasted = text.replace("\x1b", "").repeat(depth)  // An Escape could end the paste.
  var driver = Driver.open("/top", (width, 6))
  line = status(driver.press(paste(pasted) + " last"))
  expect line.starts_with("Filter: ") and line.contains(" last ")
  expect line.ends_with(" 0/0 of 2")
}

test "a file's size is shown, or its age when the folder is sorted by that" {
  then = system.FileTime.of(Clock.now() - 50h)
  file_details.set_times("/top/docs/a.txt", then, then)
  var driver = Driver.open("/top/docs")
  expect driver.rows(:middle)[0].ends_with(" 15 B")
  expect driver.press(tab + tab).text().contains("newest first")
  expect driver.rows(:middle)[0].ends_with(" 2 d")
}

test "a link has the size and age of the file that it leads to" {
  then = system.FileTime.of(Clock.now() - 50h)
  file_details.set_times("/top/notes", then, then)
  file_details.make_symlink("../notes", "/top/docs/link")
  var driver = Driver.open("/top/docs")
  _ = driver.press("link")
  expect driver.rows(:middle)[0].ends_with(" 10 B") and driver.rows(:preview) == ["/top/notes"]
  _ = driver.press(tab + tab)
  expect driver.rows(:middle)[0].ends_with(" 2 d")
}

expect [-2h, -1s, 59s, 1m, 90m, 24h * 800].map(age)
  == ["future", "now", "now", "1 min", "1 h", "2 y"]

// Returns where the line left of the middle column is in each frame after a key.
fn line_positions(edit driver: Driver, key: Str) -> List<Int> {
  driver.session.send_keys(key)
  var positions = List<Int>()
  loop {
    positions.push(driver.render().text().lines()[5].find_bytes("│") else panic("there's no line"))
    driver.session.advance(driver.session.next_timeout() else return positions)
  }
}

test "the columns slide in from the right on entering, and from the left on leaving" {
  var driver = Driver.open("/top")
  expect line_positions(edit driver, right) == [28, 21, 17, 16]
  expect line_positions(edit driver, left) == [4, 11, 15, 16]
  expect line_positions(edit driver, down) == [16]
}

test "a jump to an unrelated folder doesn't slide, and nor does the step back" {
  for folder in ["/a/x", "/b/y"] { Fs.write_file("{folder}/file", "") }
  var driver = Driver.open("/a/x", (80, 24))
  expect driver.path_after("{mark}x{left}{left}{down}{right}{right}{jump}") == "/b/y"
  expect line_positions(edit driver, "x") == [16] and driver.path() == "/a/x"
  expect line_positions(edit driver, back) == [16] and driver.path() == "/b/y"
}
