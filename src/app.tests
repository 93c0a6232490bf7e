import file_details
import io
import system
import ./helpers {
  Driver, alt_left, alt_right, back, backspace, disk_with, down, end, enter, escape, forward,
  heading, home, jump, left, mark, name_part, no_storage, paste, quit, reload, right, shift_tab,
  status, tab,
}

with Fs, Disk, FileInfo, FileControl = disk_with([
  "/top/art/x", "/top/art/y", "/top/bin/p", "/top/bin/q/deep/r", "/top/cat/z", "/top/notes",
])

test "leaving puts the cursor on the folder that was left, even on a first visit" {
  var driver = Driver.open("/top/bin/q")
  expect driver.cursor_after(left) == "q/" and driver.path() == "/top/bin"
  expect driver.cursor_after(left) == "bin/"
  expect driver.cursor_after(left + left) == "top/" and driver.path() == "/"
}

test "going up from deep down stops at every folder on the way" {
  Fs.write_file("/d".repeat(20) + "/file", "")
  var driver = Driver.open("/d".repeat(20))
  for depth in reverse 1..20 { expect driver.path_after(left) == "/d".repeat(depth) }
}

test "each folder remembers its own cursor" {
  var driver = Driver.open("/top")
  expect driver.cursor_after(right + down) == "y"
  expect driver.cursor_after(left + down + enter) == "q/"
  expect driver.cursor_after(left + home + right) == "y"
}

test "the cursor follows its entry when others come and go" {
  var driver = Driver.open("/top")
  _ = driver.press(down + right)
  Fs.write_file("/top/aaa/new", "")
  expect driver.cursor_after(left) == "bin/"
  io.remove_tree("/top/art")
  expect driver.cursor_after(reload) == "bin/"
  io.remove_tree("/top/bin")
  expect driver.cursor_after(reload) == "aaa/"
}

test "leaving a linked folder goes back through the link" {
  file_details.make_symlink("/top/bin/q/deep", "/top/art/way")
  var driver = Driver.open("/top/art")
  expect driver.cursor_after(right) == "r" and driver.path() == "/top/art/way"
  expect driver.cursor_after(left) == "way@/" and driver.path() == "/top/art"
}

test "a file isn't entered" {
  var driver = Driver.open("/top")
  expect driver.path_after(end + right) == "/top"
  expect driver.cursor_after(left) == "notes" and driver.path() == "/top"
}

test "a folder that can't be read isn't entered, and the user is told" {
  file_details.chmod("/top/art", 0)
  var driver = Driver.open("/top")
  expect driver.press(right).text().contains("Can't open /top/art: access is denied")
  expect driver.path() == "/top" and not driver.press(down).text().contains("Can't open")
}

test "leaving passes over folders that are gone" {
  var driver = Driver.open("/top/bin/q/deep")
  io.remove_tree("/top/bin/q")
  expect driver.cursor_after(left) == "p" and driver.path() == "/top/bin"
}

test "leaving passes over a folder that can't be read" {
  file_details.chmod("/top/bin", 0o100)
  var driver = Driver.open("/top/bin/q")
  expect driver.cursor_after(left) == "bin/" and driver.path() == "/top"
}

test "a reload of a folder that's gone says so, and keeps its entries" {
  for name in ["a", "b"] { Fs.write_file("/work/{name}", "") }
  var driver = Driver.open("/work", (80, 24))
  io.remove_tree("/work")
  expect status(driver.press(reload)) == "Can't open /work: no such file or folder"
  expect driver.labels() == ["a", "b"]
  expect driver.cursor_after(down) == "b" and status(driver.press("")) == "Type to filter 2/2"
}

test "typing narrows the middle column, and Backspace widens it again" {
  var driver = Driver.open("/top")
  expect driver.press("T").text().contains("Filter: T")
  expect driver.labels() == ["art/", "cat/", "notes"]
  expect driver.cursor_after("e") == "notes" and driver.labels() == ["notes"]
  _ = driver.press("é" + right)
  expect driver.rows(:middle) == ["nothing matches"] and driver.rows(:preview) == []
  expect driver.cursor_after(backspace + backspace) == "notes" and driver.labels().size == 3
  expect driver.cursor_after(backspace + backspace) == "notes" and driver.labels().size == 4
}

test "Backspace and Ctrl-H erase a whole character, with its accents" {
  var driver = Driver.open("/top")
  expect driver.press("ca" + each("é", "e\u{301}", "🇳🇴")).text().contains(" 0/0 of 4")
  expect driver.cursor_after(each(backspace, "\x08")) == "cat/"
  expect driver.app.browser.column.filter.typed == "ca"
}

test "spaces in a filter count, whether they're typed or pasted" {
  for name in ["a b", "ab", "b a"] { Fs.write_file("/files/{name}", "") }
  var driver = Driver.open("/files")
  _ = driver.press(each("a ", paste("a ")))
  expect driver.app.browser.column.shown.map(entry => entry.name) == ["a b"]
}

test "Ctrl-Q quits even if there's a filter" {
  var driver = Driver.open("/top")
  _ = driver.press("cat{quit}")
  expect driver.session.has_quit()
}

test "a paste is typed, without its line break" {
  var driver = Driver.open("/top")
  expect driver.cursor_after(paste("cat\r")) == "cat/" and driver.path() == "/top"
}

test "Esc clears the filter before it quits" {
  var driver = Driver.open("/top")
  expect driver.cursor_after("cat" + escape) == "cat/" and driver.labels().size == 4
  expect not driver.session.has_quit()
  _ = driver.press(escape)
  expect driver.session.has_quit()
}

test "each folder remembers its own filter" {
  var driver = Driver.open("/top")
  _ = driver.press("ar" + right)
  expect driver.labels() == ["x", "y"]
  _ = driver.press("y" + left)
  expect driver.labels() == ["art/"]
  _ = driver.press(right)
  expect driver.labels() == ["y"]
}

test "leaving finds the entry that he came through after the order has changed" {
  var driver = Driver.open("/top")
  _ = driver.press(right + shift_tab)
  expect driver.rows(:parent) == ["cat/", "bin/", "›art/", "notes"]
  expect driver.cursor_after(left) == "art/" and driver.app.browser.column.cursor == 2
}

test "sorting keeps the cursor on its entry" {
  Fs.write_file("/top/art/y", "much larger than the other")
  var driver = Driver.open("/top/art")
  expect driver.cursor_after(tab) == "x" and driver.labels() == ["y", "x"]
}

test "a file's contents decide its preview, whatever its name says" {
  expect_contents_decide(
    each(
      "a.txt",
      "a.png",
      "a",
      ".a",
      "a.tar.gz",
      "A.ZIP",
      "a.pdf",
      "a.exe",
      "a~",
      "core",
      "kmsg",
      "trace_pipe",
      "a\nb",
      "a│b",
    )
  )
}

// Generated text favors the strings in the code, so this meets any suffix that's made special.
test "no ending of a name decides a preview" (suffix: Text) {
  expect_contents_decide("a" + name_part(suffix))
}

fn expect_contents_decide(name: Str) {
  Fs.write_file("/files/{name}", "Dear Ann,\nhello")
  var driver = Driver.open("/files")
  expect driver.rows(:preview) == ["Dear Ann,", "hello"]
  Fs.write_file("/files/{name}", [0x89, 'P', 'N', 'G', 0, 0, 0, 13])
  _ = driver.press(reload)
  expect driver.rows(:preview) == ["0000  89 50 4e 47 00 00 00 0d .PNG...."]
}

test "only a file's first bytes are inspected" {
  Fs.write_file("/files/long", "line\n".repeat(20_000) + "\x00")
  var driver = Driver.open("/files")
  expect driver.rows(:preview) == List.filled(9, Text("line"))
}

test "a NUL makes a file hex if it's in the first 64 KiB, and not if it's just after them" {
  (offset, first_row) =
    each((65_535, "0000  61 61 61 61 61 61 61 61 aaaaaaaa"), (65_536, "a".repeat(38)))
  Fs.write_file("/files/long", "a".repeat(offset) + "\x00")
  var driver = Driver.open("/files")
  expect driver.rows(:preview)[0] == first_row
}

test "a long file's preview fills a large screen" {
  line = "word ".repeat(39) + "end"
  Fs.write_file("/files/long", "{line}\n".repeat(500))
  var driver = Driver.open("/files", (420, 123))
  expect driver.rows(:preview) == List.filled(120, line)
}

test "a file that's empty, locked or gone gets a note" {
  Fs.write_file("/files/a", "")
  for name in ["b", "c"] { Fs.write_file("/files/{name}", "text") }
  file_details.chmod("/files/b", 0)
  var driver = Driver.open("/files")
  io.remove("/files/c")
  for note in ["empty file", "access is denied", "no such file or folder"] {
    expect driver.rows(:preview) == [note]
    _ = driver.press(down)
  }
}

test "the history steps backward and forward, and says when it ends" {
  var driver = Driver.open("/top")
  _ = driver.press(right + left + down + right + reload)
  for path in ["/top", "/top/art", "/top"] { expect driver.path_after(back) == path }
  expect driver.press(back).text().contains("no further back")
  for path in ["/top/art", "/top", "/top/bin"] { expect driver.path_after(forward) == path }
  expect driver.press(forward).text().contains("no further forward")
  expect driver.path_after(alt_left) == "/top" and driver.path_after(alt_right) == "/top/bin"
}

test "a step back finds the entry that he came through, though he has sorted and filtered since" {
  var driver = Driver.open("/top")
  _ = driver.press(right + left + "cat" + right + shift_tab)
  expect driver.cursor_after(back) == "cat/" and driver.labels() == ["cat/"]
  expect driver.cursor_after(back + back) == "art/" and driver.labels().size == 4
}

test "the history passes over a folder that's gone" {
  var driver = Driver.open("/top/art")
  _ = driver.press(left + down + right + left + down + right)
  io.remove_tree("/top/bin")
  expect driver.press(back + back).text().contains("Can't open /top/bin")
  expect driver.path() == "/top" and driver.path_after(back) == "/top/art"
}

test "a letter bookmarks a folder, which is as he left it when he jumps there" {
  var driver = Driver.open("/top/art")
  _ = driver.press("y{mark}a{left}cat{right}{mark}A")
  expect driver.press(jump).text().contains("Go to which bookmark?")
  expect driver.rows(:preview) == ["A  /top/cat", "a  /top/art"]
  expect driver.path_after("a") == "/top/art" and driver.labels() == ["y"]
  expect driver.rows(:parent)[0] == "›art/" and driver.rows(:preview) == ["/top/art/y"]
  expect driver.path_after(back) == "/top/cat"
}

test "a jump to the folder that he's in reads all three columns again" {
  var driver = Driver.open("/top/cat")
  _ = driver.press("{mark}a")
  Fs.write_file("/top/cat/z", "new")
  io.remove("/top/notes")
  _ = driver.press("{jump}a")
  expect driver.rows(:middle)[0].ends_with(" 3 B") and driver.rows(:preview) == ["new"]
  expect driver.rows(:parent) == ["art/", "bin/", "›cat/"]
}

test "a step that passes over a folder, and ends where it began, reads all three columns again" {
  var driver = Driver.open("/top/cat", (90, 12))
  _ = driver.press("{mark}a{left}{jump}a")
  file_details.chmod("/top", 0o100)
  Fs.write_file("/top/cat/z", "new")
  expect driver.path_after(back) == "/top/cat"
  expect driver.rows(:middle)[0].ends_with(" 3 B") and driver.rows(:preview) == ["new"]
  expect driver.rows(:parent) == ["access is denied"]
}

test "a letter of any alphabet will do for a bookmark" {
  var driver = Driver.open("/top/art")
  letter = each("é", "ж", "日")
  expect driver.path_after("{mark}{letter}{left}{jump}{letter}") == "/top/art"
}

test "leaving drops a filter that leaves out the entry he came through" {
  var driver = Driver.open("/top/art")
  _ = driver.press("{mark}a{left}cat{jump}a")
  expect driver.cursor_after(left) == "art/" and driver.labels().size == 4
}

test "a key that isn't a letter only cancels the question" {
  var driver = Driver.open("/top")
  expect driver.cursor_after(each(mark, jump) + each(escape, "1", down, right)) == "art/"
  expect driver.app.bookmarks.is_empty() and driver.app.prompt is none
  expect driver.labels().size == 4 and not driver.session.has_quit()
}

test "a jump to a letter that isn't marked, or a folder that's gone, stays put" {
  var driver = Driver.open("/top/art")
  expect driver.press("{mark}a{left}{jump}b").text().contains("There's no bookmark b")
  io.remove_tree("/top/art")
  expect driver.press("{jump}a").text().contains("Can't open /top/art") and driver.path() == "/top"
}

const streams: List<Text> = [
  "/proc/kmsg",
  "/sys/kernel/tracing/trace_pipe",
  "/sys/kernel/debug/tracing/per_cpu/cpu0/trace_pipe_raw",
]

// A folder is opened to be listed, by a path that only a folder can have.
fn files_opened() -> Size {
  Disk.open.calls.count(
    call => not (call.args.at is :path(path) and path.display().ends_with("/."))
  )
}

test "the kernel's streams aren't read, wherever they're mounted and even through a link" {
  stream = each("", "/host", "/srv/chroot") + each(streams)
  Fs.write_file(stream, "")
  file_details.make_symlink(system.any_path(stream), "/top/art/a-link")
  FileInfo.disk_space.answer_next(:ok(no_storage))
  opened = files_opened()
  var driver = Driver.open(each("/top/art", stream.cut_last('/').0))
  expect driver.rows(:preview) == ["a pipe, socket or device"] and files_opened() == opened
  FileInfo.disk_space.answer_next(:ok(no_storage))
  expect driver.press(right).text().contains("Can't open") and files_opened() == opened
}

test "an ordinary file isn't taken for a kernel stream, wherever it is" {
  file = each("", "/report") + each(streams)
  (contents, row) = each(("a copy", "a copy"), ("", "empty file"))
  Fs.write_file(file, contents)
  var driver = Driver.open(file.cut_last('/').0)
  expect driver.rows(:preview) == [row]
}

test "a device isn't opened" {
  Fs.write_file("/dev/tape", "meant for someone else")
  var driver = Driver.open("/dev")
  expect driver.cursor_after("tape") == "tape"
  expect driver.rows(:preview) == ["a pipe, socket or device"]
  expect driver.app.browser.column.selected()?.kind == :special and files_opened() == 0
}

type Thing = folder | locked_folder | file | locked_file | pipe | broken_link | link_to_folder

fn make(thing: Thing) {
  match thing {
    :folder | :locked_folder => io.make_folders("/things/it")
    :file | :locked_file => Fs.write_file("/things/it", "text")
    :pipe => file_details.make_pipe("/things/it", 0o600)
    :broken_link => file_details.make_symlink("/nowhere", "/things/it")
    :link_to_folder => file_details.make_symlink("/top", "/things/it")
  }

  if thing is :locked_folder | :locked_file { file_details.chmod("/things/it", 0) }
}

// What the heading and the status line say after Enter.
table opening(thing: Thing) -> (Str, Str) {
  :folder                        => ("/things/it", "Type to filter 0/0")
  :link_to_folder                => ("/things/it", "Type to filter 1/4")
  :file                          => ("/things/it", "Type to search 100%")
  :locked_folder or :locked_file => ("/things", "Can't open /things/it: access is denied")
  :pipe                          => ("/things", "Can't open /things/it: it's a pipe, socket or device")
  :broken_link                   => ("/things", "Can't open /things/it: no such file or folder")
}

test "a name that wasn't listed as a folder opens as what it is now, or he's told why not" {
  listed: Thing? = each(none, some(:file), some(:pipe), some(:broken_link))
  actual = each(Thing.all)
  io.make_folders("/things")
  make(listed else actual)
  if listed is none { file_details.chmod("/things", 0o400) }  // Its names can't be looked up.
  var driver = Driver.open("/things")
  file_details.chmod("/things", 0o700)
  if listed is not none {
    io.remove("/things/it")
    make(actual)
  }

  frame = driver.press(each(enter, right))
  (path, status_line) = opening(actual)
  expect heading(frame) == path and status(frame) == status_line
}
