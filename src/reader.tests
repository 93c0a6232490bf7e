import file_details
import io
import system { FakeDisk }
import unix
import extra/term_ui as ui
import ./helpers {
  Driver, alt_left, back, backspace, body, clear_filter, down, end, enter, escape, forward, home,
  jump, left, log_lines, log_text, mark, no_storage, page_down, page_up, paste, previous, reload,
  right, shift_tab, status, tab, toggle_dots, up,
}
import ./layout { Span }

with Fs, Disk, FileInfo, FileControl = FakeDisk.new()

// Starts in /logs, which has just this file.
fn beside(contents: [u8], name: Str = "app.log") -> Driver {
  Fs.write_file("/logs/{name}", contents)
  Driver.open("/logs", (80, 24))
}

fn reading(contents: [u8], name: Str = "app.log") -> Driver {
  var driver = beside(contents, name)
  _ = driver.press(enter)
  driver
}

// Types the keys, and checks that the screen then has the log from line `first` on.
fn expect_log(edit driver: Driver, keys: Str, first: Int, status_line: Str) {
  frame = driver.press(keys)
  expect body(frame) == log_lines(first, first + 20)
    and status(frame).trim_prefix("Type to search ") == status_line
}

test "a file opens across the screen, and the keys move through it" {
  var driver = beside(log_text())
  expect_log(edit driver, each(enter, right), 1, "0%")
  lines = driver.press("").text().lines().map(line => Text(line.trim()))
  expect lines[0] == "/logs/app.log" and lines[23].ends_with("← back  ^Q quit")
  expect_log(edit driver, page_down, 22, "1%")
  expect_log(edit driver, end, 2980, "100%")
  expect_log(edit driver, down, 2980, "100%")
  expect_log(edit driver, up, 2979, "99%")
  expect_log(edit driver, page_up, 2958, "99%")
  expect_log(edit driver, home, 1, "0%")
  expect_log(edit driver, down + page_up, 1, "0%")
}

test "a row takes the full width" {
  expect body(reading("x".repeat(81)).press("")) == ["x".repeat(80), "x"]
}

test "text with soft hyphens fills its rows, and breaks at those or at spaces" {
  line = "Die Ge-sell-schaft bit-tet um Ver-ständ-nis. ".repeat(4)
  var driver = beside(line.replace("-", "\u{ad}"))
  expect driver.rows(:preview).map(row => row.replace("\u{ad}", "-")) == [
    "Die Ge-sell-schaft bit-tet um Ver-",
    "ständ-nis. Die Ge-sell-schaft bit-tet",
    "um Ver-ständ-nis. Die Ge-sell-schaft",
    "bit-tet um Ver-ständ-nis. Die Ge-sell-",
    "schaft bit-tet um Ver-ständ-nis.",
  ]
  expect body(driver.press(enter)).map(row => row.replace("\u{ad}", "-")) == [
    "Die Ge-sell-schaft bit-tet um Ver-ständ-nis. Die Ge-sell-schaft bit-tet um Ver-",
    "ständ-nis. Die Ge-sell-schaft bit-tet um Ver-ständ-nis. Die Ge-sell-schaft bit-",
    "tet um Ver-ständ-nis.",
  ]
}

test "text with Japanese spaces or em spaces fills its rows" {
  rows = body(reading(each("a\u{3000}", "ab\u{2003}").repeat(60)).press(""))
  expect rows.map(row => row.count("a")) == [27, 27, 6]
}

test "a file opens in its preview's form, whatever its name or its end" {
  var driver = reading(log_text(7000) + "\x00\x1b[2Jend", "photo.png")
  expect body(driver.press(end)).last() == "␀␛[2Jend"
  expect body(reading("\x00", "notes.txt").press("")) is [row] and row.starts_with("0000  00 ")
}

test "a lone CR isn't a line break, in the preview or the reader" {
  var driver = beside("one\rtwo\rthree\r")
  expect driver.rows(:preview) == ["one␍two␍three␍"]
  expect body(driver.press(enter)) == ["one␍two␍three␍"]
}

test "each file keeps its own place" {
  Fs.write_file("/logs/b.log", log_text())
  var driver = reading(log_text())
  expect_log(edit driver, page_down + left + down + enter + down, 2, "0%")
  expect_log(edit driver, left + up + enter, 22, "1%")
}

test "the keys of the history and the bookmarks do nothing in the reader" {
  Fs.write_file("/logs/app.log", log_text())
  var driver = Driver.open("/", (80, 24))
  before = driver.press("logs{enter}{enter}{page_down}").text()
  key = each(back, forward, alt_left, mark, jump, right, shift_tab)
  expect driver.press(key).text() == before
  expect driver.cursor_after(escape) == "app.log" and driver.path_after(back) == "/"
}

test "Ctrl-D does nothing in the reader, even to a message" {
  Fs.write_file("/logs/.hidden", "")
  var driver = beside(log_text())
  before = driver.press("{down}{enter}zzz{enter}").text()
  expect before.contains("No more matches") and driver.press(toggle_dots).text() == before
  expect status(driver.press(left)) == "Type to filter 2/2"
}

test "Enter only cancels a question, even on a file" {
  var driver = beside("text")
  expect driver.cursor_after(mark + enter) == "app.log" and driver.app.prompt is none
}

test "End and Ctrl-R read the file that has the name now, and a failure keeps the rows" {
  var driver = reading(log_text())
  Fs.write_file("/logs/app.log", log_text(3001))
  expect_log(edit driver, end, 2981, "100%")
  io.rename("/logs/app.log", "/logs/old.log")
  Fs.write_file("/logs/app.log", "fresh\n")
  expect body(driver.press(reload)) == ["fresh"] and status(driver.press("")).ends_with("100%")
  io.remove("/logs/app.log")
  frame = driver.press(each(reload, end, up))
  expect status(frame) == "Can't read this file: no such file or folder 100%"
  expect body(frame) == ["fresh"] and driver.cursor_after(left) == "app.log"
}

test "a disk that fails during a move leaves the rows, until a move works" {
  var driver = reading(log_text())
  Disk.read_at.answer_next(:failed(:denied))
  expect_log(edit driver, page_down, 1, "Can't read this file: access is denied 0%")
  expect_log(edit driver, page_down, 22, "1%")
}

test "a pipe, a device or a locked file isn't read, and the status line says why" {
  Fs.write_file("/dev/tape", "meant for someone else")
  Fs.write_file("/logs/locked", "secret")
  file_details.chmod("/logs/locked", 0)
  file_details.make_pipe("/logs/pipe", 0o600)
  file_details.make_symlink("/dev/tape", "/logs/tape")
  var driver = beside("")
  (name, reason) = each(
    ("pipe", "it's a pipe, socket or device"),
    ("tape", "it's a pipe, socket or device"),
    ("locked", "access is denied"),
  )
  reads = Disk.read_at.calls.size
  expect status(driver.press(name + enter)) == "Can't open /logs/{name}: {reason}"
  expect driver.cursor_after("").starts_with(name) and Disk.read_at.calls.size == reads
}

test "an empty file opens" {
  frame = reading("").press(each("", up, page_down, end))
  expect body(frame) == [" empty file"] and status(frame).ends_with("100%")
}

test "a search finds what's written to a log that was emptied" {
  var driver = reading(log_text(100))
  Fs.write_file("/logs/app.log", "")
  expect body(driver.press(down)) == [" empty file"]
  Fs.write_file("/logs/app.log", "ERROR here\n".repeat(50))
  expect highlight_after(edit driver, "error{enter}") == "ERROR"
  expect driver.app.reader?.found == Span { start: 0, end: 5 }
}

test "a move shows what's written to a log that was opened empty" {
  var driver = reading("")
  Fs.write_file("/logs/app.log", "hello\n")
  frame = driver.press(down)
  expect body(frame) == ["hello"] and status(frame).ends_with("100%")
}

// A log's lines are all one size, and those that are true have an error.
type Lines = List<Bool> where it.size <= 12

fn write_log(log: [Bool]) -> List<Text> {
  lines = log.map(has_error => Text(if has_error { "an ERROR" } else { "all fine" }))
  Fs.write_file("/logs/app.log", lines.map(line => line + "\n").join(""))
  lines
}

table Action | keys: Str {
  up         | up
  down       | down
  page_down  | page_down
  home       | home
  end        | end
  tabs       | tab + tab
  next       | enter
  previous   | previous
}

// Checks one key against the log as it's just been written, on a screen with 3 rows for it.
fn check_action(edit driver: Driver, action: Action, log: [Bool]) {
  lines = write_log(log)
  top = min(on_screen(driver).start / 9, max(log.size - 3, 0))
  shown = Span { start: top, end: min(top + 3, log.size) }
  lit = driver.app.reader?.found.map(found => found.start / 9)
  frame = driver.press(action.keys)
  if action is :next | :previous {
    ahead = match lit {
      some(line) if shown.has(line) and log[line] => if action is :next {
        log[line + 1..]
      } else {
        log[..line]
      }
      else => if action is :next { log[shown.start..] } else { log[..shown.end] }
    }

    expect status(frame).starts_with("No more matches") == not ahead.has(true)
    if not ahead.has(true) { return }
    expect ui.highlighted_text(frame) == "ERROR"
  }

  rows = lines[on_screen(driver).start / 9..].first_items(3)
  expect rows.size == min(log.size, 3)
  expect body(frame) == if log.is_empty() { [Text(" empty file")] } else { copy rows }
}

test "each move and search sees a log as it is now, however it has changed" (
  first: Lines,
  steps: List<(Lines, Action)>,
  has_storage: Bool,
) {
  _ = write_log(first)
  var driver = Driver.open("/logs", (40, 6))
  if not has_storage {
    for _ in 0..=4 * (steps.size + 1) { FileInfo.disk_space.answer_next(:ok(no_storage)) }
  }

  _ = driver.press("{enter}error")
  for (log, action) in steps { check_action(edit driver, action, log) }
}

// Has the log's next lookup report this size.
fn report_size(size: Size) {
  _ = io.stat("/logs/app.log")
  some(:ok(stat)) = FileInfo.stat.calls.last()?.result else panic("there's no log")
  FileInfo.stat.answer_next(:ok(unix.Metadata { ..stat, size }))
}

// Opens the log as if it were in /proc or /sys.
fn open_as_kernel_file(edit driver: Driver, size: Size) {
  Disk.size.answer_next(:ok(size))
  FileInfo.disk_space.answer_next(:ok(no_storage))
  expect_log(edit driver, enter, 1, "21%")
}

test "a file in /proc or /sys shows what it held, until End or Ctrl-R" {
  var driver = beside(log_text(99))
  size = each(0, 4096)
  open_as_kernel_file(edit driver, size)
  Fs.write_file("/logs/app.log", "new")
  report_size(size)
  expect_log(edit driver, page_down, 22, "42%")
  report_size(size)
  expect body(driver.press(each(end, reload))) == ["new"]
}

test "a file in /proc can still be scrolled once it's gone" {
  var driver = beside(log_text(99))
  open_as_kernel_file(edit driver, 0)
  io.remove("/logs/app.log")
  expect_log(edit driver, page_down, 22, "42%")
}

test "a log that changes just as its size is asked for is read again by the next key" {
  var driver = beside(log_text(99))
  size = each(0, 4000)
  Disk.size.answer_next(:ok(size))
  expect_log(edit driver, enter, 1, "21%")
  Fs.write_file("/logs/app.log", "\n".repeat(size))
  expect body(driver.press(page_down)) == if size == 0 { [Text(" empty file")] } else { [] }
}

test "a resize reads an empty log again, and says so if it's gone" {
  var driver = reading("")
  Fs.write_file("/logs/app.log", "hello\n")
  driver.session.resize((70, 24))
  expect body(driver.press("")) == ["hello"]
  Fs.write_file("/logs/app.log", "")
  _ = driver.press(down)
  io.remove("/logs/app.log")
  expect status(driver.press(down)).starts_with("Can't read this file: no such file")
}

test "a file with no size is cut after 16 MiB, and says so" {
  (extra, ending) = each(("", "Type to search 100%"), ("!", "Type to search cut at 16 MiB 100%"))
  var driver = beside("\n".repeat((16 << 20) - 4) + "last{extra}")
  Disk.size.answer_next(:ok(0))
  _ = driver.press(enter)
  Disk.size.answer_next(:ok(0))
  frame = driver.press(end)
  expect body(frame).last() == "last" and status(frame) == ending
}

test "Tab switches form at the same place, but a file opens in its preview's" {
  var driver = reading(log_text())
  expect body(driver.press(page_down + tab))[0].starts_with("00d0  31 0a 6c 69 ")
  expect_log(edit driver, tab, 22, "1%")
  expect body(driver.press(tab + end))[20].starts_with("7520  ")
  expect_log(edit driver, left + enter, 2967, "99%")
}

fn on_screen(driver: Driver) -> Span { driver.app.reader?.page.bytes() else panic("no reader") }

type Columns = Int where 1 <= it <= 100
type Rows = Int where 1 <= it <= 10

test "Tab and resizing keep the top row's first byte, and two Tabs change nothing" (
  text: Text,
  sizes: [(Columns, Rows); 2],
  scrolled: Rows,
) {
  Fs.write_file("/logs/a", "{text} a few words\n".repeat(5))
  var driver = Driver.open("/logs", sizes[0])
  before = driver.press(enter + each("", tab) + each(down.repeat(scrolled), end)).text()
  top = on_screen(driver).start
  _ = driver.press(tab)
  expect on_screen(driver).has(top) and driver.press(tab).text() == before
  driver.session.resize(sizes[1])
  _ = driver.press("")
  expect on_screen(driver).has(top)
}

test "dragging the window's edge wraps the rows again, and doesn't lose the place" {
  var driver = reading(log_text().replace("\n", "").replace(" ", ""))
  before = driver.press(page_down).text()
  for columns in 40..=80 {
    driver.session.resize((columns, 24))
    expect body(driver.press("")).map(row => row.size) == List.filled(21, columns)
  }

  expect driver.press("").text() == before
}

test "no row is skipped after a resize whose read failed" {
  var driver = reading(log_text())
  Disk.read_at.answer_next(:failed(:denied))
  driver.session.resize((80, 33))
  expect body(driver.press("")) == log_lines(1, 21)
  expect body(driver.press(page_down)) == log_lines(1, 30)
  expect body(driver.press(page_down)) == log_lines(31, 60)
}

fn highlight_after(edit driver: Driver, keys: Str) -> Text {
  ui.highlighted_text(driver.press(keys))
}

test "Enter and Ctrl-P go from match to match, and don't wrap around" {
  var driver = reading(log_text())
  expect_log(edit driver, enter + previous, 1, "0%")
  expect_log(edit driver, "Fail" + right, 1, "Search: Fail 0%")
  expect_log(edit driver, enter, 90, "Search: Fail 3%")
  expect highlight_after(edit driver, "") == "FAIL"
  expect_log(edit driver, enter, 2890, "Search: Fail 97%")
  expect_log(edit driver, enter, 2890, "No more matches 97%")
  expect_log(edit driver, previous, 90, "Search: Fail 3%")
  expect_log(edit driver, previous, 90, "No more matches 3%")
  expect_log(edit driver, end + previous, 2890, "Search: Fail 97%")
}

test "a pasted search waits for Enter, even if the paste ends in a line feed" {
  var driver = reading("all well\nDisk full\n")
  frame = driver.press(paste("disk FULL\n"))
  expect status(frame) == "Search: disk FULL 100%" and ui.highlighted_text(frame) == ""
  expect highlight_after(edit driver, enter) == "Disk full"
}

test "UTF-16 is shown as hex, and a search can't find its words" {
  var driver = beside(concat([[0xff, 0xfe], "h\x00e\x00l\x00l\x00o\x00"]))
  expect driver.rows(:preview)[0] == "0000  ff fe 68 00 65 00 6c 00 ..h.e.l."
  expect status(driver.press("{enter}hello{enter}")) == "No more matches 100%"
}

test "with no match on screen, Enter starts at its top and Ctrl-P at its bottom" {
  var driver = reading(log_text())
  _ = driver.press("line" + each("", enter) + page_down)
  (key, first) = each((enter, 12), (previous, 32))
  expect_log(edit driver, key, first, "Search: line 1%")
}

test "a match is highlighted until he edits the search or leaves" {
  var driver = reading(log_text())
  expect highlight_after(edit driver, "fail{enter}{page_down}{page_up}{reload}{tab}{tab}") == "FAIL"
  expect highlight_after(edit driver, each(" ", backspace, clear_filter, escape, left + enter))
    == ""
  expect body(driver.press("")) == log_lines(90, 110)
}

test "other text isn't highlighted where a match used to be" {
  var driver = reading("a fail")
  expect highlight_after(edit driver, "fail{enter}") == "fail"
  Fs.write_file("/logs/app.log", each("a pass", "a"))
  expect highlight_after(edit driver, reload) == ""
}

test "a match is highlighted across rows, in either form" {
  var driver = reading("\x1bé{"x".repeat(75)}Needle")
  rows = body(driver.press(""))
  expect highlight_after(edit driver, "needle{enter}") == "Nee\ndle"
    and body(driver.press("")) == rows
  expect highlight_after(edit driver, "{tab}{backspace}e{enter}") == "4e 65Ne\n65 64 6c 65edle"
}

test "a byte-order mark, a tab or a wide character doesn't shift the highlight" {
  var driver = reading(each("\u{feff}", "\t", "日") + "a needle here")
  rows = body(driver.press(""))
  expect highlight_after(edit driver, "needle{enter}") == "needle"
  expect body(driver.press("")) == rows
}

test "Enter and Ctrl-P each reach every match once" (gaps: List<Text>, size: (Columns, Rows)) {
  Fs.write_file("/logs/a", gaps.map(gap => gap.replace("#", "") + " # ").join(""))
  var driver = Driver.open("/logs", size)
  (start, key) = each((home, enter), (end, previous))
  _ = driver.press("{enter}#{start}")
  var reached = Set<Size>()
  for _ in gaps {
    _ = driver.press(key)
    found = driver.app.reader?.found else panic("nothing was found")
    expect on_screen(driver).has(found.start)
    reached.add(found.start)
  }

  _ = driver.press(key)
  expect reached.size == gaps.size and driver.app.notice is some(:no_more_matches)
}

test "leaving finds the columns as they were, and the file keeps its place and search" {
  var driver = beside(log_text())
  expect driver.cursor_after("app{enter}{page_down}fail{left}") == "app.log"
  expect status(driver.press("")) == "Filter: app 1/1 of 1"
    and driver.rows(:preview)[0] == "line 0001"
  expect status(driver.press(back)) == "The history goes no further back"
  expect_log(edit driver, right, 22, "Search: fail 1%")
  expect_log(edit driver, escape, 22, "1%")
  expect status(driver.press(escape)) == "Filter: app 1/1 of 1"
}

test "Ctrl-P does nothing in the columns" {
  expect status(beside("").press("{mark}{previous}a")) == "Bookmarked as a"
}

test "a very long line is searched and scrolled from either end" {
  set_time_limit(120s)
  line = "x".repeat(65_533) + "needle" + "é".repeat(100_000)
  var driver = reading(line, "wide.txt")
  (start, find, step) = each((home, enter, down), (end, previous, up))
  expect highlight_after(edit driver, "NEEDLE{start}{find}") == "needle"

  driver.session.resize((800, 24))  // This takes a tenth of the keys.
  var seen = body(driver.press(start))
  loop {
    was = on_screen(driver)
    rows = body(driver.press(step))
    if on_screen(driver) == was { break }
    if step == down { seen.push(rows[20]) } else { seen.insert(0, rows[0]) }
  }

  expect seen.join("") == line
}
