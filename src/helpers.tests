// What the tests of the whole screen share.
import system { FakeDisk }
import unix
import extra/term_ui as ui
import extra/tui { Frame }
import ./app { App }
import ./desk { Desk, DeskState }
import ./disk { Snapshot, Source }
import ./display { Display, DisplayState }
import ./location { Location }
import ./view
import ./worker

pub const up = "\x1b[A"
pub const down = "\x1b[B"
pub const right = "\x1b[C"
pub const left = "\x1b[D"
pub const page_up = "\x1b[5~"
pub const page_down = "\x1b[6~"
pub const home = "\x1b[H"
pub const end = "\x1b[F"
pub const alt_left = "\x1b[1;3D"
pub const alt_right = "\x1b[1;3C"
pub const tab = "\t"
pub const shift_tab = "\x1b[Z"
pub const enter = "\r"
pub const backspace = "\x7f"

// If another key comes with this one, the two are read as Alt and that key.
pub const escape = "\x1b"
pub const distinct_escape = "\x1b[27u"  // This one never runs into the next key.

// The keys that are pressed with Ctrl.
pub const toggle_dots = "\x04"
pub const back = "\x0f"
pub const forward = "\x06"
pub const mark = "\x0b"
pub const jump = "\x07"
pub const reload = "\x12"
pub const clear_filter = "\x15"
pub const previous = "\x10"
pub const quit = "\x11"
pub const give_up = "\x03"

pub fn paste(text: Str) -> Text { "\x1b[200~{text}\x1b[201~" }

// A disk with these files. Each holds its own path.
pub fn disk_with(paths: [Str]) -> FakeDisk {
  var disk = FakeDisk.new()
  for path in paths { disk.write_file(path, path) }
  disk
}

// What Linux says of the disk under /proc and /sys, but also of ramfs and some FUSE mounts.
pub const no_storage = unix.DiskSpace { total: 0, free: 0, available: 0, files: 0, files_free: 0 }

// Returns as much of a generated text as can be part of a file's name.
pub fn name_part(text: Str) -> Text { text.replace("/", "").replace("\x00", "").first_bytes(200) }

// Lines of 10 bytes each, with their line feeds. Two of them aren't like the rest.
pub fn log_lines(first: Int, last: Int) -> List<Text> {
  var lines = List<Text>()
  for number in first..=last {
    word = match number {
      100 => "FAIL"
      2900 => "fail"
      else => "line"
    }

    lines.push("{word} {number.zero_pad(4)}")
  }

  lines
}

pub fn log_text(line_count: Int = 3000) -> Text { log_lines(1, line_count).join("\n") + "\n" }

// Returns a row of the screen, with one space between its words.
pub fn row_words(frame: Frame, y: Int) -> Text { frame.text().lines()[y].words().list().join(" ") }

pub fn status(frame: Frame) -> Text { row_words(frame, frame.rows - 2) }

// Returns the path in the heading, which is a file's in the reader.
pub fn heading(frame: Frame) -> Text { frame.text().words().first() else "" }

pub fn is_reading(frame: Frame) -> Bool { frame.text().contains("text/hex") }

// Returns the label that the cursor is drawn on.
pub fn cursor_label(frame: Frame) -> Text { ui.highlighted_text(frame).words().first() else "" }

// Returns the rows between the heading and the status line, without the blank ones at the end.
pub fn body(frame: Frame) -> List<Text> {
  without_last_blanks(frame.text().lines()[1..frame.rows - 2].map(row => Text(row.trim_end())))
}

pub type Third = parent | middle | preview

// Returns one column's part of the body, without the spaces around each row.
pub fn column(frame: Frame, third: Third) -> List<Text> {
  without_last_blanks(body(frame).map(row => {
    // A name in the middle column may have a │ of its own.
    parts = row.split_text("│").map(part => Text(part))
    last = parts.size - 1
    thirds = [parts[0], parts[1..last].join("│"), parts[last]]
    Text(thirds[Int(third)].trim())
  }))
}

fn without_last_blanks(take rows: List<Text>) -> List<Text> {
  while rows.last() == "" { _ = rows.pop() }
  rows
}

pub fn source_of(bytes: [u8]) -> Source { :held(Snapshot { bytes: Frozen.of(copy bytes) }) }

// The browser on a screen with no terminal.
pub data Driver { app: App, desk: DeskState, display: DisplayState, session: ui.Session }

pub fn Driver.open(path: Str, size: (Int, Int) = (80, 12)) -> Driver {
  app = App.open(Location.parse(path))
  Driver {
    app,
    desk: DeskState.new(app),
    display: DisplayState.new(),
    session: ui.Session.new(size),
  }
}

pub fn Driver.path_after(edit self, keys: Str) -> Text {
  _ = @press(keys)
  @path()
}

pub fn Driver.path(self) -> Text { @app.browser.location.path() }

// Carries out the keys that have been sent, and draws the screen.
pub fn Driver.render(edit self) -> Frame {
  with Display = copy @display, Desk = copy @desk {
    _ = @session.render((edit provider) => with ui.View = edit provider { view.show() })
    while worker.start_next() is some(input) { worker.run_on_copy(input) }
    frame = @session.render((edit provider) => with ui.View = edit provider { view.show() })
    (@app, @desk, @display) = (Desk.app().value, Desk.state(), Display.state())
    frame
  }
}

// Types the keys, and returns what's on the screen once the columns have come to rest.
pub fn Driver.press(edit self, keys: Str) -> Frame {
  @session.send_keys(keys)
  loop {
    frame = @render()
    @session.advance(@session.next_timeout() else return frame)
  }
}

pub fn Driver.cursor_after(edit self, keys: Str) -> Text { cursor_label(@press(keys)) }

pub fn Driver.rows(edit self, third: Third) -> List<Text> { column(@press(""), third) }

// Returns the labels in the middle column, without what follows them.
pub fn Driver.labels(edit self) -> List<Text> { @rows(:middle).map(row => Text(row.cut(' ').0)) }
