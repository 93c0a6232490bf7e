// Helpers for the tests that run the real main on a simulated machine, whose disk can stall.
import extra/tui
import server/scenarios { HostProcess, main_host, start_command, wait, write_file }
import ./helpers { cursor_label, enter, heading }

pub fn frame(browser: HostProcess) -> tui.Frame { played(browser.terminal_output()) }

// Returns the screen as it was just before the program left it.
pub fn last_frame(browser: HostProcess) -> tui.Frame {
  played(browser.terminal_output().cut_text("\x1b[?1049l").0)
}

fn played(output: Str) -> tui.Frame {
  var pane = tui.Pane.new(80, 24, 0)
  _ = pane.push(output.bytes)
  pane.frame(0)
}

pub fn screen(browser: HostProcess) -> Text { frame(browser).text() }

// Has every call on the path, or on anything below it, wait until this is called again.
pub fn stall(path: Text?) {
  main_host().edit_disk(disk => { _ = disk.stall(path) })
}

pub fn make_mounts() {
  for path in ["a/e", "nfs/f", "nfs/h", "z/g"] { write_file("/mnt/{path}", "inside {path}") }
}

pub fn start_in(folder: Str) -> HostProcess {
  start_command(folder, has_piped_output: true, has_terminal: true)
}

// Starts in /mnt, and stalls nfs once that has been looked up.
pub fn start_beside_dead_mount() -> HostProcess {
  make_mounts()
  browser = start_in("/mnt")
  press(browser, "", "nfs/")
  stall("/mnt/nfs")
  browser
}

// Types the keys, and checks that the text is on the screen after that time.
pub fn press(browser: HostProcess, keys: Str, expected: Str, time: Duration = 300ms) {
  browser.type_text(keys)
  wait(time)
  expect screen(browser).contains(expected)
}

pub fn is_on(browser: HostProcess, folder: Str, label: Str) -> Bool {
  heading(frame(browser)) == folder and cursor_label(frame(browser)) == label
}

// Filters down to nfs, and presses Enter and then these keys.
pub fn open_dead_mount(keys: Str = "") -> HostProcess {
  browser = start_beside_dead_mount()
  press(browser, "nf", "busy", 2300ms)
  browser.type_text(enter + keys)
  wait(1900ms)
  expect not screen(browser).contains("Opening") and browser.exit_code() is none
  wait(300ms)
  browser
}
