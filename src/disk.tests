// These tests run the real main on a simulated machine, whose disk can stop answering.
import file_details
import system { Disk, Fs }
import unix { FileControl, FileInfo }
import extra/term_ui as ui
import extra/tui
import server/scenarios { HostProcess, becomes_true, main_host, start_command, wait, write_file }
import ./helpers {
  Third, back, body, clear_filter, down, end, enter, escape, forward, jump, left, log_lines,
  log_text, mark, next_order, page_down, reload, right, status, up,
}
import ./main

fn frame(browser: HostProcess) -> tui.Frame {
  var pane = tui.Pane.new(80, 24, 0)
  _ = pane.push(browser.terminal_output().bytes)
  pane.frame(0)
}

fn screen(browser: HostProcess) -> Text { frame(browser).text() }

// Has every call on the path, or on anything below it, wait until this is called again.
fn stall(path: Text?) {
  main_host().edit_disk(disk => { _ = disk.stall(path) })
}

fn make_mounts() {
  for path in ["a/e", "nfs/f", "nfs/h", "z/g"] { write_file("/mnt/{path}", "inside {path}") }
}

fn start_in(folder: Str) -> HostProcess {
  start_command(folder, has_piped_output: true, has_terminal: true)
}

// Starts in /mnt, and stalls nfs once that has been looked up.
fn start_beside_dead_mount() -> HostProcess {
  make_mounts()
  browser = start_in("/mnt")
  press(browser, "", "nfs/")
  stall("/mnt/nfs")
  browser
}

// Types the keys, and checks that the text is on the screen after that time.
fn press(browser: HostProcess, keys: Str, expected: Str, time: Duration = 300ms) {
  browser.type_text(keys)
  wait(time)
  expect screen(browser).contains(expected)
}

fn heading(browser: HostProcess) -> Text { screen(browser).words().first() else "" }

fn column(browser: HostProcess, third: Third) -> List<Text> {
  screen(browser).lines().filter_map(line => {
    cell = line.split_text("│").list()
    if cell.size == 3 and not cell[Int(third)].is_blank() {
      Text(cell[Int(third)].trim())
    } else {
      none
    }
  })
}

fn is_on(browser: HostProcess, folder: Str, label: Str) -> Bool {
  heading(browser) == folder and ui.highlighted_text(frame(browser)).words().first() == label
}

test "the cursor passes a folder that doesn't answer, which is tried again later" with scenarios {
  scenarios.run(main.main, autostart: false, () => {
    browser = start_beside_dead_mount()
    press(browser, down, "›e", 1900ms)
    press(browser, "", "busy")
    expect is_on(browser, "/mnt", "nfs/")
    press(browser, down, "›g")
    stall(none)
    press(browser, up, "›f")
    expect column(browser, :preview) == ["›f", "h"]
  })
}

test "a file that never answers is given up after 2 seconds" with scenarios {
  scenarios.run(main.main, autostart: false, () => {
    for name in ["a", "b", "c"] { write_file("/files/{name}", "inside {name}") }
    browser = start_command("/files", has_terminal: true)
    expect becomes_true(1s, () => screen(browser).contains("inside a"))

    stall("/files/b")
    browser.type_text(down)
    wait(1900ms)
    expect screen(browser).contains("inside a")
    wait(200ms)
    expect screen(browser).contains("busy")

    // The keys still work, and the file is tried again when the cursor comes back to it.
    browser.type_text(down)
    expect becomes_true(1s, () => screen(browser).contains("inside c"))
    stall(none)
    browser.type_text(up)
    expect becomes_true(1s, () => screen(browser).contains("inside b"))
    browser.type_text(escape)
    expect browser.wait_for_exit(1s) == 0
  })
}

test "a name that doesn't answer keeps him out of no other folder" with scenarios {
  scenarios.run(main.main, autostart: false, () => {
    make_mounts()
    stall("/mnt/nfs")
    browser = start_in("/mnt/z")
    wait(2300ms)
    expect is_on(browser, "/mnt/z", "g") and column(browser, :preview) == ["inside z/g"]
    expect column(browser, :parent) is [note] and note.contains("busy")

    press(browser, left, "nfs", 2400ms)
    expect is_on(browser, "/mnt", "z/") and column(browser, :middle) == ["a/", "z/", "nfs"]
    press(browser, down, "can't be looked up")
    stall(none)
    press(browser, reload, "nfs/")
    expect column(browser, :middle) == ["a/", "nfs/", "z/"]
  })
}

test "a dead name spoils no other, in a small folder or a large one" with scenarios {
  set_time_limit(120s)
  file_count = each(1, 2 * batch_size)
  scenarios.run(main.main, autostart: false, () => {
    make_mounts()
    main_host().edit_disk(
      disk => for number in 0..file_count { disk.write_file("/mnt/nfs/x{number}", "12345") }
    )
    stall("/mnt/nfs/f")
    browser = start_in("/mnt/nfs")
    press(browser, "", "can't be looked up", 4500ms)
    expect column(browser, :middle)[0] == "f" and column(browser, :middle)[2].ends_with(" 5 B")
    browser.type_text("\x11")
    expect browser.wait_for_exit(1s) == 0 and browser.stdout() == "/mnt/nfs\n"
  })
}

test "several dead names cost one wait" with scenarios {
  dead_names = List.filled_by(5, index => "dead{index + 1}")
  scenarios.run(main.main, autostart: false, () => {
    write_file("/mnt/alive", "1")
    write_file("/mnt/dead1", "12")

    // The fake disk stalls one file at a time, but under all of its names.
    main_host().edit_disk(disk => with Fs, Disk, FileInfo, FileControl = edit disk {
      for name in dead_names[1..] {
        file_details.make_hard_link("/mnt/dead1", "/mnt/{name}") catch _ { panic("no link") }
      }
    })

    stall("/mnt/dead1")
    browser = start_in("/mnt")
    press(browser, "", "1/6", 3s)
    expect column(browser, :middle)[0].words().list() == ["alive", "1", "B"]
    expect column(browser, :middle)[1..] == dead_names
  })
}

// Filters down to nfs, and presses Enter and then these keys.
fn open_dead_mount(keys: Str = "") -> HostProcess {
  browser = start_beside_dead_mount()
  press(browser, "nf", "busy", 2300ms)
  browser.type_text("\r{keys}")
  wait(1900ms)
  expect not screen(browser).contains("Opening") and browser.exit_code() is none
  wait(300ms)
  browser
}

fn is_opening(browser: HostProcess, folder: Str) -> Bool {
  status(frame(browser)) == "Opening {folder} Esc cancels"
}

test "Esc cancels a wait, which changes nothing even if the folder answers later" with scenarios {
  scenarios.run(main.main, autostart: false, () => {
    browser = open_dead_mount()
    expect is_opening(browser, "/mnt/nfs") and is_on(browser, "/mnt", "nfs/")
    press(browser, escape, "Filter: nf")
    stall(none)
    press(browser, "", "Filter: nf", 5s)
    expect is_on(browser, "/mnt", "nfs/")
    press(browser, back, "The history goes no further back")
  })
}

test "an Esc that's typed ahead cancels too, and the keys around it are dropped" with scenarios {
  scenarios.run(main.main, autostart: false, () => {
    browser = open_dead_mount(left + "\x1b[27u".repeat(each(1..=3)) + "x" + left)
    expect screen(browser).contains("Filter: nf ") and is_on(browser, "/mnt", "nfs/")
    expect browser.wait_for_exit(5s) is none
  })
}

test "other keys are dropped during a wait, and he arrives when the folder answers" with scenarios {
  scenarios.run(main.main, autostart: false, () => {
    browser = open_dead_mount(each("", down))
    press(browser, "h", "Opening", 10s)
    stall(none)
    press(browser, "", "Type to filter")
    expect is_on(browser, "/mnt/nfs", "f")
    press(browser, left, "Filter: nf")
    expect is_on(browser, "/mnt", "nfs/")
  })
}

test "Ctrl-Q and Ctrl-C end the program during a wait" with scenarios {
  (key, exit_code, printed) = each(("\x11", 0, "/mnt\n"), ("\x03", 130, ""))
  scenarios.run(main.main, autostart: false, () => {
    browser = open_dead_mount()
    browser.type_text(key)
    expect browser.wait_for_exit(300ms) == exit_code and browser.stdout() == printed
  })
}

test "so does a Ctrl-Q that's typed ahead" with scenarios {
  scenarios.run(main.main, autostart: false, () => {
    browser = open_dead_mount(each("", left, "\x1b[27u") + "\x11")
    expect browser.wait_for_exit(300ms) == 0 and browser.stdout() == "/mnt\n"
  })
}

test "keys typed ahead act in order if the folder answers within 2 seconds" with scenarios {
  scenarios.run(main.main, autostart: false, () => {
    browser = start_beside_dead_mount()
    press(browser, "nf", "busy", 2300ms)
    press(browser, "\rh", "Filter: nf", 1800ms)
    stall(none)
    press(browser, "", "Filter: h")
    expect is_on(browser, "/mnt/nfs", "h")
  })
}

test "a slow side column isn't a wait, so it drops no keys" with scenarios {
  scenarios.run(main.main, autostart: false, () => {
    browser = start_beside_dead_mount()
    browser.type_text("{down}{down}{right}")
    wait(1500ms)  // Both ↓ and → meet the dead mount, and no key may wait 3 seconds.
    browser.type_text("g\x11")
    expect browser.wait_for_exit(10s) == 0 and browser.stdout() == "/mnt/z\n"
  })
}

test "keys that arrive together on a healthy disk all act" with scenarios {
  scenarios.run(main.main, autostart: false, () => {
    make_mounts()
    browser = start_in("/mnt")
    browser.type_text("{end}{right}g\x11")
    expect browser.wait_for_exit(1s) == 0 and browser.stdout() == "/mnt/z\n"
  })
}

test "cancelling a jump closes its question, and keeps the steps forward" with scenarios {
  scenarios.run(main.main, autostart: false, () => {
    make_mounts()
    browser = start_in("/mnt")
    press(browser, "{down}{right}{mark}n{left}{down}{right}", "inside z/g")
    stall("/mnt/nfs")
    press(browser, back, "›g", 2400ms)
    expect is_on(browser, "/mnt", "z/")
    press(browser, "{jump}n", "›g", 2200ms)
    expect is_opening(browser, "/mnt/nfs")
    press(browser, escape, "Type to filter")
    press(browser, forward, "inside z/g", 2300ms)
    expect is_on(browser, "/mnt/z", "g")
  })
}

test "cancelling doesn't go on to a further folder, or change the screen" with scenarios {
  (key, folder) = each((left, "/mnt/nfs"), (back, "/mnt/nfs"), (reload, "/mnt/nfs/deep"))
  scenarios.run(main.main, autostart: false, () => {
    make_mounts()
    write_file("/mnt/nfs/deep/er", "inside er")
    browser = start_in("/mnt")
    press(browser, down + right + right, "inside er")
    before = screen(browser)
    stall("/mnt/nfs")
    press(browser, key, "inside er", 2200ms)
    expect is_opening(browser, folder)
    press(browser, escape, "Type to filter")
    stall(none)
    wait(5s)
    expect screen(browser) == before
    press(browser, back, "›er")
    expect is_on(browser, "/mnt/nfs", "deep/")
  })
}

test "a folder that he opens is waited for, however long it takes" with scenarios {
  scenarios.run(main.main, autostart: false, () => {
    browser = start_beside_dead_mount()
    press(browser, "nf\r", "", 10m)
    stall(none)
    press(browser, "", "inside nfs/f")
  })
}

test "Ctrl-C ends a wait for a folder, even if it's pressed at once" with scenarios {
  scenarios.run(main.main, autostart: false, () => {
    browser = start_beside_dead_mount()
    browser.type_text(each(down + down, "nf\r") + "\x03")
    expect browser.wait_for_exit(5s) == 130 and browser.stdout() == ""
  })
}

test "Ctrl-C ends the wait for the starting folder" with scenarios {
  scenarios.run(main.main, autostart: false, () => {
    make_mounts()
    stall("/mnt/nfs")
    browser = start_in("/mnt/nfs")
    expect browser.wait_for_exit(20s) is none
    browser.signal(:int)  // The terminal sends this for Ctrl-C until the screen is up.
    expect browser.wait_for_exit(1s) == 130 and browser.stdout() == ""
  })
}

table Dead | path: Str {
  mount    | "/mnt/nfs"
  file     | "/mnt/nfs/f"
  holder   | "/mnt"
  all      | "/"
}

table Key  | bytes: Str {
  up       | up
  down     | down
  enter    | right
  leave    | left
  back     | back
  forward  | forward
  reload   | reload
  sort     | next_order
  filter   | "z"
  bookmark | "\x07n"
}

fn is_reading(browser: HostProcess) -> Bool { screen(browser).contains("text/hex") }

type Keys = List<Key> where it.size <= 8

test "whatever stalls, the screen answers within 5 seconds of any key" (dead: Dead, keys: Keys)
    with scenarios {
  set_time_limit(120s)
  scenarios.run(main.main, autostart: false, () => {
    make_mounts()
    browser = start_in("/mnt/nfs")
    press(browser, "", "inside nfs/f")
    press(browser, "{mark}n{left}", "›f")
    stall(dead.path)
    for key in keys {
      before = screen(browser)
      browser.type_text(key.bytes)
      wait(5s)
      if screen(browser).contains("Opening") {
        press(browser, escape, "")
        expect screen(browser) == before
      }

      if is_reading(browser) {
        press(browser, "!", "!")
        press(browser, "\x7f", "")
      } else {
        press(browser, mark, "as which letter?")
        press(browser, "1", "")
      }
    }

    path = heading(browser)
    folder = if is_reading(browser) { path.cut_last('/').0 } else { path[..] }
    browser.type_text("\x11")
    expect browser.wait_for_exit(1s) == 0 and browser.stdout() == "{folder}\n"
  })
}

fn start_beside_log() -> HostProcess {
  write_file("/logs/app.log", log_text())
  browser = start_in("/logs")
  press(browser, "", "line 0001")
  browser
}

// Stalls the log, types the keys, and checks that a wait is announced after 2 seconds.
fn wait_for_log(browser: HostProcess, keys: Str, title: Str) {
  stall("/logs/app.log")
  press(browser, keys, "", 1900ms)
  expect not screen(browser).contains("Esc cancels")
  wait(300ms)
  expect status(frame(browser)) == "{title} /logs/app.log Esc cancels"
}

// The keys that lead up to a wait, the one that waits, and what the status line calls it.
const waits: List<(Text, Text, Text)> = [
  ("", enter, "Opening"),
  (enter, page_down, "Reading"),
  (enter, end, "Reading"),
  (enter + "zzz", enter, "Searching"),
  (enter + "fail", enter, "Searching"),
]

test "cancelling a wait for a file changes nothing, even once it answers" with scenarios {
  (lead, key, title) = each(waits)
  scenarios.run(main.main, autostart: false, () => {
    browser = start_beside_log()
    press(browser, lead, "line 0001")
    before = screen(browser)
    wait_for_log(browser, key, title)
    press(browser, escape, "")
    expect screen(browser) == before
    stall(none)
    wait(5s)
    expect screen(browser) == before
  })
}

test "Ctrl-Q and Ctrl-C end the program during a wait for a file" with scenarios {
  (lead, key, title) = each(waits)
  (ending, exit_code, printed) = each(("\x11", 0, "/logs\n"), ("\x03", 130, ""))
  scenarios.run(main.main, autostart: false, () => {
    browser = start_beside_log()
    press(browser, lead, "line 0001")
    wait_for_log(browser, key, title)
    browser.type_text(ending)
    expect browser.wait_for_exit(300ms) == exit_code and browser.stdout() == printed
  })
}

test "a file is waited for however long it takes, and other keys are dropped" with scenarios {
  scenarios.run(main.main, autostart: false, () => {
    browser = start_beside_log()
    for (key, title, first) in [(enter, "Opening", 1), (page_down, "Reading", 22)] {
      wait_for_log(browser, key + down, title)
      press(browser, left, title, 10m)
      stall(none)
      wait(300ms)
      expect body(frame(browser)) == log_lines(first, first + 20)
    }
  })
}

test "resizing the terminal fills it, and on a dead disk is one wait that Esc ends" with scenarios {
  scenarios.run(main.main, autostart: false, () => {
    browser = start_beside_log()
    browser.resize(80, 10)
    press(browser, enter, "line 0007")
    browser.resize(80, 24)
    press(browser, "", "line 0021")
    stall("/logs/app.log")
    browser.resize(70, 24)
    press(browser, "", "Reading", 2300ms)
    press(browser, escape, "0%", 5s)
  })
}

// Starts on the first of the files f00 to f39.
fn start_among_files() -> HostProcess {
  for number in 0..40 {
    write_file("/files/f{number.zero_pad(2)}", "inside {number}")
  }

  browser = start_in("/files")
  press(browser, "", "inside 0")
  browser
}

test "a key that has waited 3 seconds begins a wait, which drops the keys" with scenarios {
  scenarios.run(main.main, autostart: false, () => {
    browser = start_among_files()
    stall("/files")
    press(browser, down.repeat(30), "Type to filter", 2900ms)
    press(browser, "", "Esc cancels", 200ms)
    expect status(frame(browser)) == "Working in /files Esc cancels"
    press(browser, down, " 3/40", 1s)
    press(browser, "", " 3/40", 1m)
  })
}

test "Esc cancels that wait, and later keys act again" with scenarios {
  scenarios.run(main.main, autostart: false, () => {
    browser = start_among_files()
    stall("/files")
    press(browser, down.repeat(30), "Esc cancels", 3100ms)
    press(browser, escape, " 2/40")
    stall(none)
    press(browser, "", " 2/40", 5s)
    press(browser, down.repeat(2), "inside 3")
  })
}

test "Ctrl-Q, or Esc and Ctrl-C, get him out from behind 30 slow keys" with scenarios {
  (keys, exit_code, printed) = each(("\x11", 0, "/files\n"), ("\x1b[27u\x03", 130, ""))
  scenarios.run(main.main, autostart: false, () => {
    browser = start_among_files()
    stall("/files")
    browser.type_text(down.repeat(30) + keys)
    expect browser.wait_for_exit(5s) == exit_code and browser.stdout() == printed
  })
}

test "keys whose turn comes within 3 seconds all act" with scenarios {
  delay = each(0s, 2700ms)  // The 30 keys then take a little time themselves.
  scenarios.run(main.main, autostart: false, () => {
    browser = start_among_files()
    stall("/files")
    press(browser, down.repeat(30), "Type to filter", delay)
    stall(none)
    press(browser, "", " 31/40")
    expect is_on(browser, "/files", "f30")
  })
}

// Each key is pressed that many times.
type Holds = List<(Key, Presses)> where it.size <= 4
type Presses = Int where 1 <= it <= 12

// The z gives Esc something to clear. An Esc that runs into the next key is read as Alt.
table Exit         | keys: Str       | code: Int {
  quit             | "\x11"          | 0
  quit_held        | "\x11\x11\x11"  | 0
  give_up          | "\x03"          | 130
  escape_quit      | "z\x1b[27u\x11" | 0
  escape_give_up   | "z\x1b[27u\x03" | 130
  run_into_quit    | "z\x1b\x11"     | 0
  run_into_give_up | "z\x1b\x03"     | 130
}

// Returns the folder in the heading, as it was just before the program left the screen.
fn last_folder_seen(browser: HostProcess) -> Text {
  var pane = tui.Pane.new(80, 24, 0)
  _ = pane.push(browser.terminal_output().cut_text("\x1b[?1049l").0.bytes)
  text = pane.frame(0).text()
  path = text.words().first() else ""
  if text.contains("text/hex") { path.cut_last('/').0 } else { path }
}

test "a folder that keys typed ahead take him to is drawn before Ctrl-Q prints it" with scenarios {
  scenarios.run(main.main, autostart: false, () => {
    make_mounts()
    browser = start_in("/mnt/nfs")
    press(browser, "", "inside nfs/f")
    stall("/mnt/nfs/f")
    browser.type_text("{left}{left}\x11")
    expect browser.wait_for_exit(5s) == 0 and browser.stdout() == "/\n"
    expect last_folder_seen(browser) == "/"
  })
}

test "whatever stalls and whatever he has typed, he can leave within 5 seconds" (
  dead: Dead,
  holds: Holds,
  is_typed_at_once: Bool,
  exit: Exit,
) with scenarios {
  set_time_limit(120s)
  scenarios.run(main.main, autostart: false, () => {
    make_mounts()
    browser = start_in("/mnt/nfs")
    press(browser, "{mark}n", "inside nfs/f")
    stall(dead.path)
    for (key, presses) in holds {
      for _ in 0..presses {
        browser.type_text(key.bytes)
        if not is_typed_at_once { wait(33ms) }
      }
    }

    browser.type_text(exit.keys)
    expect browser.wait_for_exit(5s) == exit.code
    expect browser.stdout() == if exit.code == 0 { "{last_folder_seen(browser)}\n" } else { "" }
  })
}

test "names that were slow to look up open as what they are, with no reload" with scenarios {
  slow = each("a.txt", "nas")  // The fake disk stalls one path at a time.
  scenarios.run(main.main, autostart: false, () => {
    for path in ["a.txt", "nas/x"] { write_file("/mnt/{path}", "inside {path}") }
    stall("/mnt/{slow}")
    browser = start_in("/mnt")
    press(browser, "", "a.txt", 2300ms)
    expect column(browser, :middle).has(slow)  // It has no size or slash.
    stall(none)
    press(browser, "txt{enter}", "text/hex")
    expect body(frame(browser)) == ["inside a.txt"]
    press(browser, "{left}{clear_filter}nas{each(enter, right)}", "inside nas/x")
    browser.type_text("\x11")
    expect browser.wait_for_exit(1s) == 0 and browser.stdout() == "/mnt/nas\n"
  })
}

// Starts in /mnt, which has only the stalled folder nas, and presses Enter on that.
fn open_slow_folder() -> HostProcess {
  write_file("/mnt/nas/x", "inside x")
  stall("/mnt/nas")
  browser = start_in("/mnt")
  press(browser, "", "can't be looked up", 2300ms)
  press(browser, enter, "Opening", 1m)
  expect is_opening(browser, "/mnt/nas")
  browser
}

test "a folder that can't be looked up is waited for, entered and stepped back from"
    with scenarios {
  scenarios.run(main.main, autostart: false, () => {
    browser = open_slow_folder()
    stall(none)
    press(browser, "", "inside x")
    expect is_on(browser, "/mnt/nas", "x")
    stall("/mnt/nas")
    press(browser, back, "can't be looked up", 2300ms)
    expect is_on(browser, "/mnt", "nas")
  })
}

test "Esc cancels that wait, and he stays even once the folder has answered" with scenarios {
  scenarios.run(main.main, autostart: false, () => {
    browser = open_slow_folder()
    press(browser, escape, "Type to filter")
    stall(none)
    press(browser, "", "Type to filter", 10s)
    expect is_on(browser, "/mnt", "nas")
  })
}
