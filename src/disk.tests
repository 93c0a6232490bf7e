// These tests run the real main on a simulated machine, whose disk can stop answering.
import extra/term_ui as ui
import extra/tui
import server/scenarios { HostProcess, becomes_true, main_host, start_command, wait, write_file }
import ./helpers {
  Third, back, down, escape, forward, jump, left, mark, next_order, reload, right, up,
}
import ./main

fn frame(browser: HostProcess) -> tui.Frame {
  var pane = tui.Pane.new(80, 24, 0)
  _ = pane.push(browser.terminal_output().bytes)
  pane.frame(0)
}

fn screen(browser: HostProcess) -> Text { frame(browser).text() }

// Has every call on the path, or on anything below it, wait until this is called again.
fn stall(path: Text?) {
  main_host().edit_disk(disk => { _ = disk.stall(path) })
}

fn make_mounts() {
  for path in ["a/e", "nfs/f", "nfs/h", "z/g"] { write_file("/mnt/{path}", "inside {path}") }
}

fn start_in(folder: Str) -> HostProcess {
  start_command(folder, has_piped_output: true, has_terminal: true)
}

// Starts in /mnt, and stalls nfs once that has been looked up.
fn start_beside_dead_mount() -> HostProcess {
  make_mounts()
  browser = start_in("/mnt")
  press(browser, "", "nfs/")
  stall("/mnt/nfs")
  browser
}

// Types the keys, and checks that the text is on the screen after that time.
fn press(browser: HostProcess, keys: Str, expected: Str, time: Duration = 300ms) {
  browser.type_text(keys)
  wait(time)
  expect screen(browser).contains(expected)
}

fn heading(browser: HostProcess) -> Text { screen(browser).words().first() else "" }

fn column(browser: HostProcess, third: Third) -> List<Text> {
  screen(browser).lines().filter_map(line => {
    cell = line.split_text("│").list()
    if cell.size == 3 and not cell[Int(third)].is_blank() {
      Text(cell[Int(third)].trim())
    } else {
      none
    }
  })
}

fn is_on(browser: HostProcess, folder: Str, label: Str) -> Bool {
  heading(browser) == folder and ui.highlighted_text(frame(browser)).words().first() == label
}

test "the cursor passes a folder that doesn't answer, which is tried again later" with scenarios {
  scenarios.run(main.main, autostart: false, () => {
    browser = start_beside_dead_mount()
    press(browser, down, "›e", 1900ms)
    press(browser, "", "busy")
    expect is_on(browser, "/mnt", "nfs/")
    press(browser, down, "›g")
    stall(none)
    press(browser, up, "›f")
    expect column(browser, :preview) == ["›f", "h"]
  })
}

test "a file that never answers is given up after 2 seconds" with scenarios {
  scenarios.run(main.main, autostart: false, () => {
    for name in ["a", "b", "c"] { write_file("/files/{name}", "inside {name}") }
    browser = start_command("/files", has_terminal: true)
    expect becomes_true(1s, () => screen(browser).contains("inside a"))

    stall("/files/b")
    browser.type_text(down)
    wait(1900ms)
    expect screen(browser).contains("inside a")
    wait(200ms)
    expect screen(browser).contains("busy")

    // The keys still work, and the file is tried again when the cursor comes back to it.
    browser.type_text(down)
    expect becomes_true(1s, () => screen(browser).contains("inside c"))
    stall(none)
    browser.type_text(up)
    expect becomes_true(1s, () => screen(browser).contains("inside b"))
    browser.type_text(escape)
    expect browser.wait_for_exit(1s) == 0
  })
}

test "a name that doesn't answer keeps him out of no other folder" with scenarios {
  scenarios.run(main.main, autostart: false, () => {
    make_mounts()
    stall("/mnt/nfs")
    browser = start_in("/mnt/z")
    wait(2300ms)
    expect is_on(browser, "/mnt/z", "g") and column(browser, :preview) == ["inside z/g"]
    expect column(browser, :parent) is [note] and note.contains("busy")

    press(browser, left, "nfs", 2400ms)
    expect is_on(browser, "/mnt", "z/") and column(browser, :middle) == ["a/", "z/", "nfs"]
    press(browser, down, "can't be looked up")
    stall(none)
    press(browser, reload, "nfs/")
    expect column(browser, :middle) == ["a/", "nfs/", "z/"]
  })
}

test "a dead name spoils no other, in a small folder or a large one" with scenarios {
  set_time_limit(120s)
  file_count = each(1, large_folder_size)
  scenarios.run(main.main, autostart: false, () => {
    make_mounts()
    main_host().edit_disk(
      disk => for number in 0..file_count { disk.write_file("/mnt/nfs/x{number}", "12345") }
    )
    stall("/mnt/nfs/f")
    browser = start_in("/mnt/nfs")
    press(browser, "", "can't be looked up", 4500ms)
    expect column(browser, :middle)[0] == "f" and column(browser, :middle)[2].ends_with(" 5 B")
    browser.type_text("\x11")
    expect browser.wait_for_exit(1s) == 0 and browser.stdout() == "/mnt/nfs\n"
  })
}

test "a folder that he opens is waited for, however long it takes" with scenarios {
  scenarios.run(main.main, autostart: false, () => {
    browser = start_beside_dead_mount()
    press(browser, "nf\r", "", 10m)
    stall(none)
    press(browser, "", "inside nfs/f")
  })
}

test "Ctrl-C ends a wait for a folder, even if it's pressed at once" with scenarios {
  scenarios.run(main.main, autostart: false, () => {
    browser = start_beside_dead_mount()
    browser.type_text(each(down + down, "nf\r") + "\x03")
    expect browser.wait_for_exit(5s) == 130 and browser.stdout() == ""
  })
}

test "Ctrl-C ends the wait for the starting folder" with scenarios {
  scenarios.run(main.main, autostart: false, () => {
    make_mounts()
    stall("/mnt/nfs")
    browser = start_in("/mnt/nfs")
    expect browser.wait_for_exit(20s) is none
    browser.signal(:int)  // The terminal sends this for Ctrl-C until the screen is up.
    expect browser.wait_for_exit(1s) == 130 and browser.stdout() == ""
  })
}

table Dead | path: Str {
  mount    | "/mnt/nfs"
  file     | "/mnt/nfs/f"
  holder   | "/mnt"
  all      | "/"
}

table Key  | bytes: Str {
  up       | up
  down     | down
  enter    | right
  leave    | left
  back     | back
  forward  | forward
  reload   | reload
  sort     | next_order
  filter   | "z"
  bookmark | "\x07n"
}

type Keys = List<Key> where it.size <= 8

test "whatever stalls, the screen answers within 5 seconds of any key" (dead: Dead, keys: Keys)
    with scenarios {
  set_time_limit(120s)
  scenarios.run(main.main, autostart: false, () => {
    make_mounts()
    browser = start_in("/mnt/nfs")
    press(browser, "", "inside nfs/f")
    press(browser, "{mark}n{left}", "›f")
    stall(dead.path)
    for key in keys {
      browser.type_text(key.bytes)
      wait(5s)
      if screen(browser).contains("Opening") { press(browser, escape, "") }
      press(browser, jump, "Go to which bookmark?")
      press(browser, "1", "")
    }

    folder = heading(browser)
    browser.type_text("\x11")
    expect browser.wait_for_exit(1s) == 0 and browser.stdout() == "{folder}\n"
  })
}
