// Waiting for a folder or a file that he has asked for, and cancelling that.
import server/scenarios { HostProcess, wait, write_file }
import ./helpers {
  back, body, down, end, enter, escape, forward, give_up, jump, left, log_lines, log_text, mark,
  page_down, quit, reload, right, status,
}
import ./machine {
  frame, is_on, make_mounts, open_dead_mount, press, screen, stall, start_beside_dead_mount,
  start_in,
}
import ./main

fn is_opening(browser: HostProcess, folder: Str) -> Bool {
  status(frame(browser)) == "Opening {folder} Esc cancels"
}

test "a folder that he opens is waited for, however long it takes" with scenarios {
  scenarios.run(main.main, autostart: false, () => {
    browser = start_beside_dead_mount()
    press(browser, "nf{enter}", "", 10m)
    stall(none)
    press(browser, "", "inside nfs/f")
  })
}

test "a wait for a folder drops other keys, and he arrives when it answers" with scenarios {
  scenarios.run(main.main, autostart: false, () => {
    browser = open_dead_mount(each("", down))
    press(browser, "h", "Opening", 10s)
    stall(none)
    press(browser, "", "Type to filter")
    expect is_on(browser, "/mnt/nfs", "f")
    press(browser, left, "Filter: nf")
    expect is_on(browser, "/mnt", "nfs/")
  })
}

test "Esc cancels a wait for a folder, which changes nothing even if it answers later"
    with scenarios {
  scenarios.run(main.main, autostart: false, () => {
    browser = open_dead_mount()
    expect is_opening(browser, "/mnt/nfs") and is_on(browser, "/mnt", "nfs/")
    press(browser, escape, "Filter: nf")
    stall(none)
    press(browser, "", "Filter: nf", 5s)
    expect is_on(browser, "/mnt", "nfs/")
    press(browser, back, "The history goes no further back")
  })
}

test "cancelling a wait doesn't go on to a further folder, or change the screen" with scenarios {
  (key, folder) = each((left, "/mnt/nfs"), (back, "/mnt/nfs"), (reload, "/mnt/nfs/deep"))
  scenarios.run(main.main, autostart: false, () => {
    make_mounts()
    write_file("/mnt/nfs/deep/er", "inside er")
    browser = start_in("/mnt")
    press(browser, down + right + right, "inside er")
    before = screen(browser)
    stall("/mnt/nfs")
    press(browser, key, "inside er", 2200ms)
    expect is_opening(browser, folder)
    press(browser, escape, "Type to filter")
    stall(none)
    wait(5s)
    expect screen(browser) == before
    press(browser, back, "›er")
    expect is_on(browser, "/mnt/nfs", "deep/")
  })
}

test "cancelling a jump closes its question, and keeps the steps forward" with scenarios {
  scenarios.run(main.main, autostart: false, () => {
    make_mounts()
    browser = start_in("/mnt")
    press(browser, "{down}{right}{mark}n{left}{down}{right}", "inside z/g")
    stall("/mnt/nfs")
    press(browser, back, "›g", 2400ms)
    expect is_on(browser, "/mnt", "z/")
    press(browser, "{jump}n", "›g", 2200ms)
    expect is_opening(browser, "/mnt/nfs")
    press(browser, escape, "Type to filter")
    press(browser, forward, "inside z/g", 2300ms)
    expect is_on(browser, "/mnt/z", "g")
  })
}

test "Ctrl-Q and Ctrl-C end the program during a wait for a folder" with scenarios {
  (key, exit_code, printed) = each((quit, 0, "/mnt\n"), (give_up, 130, ""))
  scenarios.run(main.main, autostart: false, () => {
    browser = open_dead_mount()
    browser.type_text(key)
    expect browser.wait_for_exit(300ms) == exit_code and browser.stdout() == printed
  })
}

test "Ctrl-C ends a wait for a folder, even if it's pressed at once" with scenarios {
  scenarios.run(main.main, autostart: false, () => {
    browser = start_beside_dead_mount()
    browser.type_text(each(down + down, "nf{enter}") + give_up)
    expect browser.wait_for_exit(5s) == 130 and browser.stdout() == ""
  })
}

test "Ctrl-C ends the wait for the starting folder" with scenarios {
  scenarios.run(main.main, autostart: false, () => {
    make_mounts()
    stall("/mnt/nfs")
    browser = start_in("/mnt/nfs")
    expect browser.wait_for_exit(20s) is none
    browser.signal(:int)  // The terminal sends this for Ctrl-C until the screen is up.
    expect browser.wait_for_exit(1s) == 130 and browser.stdout() == ""
  })
}

// Starts in /mnt, which has only the stalled folder nas, and presses Enter on that.
fn open_slow_folder() -> HostProcess {
  write_file("/mnt/nas/x", "inside x")
  stall("/mnt/nas")
  browser = start_in("/mnt")
  press(browser, "", "can't be looked up", 2300ms)
  press(browser, enter, "Opening", 1m)
  expect is_opening(browser, "/mnt/nas")
  browser
}

test "a folder that can't be looked up is waited for, entered and stepped back from"
    with scenarios {
  scenarios.run(main.main, autostart: false, () => {
    browser = open_slow_folder()
    stall(none)
    press(browser, "", "inside x")
    expect is_on(browser, "/mnt/nas", "x")
    stall("/mnt/nas")
    press(browser, back, "can't be looked up", 2300ms)
    expect is_on(browser, "/mnt", "nas")
  })
}

test "Esc cancels opening a name that can't be looked up, even if it answers later" with scenarios {
  scenarios.run(main.main, autostart: false, () => {
    browser = open_slow_folder()
    press(browser, escape, "Type to filter")
    stall(none)
    press(browser, "", "Type to filter", 10s)
    expect is_on(browser, "/mnt", "nas")
  })
}

fn start_beside_log() -> HostProcess {
  write_file("/logs/app.log", log_text())
  browser = start_in("/logs")
  press(browser, "", "line 0001")
  browser
}

// Stalls the log, types the keys, and checks that a wait is announced after 2 seconds.
fn wait_for_log(browser: HostProcess, keys: Str, title: Str) {
  stall("/logs/app.log")
  press(browser, keys, "", 1900ms)
  expect not screen(browser).contains("Esc cancels")
  wait(300ms)
  expect status(frame(browser)) == "{title} /logs/app.log Esc cancels"
}

// The keys that lead up to a wait, the one that waits, and what the status line calls it.
const waits: List<(Text, Text, Text)> = [
  ("", enter, "Opening"),
  (enter, page_down, "Reading"),
  (enter, end, "Reading"),
  (enter + "zzz", enter, "Searching"),
  (enter + "fail", enter, "Searching"),
]

test "a file is waited for however long it takes, and other keys are dropped" with scenarios {
  scenarios.run(main.main, autostart: false, () => {
    browser = start_beside_log()
    for (key, title, first) in [(enter, "Opening", 1), (page_down, "Reading", 22)] {
      wait_for_log(browser, key + down, title)
      press(browser, left, title, 10m)
      stall(none)
      wait(300ms)
      expect body(frame(browser)) == log_lines(first, first + 20)
    }
  })
}

test "cancelling a wait for a file changes nothing, even once it answers" with scenarios {
  (lead, key, title) = each(waits)
  scenarios.run(main.main, autostart: false, () => {
    browser = start_beside_log()
    press(browser, lead, "line 0001")
    before = screen(browser)
    wait_for_log(browser, key, title)
    press(browser, escape, "")
    expect screen(browser) == before
    stall(none)
    wait(5s)
    expect screen(browser) == before
  })
}

test "Ctrl-Q and Ctrl-C end the program during a wait for a file" with scenarios {
  (lead, key, title) = each(waits)
  (ending, exit_code, printed) = each((quit, 0, "/logs\n"), (give_up, 130, ""))
  scenarios.run(main.main, autostart: false, () => {
    browser = start_beside_log()
    press(browser, lead, "line 0001")
    wait_for_log(browser, key, title)
    browser.type_text(ending)
    expect browser.wait_for_exit(300ms) == exit_code and browser.stdout() == printed
  })
}

test "resizing the terminal fills it, and on a dead disk is one wait that Esc ends" with scenarios {
  scenarios.run(main.main, autostart: false, () => {
    browser = start_beside_log()
    browser.resize(80, 10)
    press(browser, enter, "line 0007")
    browser.resize(80, 24)
    press(browser, "", "line 0021")
    stall("/logs/app.log")
    browser.resize(70, 24)
    press(browser, "", "Reading", 2300ms)
    press(browser, escape, "0%", 5s)
  })
}
