// Keys that are typed before the last one has finished: which of them act, and which are dropped.
import server/scenarios { HostProcess, wait, write_file }
import ./helpers { distinct_escape, down, end, enter, escape, give_up, left, quit, right, status }
import ./machine {
  frame, is_on, make_mounts, open_dead_mount, press, screen, stall, start_beside_dead_mount,
  start_in,
}
import ./main

test "keys that arrive together on a healthy disk all act" with scenarios {
  scenarios.run(main.main, autostart: false, () => {
    make_mounts()
    browser = start_in("/mnt")
    browser.type_text("{end}{right}g{quit}")
    expect browser.wait_for_exit(1s) == 0 and browser.stdout() == "/mnt/z\n"
  })
}

test "keys typed ahead act in order if the folder answers within 2 seconds" with scenarios {
  scenarios.run(main.main, autostart: false, () => {
    browser = start_beside_dead_mount()
    press(browser, "nf", "busy", 2300ms)
    press(browser, "{enter}h", "Filter: nf", 1800ms)
    stall(none)
    press(browser, "", "Filter: h")
    expect is_on(browser, "/mnt/nfs", "h")
  })
}

test "a slow side column isn't a wait, so it drops no keys" with scenarios {
  scenarios.run(main.main, autostart: false, () => {
    browser = start_beside_dead_mount()
    browser.type_text("{down}{down}{right}")
    wait(1500ms)  // Both ↓ and → meet the dead mount, and no key may wait 3 seconds.
    browser.type_text("g{quit}")
    expect browser.wait_for_exit(10s) == 0 and browser.stdout() == "/mnt/z\n"
  })
}

test "an Esc that's typed ahead cancels a wait, and the keys around it are dropped" with scenarios {
  scenarios.run(main.main, autostart: false, () => {
    browser = open_dead_mount(left + distinct_escape.repeat(each(1..=3)) + "x" + left)
    expect screen(browser).contains("Filter: nf ") and is_on(browser, "/mnt", "nfs/")
    expect browser.wait_for_exit(5s) is none
  })
}

test "a Ctrl-Q that's typed ahead ends the program once a wait begins" with scenarios {
  scenarios.run(main.main, autostart: false, () => {
    browser = open_dead_mount(each("", left, distinct_escape) + quit)
    expect browser.wait_for_exit(300ms) == 0 and browser.stdout() == "/mnt\n"
  })
}

// Starts on the first of the files f00 to f39.
fn start_among_files() -> HostProcess {
  for number in 0..40 {
    write_file("/files/f{number.zero_pad(2)}", "inside {number}")
  }

  browser = start_in("/files")
  press(browser, "", "inside 0")
  browser
}

test "keys whose turn comes within 3 seconds all act" with scenarios {
  delay = each(0s, 2700ms)  // The 30 keys then take a little time themselves.
  scenarios.run(main.main, autostart: false, () => {
    browser = start_among_files()
    stall("/files")
    press(browser, down.repeat(30), "Type to filter", delay)
    stall(none)
    press(browser, "", " 31/40")
    expect is_on(browser, "/files", "f30")
  })
}

test "a key that has waited 3 seconds begins a wait, which drops the keys" with scenarios {
  scenarios.run(main.main, autostart: false, () => {
    browser = start_among_files()
    stall("/files")
    press(browser, down.repeat(30), "Type to filter", 2900ms)
    press(browser, "", "Esc cancels", 200ms)
    expect status(frame(browser)) == "Working in /files Esc cancels"
    press(browser, down, " 3/40", 1s)
    press(browser, "", " 3/40", 1m)
  })
}

test "Esc cancels the wait that a held key began, and later keys act again" with scenarios {
  scenarios.run(main.main, autostart: false, () => {
    browser = start_among_files()
    stall("/files")
    press(browser, down.repeat(30), "Esc cancels", 3100ms)
    press(browser, escape, " 2/40")
    stall(none)
    press(browser, "", " 2/40", 5s)
    press(browser, down.repeat(2), "inside 3")
  })
}

test "Ctrl-Q, or Esc and Ctrl-C, get him out from behind 30 slow keys" with scenarios {
  (keys, exit_code, printed) = each((quit, 0, "/files\n"), (distinct_escape + give_up, 130, ""))
  scenarios.run(main.main, autostart: false, () => {
    browser = start_among_files()
    stall("/files")
    browser.type_text(down.repeat(30) + keys)
    expect browser.wait_for_exit(5s) == exit_code and browser.stdout() == printed
  })
}
