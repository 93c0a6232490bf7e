// These tests run the real main on a simulated machine, whose disk can stop answering.
import extra/tui
import server/scenarios { HostProcess, becomes_true, main_host, start_command, wait, write_file }
import ./helpers { down, escape, up }
import ./main

fn screen(browser: HostProcess) -> Text {
  var pane = tui.Pane.new(80, 24, 0)
  _ = pane.push(browser.terminal_output().bytes)
  pane.frame(0).text()
}

test "a file that never answers is given up after 2 seconds" with scenarios {
  scenarios.run(main.main, autostart: false, () => {
    for name in ["a", "b", "c"] { write_file("/files/{name}", "inside {name}") }
    browser = start_command("/files", has_terminal: true)
    expect becomes_true(1s, () => screen(browser).contains("inside a"))

    main_host().edit_disk(disk => { _ = disk.stall("/files/b") })
    browser.type_text(down)
    wait(1900ms)
    expect screen(browser).contains("inside a")
    wait(200ms)
    expect screen(browser).contains("busy")

    // The keys still work, and the file is tried again when the cursor comes back to it.
    browser.type_text(down)
    expect becomes_true(1s, () => screen(browser).contains("inside c"))
    main_host().edit_disk(disk => { _ = disk.stall(none) })
    browser.type_text(up)
    expect becomes_true(1s, () => screen(browser).contains("inside b"))
    browser.type_text(escape)
    expect browser.wait_for_exit(1s) == 0
  })
}
