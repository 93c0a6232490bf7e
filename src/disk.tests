// What the columns show when a folder, a file or a name doesn't answer.
import file_details
import system { Disk, Fs }
import unix { FileControl, FileInfo }
import server/scenarios { becomes_true, main_host, start_command, wait, write_file }
import ./helpers { body, clear_filter, column, down, enter, escape, left, quit, reload, right, up }
import ./machine {
  frame, is_on, make_mounts, press, screen, stall, start_beside_dead_mount, start_in,
}
import ./main

test "the cursor passes a folder that doesn't answer, which is tried again later" with scenarios {
  scenarios.run(main.main, autostart: false, () => {
    browser = start_beside_dead_mount()
    press(browser, down, "›e", 1900ms)
    press(browser, "", "busy")
    expect is_on(browser, "/mnt", "nfs/")
    press(browser, down, "›g")
    stall(none)
    press(browser, up, "›f")
    expect column(frame(browser), :preview) == ["›f", "h"]
  })
}

test "a file that never answers is given up after 2 seconds" with scenarios {
  scenarios.run(main.main, autostart: false, () => {
    for name in ["a", "b", "c"] { write_file("/files/{name}", "inside {name}") }
    browser = start_command("/files", has_terminal: true)
    expect becomes_true(1s, () => screen(browser).contains("inside a"))

    stall("/files/b")
    browser.type_text(down)
    wait(1900ms)
    expect screen(browser).contains("inside a")
    wait(200ms)
    expect screen(browser).contains("busy")

    // The keys still work, and the file is tried again when the cursor comes back to it.
    browser.type_text(down)
    expect becomes_true(1s, () => screen(browser).contains("inside c"))
    stall(none)
    browser.type_text(up)
    expect becomes_true(1s, () => screen(browser).contains("inside b"))
    browser.type_text(escape)
    expect browser.wait_for_exit(1s) == 0
  })
}

test "a name that doesn't answer keeps him out of no other folder" with scenarios {
  scenarios.run(main.main, autostart: false, () => {
    make_mounts()
    stall("/mnt/nfs")
    browser = start_in("/mnt/z")
    wait(2300ms)
    expect is_on(browser, "/mnt/z", "g") and column(frame(browser), :preview) == ["inside z/g"]
    expect column(frame(browser), :parent) is [note] and note.contains("busy")

    press(browser, left, "nfs", 2400ms)
    expect is_on(browser, "/mnt", "z/") and column(frame(browser), :middle) == ["a/", "z/", "nfs"]
    press(browser, down, "can't be looked up")
    stall(none)
    press(browser, reload, "nfs/")
    expect column(frame(browser), :middle) == ["a/", "nfs/", "z/"]
  })
}

test "a dead name spoils no other, in a small folder or a large one" with scenarios {
  set_time_limit(120s)
  file_count = each(1, 2 * batch_size)
  scenarios.run(main.main, autostart: false, () => {
    make_mounts()
    main_host().edit_disk(
      disk => for number in 0..file_count { disk.write_file("/mnt/nfs/x{number}", "12345") }
    )
    stall("/mnt/nfs/f")
    browser = start_in("/mnt/nfs")
    press(browser, "", "can't be looked up", 4500ms)
    expect column(frame(browser), :middle)[0] == "f"
      and column(frame(browser), :middle)[2].ends_with(" 5 B")
    browser.type_text(quit)
    expect browser.wait_for_exit(1s) == 0 and browser.stdout() == "/mnt/nfs\n"
  })
}

test "several dead names in a folder are given up together, within 3 seconds" with scenarios {
  dead_names = List.filled_by(5, index => "dead{index + 1}")
  scenarios.run(main.main, autostart: false, () => {
    write_file("/mnt/alive", "1")
    write_file("/mnt/dead1", "12")

    // The fake disk stalls one file at a time, but under all of its names.
    main_host().edit_disk(disk => with Fs, Disk, FileInfo, FileControl = edit disk {
      for name in dead_names[1..] {
        file_details.make_hard_link("/mnt/dead1", "/mnt/{name}") catch _ { panic("no link") }
      }
    })

    stall("/mnt/dead1")
    browser = start_in("/mnt")
    press(browser, "", "1/6", 3s)
    expect column(frame(browser), :middle)[0].words().list() == ["alive", "1", "B"]
    expect column(frame(browser), :middle)[1..] == dead_names
  })
}

test "names that were slow to look up open as what they are, with no reload" with scenarios {
  slow = each("a.txt", "nas")  // The fake disk stalls one path at a time.
  scenarios.run(main.main, autostart: false, () => {
    for path in ["a.txt", "nas/x"] { write_file("/mnt/{path}", "inside {path}") }
    stall("/mnt/{slow}")
    browser = start_in("/mnt")
    press(browser, "", "a.txt", 2300ms)
    expect column(frame(browser), :middle).has(slow)  // It has no size or slash.
    stall(none)
    press(browser, "txt{enter}", "text/hex")
    expect body(frame(browser)) == ["inside a.txt"]
    press(browser, "{left}{clear_filter}nas{each(enter, right)}", "inside nas/x")
    browser.type_text(quit)
    expect browser.wait_for_exit(1s) == 0 and browser.stdout() == "/mnt/nas\n"
  })
}
