// Whatever stalls and whatever he has typed, he can get out, and knows where that leaves him.
import extra/tui { Frame }
import server/scenarios { HostProcess, wait }
import ./helpers {
  back, backspace, distinct_escape, down, enter, escape, forward, give_up, heading, is_reading,
  jump, left, mark, quit, reload, right, tab, up,
}
import ./machine { frame, last_frame, make_mounts, press, screen, stall, start_in }
import ./main

table Dead | path: Str {
  mount    | "/mnt/nfs"
  file     | "/mnt/nfs/f"
  holder   | "/mnt"
  all      | "/"
}

table Key  | bytes: Str {
  up       | up
  down     | down
  enter    | right
  leave    | left
  back     | back
  forward  | forward
  reload   | reload
  sort     | tab
  filter   | "z"
  bookmark | jump + "n"
}

// Returns the folder that the heading puts him in.
fn folder_shown(shown: Frame) -> Text {
  path = heading(shown)
  if is_reading(shown) { path.cut_last('/').0 } else { path }
}

type Keys = List<Key> where it.size <= 8

test "whatever stalls, the screen answers within 5 seconds of any key" (dead: Dead, keys: Keys)
    with scenarios {
  set_time_limit(120s)
  scenarios.run(main.main, autostart: false, () => {
    make_mounts()
    browser = start_in("/mnt/nfs")
    press(browser, "", "inside nfs/f")
    press(browser, "{mark}n{left}", "›f")
    stall(dead.path)
    for key in keys {
      before = screen(browser)
      browser.type_text(key.bytes)
      wait(5s)
      if screen(browser).contains("Opening") {
        press(browser, escape, "")
        expect screen(browser) == before
      }

      if is_reading(frame(browser)) {
        press(browser, "!", "!")
        press(browser, backspace, "")
      } else {
        press(browser, mark, "as which letter?")
        press(browser, "1", "")
      }
    }

    folder = folder_shown(frame(browser))
    browser.type_text(quit)
    expect browser.wait_for_exit(1s) == 0 and browser.stdout() == "{folder}\n"
  })
}

// Each key is pressed that many times.
type Holds = List<(Key, Presses)> where it.size <= 4
type Presses = Int where 1 <= it <= 12

// The z gives Esc something to clear. An Esc that runs into the next key is read as Alt.
table Exit         | keys: Str                     | code: Int {
  quit             | quit                          | 0
  quit_held        | quit + quit + quit            | 0
  give_up          | give_up                       | 130
  escape_quit      | "z{distinct_escape}{quit}"    | 0
  escape_give_up   | "z{distinct_escape}{give_up}" | 130
  run_into_quit    | "z{escape}{quit}"             | 0
  run_into_give_up | "z{escape}{give_up}"          | 130
}

test "a folder that keys typed ahead take him to is drawn before Ctrl-Q prints it" with scenarios {
  scenarios.run(main.main, autostart: false, () => {
    make_mounts()
    browser = start_in("/mnt/nfs")
    press(browser, "", "inside nfs/f")
    stall("/mnt/nfs/f")
    browser.type_text("{left}{left}{quit}")
    expect browser.wait_for_exit(5s) == 0 and browser.stdout() == "/\n"
    expect folder_shown(last_frame(browser)) == "/"
  })
}

test "whatever stalls and whatever he has typed, he can leave within 5 seconds" (
  dead: Dead,
  holds: Holds,
  is_typed_at_once: Bool,
  exit: Exit,
) with scenarios {
  set_time_limit(120s)
  scenarios.run(main.main, autostart: false, () => {
    make_mounts()
    browser = start_in("/mnt/nfs")
    press(browser, "{mark}n", "inside nfs/f")
    stall(dead.path)
    for (key, presses) in holds {
      for _ in 0..presses {
        browser.type_text(key.bytes)
        if not is_typed_at_once { wait(33ms) }
      }
    }

    browser.type_text(exit.keys)
    expect browser.wait_for_exit(5s) == exit.code
    expect browser.stdout()
      == if exit.code == 0 { "{folder_shown(last_frame(browser))}\n" } else { "" }
  })
}
