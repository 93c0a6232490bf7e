// These tests run the real main on a fake terminal. Time is simulated, so waiting takes no time.
import file_details
import io
import sockets { FakeSignals }
import system { FakeEnv, FakeLog, FakeStdin, FakeStdout }
import tasks
import unix { FakeTerminal }
import ./helpers {
  disk_with, distinct_escape, down, escape, give_up, jump, left, mark, name_part, quit, reload,
  right, toggle_dots,
}

with Env = FakeEnv.new(),
  Log = FakeLog.new(),
  Signals = FakeSignals.new(),
  Stdin = FakeStdin { input: [], stays_open: true },
  Stdout, Console = FakeStdout.new(),
  Terminal = FakeTerminal.new(),
  Fs, Disk, FileInfo, FileControl = disk_with(["/here/notes", "/odd\x1b]0;x\x07/file"])

test "Esc quits, puts the terminal back and prints the folder" {
  run_as_written()  // If the key were lost, the program would rightly keep running.
  Stdin.after(1s, escape)
  expect main() == 0 and Terminal.mode is :normal
  expect Stdout.out.contains("notes") and Stdout.out.ends_with("/here\n")
}

test "the folder that's printed is the one where he ended up" {
  run_as_written()
  Fs.write_file("/here/deep/er/file", "")
  Stdin.after(1s, right + right + left + quit)
  expect main() == 0 and Stdout.out.ends_with("/here/deep\n")
}

test "quitting in a folder that has been removed still prints its path" {
  run_as_written()
  for name in ["a", "b"] { Fs.write_file("/work/{name}", "") }
  Env.arguments = ["/work"]
  Stdin.after(2s, reload)
  Stdin.after(3s, down + quit)
  (exit_code, _) = tasks.all(main, () => {
    _ = tasks.sleep(1s)
    io.remove_tree("/work")
  })

  expect exit_code == 0 and Stdout.out.contains("Can't open") and Stdout.out.ends_with("/work\n")
}

test "a run starts with dot files shown, and Ctrl-D neither ends it nor changes what's printed" {
  run_as_written()
  for folder in [".cache", "docs"] { Fs.write_file("/users/me/{folder}/file", "") }
  (keys, printed) = each(("", "/users/me/.cache\n"), (toggle_dots, "/users/me/docs\n"))
  Env.arguments = ["/users/me"]
  Stdin.after(1s, keys + right + quit)
  expect main() == 0 and Stdout.out.ends_with(printed)
}

test "a terminal doesn't get the control characters in the folder's name" {
  run_as_written()
  Env.arguments = ["/odd\x1b]0;x\x07"]
  Stdin.after(1s, escape)
  expect main() == 0
  expect Stdout.out.ends_with("/odd␛]0;x␇\n") and not Stdout.out.contains("\x07")
}

test "a pipe gets the folder's exact name" {
  run_as_written()
  Env.arguments = ["/odd\x1b]0;x\x07"]
  Terminal.has_piped_output = true
  Stdin.after(1s, escape)
  expect main() == 0 and Stdout.out.ends_with("/odd\x1b]0;x\x07\n")
}

test "a pipe gets a slash after a final line feed, and after nothing else" {
  run_as_written()
  for folder in ["data/a\nb", "data\n"] { Fs.write_file("/top/{folder}/file", "") }
  (keys, printed) = each(
    (down + right, "/top/data\n/\n"),
    (right, "/top/data\n"),
    (right + right, "/top/data/a\nb\n"),
  )
  Env.arguments = ["/top"]
  Terminal.has_piped_output = true
  Stdin.after(1s, keys + quit)
  expect main() == 0 and Stdout.out.ends_with(printed)
}

test "a terminal gets no slash after a final line feed" {
  run_as_written()
  Fs.write_file("/data\n/file", "")
  Env.arguments = ["/data\n"]
  Stdin.after(1s, escape)
  expect main() == 0 and Stdout.out.ends_with("/data␊\n")
}

test "a shell gets to the folder where he ended up, whatever the names in its path" (text: Text) {
  run_as_written()
  middle = name_part(text)
  name = each(". ", " a") + middle + each("", "\n", "\n\n", "\r")
  Fs.write_file("/{name}/{name}/file", "")
  Env.arguments = ["/{name}"]
  Terminal.has_piped_output = true
  Stdin.after(1s, right + quit)
  expect main() == 0

  // `$(browse)` drops every line feed at the end, and `cd` ignores a final slash.
  var substituted = copy Stdout.out
  while substituted.ends_with("\n") { _ = substituted.pop() }
  expect substituted.ends_with("/{name}/{name}") or substituted.ends_with("/{name}/{name}/")
  expect name.ends_with("\n") or Stdout.out.ends_with("/{name}/{name}\n")
}

test "Ctrl-C isn't a success, and prints no folder" {
  run_as_written()
  Stdin.after(1s, give_up)
  expect main() == 130 and not Stdout.out.ends_with("/here\n")
}

test "of Ctrl-C and a key that quits, the one that's typed first wins" {
  run_as_written()
  (keys, exit_code) = each(
    (quit + give_up, 0),
    (give_up + quit, 130),
    ("n{distinct_escape}{give_up}", 130),
    (distinct_escape + give_up, 0),
  )
  Stdin.after(1s, keys)
  expect main() == exit_code and Stdout.out.ends_with("/here\n") == (exit_code == 0)
}

test "the terminal is put back after SIGTERM" {
  run_as_written()  // If the signal were lost, the program would rightly keep running.
  Signals.after(1s, :term)
  _ = main()
  expect Terminal.mode is :normal and Signals.exit_signal == :term
}

test "a starting folder that's missing is reported" {
  run_as_written()
  Env.arguments = ["/gone\x1b[2J"]
  expect main() == 1
  expect Log.lines is [line] and line.contains("no such file") and not line.contains("\x1b")
}

test "the lack of a terminal is reported" {
  run_as_written()
  Terminal.attached = false
  expect main() == 1 and Log.lines.any(line => line.contains("can't use the terminal"))
}

test "a wrong command line is refused without its control characters" {
  run_as_written()
  Env.arguments = each(["--\x1b[2J\u{9b}"], ["/here", "\x1b[2J\u{9b}"])
  expect main() == 2 and Stdout.out.is_empty() and not Log.lines.is_empty()
  expect not Log.lines.any(line => line.contains("\x1b") or line.contains("\u{9b}"))
}

test "a question about a bookmark doesn't stop Ctrl-Q or Ctrl-C" {
  run_as_written()
  (key, exit_code) = each((quit, 0), (give_up, 130))
  Stdin.after(1s, each(mark, jump) + key)
  expect main() == exit_code and Stdout.out.ends_with("/here\n") == (exit_code == 0)
}

test "links in the starting path are resolved, but one that's entered is printed" {
  run_as_written()
  file_details.make_symlink("/here", "/way")
  file_details.make_symlink("/tmp", "/here/link")
  Env.arguments = ["/way/../way/."]
  Terminal.has_piped_output = true
  Stdin.after(1s, right + quit)
  expect main() == 0 and Stdout.out.ends_with("/here/link\n")
}

test "a starting folder that can't be listed, or is a file, is reported" {
  run_as_written()
  file_details.chmod("/here", 0o100)
  Env.arguments = [each("/here", "/here/notes")]
  expect main() == 1 and Stdout.out.is_empty() and Log.lines.size == 1
}

test "Ctrl-Q in the reader prints the folder, and Ctrl-C prints nothing" {
  run_as_written()
  (key, exit_code) = each((quit, 0), (give_up, 130))
  Stdin.after(1s, right + "fail")
  Stdin.after(2s, key)
  expect main() == exit_code and Stdout.out.ends_with("/here\n") == (exit_code == 0)
  expect Stdout.out.contains("Search:")
}
