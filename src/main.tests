// These tests run the real main on a fake terminal. Time is simulated, so waiting takes no time.
import sockets { FakeSignals }
import system { FakeEnv, FakeLog, FakeStdin, FakeStdout }
import unix { FakeTerminal }
import ./helpers { disk_with, escape, left, right }

with Env = FakeEnv.new(),
  Log = FakeLog.new(),
  Signals = FakeSignals.new(),
  Stdin = FakeStdin { input: [], stays_open: true },
  Stdout, Console = FakeStdout.new(),
  Terminal = FakeTerminal.new(),
  Fs, Disk, FileInfo, FileControl = disk_with(["/here/notes", "/odd\x1b]0;x\x07/file"])

test "Esc quits, puts the terminal back and prints the folder" {
  run_as_written()  // If the key were lost, the program would rightly keep running.
  Stdin.after(1s, escape)
  expect main() == 0 and Terminal.mode is :normal
  expect Stdout.out.contains("notes") and Stdout.out.ends_with("/here\n")
}

test "the folder that's printed is the one where he ended up" {
  run_as_written()
  Fs.write_file("/here/deep/er/file", "")
  Stdin.after(1s, right + right + left + "\x11")
  expect main() == 0 and Stdout.out.ends_with("/here/deep\n")
}

test "a terminal doesn't get the control characters in the folder's name" {
  run_as_written()
  Env.arguments = ["/odd\x1b]0;x\x07"]
  Stdin.after(1s, escape)
  expect main() == 0
  expect Stdout.out.ends_with("/odd␛]0;x␇\n") and not Stdout.out.contains("\x07")
}

test "a pipe gets the folder's exact name" {
  run_as_written()
  Env.arguments = ["/odd\x1b]0;x\x07"]
  Terminal.has_piped_output = true
  Stdin.after(1s, escape)
  expect main() == 0 and Stdout.out.ends_with("/odd\x1b]0;x\x07\n")
}

test "Ctrl-C isn't a success, and prints no folder" {
  run_as_written()
  Stdin.after(1s, "\x03")
  expect main() == 130 and not Stdout.out.ends_with("/here\n")
}

test "the terminal is put back after SIGTERM" {
  run_as_written()  // If the signal were lost, the program would rightly keep running.
  Signals.after(1s, :term)
  _ = main()
  expect Terminal.mode is :normal and Signals.exit_signal == :term
}

test "it says so if the folder is missing" {
  run_as_written()
  Env.arguments = ["/gone\x1b[2J"]
  expect main() == 1
  expect Log.lines is [line] and line.contains("no such file") and not line.contains("\x1b")
}

test "it says so if there's no terminal" {
  run_as_written()
  Terminal.attached = false
  expect main() == 1 and Log.lines.any(line => line.contains("can't use the terminal"))
}
