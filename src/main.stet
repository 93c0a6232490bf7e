// browse [FOLDER]
//
// Shows folders in three columns until the user quits, and then prints the one that he's in.
import cli
import io
import screen_io { ScreenIo }
import system
import tasks
import terminal
import extra/term_ui as ui
import ./app { App }
import ./desk { Desk, DeskState }
import ./disk
import ./display { Display, DisplayState }
import ./location { Location }
import ./printable
import ./view
import ./worker

// Looking around changes no file.
claim never uses files except [files.read]
claim never uses programs

// Nothing is written except by these, which each keep control characters off the screen.
claim never uses Stdout except [run_on_screen, print_location, cli.read, cli.report]
claim never uses Log except [run_on_screen, cli.report, io.report]

// Browses folders in three columns, starting in FOLDER or the current one. Esc quits, and prints
// the folder where you ended up.
data Options { folder: cli.File? }

Options is cli.Cli { folder as "FOLDER" }

// How long the program has to finish after a signal such as SIGTERM.
const time_to_stop = 5s

// Takes over the terminal, runs the view until it ends, and then puts the terminal back. It draws
// on the terminal even if standard output is a pipe, as it is in `cd "$(browse)"`.
fn run_on_screen(edit app: App) -> ui.Ending {
  (ending, received) = terminal.take_over_output(() => {
    terminal.full_screen(time_to_stop, screen => with ScreenIo = screen.io() { browse(edit app) })
  })

  // If a signal stopped the program, it exits by that signal once main has returned.
  if received is some(signal) { Signals.exit_with_signal(signal) }
  ending
}

// Runs the view beside the task that carries out its commands, and leaves `app` as it was last
// shown.
fn browse(edit app: App) -> ui.Ending {
  options = ui.Options { uses_mouse: false, redraw_on: display.changed, frame_interval: 2ms }
  with Display = DisplayState.new(), Desk = DeskState.new(app) {
    var no_state = false  // The view's is all in those two.
    ending = tasks.cancel_when(
      () => ui.run(edit no_state, options, (edit _, edit provider) => with ui.View = edit provider {
        view.show()
      }),
      worker.serve,
    )
    app = Desk.app().value
    if app.wants_to_quit { ending } else { :interrupted }
  }
}

// `cd "$(browse)"` drops every line feed at the end of the line, and ignores a final slash. That's
// only added where it's needed, since other scripts read the path too.
spec fn leads_shell_to(line: Str, path: Str) -> Bool {
  not line.ends_with("\n") and (line == path or (path.ends_with("\n") and line == path + "/"))
}

// A shell needs the path's exact bytes, but a terminal mustn't get its control characters.
fn print_location(location: Location) {
  claim system.print_name.calls.size == 1
  claim before system.print_name(line) {
    (last Terminal.is_terminal(:output) returned false and leads_shell_to(line, location.path()))
      or (last Terminal.is_terminal(:output) returned true
        and line == printable.of(location.path()))
  }

  path = location.path()
  if Terminal.is_terminal(:output) { return system.print_name(printable.of(path)) }
  system.print_name(if path.ends_with("\n") { path + "/" } else { path })
}

fn main() -> u8 {
  // Quitting prints the folder where he ended up, once. Any other ending prints no folder.
  claim print_location.calls.size == if run_on_screen returned :quit { 1 } else { 0 }
  claim before print_location(location) {
    any run_on_screen(app) returned :quit { location == app.browser.location }
  }

  options = cli.read<Options>("browse") catch e { return cli.report(e) }
  start: Path = if options.folder is some(folder) { folder.path() } else { "." }
  var app = App.open(disk.locate(start)) catch e { return io.report(1, "browse: {e}") }
  ending = run_on_screen(edit app) catch e {
    return io.report(1, "browse: can't use the terminal: {e}")
  }

  match ending {
    :quit => {
      print_location(app.browser.location)
      0
    }
    :interrupted => 130  // as a shell reports Ctrl-C
  }
}
