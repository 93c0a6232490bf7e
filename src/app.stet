// Carries out the user's commands, reading the disk as they need.
import ./browser { Browser }
import ./column { Motion }
import ./disk
import ./entry { Entry }
import ./location { Location }

pub type Command = move_cursor(Motion) | enter | leave | reload | escape | quit

// `notice` is a message for the user, which lasts until his next command.
pub type App {
  pub readonly browser: Browser,
  pub readonly notice: Text = "",
  pub readonly wants_to_quit: Bool = false,
}

pub fn App.open(start: Location) -> App { App { browser: Browser.new(start, disk.list(start)) } }

pub fn App.run(edit self, command: Command) {
  @notice = ""
  match command {
    :move_cursor(motion) => @browser.move_cursor(motion)
    :enter => @enter()
    :leave => @leave()
    :reload => @go_to(@browser.location)
    :escape | :quit => @wants_to_quit = true
  }
}

// Returns the folder's entries, or else tells the user why it can't.
fn App.try_list(edit self, folder: Location) -> List<Entry>? {
  disk.list(folder) catch e {
    @notice = "Can't open {folder.path()}: {e.reason}"
    none
  }
}

fn App.go_to(edit self, folder: Location) {
  entries = @try_list(folder) else return
  @browser.arrive(folder, entries, none)
}

fn App.enter(edit self) {
  entry = @browser.column.selected() else return
  if entry.kind is :folder { @go_to(@browser.location.child(entry.name)) }
}

// Passes over any folder that's gone or can't be read, which would otherwise trap him below it.
fn App.leave(edit self) {
  var below = @browser.location
  while below.parent() is some((folder, through)) {
    if @try_list(folder) is some(entries) { return @browser.arrive(folder, entries, through) }
    below = folder
  }
}
