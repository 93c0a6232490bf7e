// Sends each command to the columns or the reader, and carries out the reader's.
part of app

pub fn App.handle(edit self, command: Command) {
  if @reader is not none { return @read(command) }
  if @file_opened_by(command) is some(file) { @open_file(file) } else { @run(command) }
}

// Anything but a folder is tried, so that he's told why it can't be read.
fn App.file_opened_by(self, command: Command) -> Location? {
  if @prompt is not none or command is not :enter { return none }
  if @browser.column.selected()?.kind == :folder { none } else { @browser.selection() }
}

fn App.open_file(edit self, file: Location) {
  Desk.set_job(Job { activity: :opening, location: file })
  @notice = none
  @reader = Reader.open(file, @places.get(file) else Place {}, Desk.area()) catch e {
    @notice = :cant_open(file, e.reason)
    return
  }
}

fn App.read(edit self, command: Command) {
  edit reader = @reader else panic("no file is open")
  Desk.set_job(Job { activity: :reading, location: reader.file })
  area = Desk.area()
  var notice: Notice? = none
  {
    match command {
      :move_cursor(motion) => reader.scroll(motion, area)
      :reload => reader.reload(area)
      :next_order => reader.switch_form(area)
      :refit => return reader.refit(area)
      :leave | :escape => {
        @places[reader.file] = reader.place()
        @reader = none
      }
      :quit => @wants_to_quit = true
      else => return
    }
  } catch e {
    notice = :cant_read(e.reason)
  }

  @notice = notice
}
