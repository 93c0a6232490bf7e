// Sends each command to the columns or the reader, and carries out the reader's.
part of app

pub fn App.handle(edit self, command: Command) {
  // The columns get each command that's meant for them, so `run`'s claims apply. Opening or reading
  // a file leaves them alone.
  claim App.run.calls.size == if (old self).gives_columns(command) { 1 } else { 0 }
  claim before App.run(_, passed) { passed == command }
  claim (old self).gives_columns(command) or @has_columns_of(old self)
  claim if @reader is not none { @has_columns_of(old self) }

  // A read that fails, or a search that finds nothing, moves nothing. A resize keeps an old notice.
  claim if old @reader is not none and @notice is not none {
    identical(@reader, old @reader) or (command is :refit and @notice == old @notice)
  }

  // In the reader, Ctrl-Q quits and nothing else does.
  claim if old @reader is not none { @wants_to_quit == (old @wants_to_quit or command is :quit) }

  if @reader is not none { return @read(command) }
  if command is :find_previous { return }  // It doesn't even close a question.
  if @file_opened_by(command) is some(file) and @open_unless_folder(file) { return }
  @run(command)
}

// Anything that wasn't listed as a folder is tried, so that he's told why it can't be read.
fn App.file_opened_by(self, command: Command) -> Location? {
  if @prompt is not none or command is not :enter | :enter_or_find { return none }
  if @browser.column.selected()?.kind == :folder { none } else { @browser.selection() }
}

// Returns false if it's a folder after all, as a name that couldn't be looked up may be.
fn App.open_unless_folder(edit self, file: Location) -> Bool {
  Desk.set_job(Job { activity: :opening, location: file })
  @notice = none
  @reader = Reader.open(file, @places.get(file) else Place {}, Display.area()) catch e {
    if e.reason is :is_folder { return false }
    @notice = :cant_open(file, e.reason)
    none
  }

  true
}

fn App.read(edit self, command: Command) {
  edit reader = @reader else panic("no file is open")
  is_search = command is :enter_or_find | :find_previous
  Desk.set_job(Job {
    activity: if is_search { :searching } else { :reading },
    location: reader.file,
  })

  has_search = not reader.sought.typed.is_empty()
  area = Display.area()
  var notice: Notice? = none
  {
    match command {
      :move_cursor(motion) => reader.scroll(motion, area)
      :reload => reader.reload(area)
      :next_order => reader.switch_form(area)
      :refit => return reader.refit(area)
      :enter_or_find | :find_previous => {
        if not has_search { return }
        direction: Direction = if command is :find_previous { :back } else { :forward }
        if not reader.find(direction, area) { notice = :no_more_matches }
      }
      :typing(typing) => reader.edit_search(typing)
      :escape if has_search => reader.edit_search(:clear)
      :leave | :escape => {
        @places[reader.file] = reader.place()
        @reader = none
      }
      :quit => @wants_to_quit = true
      :enter | :step(_) | :ask(_) | :reverse_order | :toggle_dots => return
    }
  } catch e {
    notice = :cant_read(e.reason)
  }

  @notice = notice
}
