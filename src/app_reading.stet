// Opens a file, and carries out the reader's commands.
part of app

// Anything that wasn't listed as a folder is tried, so that he's told why it can't be read.
fn App.file_opened_by(self, command: ColumnCommand) -> Location? {
  if @prompt is not none or command is not :enter { return none }
  if @browser.column.selected()?.kind == :folder { none } else { @browser.selection() }
}

// A name that couldn't be looked up may turn out to be a folder.
type Opening = opened | failed | is_folder

fn App.try_open(edit self, file: Location) -> Opening {
  Desk.set_job(Job { activity: :opening, location: file })
  @notice = none
  @reader = Reader.open(file, @places.get(file) else Place {}, Display.area()) catch e {
    if e.reason is :is_folder { return :is_folder }
    @notice = :cant_open(file, e.reason)
    return :failed
  }

  :opened
}

fn App.run_in_reader(edit self, command: ReaderCommand) {
  edit reader = @reader else panic("no file is open")
  activity: Activity = if command is :find(_) { :searching } else { :reading }
  Desk.set_job(Job { activity, location: reader.file })

  has_search = not reader.query.typed.is_empty()
  area = Display.area()
  var notice: Notice? = none
  {
    match command {
      :scroll(motion) => reader.scroll(motion, area)
      :reload => reader.reload(area)
      :switch_form => reader.switch_form(area)
      :refit => return reader.refit(area)
      :find(_) if not has_search => return
      :find(direction) => if not reader.find(direction, area) { notice = :no_more_matches }
      :edit_search(typing) => reader.edit_search(typing)
      :clear_or_close if has_search => reader.edit_search(:clear)
      :close | :clear_or_close => {
        @places[reader.file] = reader.place()
        @reader = none
      }
      :quit => @wants_to_quit = true
    }
  } catch e {
    notice = :cant_read(e.reason)
  }

  @notice = notice
}
