// Carries out the user's commands, reading the disk as they need.
part app_reading, app_rules

import system { FsError }
import tasks
import unicode
import ./browser { Browser, Focus }
import ./column { Column, Motion, Spot }
import ./commands { ColumnCommand, Input, Prompt, ReaderCommand }
import ./desk { Activity, Desk, Job }
import ./disk
import ./display { Display }
import ./entry { Dots, Entry }
import ./history { Direction, History }
import ./location { Location }
import ./order { Order }
import ./preview { Preview, sample_size }
import ./reader { Place, Reader }

// What a column beside the current folder shows. A note says why there's nothing more to show.
pub type Side = nothing | folder(Column) | file(Frozen<Preview>) | note(Text)

// A message for the user, which lasts until his next command.
pub type Notice =
  | bookmarked(Char)
  | no_bookmark(Char)
  | history_ends(Direction)
  | cant_open(Location, FsError)
  | cant_read(FsError)
  | no_more_matches
  | bug

// While there's a `reader`, it replaces the columns. `places` has how each file was last left.
pub type App {
  pub readonly browser: Browser,
  history: History,
  pub readonly bookmarks: Map<Char, Location> = Map(),
  pub readonly prompt: Prompt? = none,
  pub readonly parent: Side = :nothing,
  pub readonly preview: Side = :nothing,
  pub readonly reader: Reader? = none,
  places: Map<Location, Place> = Map(),
  pub readonly notice: Notice? = none,
  pub readonly wants_to_quit: Bool = false,
}
  claim @history.current() == @browser.location

pub fn App.open(start: Location) -> App {
  claim if succeeds {
    result.browser.location == start
      and result.browser.dots is :shown
      and has_listing(result.browser.column, start)
      and shows_parent(result.parent, result.browser)
      and shows_selection(result.preview, result.browser)
  }

  browser = Browser.new(start, disk.list(start))
  (parent, preview) = read_sides(browser)
  App { browser, history: History.new(start), parent, preview }
}

// Sends the input to the reader if a file is open, and otherwise to the columns.
pub fn App.route(edit self, input: Input) {
  // The columns get each command that's meant for them, so the claims of `run_in_columns` apply.
  // Opening or reading a file leaves them alone.
  claim App.run_in_columns.calls.size == if (old self).gives_columns(input) { 1 } else { 0 }
  claim before App.run_in_columns(_, passed) { passed == input.in_columns() }
  claim (old self).gives_columns(input) or @has_columns_of(old self)
  claim if @reader is not none { @has_columns_of(old self) }

  // A read that fails, or a search that finds nothing, moves nothing. A resize keeps an old notice.
  claim if old @reader is not none and @notice is not none {
    identical(@reader, old @reader) or (input is :resize and @notice == old @notice)
  }

  // In the reader, Ctrl-Q quits and nothing else does.
  claim if old @reader is not none { @wants_to_quit == (old @wants_to_quit or input is :quit) }

  if @reader is not none {
    if input.in_reader() is some(command) { @run_in_reader(command) }
  } else if input.in_columns() is some(command) {
    if @file_opened_by(command) is some(file) and @try_open(file) is not :is_folder { return }
    @run_in_columns(command)
  }
}

fn App.run_in_columns(edit self, command: ColumnCommand) {
  // Marking sets that letter's bookmark. Nothing else adds, moves or loses one.
  claim every letter: Char {
    @bookmarks.get(letter)
      == if (old self).letter_marked_by(command) == letter {
        some(old @browser.location)
      } else {
        (old @bookmarks).get(letter)
      }
  }

  // A question is only open straight after it's asked, so ordinary typing never marks or jumps.
  claim @prompt == if old @prompt is none and command is :ask(asked) { some(asked) } else { none }

  // Each command takes him where it should, and no other command takes him anywhere.
  claim match (old @prompt, command) {
    (none, :leave) => has_gone_up(@browser, old @browser.location)
    (none, :step(direction)) => has_stepped(direction, old @history, @history)
    else => has_gone_to((old self).goal_of(command), @browser, old @browser.location)
  }

  // A step back lands on the entry he came through. Any other move is added to the history.
  claim if old @prompt is none and command is :step(_) {
    if @history.at < old @history.at { @is_on_way_out() }
  } else {
    @history.has_visited(@browser.location, old @history)
  }

  // No command changes the cursor or filter of any folder but the one where he ends up.
  claim @keeps_other_spots(old self)

  claim @keeps_spot(command, old self)

  // Ctrl-D never changes his folder, filter, order, history or bookmarks.
  claim if command is :toggle_dots {
    @browser.location == old @browser.location
      and @browser.column.filter == old @browser.column.filter
      and @browser.order == old @browser.order
      and @history == old @history
      and identical(@bookmarks, old @bookmarks)
  }

  // Ctrl-D hides or shows dot files. Nothing else does, except going back onto a hidden one.
  spec old_dots = (old self).browser.dots
  claim match (old @prompt, command) {
    (none, :toggle_dots) => @browser.dots != old_dots
    (none, :leave | :step(:back)) => @browser.dots == old_dots or @browser.column.is_on_dot_file()
    else => @browser.dots == old_dots
  }

  // No column is stale. Each has just been read, or else the command changed nothing that it shows.
  spec was = (old self).browser
  spec is_reload = old @prompt is none and command is :reload
  claim has_listing(@browser.column, @browser.location)
    or (@browser.location == was.location
      and is_permutation(@browser.column.entries.value, was.column.entries.value)
      and (not is_reload or is_unlistable(was.location.names)))

  // Opening a folder reads the sides too, even if it's the one that he was in.
  claim shows_parent(@parent, @browser)
    or (not is_reload
      and Browser.arrive never called
      and @browser.order == was.order
      and @browser.dots == old_dots
      and @browser.location == was.location
      and @parent == old @parent)
  claim shows_selection(@preview, @browser)
    or (not is_reload
      and Browser.arrive never called
      and @browser.order == was.order
      and @browser.dots == old_dots
      and @browser.selection() == was.selection()
      and @preview == old @preview)

  (prompt, focus) = (@prompt.take(), @browser.focus())
  @notice = none
  match command {
    _ if prompt is some(asked) and command is not :quit => @answer(asked, command)
    :move_cursor(motion) => @browser.move_cursor(motion)
    :edit_filter(typing) => @browser.edit_filter(typing)
    :enter => @enter()
    :leave => @leave()
    :step(direction) => @step(direction)
    :ask(asked) => @prompt = asked
    :next_order => @browser.sort(@browser.order.next())
    :reverse_order => @browser.sort(@browser.order.reversed())
    :toggle_dots => @browser.toggle_dots()
    :reload => @go_to(@browser.location)
    :clear_or_quit if not @browser.column.filter.typed.is_empty() => @browser.edit_filter(:clear)
    :clear_or_quit | :quit => @wants_to_quit = true
  }

  match stale_sides(prompt, command, focus, @browser.focus()) {
    :both => (@parent, @preview) = read_sides(@browser)
    :preview => @preview = read_preview(@browser)
    :neither => {}
  }
}

type StaleSides = both | preview | neither

// Returns the sides to read again after a command, which was given while `prompt` was open.
fn stale_sides(prompt: Prompt?, command: ColumnCommand, from: Focus, to: Focus) -> StaleSides {
  // These can open the folder that he was already in.
  may_have_reopened = command is :reload | :step(_) or prompt is some(:jump)
  is_setting = command is :next_order | :reverse_order | :toggle_dots
  if to.folder != from.folder or may_have_reopened or is_setting { return :both }
  if to.selection != from.selection { :preview } else { :neither }
}

// Stands in for a command that may never finish. Even that has answered any question.
pub fn App.abandon(edit self, notice: Notice?) { (@prompt, @notice) = (none, notice) }

fn letter_of(command: ColumnCommand) -> Char? {
  claim every char: Char {
    (result == char)
      == (command is :edit_filter(:add(text))
        and text.chars.remaining() == [char]
        and unicode.is_letter(char))
  }

  :edit_filter(:add(text)) = command else return none
  if text.char_list() is [char] and unicode.is_letter(char) { char } else { none }
}

// Anything but a letter only closes the question.
fn App.answer(edit self, prompt: Prompt, command: ColumnCommand) {
  letter = letter_of(command) else return
  match prompt {
    :mark => @mark(letter)
    :jump => @jump(letter)
  }
}

fn App.mark(edit self, letter: Char) {
  claim @bookmarks.get(letter) == @browser.location
  claim every other: Char {
    other == letter or @bookmarks.get(other) == (old @bookmarks).get(other)
  }

  @bookmarks[letter] = @browser.location
  @notice = :bookmarked(letter)
}

fn App.jump(edit self, letter: Char) {
  claim has_gone_to(@bookmarks.get(letter), @browser, old @browser.location)

  if @bookmarks.get(letter) is some(folder) {
    @go_to(folder)
  } else {
    @notice = :no_bookmark(letter)
  }
}

// Returns the folder's entries, or else tells the user why it can't.
fn App.try_list(edit self, folder: Location) -> List<Entry>? {
  claim identical(self, App { ..old self, notice: @notice })
  claim if result is some(entries) {
    any disk.list(listed) returned found { listed == folder and found == entries }
  } else {
    is_unlistable(folder.names)
  }

  Desk.set_job(Job { activity: :opening, location: folder })
  entries: List<Entry>? = disk.list(folder) catch e {
    @notice = :cant_open(folder, e.reason)
    none
  }

  Desk.set_job(none)
  entries
}

fn App.go_to(edit self, folder: Location) {
  claim @history.has_visited(@browser.location, old @history) and @keeps_other_spots(old self)

  entries = @try_list(folder) else return
  @visit(folder, entries, none)
}

fn App.visit(edit self, folder: Location, entries: List<Entry>, through: Text?) {
  claim @browser.location == folder and @history.has_visited(folder, old @history)
  claim if through is some(name) { @browser.column.is_on_if_listed(name) }
  claim @keeps_other_spots(old self)

  @history.visit(folder)
  @browser.arrive(folder, entries, through)
}

fn App.enter(edit self) {
  if @browser.selection() is some(folder) { @go_to(folder) }
}

// Passes over any folder that's gone or can't be read, which would otherwise trap him below it.
fn App.leave(edit self) {
  claim has_gone_up(@browser, old @browser.location) and @keeps_other_spots(old self)

  var below = @browser.location
  while below.parent() is some((folder, through)) {
    invariant @browser == old @browser and @browser.location.names.starts_with(below.names)
    invariant every passed in below.names.size..@browser.location.names.size {
      is_unlistable(@browser.location.names[..passed])
    }

    if @try_list(folder) is some(entries) { return @visit(folder, entries, through) }
    below = folder
  }
}

// Like `leave`, this passes over any folder that's gone or can't be read.
fn App.step(edit self, direction: Direction) {
  claim has_stepped(direction, old @history, @history) and @keeps_other_spots(old self)
  claim if @history.at < old @history.at { @is_on_way_out() }

  var position = @history.at
  while @history.step_from(position, direction) is some(next) {
    invariant @history == old @history and position < @history.folders.size
    invariant if direction is :back { position <= @history.at } else { position >= @history.at }
    invariant every passed in min(position, @history.at)..=max(position, @history.at) {
      passed == @history.at or is_unlistable(@history.folders[passed].names)
    }

    position = next
    folder = @history.folders[position]
    entries = @try_list(folder) else continue
    @history.move_to(position)
    through = if direction is :back { @history.way_out(position) } else { none }
    return @browser.arrive(folder, entries, through)
  }

  if @notice is none { @notice = :history_ends(direction) }
}

// They're read together, so that a dead disk costs one wait and not two.
fn read_sides(browser: Browser) -> (Side, Side) {
  claim shows_parent(result.0, browser) and shows_selection(result.1, browser)

  tasks.all(() => read_parent(browser), () => read_preview(browser))
}

fn read_parent(browser: Browser) -> Side {
  claim shows_parent(result, browser)

  (folder, name) = browser.location.parent() else return :nothing
  read_folder(folder, browser.order, browser.dots, Spot { cursor: name })
}

pub const special_note = "a pipe, socket or device"

fn read_preview(browser: Browser) -> Side {
  claim shows_selection(result, browser)

  entry = browser.column.selected() else return :nothing
  location = browser.location.child(entry.name)
  match entry.kind {
    :folder => read_folder(location, browser.order, browser.dots, browser.spot_at(location))
    :file => read_file(location)
    :special => :note(special_note)
    :unknown =>
      :note(if entry.is_link { "a link that can't be followed" } else { "can't be looked up" })
  }
}

fn read_folder(folder: Location, order: Order, dots: Dots, spot: Spot) -> Side {
  entries = tasks.limit_waits(disk.side_time_limit, () => disk.list(folder)) catch e {
    return :note("{e.reason}")
  }

  :folder(Column.unfiltered(order.sorted(entries), spot, dots))
}

fn read_file(location: Location) -> Side {
  claim shows_file(result, location)

  sample = disk.read_start(location, sample_size) catch e {
    return :note(if e.reason is :not_file { special_note } else { "{e.reason}" })
  }

  if sample.is_empty() { :note("empty file") } else { :file(Frozen.of(Preview.of(sample))) }
}
