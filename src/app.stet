// Carries out the user's commands, reading the disk as they need.
import unicode
import ./browser { Browser }
import ./column { Column, Motion, Spot }
import ./disk
import ./entry { Entry }
import ./history { Direction, History }
import ./location { Location }
import ./order { Order }
import ./preview { Preview, sample_size }
import ./slide { Slide }

pub type Command =
  | move_cursor(Motion)
  | enter
  | leave
  | step(Direction)
  | ask(Prompt)
  | reload
  | next_order
  | reverse_order
  | typed(Text)
  | erase
  | clear_filter
  | escape
  | quit

// A question that the next key answers with a bookmark's letter.
pub table Prompt | question: Str {
  mark           | "Bookmark this folder as which letter?"
  jump           | "Go to which bookmark?"
}

// What a column beside the current folder shows. A note says why there's nothing more to show.
pub type Side = nothing | folder(Column) | file(Frozen<Preview>) | note(Text)

// `notice` is a message for the user, which lasts until his next command.
pub type App {
  pub readonly browser: Browser,
  history: History,
  pub readonly bookmarks: Map<Char, Location> = Map(),
  pub readonly prompt: Prompt? = none,
  pub readonly parent: Side = :nothing,
  pub readonly preview: Side = :nothing,
  pub slide: Slide = Slide.at_rest(),
  pub readonly notice: Text = "",
  pub readonly wants_to_quit: Bool = false,
}
  claim @history.current() == @browser.location

pub fn App.open(start: Location) -> App {
  browser = Browser.new(start, disk.list(start))
  App {
    browser,
    history: History.new(start),
    parent: read_parent(browser),
    preview: read_preview(browser),
  }
}

// The letter that the command marks, if it answers the question that Ctrl-K asks.
spec fn App.letter_marked_by(self, command: Command) -> Char? {
  if @prompt is some(:mark) { letter_of(command) } else { none }
}

pub fn App.run(edit self, command: Command) {
  // Marking sets that letter's bookmark. Nothing else adds, moves or loses one.
  claim every letter: Char {
    @bookmarks.get(letter)
      == if (old self).letter_marked_by(command) == letter {
        some(old @browser.location)
      } else {
        (old @bookmarks).get(letter)
      }
  }

  // A question is only open straight after it's asked, so ordinary typing never marks or jumps.
  claim @prompt == if old @prompt is none and command is :ask(asked) { some(asked) } else { none }

  location = @browser.location
  selection = @browser.selection()
  @notice = ""
  if @prompt.take() is some(prompt) and command is not :quit {
    if letter_of(command) is some(letter) { @answer(prompt, letter) }
  } else {
    @carry_out(command)
  }

  if @browser.location != location { @slide = Slide.between(location, @browser.location) }

  is_stale = command is :reload | :next_order | :reverse_order
  if is_stale or @browser.location != location { @parent = read_parent(@browser) }
  if is_stale or @browser.selection() != selection { @preview = read_preview(@browser) }
}

fn App.carry_out(edit self, command: Command) {
  filter = @browser.column.filter.typed
  match command {
    :move_cursor(motion) => @browser.move_cursor(motion)
    :enter => @enter()
    :leave => @leave()
    :step(direction) => @step(direction)
    :ask(prompt) => @prompt = prompt
    :reload => @go_to(@browser.location)
    :next_order => @browser.sort(@browser.order.next())
    :reverse_order => @browser.sort(@browser.order.reversed())
    :typed(text) => @browser.set_filter(filter + text)
    :erase => @browser.set_filter(without_last_grapheme(filter))
    :clear_filter => @browser.set_filter("")
    :escape if not filter.is_empty() => @browser.set_filter("")
    :escape | :quit => @wants_to_quit = true
  }
}

fn letter_of(command: Command) -> Char? {
  claim every char: Char {
    (result == char)
      == (command is :typed(text) and text.chars.remaining() == [char] and unicode.is_letter(char))
  }

  :typed(text) = command else return none
  if text.char_list() is [char] and unicode.is_letter(char) { char } else { none }
}

fn App.answer(edit self, prompt: Prompt, letter: Char) {
  match prompt {
    :mark => @mark(letter)
    :jump => @jump(letter)
  }
}

fn App.mark(edit self, letter: Char) {
  claim @bookmarks.get(letter) == @browser.location
  claim every other: Char {
    other == letter or @bookmarks.get(other) == (old @bookmarks).get(other)
  }

  @bookmarks[letter] = @browser.location
  @notice = "Bookmarked as {letter}"
}

fn App.jump(edit self, letter: Char) {
  // He gets to the folder that he marked, or else stays where he is because it can't be listed.
  claim if @bookmarks.get(letter) is some(folder) {
    @browser.location == folder
      or (@browser.location == old @browser.location and disk.list failed _)
  } else {
    @browser.location == old @browser.location
  }

  if @bookmarks.get(letter) is some(folder) {
    @go_to(folder)
  } else {
    @notice = "There's no bookmark {letter}"
  }
}

fn without_last_grapheme(text: Str) -> Text {
  unicode.first_graphemes(text, max(unicode.grapheme_count(text) - 1, 0))
}

// Returns the folder's entries, or else tells the user why it can't.
fn App.try_list(edit self, folder: Location) -> List<Entry>? {
  disk.list(folder) catch e {
    @notice = "Can't open {folder.path()}: {e.reason}"
    none
  }
}

fn App.go_to(edit self, folder: Location) {
  entries = @try_list(folder) else return
  @visit(folder, entries, none)
}

fn App.visit(edit self, folder: Location, take entries: List<Entry>, through: Text?) {
  @history.visit(folder)
  @browser.arrive(folder, entries, through)
}

fn App.enter(edit self) {
  entry = @browser.column.selected() else return
  if entry.kind is :folder { @go_to(@browser.location.child(entry.name)) }
}

// Passes over any folder that's gone or can't be read, which would otherwise trap him below it.
fn App.leave(edit self) {
  // He ends up in a folder above, on the entry that he came through.
  claim if @browser.location != old @browser.location {
    depth = @browser.location.names.size
    names = (old self).browser.location.names
    depth < names.size
      and @browser.location.names == names[..depth]
      and @browser.column.is_on_if_listed(names[depth])
  }

  // He only stays where he is at the root, or if a listing has failed.
  claim @browser.location != old @browser.location
    or @browser.location.names.is_empty()
    or disk.list failed _

  var below = @browser.location
  while below.parent() is some((folder, through)) {
    invariant @browser == old @browser and @browser.location.names.starts_with(below.names)
    invariant below == @browser.location or disk.list failed _

    if @try_list(folder) is some(entries) { return @visit(folder, entries, through) }
    below = folder
  }
}

// Like `leave`, this passes over any folder that's gone or can't be read.
fn App.step(edit self, direction: Direction) {
  // Stepping doesn't rewrite the history.
  claim @history.places == old @history.places

  // It's exactly one step, unless the history ends there or a listing has failed.
  claim disk.list failed _
    or @history.at == match direction {
      :back => max(old @history.at - 1, 0)
      :forward => min(old @history.at + 1, @history.places.size - 1)
    }

  // Back in a folder from which he entered another, the cursor is on that one.
  claim if @history.at < old @history.at {
    every name: Text {
      if @history.places[@history.at + 1] == @browser.location.child(name) {
        @browser.column.is_on_if_listed(name)
      }
    }
  }

  var position = @history.at
  while @history.step_from(position, direction) is some(next) {
    position = next
    folder = @history.places[position]
    entries = @try_list(folder) else continue
    @history.move_to(position)
    through = if direction is :back { @history.way_out(position) } else { none }
    return @browser.arrive(folder, entries, through)
  }

  if @notice.is_empty() { @notice = "The history goes no further {direction.name}" }
}

fn read_parent(browser: Browser) -> Side {
  (folder, name) = browser.location.parent() else return :nothing
  read_folder(folder, browser.order, name)
}

const special_note = "a pipe, socket or device"

fn read_preview(browser: Browser) -> Side {
  entry = browser.column.selected() else return :nothing
  location = browser.location.child(entry.name)
  match entry.kind {
    :folder => read_folder(location, browser.order, browser.spot_at(location).cursor)
    :file => read_file(location)
    :special => :note(special_note)
    :unknown =>
      :note(if entry.is_link { "a link that can't be followed" } else { "can't be looked up" })
  }
}

fn read_folder(folder: Location, order: Order, cursor: Text?) -> Side {
  entries = disk.list(folder) catch e { return :note("{e.reason}") }
  :folder(Column.new(order.sorted(entries), Spot { cursor }))
}

fn read_file(location: Location) -> Side {
  // The preview depends on nothing but the bytes that were read.
  claim disk.read_start failed _ or any disk.read_start(file, _) returned sample {
    file == location
      and (sample.is_empty() or (result is :file(preview) and preview.value == Preview.of(sample)))
  }

  sample = disk.read_start(location, sample_size) catch e {
    return :note(if e.reason is :not_file { special_note } else { "{e.reason}" })
  }

  if sample.is_empty() { :note("empty file") } else { :file(Frozen.of(Preview.of(sample))) }
}
