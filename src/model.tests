// Compares the screen with a plain model of the rules in NOTES.md, after any keys. The model uses
// none of the program's code.
import file_details
import random
import system { FakeDisk }
import ./helpers {
  Driver, back, backspace, body, clear_filter, down, end, escape, forward, heading, home, jump,
  left, mark, reload, right, shift_tab, status, tab, toggle_dots, up,
}

// /t holds four folders and three files, and so does each of those folders. The next level has only
// the files, and in .a only the dot file. They're listed here in each order that Tab goes through.
table Sorting | folders: Str | files: Str | title: Str      | reversed_title: Str {
  name        | ".a a ab b"  | ".b ba bb" | "A to Z"        | "Z to A"
  size        | ".a a ab b"  | "bb .b ba" | "largest first" | "smallest first"
  age         | "ab .a b a"  | "ba .b bb" | "newest first"  | "oldest first"
}

fn is_file(name: Str) -> Bool { Sorting.name.files.words().has(name) }

fn names_in(folder: Str, sorting: Sorting, is_reversed: Bool) -> List<Text> {
  var folders = sorting.folders.words().map(name => Text(name))
  var files = sorting.files.words().map(name => Text(name))
  if folder.count("/") == 3 {
    folders = []
    if folder.ends_with("/.a") { files = [".b"] }
  }

  if is_reversed { folders.reversed() + files.reversed() } else { folders + files }
}

// Each file begins with its own path.
fn lines_of(file: Str) -> List<Text> {
  if file.ends_with("bb") { [file, "more"] } else { [file] }
}

fn fill(folder: Str) {
  for hours, name in names_in(folder, :age, false) {
    path = "{folder}/{name}"
    if is_file(name) { Fs.write_file(path, lines_of(path).join("\n")) } else { fill(path) }
    then = system.FileTime.of(Clock.now() - 1h * hours)
    file_details.set_times(system.any_path(path), then, then)
  }
}

with Fs, Disk, FileInfo, FileControl = FakeDisk.new()

type Letter = a | b

// `lock` makes the folder /t/a or /t/b unlistable, or listable again, and then reloads.
type Step =
  | up
  | down
  | first
  | last
  | enter
  | leave
  | typed(Letter)
  | erase
  | clear_filter
  | escape
  | sort
  | reverse
  | dots
  | back
  | forward
  | mark(Letter)
  | jump(Letter)
  | reload
  | lock(Letter)

fn keys_for(step: Step) -> Text {
  match step {
    :up => up
    :down => down
    :first => home
    :last => end
    :enter => right
    :leave => left
    :typed(letter) => letter.name
    :erase => backspace
    :clear_filter => clear_filter
    :escape => escape
    :sort => tab
    :reverse => shift_tab
    :dots => toggle_dots
    :back => back
    :forward => forward
    :mark(letter) => mark + letter.name
    :jump(letter) => jump + letter.name
    :reload | :lock(_) => reload
  }
}

type Model {
  path: Text = "/t",
  earlier: List<Text> = [],
  later: List<Text> = [],
  cursors: Map<Text, Text> = Map(),
  filters: Map<Text, Text> = Map(),
  bookmarks: Map<Letter, Text> = Map(),
  sorting: Sorting = :name,
  is_reversed: Bool = false,
  hides_dots: Bool = false,
  locked: Set<Text> = Set(),
  open_file: Text? = none,
  is_hex: Bool = false,
  searches: Map<Text, Text> = Map(),
}

fn Model.filter(self) -> Text { @filters.get(@path) else "" }

fn Model.unhidden(self, folder: Str) -> List<Text> {
  names_in(folder, @sorting, @is_reversed).filter(name => not @hides_dots or name[0] != '.')
}

fn Model.matches(self, folder: Str) -> List<Text> {
  @unhidden(folder).filter(name => name.contains(@filters.get(folder) else ""))
}

fn Model.shown(self) -> List<Text> { @matches(@path) }

// Where the cursor would be in a folder. If its filter matches nothing, that's once it's cleared.
fn Model.cursor_in(self, folder: Str) -> Text? {
  names = if @matches(folder).is_empty() { @unhidden(folder) } else { @matches(folder) }
  names.first_where(name => name == @cursors.get(folder)) else names.first()
}

fn Model.row(self) -> Int {
  @shown().find_where(name => name == @cursors.get(@path)) else 0
}

fn label(name: Str) -> Text {
  if is_file(name) { name } else { "{name}/" }
}

// A column beside the middle one isn't filtered.
fn Model.side(self, folder: Str, cursor: Text?) -> List<Text> {
  if @locked.has(folder) { return ["access is denied"] }
  names = @unhidden(folder)
  if names.is_empty() { return ["only dot files"] }
  names.map(name => if name == cursor { "›{label(name)}" } else { label(name) })
}

fn Model.preview(self) -> List<Text> {
  shown = @shown()
  name = shown.get(@row()) else return []
  path = "{@path}/{name}"
  if is_file(name) { lines_of(path) } else { @side(path, @cursor_in(path)) }
}

fn Model.select(edit self, row: Int) {
  if @shown().get(row) is some(name) { @cursors[@path] = name }
}

fn Model.visit(edit self, take path: Text) {
  if path == @path or @locked.has(path) { return }
  @earlier.push(replace(edit @path, path))
  @later = []
}

fn above(path: Str) -> Text { path.cut_last('/').0 }

fn Model.come_back_from(edit self, below: Str) {
  (folder, some(name)) = below.cut_last('/') else panic("a path has a slash")
  if folder != @path { return }
  @cursors[@path] = name
  if not name.contains(@filter()) { @filters[@path] = "" }
  if name[0] == '.' { @hides_dots = false }
}

fn Model.leave(edit self) {
  below = if @locked.has(above(@path)) { above(@path) } else { @path }
  @visit(above(below))
  @come_back_from(below)
}

fn Model.go_back(edit self) {
  if @earlier.all(path => @locked.has(path)) { return }
  while @earlier.pop() is some(path) {
    from = replace(edit @path, path)
    @later.push(from)
    if not @locked.has(@path) { return @come_back_from(from) }
  }
}

fn Model.go_forward(edit self) {
  if @later.all(path => @locked.has(path)) { return }
  while @later.pop() is some(path) {
    @earlier.push(replace(edit @path, path))
    if not @locked.has(@path) { return }
  }
}

fn Model.toggle_lock(edit self, folder: Str) {
  if @locked.has(folder) { _ = @locked.swap_remove(folder) } else { @locked.add(folder) }
  file_details.chmod(system.any_path(folder), if @locked.has(folder) { 0o100 } else { 0o700 })
}

fn Model.read(edit self, file: Str, step: Step) {
  search = @searches.get(file) else ""
  match step {
    :typed(letter) | :mark(letter) | :jump(letter) => @searches[file] = search + letter.name
    :erase => @searches[file] = Text(search.first_bytes(max(search.size - 1, 0)))
    :clear_filter | :escape if not search.is_empty() => @searches[file] = ""
    :leave | :escape => (@open_file, @is_hex) = (none, false)
    :sort => @is_hex = not @is_hex
    else => {}  // Each file fits on the screen.
  }
}

fn Model.apply(edit self, step: Step) {
  if @open_file is some(file) { return @read(file, step) }
  from = @path
  match step {
    :up => @select(@row() - 1)
    :down => @select(@row() + 1)
    :first => @select(0)
    :last => @select(@shown().size - 1)
    :enter => if @shown().get(@row()) is some(name) {
      if is_file(name) { @open_file = "{from}/{name}" } else { @visit("{from}/{name}") }
    }
    :leave => @leave()
    :typed(letter) => @filters[from] = @filter() + letter.name
    :erase => @filters[from] = Text(@filter().first_bytes(max(@filter().size - 1, 0)))
    :clear_filter | :escape => @filters[from] = ""
    :sort => (@sorting, @is_reversed) = (Sorting.all[(Int(@sorting) + 1) % 3], false)
    :reverse => @is_reversed = not @is_reversed
    :dots => @hides_dots = not @hides_dots
    :back => @go_back()
    :forward => @go_forward()
    :mark(letter) => @bookmarks[letter] = from
    :jump(letter) => if @bookmarks.get(letter) is some(path) { @visit(path) }
    :reload => {}
    :lock(letter) => @toggle_lock("/t/{letter.name}")
  }

  @select(@row())
}

fn compare_reader(edit driver: Driver, model: Model, file: Str) {
  frame = driver.press("")
  expect heading(frame) == file
  typed = model.searches.get(file) else ""
  room = frame.columns - " Search:  100% ".size
  search = if typed.size > room { "…" + typed.last_bytes(room - 1) } else { typed }
  expect status(frame)
    == if search.is_empty() { "Type to search 100%" } else { "Search: {search} 100%" }
  if model.is_hex {
    expect body(frame)[0].starts_with("0000  2f 74 2f")
  } else {
    expect body(frame) == lines_of(file)
  }
}

fn compare(edit driver: Driver, model: Model) {
  if model.open_file is some(file) { return compare_reader(edit driver, model, file) }
  lines = driver.press("").text().lines().map(line => Text(line.trim()))
  title = if model.is_reversed { model.sorting.reversed_title } else { model.sorting.title }
  expect lines[0].words().first() == model.path and lines[0].ends_with(title)
  expect lines[0].contains("dots hidden") == model.hides_dots

  labels = model.shown().map(label)
  expect driver.cursor_after("") == (labels.get(model.row()) else "")
  total = model.unhidden(model.path).size
  if labels.is_empty() {
    expect driver.rows(:middle) == [if total == 0 { "only dot files" } else { "nothing matches" }]
  } else {
    expect driver.labels() == labels
  }

  place = " {if labels.is_empty() { 0 } else { model.row() + 1 }}/{labels.size}"
  counts = if model.filter().is_empty() { place } else { "{place} of {total}" }
  if driver.app.notice is none { expect status(driver.press("")).ends_with(counts) }

  expect driver.rows(:preview) == model.preview()
  if model.path != "/t" {
    (folder, name) = model.path.cut_last('/')
    expect driver.rows(:parent) == model.side(folder, name)
  }
}

fn check(steps: [Step]) {
  fill("/t")
  var driver = Driver.open("/t", (90, 10)), model = Model {}
  model.select(0)
  for step in steps {
    if model.open_file is none {
      if step is :leave and model.path == "/t" { continue }  // The model doesn't know what's above.
      if step is :escape and model.filter().is_empty() { continue }  // That would quit.
    } else if step is :lock(_) {
      // Its reload has to reach the columns.
      model.apply(:leave)
      _ = driver.press(left)
    }

    model.apply(step)
    _ = driver.press(keys_for(step))
    compare(edit driver, model)
    expect not driver.session.has_quit()
  }

  if model.open_file is not none { _ = driver.press(left) }
  _ = driver.press(jump)
  listed = Letter.all.filter_map(letter => "{letter.name}  {try model.bookmarks.get(letter)}")
  expect driver.rows(:preview) == if listed.is_empty() { ["no bookmarks yet"] } else { listed }
}

test "the screen agrees with the model" (steps: List<Step>) {
  set_time_limit(120s)
  check(steps)
}

// Generated lists are mostly short, and their filters soon match nothing.
test "the screen agrees with the model on a long walk" {
  set_time_limit(120s)
  var rng = random.new(each(1..=8))
  moves: List<Step> = [:up, :down, :first, :last, :enter, :enter, :enter, :leave, :back, :forward]
  others: List<Step> = [:erase, :erase, :clear_filter, :escape, :sort, :reverse, :dots, :reload]
  with_letters =
    Letter.all.flat_map(letter => [Step.typed(letter), :mark(letter), :jump(letter), :lock(letter)])
  choices = moves + moves + others + with_letters
  check(List.filled_by(500, _ => choices[rng.below(choices.size)]))
}

test "a search that's too long for its row loses its start" {
  check([Step.last, :enter] + List.filled(80, Step.typed(:a)))
}
