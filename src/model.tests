// Compares the screen with a plain model of the rules in NOTES.md, after any keys. The model uses
// none of the program's code.
import random
import ./helpers {
  Driver, back, disk_with, down, forward, jump, left, mark, reverse_order, right, up,
}

// /t holds these folders and a file, and so does each of them. The next level has only the file.
const folders: List<Text> = ["a", "ab", "b"]
const file = "ba"

fn tree() -> List<Text> {
  var paths: List<Text> = ["/t/{file}"]
  for outer in folders {
    paths.push("/t/{outer}/{file}")
    for inner in folders { paths.push("/t/{outer}/{inner}/{file}") }
  }

  paths
}

with Fs, Disk, FileInfo, FileControl = disk_with(tree().map(path => path[..]))

type Letter = a | b

type Step =
  | up
  | down
  | enter
  | leave
  | typed(Letter)
  | erase
  | reverse
  | back
  | forward
  | mark(Letter)
  | jump(Letter)

fn keys_for(step: Step) -> Text {
  match step {
    :up => up
    :down => down
    :enter => right
    :leave => left
    :typed(letter) => letter.name
    :erase => "\x7f"
    :reverse => reverse_order
    :back => back
    :forward => forward
    :mark(letter) => mark + letter.name
    :jump(letter) => jump + letter.name
  }
}

type Model {
  path: Text = "/t",
  earlier: List<Text> = [],
  later: List<Text> = [],
  cursors: Map<Text, Text> = Map(),
  filters: Map<Text, Text> = Map(),
  bookmarks: Map<Letter, Text> = Map(),
  is_reversed: Bool = false,
}

fn Model.filter(self) -> Text { @filters.get(@path) else "" }

fn Model.shown(self) -> List<Text> {
  var names = if @path.count("/") < 3 { folders } else { List<Text>() }
  if @is_reversed { names.reverse() }
  names.push(file)
  names.filter(name => name.contains(@filter()))
}

fn Model.row(self) -> Int {
  @shown().find_where(name => name == @cursors.get(@path)) else 0
}

fn Model.select(edit self, row: Int) {
  if @shown().get(row) is some(name) { @cursors[@path] = name }
}

fn Model.visit(edit self, take path: Text) {
  if path == @path { return }
  @earlier.push(replace(edit @path, path))
  @later = []
}

fn Model.come_back_from(edit self, below: Str) {
  (above, some(name)) = below.cut_last('/') else panic("a path has a slash")
  if above != @path { return }
  @cursors[@path] = name
  if not name.contains(@filter()) { @filters[@path] = "" }
}

fn Model.apply(edit self, step: Step) {
  from = @path
  match step {
    :up => @select(@row() - 1)
    :down => @select(@row() + 1)
    :enter => if @shown().get(@row()) is some(name) and name != file { @visit("{from}/{name}") }
    :leave => {
      @visit(from.cut_last('/').0)
      @come_back_from(from)
    }
    :typed(letter) => @filters[from] = @filter() + letter.name
    :erase => @filters[from] = Text(@filter().first_bytes(max(@filter().size - 1, 0)))
    :reverse => @is_reversed = not @is_reversed
    :back => if @earlier.pop() is some(path) {
      @later.push(replace(edit @path, path))
      @come_back_from(from)
    }
    :forward => if @later.pop() is some(path) { @earlier.push(replace(edit @path, path)) }
    :mark(letter) => @bookmarks[letter] = from
    :jump(letter) => if @bookmarks.get(letter) is some(path) { @visit(path) }
  }

  @select(@row())
}

fn check(steps: [Step]) {
  var driver = Driver.open("/t", (60, 7)), model = Model {}
  model.select(0)
  for step in steps {
    if step is :leave and model.path == "/t" { continue }  // The model doesn't know what's above.
    model.apply(step)
    cursor = driver.cursor_after(keys_for(step))
    shown = model.shown()
    expect driver.press("").text().words().first() == model.path
    expect cursor.trim_suffix("/") == (shown.get(model.row()) else "")
    if shown.is_empty() {
      expect driver.rows(:middle) == ["nothing matches"]
    } else {
      expect driver.labels().map(label => Text(label.trim_suffix("/"))) == shown
    }
  }
}

test "the screen agrees with the model" (steps: List<Step>) {
  set_time_limit(120s)
  check(steps)
}

// Generated lists are mostly short, and their filters soon match nothing.
test "the screen agrees with the model on a long walk" {
  set_time_limit(120s)
  var rng = random.new(each(1..=4))
  moves: List<Step> = [
    :up,
    :down,
    :enter,
    :enter,
    :leave,
    :erase,
    :erase,
    :erase,
    :reverse,
    :back,
    :forward,
  ]
  with_letters = Letter.all.flat_map(letter => [Step.typed(letter), :mark(letter), :jump(letter)])
  choices = moves + with_letters
  check(List.filled_by(500, _ => choices[rng.below(choices.size)]))
}
