// Everything that the browser reads from the disk.
part disk_source

import cores
import file_details
import io
import system
import tasks
import unix { FileInfo }
import ./entry { Entry, Kind }
import ./location { Location }

// The user may go anywhere and follow any link, so the names on the disk have to choose the path.
fn path_of(location: Location) -> Path { system.any_path(location.path()) }

pub fn locate(path: Path) -> Location fails io.Error { Location.parse(io.real_path(path)) }

// How long anything but opening a folder is waited for. A network disk, or a file in /proc or /sys,
// may never answer.
pub const patience = 2s

// Calls on files ignore time limits and cancels, and hold up every task, unless another thread
// makes them. This has it do so, and fails with `busy` if the wait is cut short.
fn interruptibly<R: Owned>(path: Path, read: concurrent fn() -> R fails io.Error) -> R
    fails io.Error {
  cores.without_blocking(read) catch cores.Interrupted(_) { fail io.error(path, :busy) }
}

// This waits for the folder for as long as its task may, but gives up on a name that doesn't
// answer.
pub fn list(folder: Location) -> List<Entry> fails io.Error {
  // No name is left out, and a folder is only refused if the system refuses it or the wait is cut
  // short.
  claim if succeeds {
    any read_names(_) returned names { has_names(result, names) }
  } else {
    read_names failed _ or is_cut_short returned true
  }

  path = path_of(folder)
  entries = look_up_all(folder.path().trim_suffix("/"), read_names(path))
  entries else fail io.error(path, :busy)
}

// If so, lookups were given up before they'd had their time.
fn is_cut_short() -> Bool { tasks.is_canceled() }

fn read_names(path: Path) -> List<Text> fails io.Error {
  claim if succeeds {
    any list_names(_) returned names { result == names }
  }

  interruptibly(path, () => list_names(path))
}

fn list_names(path: Path) -> List<Text> fails io.Error {
  // The names are the system's, and are only refused if the system refuses them.
  claim if succeeds {
    any io.list_names(_) returned names { result == names }
      or any list_names_in_batches(_) returned names { result == names }
  } else {
    io.list_names failed _
  }

  list_names_in_batches(path) catch _ { io.list_names(path) }
}

// `io.list_names` gives up after 30 seconds, and freezes the screen while it sorts a huge folder.
// This does neither, but it can't open every folder that the other can list, such as one that may
// not be searched.
fn list_names_in_batches(path: Path) -> List<Text> fails io.Error {
  // It reads to the folder's end, and leaves out no name.
  claim if succeeds {
    last FileInfo.read_names returned :ok([])
      and every FileInfo.read_names returned answer {
        answer is :ok(batch) and every entry in batch { result.has(entry.text()) }
      }
  }

  folder = io.Folder.open_to_read(path)
  var names = List<Text>()
  loop {
    match FileInfo.read_names(folder.handle, false) {
      :ok([]) => break
      :ok(batch) => names.append(batch.map(entry => entry.text()))
      :failed(reason) => fail io.error(path, reason)
    }
  }

  // In this order they're quicker to look up, and then to sort as entries.
  cores.compute(() => names.sorted()) else fail io.error(path, :busy)
}

spec fn has_names(entries: [Entry], names: [Text]) -> Bool {
  entries.size == names.size and every i in 0..names.size { entries[i].name == names[i] }
}

// A timer for each name would slow a large folder down, so a batch is first tried under one short
// limit, which a healthy disk meets.
const batch_size = 500
const batch_time = 100ms

// Returns none if the wait is cut short.
fn look_up_all(folder: Str, names: [Text]) -> List<Entry>? {
  claim if result is some(entries) { has_names(entries, names) } else { is_cut_short returned true }

  // The work that's done once time is up doesn't grow with the folder.
  claim before look_up_batch {
    last is_cut_short returned false and is_cut_short.calls.size > look_up_batch.calls.size
  }

  claim before look_up_each(_, batch) { batch.size <= batch_size }

  var entries = List<Entry>()
  while names.size - entries.size > batch_size {
    if is_cut_short() { return none }
    entries.append(look_up_batch(folder, names[entries.size..entries.size + batch_size]))
  }

  entries.append(look_up_each(folder, names[entries.size..]))
  if is_cut_short() { none } else { entries }
}

fn look_up_batch(folder: Str, names: [Text]) -> List<Entry> {
  claim has_names(result, names)

  tasks.limit_waits(batch_time, () => {
    cores.without_blocking(() => names.map(name => look_up(folder, name)))
  }) catch cores.Interrupted(_) {
    look_up_each(folder, names)
  }
}

// A few dead names are waited for together. Many more at once could queue up on a slow disk, until
// healthy ones ran out of time.
const max_lookups = 8

fn look_up_each(folder: Str, names: [Text]) -> List<Entry> {
  claim has_names(result, names)

  tasks.map(names, max_tasks: max_lookups, name => look_up_in_time(folder, name))
}

fn look_up_in_time(folder: Str, name: Str) -> Entry {
  claim result.name == name

  tasks.limit_waits(patience, () => {
    cores.without_blocking(() => look_up(folder, name))
  }) catch cores.Interrupted(_) {
    Entry.new(name, :unknown)
  }
}

// Returns the file's first bytes. It refuses a pipe or a device, since reading one takes its data
// from whoever it was meant for.
pub fn read_start(location: Location, max_bytes: Size) -> List<u8> fails io.Error {
  claim if succeeds {
    any read_regular_file(_, limit) returned bytes { limit == max_bytes and bytes == result }
  }

  path = path_of(location)
  tasks.limit_waits(patience, () => interruptibly(path, () => read_regular_file(path, max_bytes)))
}

fn read_regular_file(path: Path, max_bytes: Size) -> List<u8> fails io.Error {
  // A file that has a size is only refused if the system won't open or read it.
  claim if fails {
    (is_kernel_stream returned true and any io.stat(_) returned stat { stat?.size == 0 })
      or any io.stat(_) returned stat { stat?.kind == :folder }
      or file_details.open_regular_file failed _
      or io.File.read_at failed _
  }

  read_up_to(open_regular_file(path), 0, max_bytes)
}

fn open_regular_file(path: Path) -> io.File fails io.Error {
  stat = io.stat(path) catch _ { none }  // Opening it will say what's wrong.

  // Opening would say this too, but only after four more calls on what may be a slow disk.
  if stat?.kind == :folder { fail io.error(path, :is_folder) }
  if is_kernel_stream(path, stat) { fail io.error(path, :not_file) }
  file_details.open_regular_file(path)
}

fn read_up_to(file: io.File, at: Size, max_bytes: Size) -> List<u8> fails io.Error {
  var bytes = List.filled(max_bytes, u8(0))
  count = file.read_at(at, edit bytes)
  bytes.truncate(count)
  bytes
}

// Linux calls these regular files, but they behave as pipes do. /proc and /sys can be mounted
// anywhere, so they're known by having no size and no disk under them, and only then by name.
fn is_kernel_stream(path: Path, stat: system.Stat?) -> Bool {
  if stat?.size != 0 or has_storage(path) { return false }

  // A link that can't be resolved may lead to a stream in another process's mounts.
  name = target_name(path) catch _ { return true }
  name is "kmsg" | "trace_pipe" | "trace_pipe_raw"
}

fn has_storage(path: Path) -> Bool { FileInfo.disk_space(path) is :ok(space) and space.total > 0 }

// Returns the file's own name, or if it's a link, the name of what it leads to.
fn target_name(path: Path) -> Text fails io.Error {
  is_link = io.stat_no_follow(path)?.kind == :link
  target = Location.parse(if is_link { io.real_path(path) } else { path.display() })
  target.names.last() else ""  // The root has no name.
}

// `folder` is a path with no slash at its end.
fn look_up(folder: Str, name: Str) -> Entry {
  // It's a file if the system says so, whatever it's called.
  claim result.name == name and io.stat_no_follow called
  claim (result.kind is :file)
    == (any io.stat_no_follow(_) returned own { own?.kind == :file }
      or any io.stat(_) returned target { target?.kind == :file })

  path = system.any_path("{folder}/{name}")
  own = io.stat_no_follow(path) catch _ { none }
  is_link = own?.kind == :link
  target = if is_link {
    io.stat(path) catch _ { none }
  } else {
    own
  }

  stat = target else return Entry.new(name, :unknown, is_link)
  size = if stat.kind is :file { stat.size } else { none }
  Entry.new(name, kind_of(stat.kind), is_link, size, stat.modified.moment())
}

table kind_of(kind: system.FileKind) -> Kind {
  :folder                       => :folder
  :file                         => :file
  :pipe or :socket              => :special
  :char_device or :block_device => :special
  :link or :unknown             => :unknown
}
