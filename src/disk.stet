// Everything that the browser reads from the disk.
import cores
import file_details
import io
import system
import tasks
import unix { FileInfo }
import ./entry { Entry, Kind }
import ./location { Location }

// The user may go anywhere and follow any link, so the names on the disk have to choose the path.
fn path_of(location: Location) -> Path { system.any_path(location.path()) }

pub fn locate(path: Path) -> Location fails io.Error { Location.parse(io.real_path(path)) }

// This doesn't use `io.list`, which fails altogether if one name can't be looked up.
pub fn list(folder: Location) -> List<Entry> fails io.Error {
  // No name is left out, and a folder is only refused if the system refuses it.
  claim if succeeds {
    any io.list_names(_) returned names {
      result.size == names.size and every i in 0..names.size { result[i].name == names[i] }
    }
  } else {
    io.list_names failed _
  }

  io.list_names(path_of(folder)).map(name => look_up(folder, name))
}

// A file on a network disk, or in /proc or /sys, may never answer.
const max_read_time = 2s

// Returns the file's first bytes. It refuses a pipe or a device, since reading one takes its data
// from whoever it was meant for.
pub fn read_start(location: Location, max_bytes: Size) -> List<u8> fails io.Error {
  claim if succeeds {
    any read_regular_file(_, limit) returned bytes { limit == max_bytes and bytes == result }
  }

  path = path_of(location)

  // Looking a file up and opening it ignore time limits, unless another thread makes the calls.
  tasks.limit_waits(max_read_time, () => {
    cores.without_blocking(() => read_regular_file(path, max_bytes))
  }) catch cores.Interrupted(_) {
    fail io.error(path, :busy)
  }
}

fn read_regular_file(path: Path, max_bytes: Size) -> List<u8> fails io.Error {
  // A file that has a size is only refused if the system won't open or read it.
  claim if fails {
    (is_kernel_stream returned true and any io.stat(_) returned stat { stat?.size == 0 })
      or file_details.open_regular_file failed _
      or io.File.read_at failed _
  }

  if is_kernel_stream(path) { fail io.error(path, :not_file) }

  file = file_details.open_regular_file(path)
  var bytes = List.filled(max_bytes, u8(0))
  count = file.read_at(0, edit bytes)
  bytes.truncate(count)
  bytes
}

// Linux calls these regular files, but they behave as pipes do. /proc and /sys can be mounted
// anywhere, so they're known by having no size and no disk under them, and only then by name.
fn is_kernel_stream(path: Path) -> Bool {
  stat = io.stat(path) catch _ { none }  // Opening it will say what's wrong.
  if stat?.size != 0 { return false }
  if FileInfo.disk_space(path) is :ok(space) and space.total > 0 { return false }

  // A link that can't be resolved may lead to a stream in another process's mounts.
  name = target_name(path) catch _ { return true }
  name is "kmsg" | "trace_pipe" | "trace_pipe_raw"
}

// Returns the file's own name, or if it's a link, the name of what it leads to.
fn target_name(path: Path) -> Text fails io.Error {
  is_link = io.stat_no_follow(path)?.kind == :link
  target = Location.parse(if is_link { io.real_path(path) } else { path.display() })
  target.names.last() else ""  // The root has no name.
}

fn look_up(folder: Location, name: Str) -> Entry {
  // It's a file if the system says so, whatever it's called.
  claim result.name == name and io.stat_no_follow called
  claim (result.kind is :file)
    == (any io.stat_no_follow(_) returned own { own?.kind == :file }
      or any io.stat(_) returned target { target?.kind == :file })

  path = path_of(folder.child(name))
  own = io.stat_no_follow(path) catch _ { none }
  is_link = own?.kind == :link
  target = if is_link {
    io.stat(path) catch _ { none }
  } else {
    own
  }

  stat = target else return Entry.new(name, :unknown, is_link)
  size = if stat.kind is :file { stat.size } else { none }
  Entry.new(name, kind_of(stat.kind), is_link, size, stat.modified.moment())
}

table kind_of(kind: system.FileKind) -> Kind {
  :folder                       => :folder
  :file                         => :file
  :pipe or :socket              => :special
  :char_device or :block_device => :special
  :link or :unknown             => :unknown
}
