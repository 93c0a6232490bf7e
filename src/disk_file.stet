// Opening a file that's safe to read, and reading its first bytes for the preview.
part of disk

// Returns the file's first bytes. It refuses a pipe or a device, since reading one takes its data
// from whoever it was meant for.
pub fn read_start(location: Location, max_bytes: Size) -> List<u8> fails io.Error {
  claim if succeeds {
    any read_regular_file(_, limit) returned bytes { limit == max_bytes and bytes == result }
  }

  path = path_of(location)
  tasks.limit_waits(
    side_time_limit,
    () => interruptibly(path, () => read_regular_file(path, max_bytes)),
  )
}

fn read_regular_file(path: Path, max_bytes: Size) -> List<u8> fails io.Error {
  // A file that has a size is only refused if the system won't open or read it.
  claim if fails {
    (is_kernel_stream returned true and any io.stat(_) returned stat { stat?.size == 0 })
      or any io.stat(_) returned stat { stat?.kind == :folder }
      or file_details.open_regular_file failed _
      or io.File.read_at failed _
  }

  read_up_to(open_regular_file(path), 0, max_bytes)
}

fn open_regular_file(path: Path) -> io.File fails io.Error {
  stat = io.stat(path) catch _ { none }  // Opening it will say what's wrong.

  // Opening would say this too, but only after four more calls on what may be a slow disk.
  if stat?.kind == :folder { fail io.error(path, :is_folder) }
  if is_kernel_stream(path, stat) { fail io.error(path, :not_file) }
  file_details.open_regular_file(path)
}

fn read_up_to(file: io.File, at: Size, max_bytes: Size) -> List<u8> fails io.Error {
  var bytes = List.filled(max_bytes, u8(0))
  count = file.read_at(at, edit bytes)
  bytes.truncate(count)
  bytes
}

// Linux calls these regular files, but they behave as pipes do. /proc and /sys can be mounted
// anywhere, so they're known by having no size and no disk under them, and only then by name.
fn is_kernel_stream(path: Path, stat: system.Stat?) -> Bool {
  if stat?.size != 0 or has_storage(path) { return false }

  // A link that can't be resolved may lead to a stream in another process's mounts.
  name = target_name(path) catch _ { return true }
  name is "kmsg" | "trace_pipe" | "trace_pipe_raw"
}

fn has_storage(path: Path) -> Bool { FileInfo.disk_space(path) is :ok(space) and space.total > 0 }

// Returns the file's own name, or if it's a link, the name of what it leads to.
fn target_name(path: Path) -> Text fails io.Error {
  is_link = io.stat_no_follow(path)?.kind == :link
  target = Location.parse(if is_link { io.real_path(path) } else { path.display() })
  target.names.last() else ""  // The root has no name.
}
