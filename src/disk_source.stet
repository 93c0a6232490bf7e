// Reading any part of a file, for the reader.
part of disk

// A file that doesn't report its true size has to be read whole, up to this many MiB.
pub const snapshot_mib = 16

// `nominal_size` is the size that the file reported, if it has no disk under it.
pub data Snapshot { bytes: Frozen<List<u8>>, is_cut: Bool = false, nominal_size: Size? = none }

// A file while one command reads it.
pub type Source = open(io.File, size: Size) | held(Snapshot)

// Lets `use` read the file that has that name now, or else the snapshot if that stands for it. This
// waits for as long as its task may. The file isn't kept open, since even closing it can hang.
pub fn with_source<R: Owned>(
  location: Location,
  snapshot: Snapshot?,
  use: concurrent fn(Source) -> R fails io.Error,
) -> R fails io.Error {
  path = path_of(location)
  interruptibly(path, () => {
    use(
      if snapshot is some(held) and held.stands_for(path) { :held(held) } else { open_source(path) }
    )
  })
}

// An ordinary file is read whole too, if it's empty or is caught as it changes. So a snapshot only
// stands for a file that's like those in /proc and /sys, with no disk under it and a size that
// never changes. It also outlasts such a file, which may end with its process.
fn Snapshot.stands_for(self, path: Path) -> Bool {
  nominal = @nominal_size else return false
  stat = io.stat(path) catch _ { none }
  stat is none or stat?.size == nominal
}

// How much is read at a time, to test a file's size or to take its snapshot.
const read_size = 64 * 1024

// A file in /proc reports no size, and one in /sys reports more than it holds.
fn open_source(path: Path) -> Source fails io.Error {
  file = open_regular_file(path)
  size = file.size()
  is_size_true = size > 0 and read_up_to(file, 0, read_size).size >= min(size, read_size)
  if is_size_true { return :open(file, size) }
  :held(read_snapshot(file, if has_storage(path) { none } else { size }))
}

fn read_snapshot(file: io.File, nominal_size: Size?) -> Snapshot fails io.Error {
  max_size = snapshot_mib << 20
  var bytes = List<u8>()
  while bytes.size <= max_size {
    piece = read_up_to(file, bytes.size, read_size)
    bytes.extend(piece)
    if piece.size < read_size { break }
  }

  is_cut = bytes.size > max_size
  bytes.truncate(max_size)
  Snapshot { bytes: Frozen.of(bytes), is_cut, nominal_size }
}

pub fn Source.size(self) -> Size {
  match self {
    :open(_, size) => size
    :held(snapshot) => snapshot.bytes.size
  }
}

pub fn Source.snapshot(self) -> Snapshot? {
  if self is :held(snapshot) { snapshot } else { none }
}

// Returns the bytes from `start` up to `end` or the file's end. It fails if the file has become too
// short for that since it was opened.
pub fn Source.read(self, start: Size, end: Int) -> List<u8> fails io.Error {
  require start <= end and start <= @size()
  claim if succeeds { result.size == min(end, @size()) - start }

  count = min(end, @size()) - start
  match self {
    :open(file, _) => file.read_exact(start, count) else fail file.error(:changed)
    :held(snapshot) => {
      // With no call on the disk, a long search wouldn't pause for the screen or notice a cancel.
      if not tasks.yield_now() { fail io.error(".", :canceled) }
      copy snapshot.bytes[start..start + count]
    }
  }
}
