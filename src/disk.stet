// Everything that the browser reads from the disk.
part disk_listing, disk_lookup, disk_file, disk_source

import cores
import file_details
import io
import system
import tasks
import unix { FileInfo }
import ./entry { Entry, Kind }
import ./location { Location }

// The user may go anywhere and follow any link, so the names on the disk have to choose the path.
fn path_of(location: Location) -> Path { system.any_path(location.path()) }

pub fn locate(path: Path) -> Location fails io.Error { Location.parse(io.real_path(path)) }

// How long a side column's folder or file is waited for. A network disk, or a file in /proc or
// /sys, may never answer.
pub const side_time_limit = 2s

// Calls on files ignore time limits and cancels, and hold up every task, unless another thread
// makes them. This has it do so, and fails with `busy` if the wait is cut short.
fn interruptibly<R: Owned>(path: Path, read: concurrent fn() -> R fails io.Error) -> R
    fails io.Error {
  cores.without_blocking(read) catch cores.Interrupted(_) { fail io.error(path, :busy) }
}
