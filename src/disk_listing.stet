// Listing a folder: getting its names, and then an entry for each.
part of disk

// This waits for the folder for as long as its task may, but gives up on a name that doesn't
// answer.
pub fn list(folder: Location) -> List<Entry> fails io.Error {
  // No name is left out, and a folder is only refused if the system refuses it or the wait is cut
  // short.
  claim if succeeds {
    any wait_for_names(_) returned names { has_names(result, names) }
  } else {
    wait_for_names failed _ or is_cut_short returned true
  }

  path = path_of(folder)
  entries = entries_for(folder.path().trim_suffix("/"), wait_for_names(path))
  entries else fail io.error(path, :busy)
}

// Whether the task has been canceled or has run out of time. A lookup that's given up then hasn't
// had its own time, so the listing mustn't be used.
fn is_cut_short() -> Bool { tasks.is_canceled() }

fn wait_for_names(path: Path) -> List<Text> fails io.Error {
  claim if succeeds {
    any names_by_either_route(_) returned names { result == names }
  }

  interruptibly(path, () => names_by_either_route(path))
}

fn names_by_either_route(path: Path) -> List<Text> fails io.Error {
  // The names are the system's, and are only refused if the system refuses them.
  claim if succeeds {
    any io.list_names(_) returned names { result == names }
      or any names_from_open_folder(_) returned names { result == names }
  } else {
    io.list_names failed _
  }

  names_from_open_folder(path) catch _ { io.list_names(path) }
}

// `io.list_names` gives up after 30 seconds, and freezes the screen while it sorts a huge folder.
// This does neither, but it can't open every folder that the other can list, such as one that may
// not be searched.
fn names_from_open_folder(path: Path) -> List<Text> fails io.Error {
  // It reads to the folder's end, and leaves out no name.
  claim if succeeds {
    last FileInfo.read_names returned :ok([])
      and every FileInfo.read_names returned answer {
        answer is :ok(portion) and every entry in portion { result.has(entry.text()) }
      }
  }

  folder = io.Folder.open_to_read(path)
  var names = List<Text>()
  loop {
    match FileInfo.read_names(folder.handle, false) {
      :ok([]) => break
      :ok(portion) => names.append(portion.map(entry => entry.text()))
      :failed(reason) => fail io.error(path, reason)
    }
  }

  // In this order they're quicker to look up, and then to sort as entries.
  cores.compute(() => names.sorted()) else fail io.error(path, :busy)
}
