// Looking up what each of a folder's names is, while giving up on those that don't answer.
part of disk

spec fn has_names(entries: [Entry], names: [Text]) -> Bool {
  entries.size == names.size and every i in 0..names.size { entries[i].name == names[i] }
}

// How long one name is waited for.
const name_time_limit = 2s

// A timer for each name would slow a large folder down, so a batch is first tried under one short
// limit, which a healthy disk meets.
const batch_size = 500
const batch_time_limit = 100ms

// A few dead names are waited for together. Many more at once could queue up on a slow disk, until
// healthy ones ran out of time.
const max_lookups = 8

// Returns none if the wait is cut short. Here and below, `folder` is a path with no final slash.
fn entries_for(folder: Str, names: [Text]) -> List<Entry>? {
  claim if result is some(entries) { has_names(entries, names) } else { is_cut_short returned true }

  // The work that's done once time is up doesn't grow with the folder.
  claim before entries_timed_together {
    last is_cut_short returned false and is_cut_short.calls.size > entries_timed_together.calls.size
  }

  claim before entries_timed_apart(_, batch) { batch.size <= batch_size }

  var entries = List<Entry>()
  while names.size - entries.size > batch_size {
    if is_cut_short() { return none }
    entries.append(entries_timed_together(folder, names[entries.size..entries.size + batch_size]))
  }

  entries.append(entries_timed_apart(folder, names[entries.size..]))
  if is_cut_short() { none } else { entries }
}

// If the batch is too slow, each of its names gets a time limit of its own.
fn entries_timed_together(folder: Str, batch: [Text]) -> List<Entry> {
  claim has_names(result, batch)

  tasks.limit_waits(batch_time_limit, () => {
    cores.without_blocking(() => batch.map(name => look_up(folder, name)))
  }) catch cores.Interrupted(_) {
    entries_timed_apart(folder, batch)
  }
}

fn entries_timed_apart(folder: Str, batch: [Text]) -> List<Entry> {
  claim has_names(result, batch)

  tasks.map(batch, max_tasks: max_lookups, name => entry_unless_slow(folder, name))
}

// A name that doesn't answer in time is of an unknown kind.
fn entry_unless_slow(folder: Str, name: Str) -> Entry {
  claim result.name == name

  tasks.limit_waits(name_time_limit, () => {
    cores.without_blocking(() => look_up(folder, name))
  }) catch cores.Interrupted(_) {
    Entry.new(name, :unknown)
  }
}

fn look_up(folder: Str, name: Str) -> Entry {
  // It's a file if the system says so, whatever it's called.
  claim result.name == name and io.stat_no_follow called
  claim (result.kind is :file)
    == (any io.stat_no_follow(_) returned own { own?.kind == :file }
      or any io.stat(_) returned target { target?.kind == :file })

  path = system.any_path("{folder}/{name}")
  own = io.stat_no_follow(path) catch _ { none }
  is_link = own?.kind == :link
  target = if is_link {
    io.stat(path) catch _ { none }
  } else {
    own
  }

  stat = target else return Entry.new(name, :unknown, is_link)
  size = if stat.kind is :file { stat.size } else { none }
  Entry.new(name, kind_of(stat.kind), is_link, size, stat.modified.moment())
}

table kind_of(kind: system.FileKind) -> Kind {
  :folder                       => :folder
  :file                         => :file
  :pipe or :socket              => :special
  :char_device or :block_device => :special
  :link or :unknown             => :unknown
}
