// Looking up what each of a folder's names is, while giving up on those that don't answer.
part of disk

spec fn has_names(entries: [Entry], names: [Text]) -> Bool {
  entries.size == names.size and every i in 0..names.size { entries[i].name == names[i] }
}

// A timer for each name would slow a large folder down, so a batch is first tried under one short
// limit, which a healthy disk meets.
const batch_size = 500
const batch_time = 100ms

// Returns none if the wait is cut short.
fn look_up_all(folder: Str, names: [Text]) -> List<Entry>? {
  claim if result is some(entries) { has_names(entries, names) } else { is_cut_short returned true }

  // The work that's done once time is up doesn't grow with the folder.
  claim before look_up_batch {
    last is_cut_short returned false and is_cut_short.calls.size > look_up_batch.calls.size
  }

  claim before look_up_each(_, batch) { batch.size <= batch_size }

  var entries = List<Entry>()
  while names.size - entries.size > batch_size {
    if is_cut_short() { return none }
    entries.append(look_up_batch(folder, names[entries.size..entries.size + batch_size]))
  }

  entries.append(look_up_each(folder, names[entries.size..]))
  if is_cut_short() { none } else { entries }
}

fn look_up_batch(folder: Str, names: [Text]) -> List<Entry> {
  claim has_names(result, names)

  tasks.limit_waits(batch_time, () => {
    cores.without_blocking(() => names.map(name => look_up(folder, name)))
  }) catch cores.Interrupted(_) {
    look_up_each(folder, names)
  }
}

// A few dead names are waited for together. Many more at once could queue up on a slow disk, until
// healthy ones ran out of time.
const max_lookups = 8

fn look_up_each(folder: Str, names: [Text]) -> List<Entry> {
  claim has_names(result, names)

  tasks.map(names, max_tasks: max_lookups, name => look_up_in_time(folder, name))
}

fn look_up_in_time(folder: Str, name: Str) -> Entry {
  claim result.name == name

  tasks.limit_waits(patience, () => {
    cores.without_blocking(() => look_up(folder, name))
  }) catch cores.Interrupted(_) {
    Entry.new(name, :unknown)
  }
}

// `folder` is a path with no slash at its end.
fn look_up(folder: Str, name: Str) -> Entry {
  // It's a file if the system says so, whatever it's called.
  claim result.name == name and io.stat_no_follow called
  claim (result.kind is :file)
    == (any io.stat_no_follow(_) returned own { own?.kind == :file }
      or any io.stat(_) returned target { target?.kind == :file })

  path = system.any_path("{folder}/{name}")
  own = io.stat_no_follow(path) catch _ { none }
  is_link = own?.kind == :link
  target = if is_link {
    io.stat(path) catch _ { none }
  } else {
    own
  }

  stat = target else return Entry.new(name, :unknown, is_link)
  size = if stat.kind is :file { stat.size } else { none }
  Entry.new(name, kind_of(stat.kind), is_link, size, stat.modified.moment())
}

table kind_of(kind: system.FileKind) -> Kind {
  :folder                       => :folder
  :file                         => :file
  :pipe or :socket              => :special
  :char_device or :block_device => :special
  :link or :unknown             => :unknown
}
