// Carries out the user's commands, reading the disk as they need.
import ./disk
import ./entry { Entry }
import ./location { Location }

pub type App { pub readonly location: Location, pub readonly entries: List<Entry> }

pub fn App.open(start: Location) -> App { App { location: start, entries: disk.list(start) } }
