// Carries out the user's commands, reading the disk as they need.
import ./column { Column, Motion }
import ./disk
import ./location { Location }

pub type Command = move_cursor(Motion) | escape | quit

pub type App {
  pub readonly location: Location,
  pub readonly column: Column,
  pub readonly wants_to_quit: Bool = false,
}

pub fn App.open(start: Location) -> App {
  App { location: start, column: Column.new(disk.list(start)) }
}

pub fn App.run(edit self, command: Command) {
  match command {
    :move_cursor(motion) => @column.move_cursor(motion)
    :escape | :quit => @wants_to_quit = true
  }
}
