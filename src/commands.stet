// What the user can ask for. A key may be typed before it's known whether the columns or the reader
// will get it. So it waits as an Input, and becomes a command for one of them when its turn comes.
import ./column { Motion }
import ./entry { Typing }
import ./history { Direction }

// An input that means one thing in the columns and another in the reader is named for its key.
pub type Input =
  | motion(Motion)
  | typing(Typing)
  | right
  | left
  | enter
  | tab
  | escape
  | step(Direction)
  | ask(Prompt)
  | reverse_order
  | toggle_dots
  | find_previous
  | reload
  | quit
  | resize  // This one comes from the screen, and not from a key.

// A question that the next key answers with a bookmark's letter.
pub table Prompt | question: Str {
  mark           | "Bookmark this folder as which letter?"
  jump           | "Go to which bookmark?"
}

pub type ColumnCommand =
  | move_cursor(Motion)
  | edit_filter(Typing)
  | enter
  | leave
  | step(Direction)
  | ask(Prompt)
  | next_order
  | reverse_order
  | toggle_dots
  | reload
  | clear_or_quit
  | quit

pub type ReaderCommand =
  | scroll(Motion)
  | edit_search(Typing)
  | find(Direction)
  | switch_form
  | refit
  | reload
  | close
  | clear_or_close
  | quit

// An input that gives no command does nothing at all, even to a question or a message.
pub fn Input.in_columns(self) -> ColumnCommand? {
  claim (result is none) == (self is :find_previous | :resize)
  claim (result is some(:quit)) == (self is :quit)

  match self {
    :motion(motion) => :move_cursor(motion)
    :typing(typing) => :edit_filter(typing)
    :right | :enter => :enter
    :left => :leave
    :tab => :next_order
    :escape => :clear_or_quit
    :step(direction) => :step(direction)
    :ask(prompt) => :ask(prompt)
    :reverse_order => :reverse_order
    :toggle_dots => :toggle_dots
    :reload => :reload
    :quit => :quit
    :find_previous | :resize => none
  }
}

pub fn Input.in_reader(self) -> ReaderCommand? {
  match self {
    :motion(motion) => :scroll(motion)
    :typing(typing) => :edit_search(typing)
    :left => :close
    :enter => :find(:forward)
    :tab => :switch_form
    :escape => :clear_or_close
    :find_previous => :find(:back)
    :reload => :reload
    :quit => :quit
    :resize => :refit
    :right | :step(_) | :ask(_) | :reverse_order | :toggle_dots => none
  }
}
