// What each key does.
import extra/tui { Event }
import ./app { Command }

pub const hints = "←↓↑→ move  Tab sort  ^O back  ^F forward  ^K mark  ^G go to  ^D dots  Esc quit"

pub const reader_hints =
  "↓↑ move  Enter next  ^P previous  Tab text/hex  ^R reload  ← back  ^Q quit"

const line_breaks = ascii_set("\r\n")

// An Esc that comes just before a key is read as Alt, and that mustn't stop Ctrl-C or Ctrl-Q.
pub fn gives_up(event: Event) -> Bool { event is :key(:char('c'), :ctrl | :ctrl_alt) }

// `page` is how many entries fit on the screen.
pub fn command_for(event: Event, page: Size) -> Command? {
  match event {
    :key(:up, :plain) => :move_cursor(:up(1))
    :key(:down, :plain) => :move_cursor(:down(1))
    :key(:page_up, :plain) => :move_cursor(:up(page))
    :key(:page_down, :plain) => :move_cursor(:down(page))
    :key(:home, :plain) => :move_cursor(:first)
    :key(:end, :plain) => :move_cursor(:last)
    :key(:right, :plain) => :enter
    :key(:enter, :plain) => :enter_or_find
    :key(:char('p'), :ctrl) => :find_previous
    :key(:left, :plain) => :leave
    :key(:left, :alt) | :key(:char('o'), :ctrl) => :step(:back)
    :key(:right, :alt) | :key(:char('f'), :ctrl) => :step(:forward)
    :key(:char('k'), :ctrl) => :ask(:mark)
    :key(:char('g'), :ctrl) => :ask(:jump)
    :key(:char('r'), :ctrl) => :reload
    :key(:tab, :plain) => :next_order
    :key(:tab, :shift) => :reverse_order
    :key(:char('d'), :ctrl) => :toggle_dots
    :key(:char(char), :plain) => :typing(:add("{char}"))
    :paste(text) => :typing(:add(text.trim_chars(line_breaks)))
    :key(:backspace, _) | :key(:char('h'), :ctrl) => :typing(:erase)
    :key(:char('u'), :ctrl) => :typing(:clear)
    :key(:escape, _) => :escape
    :key(:char('q'), :ctrl | :ctrl_alt) => :quit
    else => none
  }
}
