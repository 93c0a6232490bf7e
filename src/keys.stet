// Which input each key gives, and the hints that name the keys.
import extra/tui { Event }
import ./commands { Input }

pub const hints = "←↓↑→ move  Tab sort  ^O back  ^F forward  ^K mark  ^G go to  ^D dots  Esc quit"

pub const reader_hints =
  "↓↑ move  Enter next  ^P previous  Tab text/hex  ^R reload  ← back  ^Q quit"

const line_breaks = ascii_set("\r\n")

// An Esc that comes just before a key is read as Alt, and that mustn't stop Ctrl-C or Ctrl-Q.
pub fn gives_up(event: Event) -> Bool { event is :key(:char('c'), :ctrl | :ctrl_alt) }

// `page` is how many entries fit on the screen.
pub fn input_for(event: Event, page: Size) -> Input? {
  match event {
    :key(:up, :plain) => :motion(:up(1))
    :key(:down, :plain) => :motion(:down(1))
    :key(:page_up, :plain) => :motion(:up(page))
    :key(:page_down, :plain) => :motion(:down(page))
    :key(:home, :plain) => :motion(:first)
    :key(:end, :plain) => :motion(:last)
    :key(:right, :plain) => :right
    :key(:enter, :plain) => :enter
    :key(:char('p'), :ctrl) => :find_previous
    :key(:left, :plain) => :left
    :key(:left, :alt) | :key(:char('o'), :ctrl) => :step(:back)
    :key(:right, :alt) | :key(:char('f'), :ctrl) => :step(:forward)
    :key(:char('k'), :ctrl) => :ask(:mark)
    :key(:char('g'), :ctrl) => :ask(:jump)
    :key(:char('r'), :ctrl) => :reload
    :key(:tab, :plain) => :tab
    :key(:tab, :shift) => :reverse_order
    :key(:char('d'), :ctrl) => :toggle_dots
    :key(:char(char), :plain) => :typing(:add("{char}"))
    :paste(text) => :typing(:add(text.trim_chars(line_breaks)))
    :key(:backspace, _) | :key(:char('h'), :ctrl) => :typing(:erase)
    :key(:char('u'), :ctrl) => :typing(:clear)
    :key(:escape, _) => :escape
    :key(:char('q'), :ctrl | :ctrl_alt) => :quit
    else => none
  }
}
