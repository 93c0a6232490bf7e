// What's kept from one frame to the next: the screen's size, the slide and the last frame.
import tasks
import extra/tui { Frame }
import ./page { Area }
import ./slide { Slide }

pub shared port Display = DisplayState {
  state,
  area,
  set_area,
  take_resize,
  slide,
  start_slide,
  advance_slide,
  drawn,
  set_drawn,
  redraw,
}

// This is woken whenever the display or the desk changes.
pub const changed = tasks.Notify.new()

// `drawn` is the last frame, until something that it shows changes.
pub type DisplayState {
  area: Area = Area { width: 1, height: 1 },  // The view sets this before any key is read.
  is_resized: Bool = false,
  slide: Slide = Slide.at_rest(),
  drawn: Frozen<Frame>? = none,
}

pub fn DisplayState.new() -> DisplayState { DisplayState {} }

// This lets a test keep the display between keys.
fn DisplayState.state(self) -> DisplayState { self }

fn DisplayState.area(self) -> Area { @area }

fn DisplayState.set_area(edit self, area: Area) {
  if area == @area { return }
  (@area, @is_resized) = (area, true)
  changed.wake_all()
}

// Returns whether the area has changed since this was last called.
fn DisplayState.take_resize(edit self) -> Bool { replace(edit @is_resized, false) }

fn DisplayState.slide(self) -> Slide { @slide }

fn DisplayState.start_slide(edit self, slide: Slide) {
  @slide = slide
  @redraw()
}

fn DisplayState.advance_slide(edit self) {
  @slide.advance()
  @redraw()
}

fn DisplayState.drawn(self) -> Frozen<Frame>? { @drawn }

fn DisplayState.set_drawn(edit self, take frame: Frame) { @drawn = Frozen.of(frame) }

fn DisplayState.redraw(edit self) {
  @drawn = none
  changed.wake_all()
}
