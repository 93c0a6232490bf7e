// The columns' short glide after a folder is entered or left. It only affects where they're drawn,
// so no key has to wait for it.
import ./location { Location }

// There are few frames, since each sends most of the screen over what may be a slow connection.
const frame_count = 3
pub const frame_time = 30ms

// How many frames remain. It's positive while the columns come in from the right.
pub type Slide { frames_left: FramesLeft = 0 }

type FramesLeft = Int where -frame_count <= it <= frame_count

pub fn Slide.at_rest() -> Slide { Slide {} }

// A jump to somewhere unrelated doesn't slide.
pub fn Slide.between(from: Location, to: Location) -> Slide {
  if to.parent()?.0 == from { return Slide { frames_left: frame_count } }
  if from.parent()?.0 == to { return Slide { frames_left: -frame_count } }
  Slide.at_rest()
}

pub fn Slide.is_moving(self) -> Bool { @frames_left != 0 }

pub fn Slide.advance(edit self) { @frames_left -= @frames_left.sign() }

// Returns how far right of their places the columns are, if the whole way is `distance`. They slow
// down as they arrive.
pub fn Slide.offset(self, distance: Size) -> Int {
  distance * @frames_left * @frames_left.abs() / (frame_count + 1).pow(2)
}
