// The tricks that the rules allow. Both sides know these.
import ./chart { Landmark }
import ./grid { Direction, Stride, nest }

pub const budget = 3

pub const max_shift = 6
pub type Shift = Int where 1 <= it <= max_shift

pub type Trick = legs(Stride) | move(landmark: Landmark, direction: Direction, cells: Shift)

pub fn Trick.label(self) -> Text {
  match self {
    :legs(stride) => stride.legs
    :move(landmark, direction, cells) =>
      "{landmark.name} moved {nest.toward(direction, cells).label()}"
  }
}
