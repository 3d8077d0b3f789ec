// A place and legs that an ant takes itself to have, or might have, rightly or not.
import ./grid { Point, Run, Stride, nest }

pub data Belief { position: Point = nest, stride: Stride = :normal }

pub fn Belief.after(self, run: Run) -> Belief {
  Belief { ..self, position: @position.after(run, @stride) }
}
