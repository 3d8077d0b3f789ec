// What an ant takes to be true of itself, rightly or not.
import ./grid { Point, Run, Stride, nest }

pub data Belief { position: Point = nest, stride: Stride = :normal }

pub fn Belief.after(self, run: Run) -> Belief {
  Belief { ..self, position: @position.after(run, @stride) }
}
