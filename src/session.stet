// One game, from either side, as lines in and lines out.
import ./chart { ground_sight, landmark_sight }
import ./grid { Stride, max_steps, reach }
import ./journal { fatal_degrees }
import ./trick { budget, max_shift }

pub trait Session {
  help(self) -> List<Text>
  screen(self) -> List<Text>
  prompt(self) -> Text
  respond(edit self, line: Str) -> Reply
  reply_time(self, line: Str) -> Duration  // the reply isn't shown any sooner
  is_over(self) -> Bool
  ending(self) -> List<Text>
}

// After `changed`, the screen is out of date.
pub type Reply = changed | said(List<Text>)

// How many runs the heat allows beyond the shortest trip. Three tricks typically cost the computer
// ant 3 runs if they're played on its first long runs, and 7 if the computer chooses them.
pub table Level | spare_for_you: Int | spare_for_computer: Int {
  easy          | 11                 | 3
  fair          | 8                  | 4
  hard          | 6                  | 6
}

pub const rules: List<Text> = [
  "The ant has to gather three crumbs and get home before the sand reaches {fatal_degrees} C.",
  "Each run is 1 to {max_steps} steps in a straight line, and warms the sand by a degree.",
  "A step is {Stride.normal.cells} cells on normal legs, {Stride.stilts.cells} on stilts and "
    + "{Stride.stumps.cells} on stumps, diagonals too.",
  "The ant only senses when it stops: landmarks within {landmark_sight} cells, and the nest or",
  "a crumb's spot within {ground_sight}. To take a crumb or go in, it has to stop within {reach}.",
  "The trickster sees each run coming, and has {budget} secret tricks, one a run at most.",
  "A trick changes the ant's legs from then on, or moves a landmark up to {max_shift} cells",
  "in a straight line. A landmark moves only once. The nest and crumbs never move.",
]
