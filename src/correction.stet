// Judges a human ant's `trust` and `at`, and moves the count if they're allowed.
import ./chart { Landmark }
import ./grid { Point }
import ./journal { Journal, Smell }
import ./reckoning { Reckoning }

// Why the player's correction isn't made.
pub type Refusal = not_in_sight(Landmark) | ruled_out(Smell) | moved(Landmark)

pub fn Refusal.message(self) -> Text {
  match self {
    :not_in_sight(landmark) => "You can't see the {landmark.name} from here."
    :ruled_out(smell) =>
      "You smell {smell.thing.title()}, so you're certainly at {smell.certain.label()}."
    :moved(landmark) => "The {landmark.name} has been moved."
  }
}

// Takes the landmark to be where the map shows it. The first refusal that applies is the one given.
pub fn trust(edit count: Reckoning, landmark: Landmark, known: Journal) {
  sighting = known.in_sight().first_where(each => each.thing == :landmark(landmark))
    else fail Refusal.not_in_sight(landmark)

  position = known.implied_position(sighting)
  if smell_against(position, known) is some(smell) { fail Refusal.ruled_out(smell) }
  if count.calls_moved(landmark) { fail Refusal.moved(landmark) }
  count.settle(position, known)
}

// Moves the count where the player says.
pub fn move_to(edit count: Reckoning, position: Point, known: Journal) {
  if smell_against(position, known) is some(smell) { fail Refusal.ruled_out(smell) }
  count.settle(position, known)
}

// The smell that rules this place out, if there is one.
fn smell_against(position: Point, known: Journal) -> Smell? {
  smell = try known.smell()
  if position == smell.certain { none } else { smell }
}
