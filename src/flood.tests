// A slow model of whether the ant can still win, written from the rules. It makes every run from
// every stop, with no more tricks. It shares no code with the ant.
import ./chart { Crumb }
import ./duel { Duel }
import ./grid { Direction, Point, nest }

data Stop { place: Point, has_crumb: [Bool; 3] }

pub fn can_win(game: Duel) -> Bool {
  if game.journal.outcome() is some(outcome) { return outcome == :home }

  var start = Stop { place: game.position, has_crumb: [true; 3] }
  for crumb in game.journal.crumbs_left() { start.has_crumb[Int(crumb)] = false }

  var stops: List<Stop> = [start], visited = Set.of([start])
  for runs_after in reverse 0..game.journal.runs_left() {
    var further = List<Stop>()
    for stop in stops {
      for direction in Direction.all {
        for steps in 1..=12 {
          next = stop.moved_to(stop.place.toward(direction, steps * game.stride.cells), game)

          // From here, even the longest runs straight home would be too late.
          if next.place.distance(nest) > 1 + runs_after * 12 * game.stride.cells { continue }
          if next.place.distance(nest) <= 1 and next.has_crumb == [true; 3] { return true }
          if visited.has(next) { continue }
          visited.add(next)
          further.push(next)
        }
      }
    }

    stops = further
  }

  false
}

fn Stop.moved_to(self, place: Point, game: Duel) -> Stop {
  var next = Stop { ..self, place }
  for crumb in Crumb.all {
    if place.distance(game.desert.crumbs[Int(crumb)]) <= 1 { next.has_crumb[Int(crumb)] = true }
  }

  next
}
