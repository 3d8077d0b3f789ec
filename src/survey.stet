// Tells a player who is the ant where they could be. It's given the journal and never the duel, so
// it has no secret to give away.
import ./belief { Belief }
import ./chart { Landmark }
import ./journal { Journal }
import ./tracker { Possibility }
import ./trick { budget }

// A place and legs that the ant could have now, and the fewest tricks that would have led to them.
pub data Candidate { belief: Belief, tricks: Int }

pub data Survey {
  candidates: List<Candidate>,  // in the order that they're numbered
  moved: List<Landmark>,        // those that are moved in every way that fits
}

// The tracker only supposes a move that the ant's senses call for, so its ways waste no trick.
pub fn Survey.new(known: Journal) -> Survey {
  ways = tracker.track(known).map(guess => guess.possibility)
  moved = Landmark.all.filter(each => ways.all(way => way.landmarks[Int(each)] != :as_charted))
  Survey { candidates: rank(ways), moved }
}

fn rank(ways: [Possibility]) -> List<Candidate> {
  var fewest = Map<Belief, Int>()
  for way in ways {
    tricks = budget - way.tricks_left
    edit least = fewest.get_or_insert(Belief { position: way.position, stride: way.stride }, tricks)
    least = min(least, tricks)
  }

  fewest.map((belief, tricks) => Candidate { belief, tricks }).sorted_by(each => {
    (each.tricks, -each.belief.position.north, each.belief.position.east, each.belief.stride.cells)
  })
}
