// Works out where a player who is the ant could be. It's given the journal and never the duel, so
// it has no secret to give away.
import ./belief { Belief }
import ./chart { Landmark }
import ./journal { Journal }
import ./tracker { Possibility }
import ./trick { budget }

// A place and legs that the ant could have now, and the fewest tricks that would have led to them.
pub data Candidate { belief: Belief, tricks: Int }

pub data Survey {
  candidates: List<Candidate>,  // in the order that they're numbered
  moved: List<Landmark>,        // those that are moved in every way that fits
}

// The tracker only supposes a move that the ant's senses call for, so its ways waste no trick.
pub fn Survey.new(known: Journal) -> Survey {
  // No place is offered that a smell rules out.
  claim every candidate in result.candidates { known.smells_allow(candidate.belief.position) }

  ways = tracker.track(known).map(guess => guess.possibility)
  moved = Landmark.all.filter(each => ways.all(way => way.landmarks[Int(each)] != :as_charted))
  Survey { candidates: rank(ways), moved }
}

// Fewest tricks first, then north to south, then west to east, then stumps, normal legs, stilts.
spec fn is_ahead_of(one: Candidate, other: Candidate) -> Bool {
  (here, there) = (one.belief.position, other.belief.position)
  if one.tricks != other.tricks { return one.tricks < other.tricks }
  if here.north != there.north { return here.north > there.north }
  if here.east != there.east { return here.east < there.east }
  (one.belief.stride, other.belief.stride) is (:stumps, :normal | :stilts) | (:normal, :stilts)
}

fn rank(ways: [Possibility]) -> List<Candidate> {
  // Each candidate is the end of some way, with that way's tricks.
  claim every candidate in result {
    ways.any(way => way.belief == candidate.belief and candidate.tricks == budget - way.tricks_left)
  }

  // No way's end is left out, or is said to need more tricks than that way does.
  claim every way in ways {
    result.any(each => way.belief == each.belief and each.tricks <= budget - way.tricks_left)
  }

  // None comes twice, and they're in order.
  claim every later in 0..result.size {
    every earlier in 0..later {
      result[earlier].belief != result[later].belief and is_ahead_of(result[earlier], result[later])
    }
  }

  var fewest = Map<Belief, Int>()
  for index, way in ways {
    invariant every belief, tricks in fewest {
      ways.any(each => each.belief == belief and tricks == budget - each.tricks_left)
    }

    invariant every done in ways[..index] {
      fewest.get(done.belief) is some(tricks) and tricks <= budget - done.tricks_left
    }

    tricks = budget - way.tricks_left
    edit least = fewest.get_or_insert(way.belief, tricks)
    least = min(least, tricks)
  }

  fewest.map((belief, tricks) => Candidate { belief, tricks }).sorted_by(each => {
    (each.tricks, -each.belief.position.north, each.belief.position.east, each.belief.stride.cells)
  })
}

// The candidate that the player means by this number, if any. They're numbered from 1.
pub fn Survey.numbered(self, number: Int?) -> Candidate? {
  if number is some(typed) and typed >= 1 { @candidates.get(typed - 1) } else { none }
}

pub fn Survey.listed_or_first(self, belief: Belief) -> Belief {
  claim @candidates.any(each => each.belief == result)

  if @candidates.any(each => each.belief == belief) { return belief }
  first = @candidates.first() else panic("the truth is always a candidate")
  first.belief
}
