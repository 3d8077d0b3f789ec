// Tells a player who is the ant where they could be. It's given the journal and never the duel, so
// it has no secret to give away.
import ./belief { Belief }
import ./chart { Landmark }
import ./duel { sense }
import ./grid { Run }
import ./journal { Journal }
import ./reckoning { Reckoning }
import ./tracker { Possibility }
import ./trick { budget }

// A place and legs that the ant could have now, and the fewest tricks that would have led to them.
pub data Candidate { belief: Belief, tricks: Int }

pub data Survey {
  candidates: List<Candidate>,  // in the order that they're numbered
  moved: List<Landmark>,        // those that are moved in every way that fits
}

// The tracker only supposes a move that the ant's senses call for, so its ways waste no trick.
pub fn Survey.new(known: Journal) -> Survey {
  ways = tracker.track(known).map(guess => guess.possibility)
  moved = Landmark.all.filter(each => ways.all(way => way.landmarks[Int(each)] != :as_charted))
  Survey { candidates: rank(ways), moved }
}

fn rank(ways: [Possibility]) -> List<Candidate> {
  var fewest = Map<Belief, Int>()
  for way in ways {
    tricks = budget - way.tricks_left
    edit least = fewest.get_or_insert(Belief { position: way.position, stride: way.stride }, tricks)
    least = min(least, tricks)
  }

  fewest.map((belief, tricks) => Candidate { belief, tricks }).sorted_by(each => {
    (each.tricks, -each.belief.position.north, each.belief.position.east, each.belief.stride.cells)
  })
}

// The candidate that the player means by this number, if any. They're numbered from 1.
pub fn Survey.numbered(self, number: Int?) -> Candidate? {
  if number is some(typed) and typed >= 1 { @candidates.get(typed - 1) } else { none }
}

// How many candidates are listed, unless the player asks for them all.
const shortlist_size = 9

// The answer to `where`, or to `where all`.
pub fn report(known: Journal, count: Reckoning, lists_all: Bool) -> List<Text> {
  Survey { candidates, moved } = Survey(known)
  listed = candidates.first_items(if lists_all { candidates.size } else { shortlist_size })

  var lines: List<Text> = [""]
  lines += count.picture(known, listed.map(each => each.belief.position))
  lines += ["  ? where you could be", ""]
  for index, candidate in listed { lines.push("{index + 1}. {candidate.label()}") }
  lines += mention_rest(candidates.size - listed.size)
  for landmark in moved { lines.push("The {landmark.name} has been moved.") }
  lines.push(match candidates.find_where(each => each.belief == count.belief) {
    some(index) => "Your count is number {index + 1}."
    none => "Your count is none of them."
  })

  lines
}

// The answer to `try`. It goes by the starting map, less the landmarks that must have been moved.
pub fn preview(known: Journal, run: Run) -> List<Text> {
  Survey { candidates, moved } = Survey(known)
  listed = candidates.first_items(shortlist_size)

  var lines = List<Text>()
  for index, candidate in listed {
    stop = candidate.belief.after(run).position
    charted = sense(known.chart, stop)
      .filter(sighting => not (sighting.thing is :landmark(landmark) and moved.has(landmark)))
    lines.push(
      "{index + 1}. stops at {stop.label()}, where the map shows {journal.describe(charted)}"
    )
  }

  lines + mention_rest(candidates.size - listed.size)
}

fn Candidate.label(self) -> Text {
  needs = if @tricks == 0 { "no tricks" } else { @tricks.with_noun("trick", "tricks") }
  "{@belief.position.label()} on {@belief.stride.legs} (needs {needs})"
}

fn mention_rest(unlisted: Int) -> List<Text> {
  if unlisted == 0 { [] } else { ["And {unlisted} more, which \"where all\" lists."] }
}
