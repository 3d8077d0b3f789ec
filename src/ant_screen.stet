// Shows a player who is the ant what they know. It's given the journal and never the duel, so it
// has no secret to give away.
import ./canvas { Canvas }
import ./chart { Thing }
import ./duel { sense }
import ./grid { Point, Run, Stride }
import ./journal { Journal, Sighting }
import ./reckoning { Reckoning }
import ./survey { Candidate, Survey }

// What's shown after each run or correction.
pub fn overview(count: Reckoning, known: Journal) -> List<Text> {
  var lines = picture(count, known, [])
  lines.push("")
  lines += senses(count, known)
  lines.push(known.status())
  lines.push(
    "You believe you're at {count.belief.position.label()}, on {count.belief.stride.legs}."
  )

  bearings = known.errands().map(thing => {
    "{thing.title()} is {known.chart.place(thing).minus(count.belief.position).label()}"
  })

  lines.push("From there, {bearings.join(", ")}.")
  lines
}

// The player's map and its legend, with a `?` at each of `queried` that nothing covers.
fn picture(count: Reckoning, known: Journal, queried: [Point]) -> List<Text> {
  var map = Canvas()
  for place in queried { map.mark(place, "?") }
  map.mark_things(known.chart)
  map.mark(count.belief.position, "@")

  var lines = map.lines()
  lines.push("  @ you, you think   {chart.legend}")
  lines
}

fn senses(count: Reckoning, known: Journal) -> List<Text> {
  if known.entries.is_empty() { return [] }

  var lines = known.in_sight().map(sighting => interpret(sighting, count, known))
  if lines.is_empty() { lines.push("You sense nothing but sand.") }
  if known.just_gathered() is some(crumb) {
    lines.push("You pick up {Thing.crumb(crumb).title()}!")
  }

  for thing in chart.things {
    if thing is :landmark(landmark) and count.calls_moved(landmark) { continue }
    is_seen = known.in_sight().any(sighting => sighting.thing == thing)
    if known.chart.is_in_sight(thing, count.belief.position) and not is_seen {
      lines.push("By your count, {thing.title()} should be here. It isn't!")
    }
  }

  if known.smell() is none {
    stops = Stride.all.filter_map(stride => {
      "{(try count.recount(stride, known)).label()} on {stride.legs}"
    })

    lines.push("That run ends at {stops.join(", ")}.")
  }

  lines
}

fn interpret(sighting: Sighting, count: Reckoning, known: Journal) -> Text {
  // Smell or not, each sighting of a landmark that's been called moved says so, and no other does.
  claim result.ends_with("moved!")
    == (sighting.thing is :landmark(landmark) and count.calls_moved(landmark))

  implied = known.implied_position(sighting)
  if sighting.thing is not :landmark(_) {
    "You smell {sighting.label()}, so you're certainly at {implied.label()}."
  } else if sighting.thing is :landmark(landmark) and count.calls_moved(landmark) {
    "You see {sighting.label()}. It has been moved!"
  } else if implied == count.belief.position {
    "You see {sighting.label()}, as your count expects."
  } else {
    "You see {sighting.label()}! Unless it has moved, you're at {implied.label()}."
  }
}

// How many candidates are listed, unless the player asks for them all.
const shortlist_size = 9

// The answer to `where`, or to `where all`.
pub fn report(count: Reckoning, known: Journal, lists_all: Bool) -> List<Text> {
  Survey { candidates, moved } = Survey(known)
  listed = candidates.first_items(if lists_all { candidates.size } else { shortlist_size })

  var lines: List<Text> = [""]
  lines += picture(count, known, listed.map(each => each.belief.position))
  lines += ["  ? where you could be", ""]
  for index, candidate in listed { lines.push("{index + 1}. {label(candidate)}") }
  lines += mention_rest(candidates.size - listed.size)
  for landmark in moved { lines.push("The {landmark.name} has been moved.") }
  lines.push(match candidates.find_where(each => each.belief == count.belief) {
    some(index) => "Your count is number {index + 1}."
    none => "Your count is none of them."
  })

  lines
}

// The answer to `try`. It goes by the starting map, less the landmarks that must have been moved.
pub fn preview(known: Journal, run: Run) -> List<Text> {
  Survey { candidates, moved } = Survey(known)
  listed = candidates.first_items(shortlist_size)

  var lines = List<Text>()
  for index, candidate in listed {
    stop = candidate.belief.after(run).position
    charted = sense(known.chart, stop)
      .filter(sighting => not (sighting.thing is :landmark(landmark) and moved.has(landmark)))
    lines.push(
      "{index + 1}. stops at {stop.label()}, where the map shows {journal.describe(charted)}"
    )
  }

  lines + mention_rest(candidates.size - listed.size)
}

fn label(candidate: Candidate) -> Text {
  Candidate { belief, tricks } = candidate
  needs = if tricks == 0 { "no tricks" } else { tricks.with_noun("trick", "tricks") }
  "{belief.position.label()} on {belief.stride.legs} (needs {needs})"
}

fn mention_rest(unlisted: Int) -> List<Text> {
  if unlisted == 0 { [] } else { ["And {unlisted} more, which \"where all\" lists."] }
}

// The answer to `log`.
pub fn log(known: Journal) -> List<Text> {
  var lines: List<Text> = ["You set out from the nest."]
  for index, entry in known.entries {
    lines.push("{index + 1}. {entry.run.label()}: {journal.describe(entry.sightings)}")
  }

  lines
}
