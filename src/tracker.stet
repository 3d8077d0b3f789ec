// Works out from the ant's journal every place where it could be, and how likely each is.
import ./belief { Belief }
import ./chart { Chart, Landmark, Thing, things }
import ./grid { Direction, Point, Run, Stride }
import ./journal { Entry, Journal, Sighting }
import ./trick { budget, max_shift }

// What one possibility has to suppose about a landmark. A move is only supposed, and paid for, once
// the ant has sensed something that needs it.
pub type Whereabouts = as_charted | missing | moved_to(Point)

// One way that things could stand.
pub data Possibility {
  belief: Belief = Belief {},
  tricks_left: Size = budget,
  landmarks: [Whereabouts; 4] = [:as_charted; 4],
}

// What the ant would expect to sense if this were how things stood. One sighting is enough to tell
// two positions apart.
pub fn Possibility.first_sighting(self, chart: Chart) -> Sighting? {
  for thing in things {
    if @sighting(thing, chart) is some(sighting) { return sighting }
  }

  none
}

pub fn Possibility.sighting(self, thing: Thing, chart: Chart) -> Sighting? {
  place = try if_in_sight(try @place_of(thing, chart), @belief.position, thing)
  Sighting { thing, offset: place.minus(@belief.position) }
}

fn Possibility.place_of(self, thing: Thing, chart: Chart) -> Point? {
  :landmark(landmark) = thing else return chart.place(thing)
  match @landmarks[Int(landmark)] {
    :as_charted => chart.place(thing)
    :moved_to(place) => place
    :missing => none
  }
}

pub data Guess { possibility: Possibility, chance: F64 }

// How likely the ant thinks each trick is, compared with no trick. These only rank the
// possibilities, and none is ever dropped for being unlikely.
const odds_of_new_legs = 0.2
const odds_of_a_move = 0.06
const odds_of_one_destination = 0.15

// Everything that fits the journal, likeliest first.
pub fn track(journal: Journal) -> List<Guess> {
  claim every guess in result { journal.smells_allow(guess.possibility.belief.position) }

  var course = Course {}, chances = Map<Possibility, F64>()
  follow(Guess { possibility: Possibility {}, chance: 1.0 }, journal, edit course, edit chances)

  total = chances.values().sum()
  chances
    .map((possibility, chance) => Guess { possibility, chance: chance / total })
    .sorted_by(guess => -guess.chance)
}

// The chance of each position, whatever the stride and the landmarks, likeliest first.
pub fn positions(guesses: [Guess]) -> List<(Point, F64)> {
  var chances = Map<Point, F64>()
  for guess in guesses {
    chances.get_or_insert(guess.possibility.belief.position, 0.0) += guess.chance
  }

  chances.map((position, chance) => (position, chance)).sorted_by(((_, chance)) => -chance)
}

// Splits a guess by the legs that the ant may be given just before its next run.
pub fn Guess.with_any_legs(self) -> List<Guess> {
  if @possibility.tricks_left == 0 { return [self] }
  chance = @chance / (1.0 + 2.0 * odds_of_new_legs)
  Stride.all.map(stride => {
    if stride == @possibility.belief.stride { return Guess { ..self, chance } }
    Guess {
      possibility: Possibility {
        ..@possibility,
        belief: Belief { ..@possibility.belief, stride },
        tricks_left: @possibility.tricks_left - 1,
      },
      chance: chance * odds_of_new_legs,
    }
  })
}

pub fn Guess.after(self, run: Run) -> Guess {
  Guess {
    ..self,
    possibility: Possibility { ..@possibility, belief: @possibility.belief.after(run) },
  }
}

// One way that the ant could have come: where each run ended, and the turns that changed its legs.
data Course { stops: List<Point> = [], leg_turns: List<Int> = [] }

// Tries each way to go on from `course` through the rest of the journal, and adds those that fit it
// to `chances`. It leaves `course` as it was.
fn follow(
  guess: Guess,
  journal: Journal,
  edit course: Course,
  edit chances: Map<Possibility, F64>,
) {
  proved require if course.stops.size >= journal.entries.size {
    journal.smells_allow(guess.possibility.belief.position)
  }

  proved require every possibility, _ in chances {
    journal.smells_allow(possibility.belief.position)
  }

  claim every possibility, _ in chances { journal.smells_allow(possibility.belief.position) }
  claim course.stops.size == old course.stops.size

  turn = course.stops.size
  entry = journal.entries.get(turn) else {
    if course.has_turns_for(guess.possibility, journal) {
      chances.get_or_insert(guess.possibility, 0.0) += guess.chance
    }

    return
  }

  for before in guess.with_any_legs() {
    var next = before.after(entry.run)
    next.explain(journal.chart, entry) catch RuledOut(_) { continue }

    course.stops.push(next.possibility.belief.position)
    if next.possibility.belief.stride != guess.possibility.belief.stride {
      course.leg_turns.push(turn)
    }

    follow(next, journal, edit course, edit chances)
    course.stops.truncate(turn)
    course.leg_turns.retain(each => each < turn)
  }
}

// A turn has only one trick, so each move that's supposed needs a turn of its own.
fn Course.has_turns_for(self, possibility: Possibility, journal: Journal) -> Bool {
  moved = Landmark.all.filter(landmark => possibility.landmarks[Int(landmark)] != :as_charted)
  can_choose_apart(moved.map(landmark => @turns_to_move(:landmark(landmark), journal)), @leg_turns)
}

// Some turns in a row, ends included. It's empty if `earliest` comes after `latest`.
data Span { earliest: Int, latest: Int }

// Whether a different turn can be chosen from each span, leaving out those that are taken.
fn can_choose_apart(spans: [Span], taken: [Int]) -> Bool {
  span = spans.first() else return true
  for turn in span.earliest..=span.latest {
    if not taken.has(turn) and can_choose_apart(spans[1..], taken + [turn]) { return true }
  }

  false
}

// The turns on which this could have been moved. Its place on the map has to fit all that was
// sensed before, and some new place all that was sensed since.
fn Course.turns_to_move(self, thing: Thing, journal: Journal) -> Span {
  charted = journal.chart.place(thing)
  var latest = 0
  while latest < @stops.size - 1 and @fits(thing, charted, latest, journal) { latest += 1 }

  var earliest = @stops.size
  for direction in Direction.all {
    for cells in 1..=max_shift {
      place = charted.toward(direction, cells)
      var since = @stops.size
      while since > 0 and @fits(thing, place, since - 1, journal) { since -= 1 }
      earliest = min(earliest, since)
    }
  }

  Span { earliest, latest }
}

// Whether the ant would have sensed what it did on this turn, with the thing in this place.
fn Course.fits(self, thing: Thing, place: Point, turn: Int, journal: Journal) -> Bool {
  stop = @stops[turn]
  journal.entries[turn].offset_of(thing).map(offset => stop.plus(offset))
    == if_in_sight(place, stop, thing)
}

type RuledOut {}

// Supposes whatever moves it takes for the ant to have sensed just this from here.
fn Guess.explain(edit self, chart: Chart, entry: Entry) {
  claim if succeeds { entry.smells_allow(@possibility.belief.position, chart) }

  position = @possibility.belief.position
  for thing in things {
    charted = chart.place(thing)
    seen_at = entry.offset_of(thing).map(offset => position.plus(offset))
    if thing is :landmark(landmark) {
      @explain_landmark(landmark, charted, seen_at)
    } else if seen_at != if_in_sight(charted, position, thing) {
      fail RuledOut {}
    }
  }
}

fn Guess.explain_landmark(edit self, landmark: Landmark, charted: Point, seen_at: Point?) {
  position = @possibility.belief.position
  edit whereabouts = @possibility.landmarks[Int(landmark)]
  match whereabouts {
    :moved_to(place) => {
      if seen_at == if_in_sight(place, position, :landmark(landmark)) { return }
      fail RuledOut {}  // A landmark only moves once.
    }
    :as_charted => {
      if seen_at == if_in_sight(charted, position, :landmark(landmark)) { return }
      if @possibility.tricks_left == 0 { fail RuledOut {} }
      @possibility.tricks_left -= 1
      @chance *= odds_of_a_move
      whereabouts = :missing
    }
    :missing => {}
  }

  if seen_at is some(place) {
    if not is_one_move(charted, place) { fail RuledOut {} }
    @chance *= odds_of_one_destination
    whereabouts = :moved_to(place)
  }
}

fn if_in_sight(place: Point, viewer: Point, thing: Thing) -> Point? {
  if viewer.distance(place) <= thing.sight() { place } else { none }
}

fn is_one_move(from: Point, to: Point) -> Bool {
  cells = from.distance(to)
  1 <= cells <= max_shift and Direction.all.any(direction => from.toward(direction, cells) == to)
}
