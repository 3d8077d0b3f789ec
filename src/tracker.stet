// Works out from the ant's journal every place where it could be, and how likely each is.
import ./chart { Chart, Landmark, Thing, things }
import ./grid { Direction, Point, Run, Stride, nest }
import ./journal { Entry, Journal, Sighting }
import ./trick { budget, max_shift }

// What one possibility has to suppose about a landmark. A move is only supposed, and paid for, once
// the ant has sensed something that needs it.
pub type Whereabouts = as_charted | missing | moved_to(Point)

// One way that things could stand.
pub data Possibility {
  position: Point = nest,
  stride: Stride = :normal,
  tricks_left: Size = budget,
  landmarks: [Whereabouts; 4] = [:as_charted; 4],
}

// What the ant would expect to sense if this were how things stood. One sighting is enough to tell
// two positions apart.
pub fn Possibility.first_sighting(self, chart: Chart) -> Sighting? {
  for thing in things {
    place = @place_of(thing, chart) else continue
    if @position.distance(place) <= thing.sight() {
      return Sighting { thing, offset: place.minus(@position) }
    }
  }

  none
}

fn Possibility.place_of(self, thing: Thing, chart: Chart) -> Point? {
  :landmark(landmark) = thing else return chart.place(thing)
  match @landmarks[Int(landmark)] {
    :as_charted => chart.place(thing)
    :moved_to(place) => place
    :missing => none
  }
}

pub data Guess { possibility: Possibility, chance: F64 }

// How likely the ant thinks each trick is, compared with no trick. These only rank the
// possibilities, and none is ever dropped for being unlikely.
const odds_of_new_legs = 0.2
const odds_of_a_move = 0.06
const odds_of_one_destination = 0.15

// Everything that fits the journal, likeliest first.
pub fn track(journal: Journal) -> List<Guess> {
  var guesses: List<Guess> = [Guess { possibility: Possibility {}, chance: 1.0 }]
  for index, entry in journal.entries { guesses = follow(guesses, journal.chart, entry, index + 1) }
  guesses
}

// The chance of each position, whatever the stride and the landmarks, likeliest first.
pub fn positions(guesses: [Guess]) -> List<(Point, F64)> {
  var chances = Map<Point, F64>()
  for guess in guesses {
    chances.get_or_insert(guess.possibility.position, 0.0) += guess.chance
  }

  chances.map((position, chance) => (position, chance)).sorted_by(((_, chance)) => -chance)
}

// Splits a guess by the legs that the ant may be given just before its next run.
pub fn Guess.with_any_legs(self) -> List<Guess> {
  if @possibility.tricks_left == 0 { return [self] }
  chance = @chance / (1.0 + 2.0 * odds_of_new_legs)
  Stride.all.map(stride => {
    if stride == @possibility.stride { return Guess { ..self, chance } }
    Guess {
      possibility: Possibility {
        ..@possibility,
        stride,
        tricks_left: @possibility.tricks_left - 1,
      },
      chance: chance * odds_of_new_legs,
    }
  })
}

pub fn Guess.after(self, run: Run) -> Guess {
  position = @possibility.position.after(run, @possibility.stride)
  Guess { ..self, possibility: Possibility { ..@possibility, position } }
}

fn follow(guesses: [Guess], chart: Chart, entry: Entry, turns: Int) -> List<Guess> {
  var chances = Map<Possibility, F64>()
  for before in guesses.flat_map(guess => guess.with_any_legs()) {
    var guess = before.after(entry.run)
    guess.explain(chart, entry) catch RuledOut(_) { continue }
    if budget - guess.possibility.tricks_left > turns { continue }  // A turn has only one trick.
    chances.get_or_insert(guess.possibility, 0.0) += guess.chance
  }

  total = chances.values().sum()
  chances
    .map((possibility, chance) => Guess { possibility, chance: chance / total })
    .sorted_by(guess => -guess.chance)
}

type RuledOut {}

// Supposes whatever moves it takes for the ant to have sensed just this from here.
fn Guess.explain(edit self, chart: Chart, entry: Entry) {
  position = @possibility.position
  for thing in things {
    charted = chart.place(thing)
    seen_at = entry.offset_of(thing).map(offset => position.plus(offset))
    if thing is :landmark(landmark) {
      @explain_landmark(landmark, charted, seen_at)
    } else if seen_at != if_in_sight(charted, position, thing) {
      fail RuledOut {}
    }
  }
}

fn Guess.explain_landmark(edit self, landmark: Landmark, charted: Point, seen_at: Point?) {
  position = @possibility.position
  edit whereabouts = @possibility.landmarks[Int(landmark)]
  match whereabouts {
    :moved_to(place) => {
      if seen_at == if_in_sight(place, position, :landmark(landmark)) { return }
      fail RuledOut {}  // A landmark only moves once.
    }
    :as_charted => {
      if seen_at == if_in_sight(charted, position, :landmark(landmark)) { return }
      if @possibility.tricks_left == 0 { fail RuledOut {} }
      @possibility.tricks_left -= 1
      @chance *= odds_of_a_move
      whereabouts = :missing
    }
    :missing => {}
  }

  if seen_at is some(place) {
    if not is_one_move(charted, place) { fail RuledOut {} }
    @chance *= odds_of_one_destination
    whereabouts = :moved_to(place)
  }
}

fn if_in_sight(place: Point, viewer: Point, thing: Thing) -> Point? {
  if viewer.distance(place) <= thing.sight() { place } else { none }
}

fn is_one_move(from: Point, to: Point) -> Bool {
  cells = from.distance(to)
  1 <= cells <= max_shift and Direction.all.any(direction => from.toward(direction, cells) == to)
}
