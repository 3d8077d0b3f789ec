// The truth of a game, which only `Duel.play` changes.
import ./chart { Chart, Crumb, Landmark, Thing, things }
import ./grid { Point, Run, Stride, nest }
import ./journal { Entry, Journal, Outcome, Sighting }
import ./trick { Trick, budget }

// The trick takes effect just before the run.
pub data Turn { trick: Trick?, run: Run }

pub type Duel {
  pub readonly turns: List<Turn>,
  pub readonly tricks_left: Size,
  pub readonly position: Point,
  pub readonly stride: Stride,
  pub readonly desert: Chart,  // where things really are
  pub readonly journal: Journal,
}
  // The ant is exactly where its steps and the strides in force have taken it.
  claim @position.east == walked_east(@turns) and @position.north == walked_north(@turns)
  // Every recorded trick counts against the budget.
  claim @tricks_left + @turns.count(turn => turn.trick is not none) == budget
  // Only a recorded trick changes the stride or moves anything.
  claim @stride == stride_after(@turns)
  claim @desert.crumbs == @journal.chart.crumbs
  claim every landmark: Landmark {
    @desert.landmarks[Int(landmark)].east
      == @journal.chart.landmarks[Int(landmark)].east + moved_east(@turns, landmark)
  }
  claim every landmark: Landmark {
    @desert.landmarks[Int(landmark)].north
      == @journal.chart.landmarks[Int(landmark)].north + moved_north(@turns, landmark)
  }
  // A landmark moves only once, and is then no longer where the map shows it.
  claim every landmark: Landmark {
    times_moved(@turns, landmark)
      == if @desert.landmarks[Int(landmark)] == @journal.chart.landmarks[Int(landmark)] {
        0
      } else {
        1
      }
  }
  // The ant knows every step that it has taken, and takes none after the heat has won.
  claim @journal.entries.size == @turns.size <= @journal.runs_allowed
  claim every index, turn in @turns { @journal.entries[index].run == turn.run }
  // Its journal has it reach a crumb, or the nest, just when it really did.
  claim every crumb: Crumb {
    @journal.entries.any(entry => entry.reaches(:crumb(crumb)))
      == has_visited(@turns, @desert.crumbs[Int(crumb)])
  }
  claim if @journal.entries.last() is some(last) { last.reaches(:nest) == ends_by(@turns, nest) }
  // What it sensed last is really there, as seen from where it now stands.
  claim every sighting in @journal.in_sight() {
    @position.east + sighting.offset.east == @desert.place(sighting.thing).east
      and @position.north + sighting.offset.north == @desert.place(sighting.thing).north
  }

spec fn stride_after(turns: [Turn]) -> Stride {
  last = turns.last() else return :normal
  if last.trick is some(:legs(stride)) { stride } else { stride_after(turns[..turns.size - 1]) }
}

pub spec fn walked_east(turns: [Turn]) -> Int {
  last = turns.last() else return 0
  walked_east(turns[..turns.size - 1])
    + last.run.direction.eastward * (last.run.steps * stride_after(turns).cells)
}

pub spec fn walked_north(turns: [Turn]) -> Int {
  last = turns.last() else return 0
  walked_north(turns[..turns.size - 1])
    + last.run.direction.northward * (last.run.steps * stride_after(turns).cells)
}

spec fn moved_east(turns: [Turn], landmark: Landmark) -> Int {
  turns.sum(turn => match turn.trick {
    some(:move(moved, direction, cells)) if moved == landmark => direction.eastward * cells
    else => 0
  })
}

spec fn moved_north(turns: [Turn], landmark: Landmark) -> Int {
  turns.sum(turn => match turn.trick {
    some(:move(moved, direction, cells)) if moved == landmark => direction.northward * cells
    else => 0
  })
}

spec fn times_moved(turns: [Turn], landmark: Landmark) -> Int {
  turns.count(turn => turn.trick is some(:move(moved, _, _)) and moved == landmark)
}

// Whether the rules let this trick follow these turns. A pass always may.
pub spec fn is_allowed(turns: [Turn], trick: Trick?) -> Bool {
  chosen = trick else return true
  turns.count(turn => turn.trick is not none) < 3 and match chosen {
    :legs(stride) => stride != stride_after(turns)
    :move(landmark, _, _) => times_moved(turns, landmark) == 0
  }
}

// Whether these turns leave the ant within a cell of this place.
spec fn ends_by(turns: [Turn], place: Point) -> Bool {
  (walked_east(turns) - place.east).abs() <= 1 and (walked_north(turns) - place.north).abs() <= 1
}

spec fn has_visited(turns: [Turn], place: Point) -> Bool {
  turns.size > 0 and (ends_by(turns, place) or has_visited(turns[..turns.size - 1], place))
}

// The game is judged from the ant's journal. This judges it from the steps that were really taken.
pub spec fn Duel.true_outcome(self) -> Outcome? {
  has_food = every crumb: Crumb { has_visited(@turns, @desert.crumbs[Int(crumb)]) }
  if has_food and ends_by(@turns, nest) { return :home }
  if @turns.size == @journal.runs_allowed { :overheated } else { none }
}

// The ant wins just when it's really home with all the food. Otherwise the heat wins, on the last
// run and no sooner.
pub proof fn right_side_wins(game: Duel) { claim game.journal.outcome() == game.true_outcome() }

pub fn Duel.new(chart: Chart, runs_allowed: Size) -> Duel {
  Duel {
    turns: [],
    tricks_left: budget,
    position: nest,
    stride: :normal,
    desert: chart,
    journal: Journal { chart, runs_allowed },
  }
}

pub table Refusal | message: Str {
  game_over       | "The game is over."
  no_tricks_left  | "You have no tricks left."
  same_legs       | "The ant is on those already."
  moved_already   | "Each landmark can only be moved once."
}

pub fn Duel.has_moved(self, landmark: Landmark) -> Bool {
  @desert.place(:landmark(landmark)) != @journal.chart.place(:landmark(landmark))
}

// Why a turn with this trick can't be played now, or none if it can.
pub fn Duel.refusal(self, trick: Trick?) -> Refusal? {
  if @journal.outcome() is not none { return :game_over }
  match try trick {
    _ if @tricks_left == 0 => :no_tricks_left
    :legs(stride) if stride == @stride => :same_legs
    :move(landmark, _, _) if @has_moved(landmark) => :moved_already
    else => none
  }
}

pub fn Duel.play(edit self, turn: Turn) {
  claim succeeds == ((old self).refusal(turn.trick) is none)
  claim if fails { identical(self, old self) }

  // The trickster never pays for a pass, and never gets a trick for nothing.
  claim if turn.trick is none or old @tricks_left == 0 {
    @tricks_left == old @tricks_left and @stride == old @stride and @desert == old @desert
  }

  // Until the game ends, a turn is accepted just when the rules allow it, as they do any pass.
  claim succeeds == ((old @journal).outcome() is none and is_allowed(old @turns, turn.trick))

  // The turn is recorded as it's played, and earlier ones aren't rewritten.
  claim if succeeds { @turns == old @turns + [turn] }

  // The ant learns nothing but its own run, and what it can sense from where it stops.
  claim @journal.chart == old @journal.chart and @journal.runs_allowed == old @journal.runs_allowed
  claim if succeeds {
    @journal.entries
      == old @journal.entries + [Entry { run: turn.run, sightings: sense(@desert, @position) }]
  }

  if @refusal(turn.trick) is some(refusal) { fail refusal }

  if turn.trick is some(trick) {
    @tricks_left -= 1
    match trick {
      :legs(stride) => @stride = stride
      :move(landmark, direction, cells) => {
        edit place = @desert.landmarks[Int(landmark)]
        place = place.toward(direction, cells)
      }
    }
  }

  @position = @position.after(turn.run, @stride)
  @turns.push(turn)
  entry = Entry { run: turn.run, sightings: sense(@desert, @position) }
  prove every crumb: Crumb {
    entry.reaches(:crumb(crumb)) == ends_by(@turns, @desert.crumbs[Int(crumb)])
  }

  @journal.entries.push(entry)
}

// The game as it would be after this turn, or none if the turn would be refused.
pub fn Duel.after(self, turn: Turn) -> Duel? {
  var next = copy self
  next.play(turn) catch _ { return none }
  next
}

// What an ant senses when it stops at `position`.
pub fn sense(desert: Chart, position: Point) -> List<Sighting> {
  // Its senses never lie, and don't reach beyond their range.
  claim every sighting in result {
    position.plus(sighting.offset) == desert.place(sighting.thing)
      and sighting.offset.east.abs() <= sighting.thing.sight()
      and sighting.offset.north.abs() <= sighting.thing.sight()
  }

  // Nothing in range is hidden from it.
  claim every thing: Thing {
    if (desert.place(thing).east - position.east).abs() <= thing.sight()
        and (desert.place(thing).north - position.north).abs() <= thing.sight() {
      result.any(sighting => sighting.thing == thing)
    }
  }

  // Each thing comes once and in a fixed order, so the order can't hint at what has moved.
  claim result.map(sighting => sighting.thing)
    == things.filter(thing => desert.is_in_sight(thing, position))

  things
    .filter(thing => desert.is_in_sight(thing, position))
    .map(thing => Sighting { thing, offset: desert.place(thing).minus(position) })
}
