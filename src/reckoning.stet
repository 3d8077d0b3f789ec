// Keeps the count for a player who is the ant. It's given the journal and never the duel, so it has
// no secret to give away.
import ./belief { Belief }
import ./chart { Chart, Landmark }
import ./grid { Point, Stride }
import ./journal { Journal, Sighting, Smell }
import ./survey { Survey }

pub type Reckoning {
  pub readonly belief: Belief,
  pub readonly trail: List<Belief>,      // the belief at the start of each run
  called_moved: [Bool; 4] = [false; 4],  // for each landmark
}

pub fn Reckoning.new() -> Reckoning { Reckoning { belief: Belief {}, trail: [] } }

// Whether a smell has ever shown that this landmark isn't where the map has it. It can't move back.
pub fn Reckoning.calls_moved(self, landmark: Landmark) -> Bool { @called_moved[Int(landmark)] }

// Counts the journal's newest run.
pub fn Reckoning.advance(edit self, journal: Journal) {
  require journal.entries.size == @trail.size + 1

  claim @trail == old @trail + [old @belief]
  claim if journal.has_smell() {
    fits_a_smell(@belief.position, journal)
      and Survey(journal).candidates.any(each => each.belief == @belief)
  }

  // A landmark is first called moved just when it's seen out of place during a smell.
  claim every landmark: Landmark {
    @calls_moved(landmark)
      == ((old self).calls_moved(landmark)
        or (journal.has_smell()
          and is_misplaced(landmark, journal.in_sight(), @belief.position, journal.chart)))
  }

  run = journal.entries[@trail.size].run
  @trail.push(@belief)
  @belief = @belief.after(run)
  Smell { certain, .. } = journal.smell() else return
  for index, sighting in journal.in_sight() {
    invariant every landmark: Landmark {
      @calls_moved(landmark)
        == ((old self).calls_moved(landmark)
          or is_misplaced(landmark, journal.in_sight()[..index], certain, journal.chart))
    }

    if sighting.thing is :landmark(landmark) and journal.implied_position(sighting) != certain {
      @called_moved[Int(landmark)] = true
    }
  }

  @settle(certain, journal)
}

// Moves the count to `position`. If some stride would have ended the last run there, adopts it too.
// During a smell, legs that `where` doesn't list give way to those of its number 1.
pub fn Reckoning.settle(edit self, position: Point, journal: Journal) {
  proved require if journal.smell() is some(smell) { position == smell.certain }

  claim @belief.position == position and @trail == old @trail
  claim @called_moved == old @called_moved
  claim if journal.has_smell() {
    Survey(journal).candidates.any(each => each.belief == @belief)
  }

  fitting = Stride.all.first_where(stride => @recount(stride, journal) == position)
  @belief = Belief { position, stride: fitting else @belief.stride }
  if journal.smell() is not none { @belief = Survey(journal).listed_or_first(@belief) }
}

// Counts with this stride from the start of the last run.
pub fn Reckoning.assume(edit self, stride: Stride, journal: Journal) {
  claim if journal.has_smell() { fits_a_smell(@belief.position, journal) }

  position = journal.smell()?.certain else @recount(stride, journal) else @belief.position
  @belief = Belief { position, stride }
}

// Takes this place and these legs as they are, even if another stride would fit the last run.
pub fn Reckoning.adopt(edit self, belief: Belief) { @belief = belief }

// Where the last run would have ended with this stride.
pub fn Reckoning.recount(self, stride: Stride, journal: Journal) -> Point? {
  start = try @trail.last()
  entry = try journal.entries.last()
  start.position.after(entry.run, stride)
}

// Whether the map has the thing where it's sensed, for an ant at `position`.
spec fn fits(sighting: Sighting, position: Point, chart: Chart) -> Bool {
  position.east + sighting.offset.east == chart.place(sighting.thing).east
    and position.north + sighting.offset.north == chart.place(sighting.thing).north
}

spec fn is_misplaced(landmark: Landmark, seen: [Sighting], position: Point, chart: Chart) -> Bool {
  seen.any(each => each.thing == :landmark(landmark) and not fits(each, position, chart))
}

spec fn fits_a_smell(position: Point, journal: Journal) -> Bool {
  journal.in_sight()
    .any(each => each.thing is not :landmark(_) and fits(each, position, journal.chart))
}
