// All that the ant knows: its map, the runs that it has counted, and what it sensed after each.
import ./chart { Chart, Crumb, Thing }
import ./grid { Point, Run, nest, reach }

// The offset is from the ant, so a sighting doesn't say where either of them is.
pub data Sighting { thing: Thing, offset: Point }

pub fn Sighting.is_in_reach(self) -> Bool {
  -reach <= @offset.east <= reach and -reach <= @offset.north <= reach
}

pub fn Sighting.label(self) -> Text {
  "{@thing.title()} ({if @offset == nest { "right here" } else { "{@offset.label()} away" }})"
}

pub fn describe(sightings: [Sighting]) -> Text {
  if sightings.is_empty() { "only sand" } else { sightings.map(each => each.label()).join(", ") }
}

pub data Entry { run: Run, sightings: List<Sighting> }

pub fn Entry.offset_of(self, thing: Thing) -> Point? {
  @sightings.first_where(sighting => sighting.thing == thing)?.offset
}

pub fn Entry.reaches(self, thing: Thing) -> Bool {
  @sightings.any(sighting => sighting.thing == thing and sighting.is_in_reach())
}

// Whether all that was smelled on this stop is where the map shows it, as seen from `position`.
pub spec fn Entry.smells_allow(self, position: Point, chart: Chart) -> Bool {
  every thing: Thing {
    if thing is not :landmark(_) and @offset_of(thing) is some(offset) {
      position.east + offset.east == chart.place(thing).east
        and position.north + offset.north == chart.place(thing).north
    }
  }
}

pub data Journal { chart: Chart, runs_allowed: Size, entries: List<Entry> = [] }

pub fn Journal.runs_left(self) -> Int { @runs_allowed - @entries.size }

pub fn Journal.crumbs_left(self) -> List<Crumb> {
  Crumb.all.filter(crumb => not @entries.any(entry => entry.reaches(:crumb(crumb))))
}

// The crumb that the last run won, if any.
pub fn Journal.just_gathered(self) -> Crumb? {
  Crumb.all.first_where(crumb => {
    @entries.find_where(entry => entry.reaches(:crumb(crumb))) == @entries.size - 1
  })
}

// The crumbs that are left to fetch, or else the nest.
pub fn Journal.errands(self) -> List<Thing> {
  crumbs = @crumbs_left()
  if crumbs.is_empty() { [:nest] } else { crumbs.map(crumb => Thing.crumb(crumb)) }
}

// What the ant sensed after its last run.
pub fn Journal.in_sight(self) -> [Sighting] {
  last = @entries.last() else return []
  last.sightings
}

// Where the ant is, if the thing that it senses is where the map shows it.
pub fn Journal.implied_position(self, sighting: Sighting) -> Point {
  @chart.place(sighting.thing).minus(sighting.offset)
}

// The nest and the crumbs can't be moved, so smelling one makes the ant's position certain.
pub data Smell { thing: Thing, certain: Point }

// The first thing that the ant smells now, if any.
pub fn Journal.smell(self) -> Smell? {
  sighting = try @in_sight().first_where(each => each.thing is not :landmark(_))
  Smell { thing: sighting.thing, certain: @implied_position(sighting) }
}

// Whether the ant senses the nest or a crumb's spot. Claims use this, so as not to rest on `smell`.
pub spec fn Journal.has_smell(self) -> Bool {
  @in_sight().any(sighting => sighting.thing is :nest | :crumb(_))
}

// Whether the ant could be here now, for all that it smells.
pub spec fn Journal.smells_allow(self, position: Point) -> Bool {
  last = @entries.last() else return true
  last.smells_allow(position, @chart)
}

// The sand warms by a degree with each run. This is about the most that a real desert ant can bear.
pub const fatal_degrees = 55

pub fn Journal.status(self) -> Text {
  carried = Crumb.all.size - @crumbs_left().size
  heat = "It's {fatal_degrees - @runs_left()} C, with {@runs_left().with_noun("run", "runs")} left."
  "{heat} Crumbs gathered: {carried} of {Crumb.all.size}."
}

pub type Outcome = home | overheated

// This is none while the game goes on. Getting home on the very last run counts.
pub fn Journal.outcome(self) -> Outcome? {
  if @entries.last() is some(last) and last.reaches(:nest) and @crumbs_left().is_empty() {
    return :home
  }

  if @runs_left() <= 0 { :overheated } else { none }
}
