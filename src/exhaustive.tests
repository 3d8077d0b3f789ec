// A slow model of the tracker, written from the rules. It plays every legal trick on every turn,
// and keeps the games in which the ant would have sensed what it did. It shares no code with the
// tracker.
import ./belief { Belief }
import ./chart { Landmark, Thing, things }
import ./grid { Direction, Point, Stride }
import ./journal { Entry, Journal }

// Games that differ only in where a landmark was moved to are kept together, as a list of places.
data World { ant: Belief = Belief {}, tricks: Int = 0, moved: Map<Thing, List<Point>> = Map() }

// Each position and stride that some legal game with this journal ends in.
pub fn ends(journal: Journal) -> Set<Belief> { Set.of(fitting(journal).map(world => world.ant)) }

// The fewest tricks in any of those games that has this end.
pub fn fewest_tricks(journal: Journal) -> Map<Belief, Int> {
  var fewest = Map<Belief, Int>()
  for world in fitting(journal).sorted_by(each => -each.tricks) { fewest[world.ant] = world.tricks }
  fewest
}

// The landmarks that every one of those games moves.
pub fn always_moved(journal: Journal) -> List<Landmark> {
  worlds = fitting(journal)
  Landmark.all.filter(landmark => worlds.all(world => world.moved.has(:landmark(landmark))))
}

fn fitting(journal: Journal) -> List<World> {
  var worlds: List<World> = [World {}]
  for entry in journal.entries {
    worlds = worlds
      .flat_map(world => world.with_any_trick(journal))
      .filter_map(world => world.after(entry, journal))
  }

  worlds
}

fn World.with_any_trick(self, journal: Journal) -> List<World> {
  var worlds: List<World> = [self]
  if @tricks == 3 { return worlds }

  for stride in Stride.all.filter(each => each != @ant.stride) {
    worlds.push(World { ..self, ant: Belief { ..@ant, stride }, tricks: @tricks + 1 })
  }

  for thing in things.filter(each => each is :landmark(_) and not @moved.has(each)) {
    var next = World { ..self, tricks: @tricks + 1 }
    next.moved[thing] = Direction.all.flat_map(way => {
      [1, 2, 3, 4, 5, 6].map(cells => journal.chart.place(thing).toward(way, cells))
    })

    worlds.push(next)
  }

  worlds
}

fn World.after(self, entry: Entry, journal: Journal) -> World? {
  var next = World { ..self, ant: @ant.after(entry.run) }
  stop = next.ant.position
  for thing in things {
    if edit next.moved.get(thing) is some(places) {
      places.retain(place => looks_right(entry, thing, place, stop))
      if places.is_empty() { return none }
    } else if not looks_right(entry, thing, journal.chart.place(thing), stop) {
      return none
    }
  }

  next
}

fn looks_right(entry: Entry, thing: Thing, place: Point, stop: Point) -> Bool {
  if entry.sightings.first_where(each => each.thing == thing) is some(sighting) {
    stop.plus(sighting.offset) == place
  } else {
    stop.distance(place) > thing.sight()
  }
}
