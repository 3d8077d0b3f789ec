// All that the ant knows: its map, the runs that it has counted, and what it sensed after each.
import ./chart { Chart, Crumb, Thing }
import ./grid { Point, Run, reach }

// The offset is from the ant, so a sighting doesn't say where either of them is.
pub data Sighting { thing: Thing, offset: Point }

pub fn Sighting.is_in_reach(self) -> Bool {
  -reach <= @offset.east <= reach and -reach <= @offset.north <= reach
}

pub data Entry { run: Run, sightings: List<Sighting> }

pub fn Entry.offset_of(self, thing: Thing) -> Point? {
  @sightings.first_where(sighting => sighting.thing == thing)?.offset
}

pub fn Entry.reaches(self, thing: Thing) -> Bool {
  @sightings.any(sighting => sighting.thing == thing and sighting.is_in_reach())
}

pub data Journal { chart: Chart, runs_allowed: Size, entries: List<Entry> = [] }

pub fn Journal.runs_left(self) -> Int { @runs_allowed - @entries.size }

pub fn Journal.crumbs_left(self) -> List<Crumb> {
  Crumb.all.filter(crumb => not @entries.any(entry => entry.reaches(:crumb(crumb))))
}

pub type Outcome = home | overheated

// This is none while the game goes on. Getting home on the very last run counts.
pub fn Journal.outcome(self) -> Outcome? {
  if @entries.last() is some(last) and last.reaches(:nest) and @crumbs_left().is_empty() {
    return :home
  }

  if @runs_left() <= 0 { :overheated } else { none }
}
