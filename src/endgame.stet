// Finds the runs that are sure to win once no trick can interfere. A route's counts are estimates,
// and these are exact.
import ./belief { Belief }
import ./chart { Chart, Crumb }
import ./grid { Point, Run, Stride, max_steps, nest, reach }
import ./journal { Journal }

// Those of `runs` after which an ant that's right about itself can still win in time.
pub fn winning_runs(journal: Journal, ant: Belief, runs: [Run]) -> List<Run> {
  targets = next_targets(journal.chart, journal.crumbs_left(), ant)
  runs.filter(
    run => runs_to_win(ant.after(run).position, ant.stride, targets) < journal.runs_left()
  )
}

// A cell to stop on, and the fewest runs that the rest of the trip takes from there.
data Target { place: Point, runs_after: Int }

// The cells by each of the crumbs, or by the nest if there are none.
fn next_targets(chart: Chart, crumbs: [Crumb], ant: Belief) -> List<Target> {
  if crumbs.is_empty() {
    return stops_by(nest, ant).map(place => Target { place, runs_after: 0 })
  }

  crumbs.flat_map(crumb => {
    later = next_targets(chart, crumbs.filter(other => other != crumb), ant)
    stops_by(chart.place(:crumb(crumb)), ant)
      .map(place => Target { place, runs_after: runs_to_win(place, ant.stride, later) })
  })
}

// The cells within reach of `goal` that are a whole number of steps from the ant, each way.
fn stops_by(goal: Point, ant: Belief) -> List<Point> {
  var stops = List<Point>()
  for east in -reach..=reach {
    for north in -reach..=reach {
      stop = goal.plus(Point { east, north })
      offset = stop.minus(ant.position)
      if offset.east % ant.stride.cells == 0 and offset.north % ant.stride.cells == 0 {
        stops.push(stop)
      }
    }
  }

  stops
}

fn runs_to_win(from: Point, stride: Stride, targets: [Target]) -> Int {
  targets.map(target => fewest_runs(target.place.minus(from), stride) + target.runs_after).min()
    else panic("any legs can stop within reach of any place")
}

// The fewest runs that add up to `offset`, which is a whole number of steps each way.
//
// Going diagonally and then straight takes at most one run more than the longer side alone needs.
// To save that run, every run has to advance along that side, which only leaves a zigzag to try.
fn fewest_runs(offset: Point, stride: Stride) -> Int {
  longer = max(offset.east.abs(), offset.north.abs()) / stride.cells
  shorter = min(offset.east.abs(), offset.north.abs()) / stride.cells

  var fewest = longer
  for zag in 0..=(longer - shorter) / 2 {
    zig = shorter + zag
    straight = longer - zig - zag
    fewest = min(fewest, [zig, zag, straight].sum(steps => steps.ceil_div(max_steps)))
  }

  fewest
}
