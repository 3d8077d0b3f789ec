import ./grid { Direction }
import ./samples { at }

test "the fewest runs to each cell are those that trying every run finds" {
  var runs_to = Map.of_pairs([(nest, 0)]), stops: List<Point> = [nest]
  for runs in 1..=5 {
    var further = List<Point>()
    for stop in stops {
      for direction in Direction.all {
        for steps in 1..=12 {
          next = stop.toward(direction, steps)
          if runs_to.has(next) { continue }
          runs_to[next] = runs
          further.push(next)
        }
      }
    }

    stops = further
  }

  for place, runs in runs_to {
    for stride in Stride.all {
      expect fewest_runs(at(place.east * stride.cells, place.north * stride.cells), stride) == runs
    }
  }
}
