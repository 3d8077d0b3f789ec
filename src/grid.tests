test "stilts overshoot and stumps fall short" {
  run = Run { direction: :southeast, steps: 4 }
  expect nest.after(run, :stumps).label() == "4E 4S"
  expect nest.after(run, :normal).label() == "8E 8S"
  expect nest.after(run, :stilts).label() == "12E 12S"
}

test "each direction goes the way that it's named" {
  expect Direction.all.map(way => "{way.short} {way.name} {nest.toward(way, 1).label()}").join(", ")
    == "n north 1N, ne northeast 1E 1N, e east 1E, se southeast 1E 1S, "
      + "s south 1S, sw southwest 1W 1S, w west 1W, nw northwest 1W 1N"
}

expect nest.label() == "0"
expect nest.distance(Point { east: -3, north: 2 }) == 3

test "counts the runs to a goal" {
  expect nest.runs_to(Point { east: 1, north: -1 }, :normal) == 0
  expect nest.runs_to(Point { east: 13, north: 1 }, :normal) == 1
  expect nest.runs_to(Point { east: 13, north: 1 }, :stumps) == 1
  expect nest.runs_to(Point { east: 14, north: 1 }, :stumps) == 2
  expect nest.runs_to(Point { east: -10, north: 4 }, :normal) == 2
}
