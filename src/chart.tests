fn chart_for(seed: u64) -> Chart {
  var rng = random.new(seed)
  Chart.scatter(edit rng)
}

test "a map is sparse: an ant that reaches one thing can't sense another" (seed: u64) {
  chart = chart_for(seed)
  for thing in things {
    place = chart.place(thing)
    expect place.east.abs() <= 14 and place.north.abs() <= 8
    for other in things.filter(other => other != thing) {
      expect place.distance(chart.place(other)) > other.sight() + grid.reach
    }
  }
}

expect chart_for(1) == chart_for(1)
expect chart_for(1) != chart_for(2)
