// Places and movement on the desert, which is a grid of square cells with no edge.

// A cell, counted from the nest, or the offset from one cell to another.
pub data Point { east: Int, north: Int }

pub const nest = Point { east: 0, north: 0 }

pub table Direction | short: Str | eastward: Int | northward: Int {
  north             | "n"        | 0             | 1
  northeast         | "ne"       | 1             | 1
  east              | "e"        | 1             | 0
  southeast         | "se"       | 1             | -1
  south             | "s"        | 0             | -1
  southwest         | "sw"       | -1            | -1
  west              | "w"        | -1            | 0
  northwest         | "nw"       | -1            | 1
}

// How far one step carries the ant.
pub table Stride | cells: Int | legs: Str {
  stumps         | 1          | "stumps"
  normal         | 2          | "normal legs"
  stilts         | 3          | "stilts"
}

// With shorter runs, stumps would slow even an ant that knew of them, and beat every other trick.
pub const max_steps = 12
pub type Steps = Int where 1 <= it <= max_steps

// The ant's move: a straight dash, during which it senses nothing.
pub data Run { direction: Direction, steps: Steps }

pub fn Run.label(self) -> Text { "{@direction.short} {@steps}" }

pub fn Point.plus(self, offset: Point) -> Point {
  Point { east: @east + offset.east, north: @north + offset.north }
}

pub fn Point.minus(self, other: Point) -> Point {
  Point { east: @east - other.east, north: @north - other.north }
}

pub fn Point.toward(self, direction: Direction, cells: Int) -> Point {
  Point { east: @east + direction.eastward * cells, north: @north + direction.northward * cells }
}

pub fn Point.after(self, run: Run, stride: Stride) -> Point {
  @toward(run.direction, run.steps * stride.cells)
}

// A diagonal neighbor is one cell away, as it is for a king in chess.
pub fn Point.distance(self, other: Point) -> Int {
  max((@east - other.east).abs(), (@north - other.north).abs())
}

// Such as "4E 2S". A part that's zero is left out.
pub fn Point.label(self) -> Text {
  var parts = List<Text>()
  if @east != 0 {
    parts.push("{@east.abs()}{if @east > 0 { "E" } else { "W" }}")
  }

  if @north != 0 {
    parts.push("{@north.abs()}{if @north > 0 { "N" } else { "S" }}")
  }

  if parts.is_empty() { "0" } else { parts.join(" ") }
}

// How near the ant has to stop to pick up a crumb or enter the nest. With less, some strides could
// never land on some cells.
pub const reach = 1

// The runs that it takes to come within reach of `goal`, going diagonally and then straight.
pub fn Point.runs_to(self, goal: Point, stride: Stride) -> Int {
  east_west = steps_to_cover(goal.east - @east, stride)
  north_south = steps_to_cover(goal.north - @north, stride)
  min(east_west, north_south).ceil_div(max_steps)
    + (east_west - north_south).abs().ceil_div(max_steps)
}

fn steps_to_cover(cells: Int, stride: Stride) -> Int {
  max(cells.abs() - reach, 0).ceil_div(stride.cells)
}
