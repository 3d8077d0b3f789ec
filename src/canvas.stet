// Draws the desert as lines of text.
import ./chart { Chart, things }
import ./grid { Point, nest }

// With the row labels, a picture fits in 80 columns.
const max_columns = 72
const max_rows = 33
const min_label_width = 4
const columns_per_label = 8

data Mark { place: Point, symbol: Text }

pub type Canvas { marks: List<Mark> }

pub fn Canvas.new() -> Canvas { Canvas { marks: [] } }

// A later mark covers an earlier one.
pub fn Canvas.mark(edit self, place: Point, symbol: Str) { @marks.push(Mark { place, symbol }) }

// The landmarks go first, so that the nest and the crumbs cover them.
pub fn Canvas.mark_things(edit self, chart: Chart) {
  for thing in things.sorted_by(each => each is not :landmark(_)) {
    @mark(chart.place(thing), thing.symbol())
  }
}

// Shows every mark, and zooms out if that's the only way to.
pub fn Canvas.lines(self) -> List<Text> {
  frame = Frame.fitting(@marks.map(mark => mark.place))
  var symbols = Map<(Int, Int), Text>()
  for mark in @marks { symbols[spot(mark.place, frame.zoom)] = mark.symbol }

  var lines = List<Text>()
  for row in reverse frame.bottom..frame.top + 1 {
    var line = "{frame.row_label(row)} ".pad_start(frame.margin())
    for column in frame.left..=frame.right {
      line += symbols.get((column, row)) else sand(column, row)
    }

    lines.push(line.trim_end())
  }

  lines.push(frame.ruler())
  lines
}

// At full size, the dots are one normal step apart.
fn sand(column: Int, row: Int) -> Str {
  if column % 4 == 0 and row % 2 == 0 { "." } else { " " }
}

// The column and row of a place. A character is half as wide as it's tall, so a cell gets two.
fn spot(place: Point, zoom: Int) -> (Int, Int) {
  ((2 * place.east + zoom / 2).floor_div(zoom), (place.north + zoom / 2).floor_div(zoom))
}

// The columns and rows that are drawn, ends included. A row stands for `zoom` cells.
data Frame { zoom: Int, left: Int = 0, right: Int = 0, bottom: Int = 0, top: Int = 0 }

fn Frame.fitting(places: [Point]) -> Frame {
  var frame = Frame { zoom: 1 }
  loop {
    for place in places + [chart.extent, nest.minus(chart.extent)] { frame.include(place) }
    if frame.right - frame.left < max_columns and frame.top - frame.bottom < max_rows {
      return frame
    }

    frame = Frame { zoom: frame.zoom + 1 }
  }
}

fn Frame.include(edit self, place: Point) {
  (column, row) = spot(place, @zoom)
  @left = min(@left, column)
  @right = max(@right, column)
  @bottom = min(@bottom, row)
  @top = max(@top, row)
}

fn Frame.row_label(self, row: Int) -> Text { Point { east: 0, north: row * @zoom }.label() }

// Room for the longest row label and a space, so that every row starts in the same column.
fn Frame.margin(self) -> Int {
  max(min_label_width, max(@row_label(@top).size, @row_label(@bottom).size)) + 1
}

// Each label's last digit is under its column.
fn Frame.ruler(self) -> Text {
  var line = ""
  for column in @left..=@right {
    if column % columns_per_label != 0 { continue }
    label = Point { east: column / 2 * @zoom, north: 0 }.label().pad_end(2)
    line += label.pad_start(@margin() + column - @left + 2 - line.size)
  }

  line.trim_end()
}
