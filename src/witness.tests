// Reads a printed ending as a player would, and compares it with what was seen during the game.
// It shares no code with the ending or the canvas.
import ./belief { Belief }
import ./chart { Landmark }
import ./duel { Duel, Turn }
import ./grid { Direction, Point, Stride, nest }
import ./samples { at }

// One run, noted down as it was made.
pub data Seen { belief: Belief, turn: Turn, from: Point, to: Point }

// `screen` is what the player was shown just before the turn that led from `earlier` to `later`.
pub fn Seen.new(screen: [Text], earlier: Duel, later: Duel) -> Seen {
  turn = later.turns[earlier.turns.size]
  Seen { belief: stated_belief(screen), turn, from: earlier.position, to: later.position }
}

fn Seen.believed_stop(self) -> Point { @belief.position.after(@turn.run, @belief.stride) }

// From "You believe you're at 4E, on stilts." or "It believes: at 4E, on stilts".
fn stated_belief(screen: [Text]) -> Belief {
  line = screen.first_where(each => each.contains("believe")) else panic("no belief is shown")
  (_, some(rest)) = line.cut_text(" at ") else panic("no place is shown")
  (place, some(legs)) = rest.cut_text(", on ") else panic("no legs are shown")
  stride = Stride.all.first_where(each => legs.starts_with(each.legs)) else panic("unknown legs")
  Belief { position: read_place(place), stride }
}

const compass = ascii_set("NESW")

fn read_place(label: Str) -> Point {
  var place = nest
  for word in label.words() {
    if word == "0" { continue }
    number = word.trim_chars(compass).to_int() else panic("not a place")
    cells = i16.of(number) else panic("no game goes this far")
    way = Direction.all.first_where(each => each.short == word.last_bytes(1).lower_ascii())
      else panic("not a place")
    place = place.toward(way, cells)
  }

  place
}

pub fn expect_true_ending(ending: [Text], runs: [Seen], game: Duel) {
  if runs.is_empty() {
    expect ending == ["You leave the game unfinished."]
    return
  }

  legend = ending.find_where(line => line.contains("actual path")) else panic("no legend")
  header = ending.find_where(line => line.contains("Believed")) else panic("no table")
  expect_picture(ending[1..legend - 1], ending[legend - 1], marks(runs, game))
  expect_table(ending[header..ending.size - 1], runs)
}

fn expect_table(lines: [Text], runs: [Seen]) {
  var rows: List<List<Text>> = [["Trick", "Run", "Believed", "Actual", "Off by"]]
  for index, run in runs {
    var row: List<Text> = ["{index + 1}"]
    if run.turn.trick is some(trick) { row.push(trick.label()) }
    row += [run.turn.run.label(), run.believed_stop().label(), run.to.label()]
    if run.believed_stop() != run.to { row.push("{run.believed_stop().distance(run.to)}") }
    rows.push(row)
  }

  rows.push(["Tricks played: {runs.count(run => run.turn.trick is not none)} of 3."])
  expect lines.map(line => columns(line)) == rows
}

// A place has a space in it, so it takes two to part columns.
fn columns(line: Str) -> List<Text> {
  var found = List<Text>()
  for part in line.split_text("  ") {
    if not part.is_blank() { found.push(part.trim()) }
  }

  found
}

// All that the picture should show. A later mark covers an earlier one.
fn marks(runs: [Seen], game: Duel) -> List<(Point, Text)> {
  var all = List<(Point, Text)>()
  for run in runs {
    for cell in cells_between(run.belief.position, run.believed_stop()) { all.push((cell, "o")) }
  }

  for run in runs {
    for cell in cells_between(run.from, run.to) { all.push((cell, slope(run.to.minus(run.from)))) }
  }

  for run in runs { all.push((run.believed_stop(), "O")) }
  for run in runs { all.push((run.to, "+")) }
  for landmark in Landmark.all {
    if runs.any(run => run.turn.trick is some(:move(moved, _, _)) and moved == landmark) {
      all.push((game.journal.chart.place(:landmark(landmark)), landmark.name[..1]))
    }
  }

  for landmark in Landmark.all {
    all.push((game.desert.place(:landmark(landmark)), landmark.symbol))
  }

  all.push((nest, "H"))
  for index, place in game.desert.crumbs { all.push((place, "{index + 1}")) }
  all.push((game.position, "@"))
  all
}

fn cells_between(from: Point, to: Point) -> List<Point> {
  var cell = from, cells: List<Point> = [from]
  while cell != to {
    cell = cell.plus(at((to.east - cell.east).sign(), (to.north - cell.north).sign()))
    cells.push(cell)
  }

  cells
}

fn slope(offset: Point) -> Text {
  if offset.east == 0 { return "|" }
  if offset.north == 0 { return "-" }
  if offset.east == offset.north { "/" } else { "\\" }
}

// The scale and the origin come from the picture's own labels.
fn expect_picture(rows: [Text], ruler: Str, wanted: [(Point, Text)]) {
  labels = rows.map(row => row.words().first() else panic("a row has no label"))
  norths = labels.map(label => read_place(label).north)
  easts = ruler.words().map(label => read_place(label).east)

  // A very wide picture has only one row.
  zoom = if rows.size > 1 { norths[0] - norths[1] } else { (easts[1] - easts[0]) / 4 }
  origin = column_of("0", ruler)
  for label in ruler.words() {
    expect (column_of(label, ruler) - origin) * zoom == 2 * read_place(label).east
  }

  var drawn = Map<(Int, Int), Text>()
  for index, row in rows {
    start = row.size - row.trim_start().size + labels[index].size
    for column in start..row.size {
      if row[column] is ' ' | '.' { continue }
      drawn[(column - origin, norths[index])] = row[column..column + 1]
    }
  }

  var expected = Map<(Int, Int), Text>()
  for (place, symbol) in wanted {
    expected[(nearest(2 * place.east, zoom), nearest(place.north, zoom) * zoom)] = symbol
  }

  expect drawn == expected
}

// A label's last digit is under its column.
fn column_of(label: Str, ruler: Str) -> Int {
  space = ruler.find_bytes(" {label}") else panic("the ruler lacks a label")
  space + label.bytes.count(byte => byte.is_digit())
}

fn nearest(cells: Int, zoom: Int) -> Int { (2 * cells + zoom).floor_div(2 * zoom) }
