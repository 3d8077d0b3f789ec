// The reveal: the believed path over the actual one, and every trick.
import ./belief { Belief }
import ./canvas { Canvas }
import ./chart { Landmark }
import ./duel { Duel, Turn }
import ./grid { Direction, Point }
import ./trick { budget }

// `beliefs` has what the ant believed as it set off on each run.
pub fn lines(game: Duel, beliefs: [Belief]) -> List<Text> {
  require beliefs.size == game.turns.size

  if game.turns.is_empty() { return [] }
  stages = retrace(game, beliefs)
  var out: List<Text> = [""]
  out += overlay(game, stages)
  out.push("  \\|/- actual path   + its stops   @ the ant")
  out.push("  oooo believed path, where it differs   O its stops")
  out.push("  A small letter is where a moved landmark used to be.")
  out.push("")
  out += log(stages)
  out.push("Tricks played: {budget - game.tricks_left} of {budget}.")
  out
}

data Stretch { from: Point, to: Point }
data Stage { turn: Turn, believed: Stretch, actual: Stretch }

spec fn is_end_of(place: Point, turns: [Turn]) -> Bool {
  place.east == duel.walked_east(turns) and place.north == duel.walked_north(turns)
}

// The actual path comes from playing the recorded turns again.
fn retrace(game: Duel, beliefs: [Belief]) -> List<Stage> {
  claim result.size == game.turns.size

  // Each actual stretch goes from where the ant really was to where that run really took it.
  claim every index, stage in result {
    stage.turn == game.turns[index]
      and is_end_of(stage.actual.from, game.turns[..index])
      and is_end_of(stage.actual.to, game.turns[..index + 1])
  }

  // Each believed stretch is the same run, from the place and on the legs that it believed in.
  claim every index, stage in result {
    stage.believed.from == beliefs[index].position
      and stage.believed.to == stage.believed.from.after(stage.turn.run, beliefs[index].stride)
  }

  var replay = Duel(game.journal.chart, game.journal.runs_allowed), stages = List<Stage>()
  for index, turn in game.turns {
    invariant replay.turns == game.turns[..index]

    from = replay.position
    replay = replay.after(turn) else panic("this turn was allowed when it was played")
    belief = beliefs[index]
    stages.push(Stage {
      turn,
      believed: Stretch { from: belief.position, to: belief.after(turn.run).position },
      actual: Stretch { from, to: replay.position },
    })
  }

  stages
}

table stroke(direction: Direction) -> Str {
  :north or :south         => "|"
  :east or :west           => "-"
  :northeast or :southwest => "/"
  :northwest or :southeast => "\\"
}

fn overlay(game: Duel, stages: [Stage]) -> List<Text> {
  var picture = Canvas()
  for stage in stages {
    draw(edit picture, stage.believed, stage.turn.run.direction, "o")
  }

  for stage in stages {
    draw(edit picture, stage.actual, stage.turn.run.direction, stroke(stage.turn.run.direction))
  }

  // An overshoot runs right over the believed path, so the believed stops go on top.
  for stage in stages { picture.mark(stage.believed.to, "O") }
  for stage in stages { picture.mark(stage.actual.to, "+") }
  mark_truth(edit picture, game)
  picture.lines()
}

fn draw(edit picture: Canvas, stretch: Stretch, direction: Direction, symbol: Str) {
  for cells in 0..=stretch.from.distance(stretch.to) {
    picture.mark(stretch.from.toward(direction, cells), symbol)
  }
}

// Marks where everything really is, and where the moved landmarks used to be.
pub fn mark_truth(edit picture: Canvas, game: Duel) {
  for landmark in Landmark.all.filter(each => game.has_moved(each)) {
    picture.mark(game.journal.chart.place(:landmark(landmark)), landmark.symbol.lower_ascii())
  }

  picture.mark_things(game.desert)
  picture.mark(game.position, "@")
}

fn log(stages: [Stage]) -> List<Text> {
  var rows: List<Text> = [log_row("", "Trick", "Run", "Believed", "Actual", "Off by")]
  for index, stage in stages {
    error = stage.believed.to.distance(stage.actual.to)
    rows.push(
      log_row(
        "{index + 1}",
        stage.turn.trick?.label() else "",
        stage.turn.run.label(),
        stage.believed.to.label(),
        stage.actual.to.label(),
        if error == 0 { "" } else { "{error}" },
      )
    )
  }

  rows
}

fn log_row(number: Str, trick: Str, run: Str, believed: Str, actual: Str, error: Str) -> Text {
  start = "{number.pad_start(3)}  {trick.pad_end(20)}{run.pad_end(7)}"

  // A count that the player has moved far away can be too long for its column.
  "{start}{believed.pad_end(9)}  {actual.pad_end(9)}  {error}".trim_end()
}
