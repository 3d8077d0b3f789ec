// Reads what the player types.
import ./chart { Landmark }
import ./grid { Direction, Point, Run, Steps, Stride, nest }
import ./trick { Shift, Trick }

pub type AntCommand =
  | run(Run)
  | trust(Landmark)
  | assume(Stride)
  | at(Point)
  | survey(lists_all: Bool)
  | pick(number: Int?)  // none if anything but a number follows
  | preview(Run)
  | log

pub type TricksterCommand = pass | play(Trick) | back

// No game is long enough for the ant to get further from the nest than this.
type Distance = Int where 0 <= it <= 999

pub fn parse_ant(line: Str) -> AntCommand? {
  words = line.words().list()
  match words {
    ["log"] => :log
    ["where"] => :survey(false)
    ["where", "all"] => :survey(true)
    ["trust", name] => :trust(try parse_landmark(name))
    ["assume", name] => :assume(try Stride.from_name(name))
    ["at", "0"] => :at(nest)
    ["at", only] => :at(try parse_offset(only))
    ["at", first, second] => :at((try parse_offset(first)).plus(try parse_offset(second)))
    ["pick", number] => :pick(number.to_int())
    ["pick", ..] => :pick(none)
    ["try", ..] => :preview(try parse_run(words[1..]))
    else => :run(try parse_run(words))
  }
}

pub fn parse_trickster(line: Str) -> TricksterCommand? {
  match line.words().list() {
    ["pass"] | ["p"] => :pass
    ["back"] => :back
    [name] => :play(:legs(try Stride.from_name(name)))
    ["move", name, direction, cells] => {
      shift = try Shift.of(try cells.to_int())
      :play(:move(try parse_landmark(name), try parse_direction(direction), shift))
    }
    else => none
  }
}

// Such as "ne 4" or "ne4".
fn parse_run(words: [Str]) -> Run? {
  match words {
    [direction, steps] => run_of(direction, steps)
    [joined] => {
      split = try joined.bytes.find_where(byte => byte.is_digit())
      run_of(joined[..split], joined[split..])
    }
    else => none
  }
}

fn run_of(direction: Str, steps: Str) -> Run? {
  Run { direction: try parse_direction(direction), steps: try Steps.of(try steps.to_int()) }
}

fn parse_direction(word: Str) -> Direction? {
  Direction.all.first_where(direction => word == direction.short or word == direction.name)
}

fn parse_landmark(word: Str) -> Landmark? {
  Landmark.all.first_where(each => word == each.name or word == each.symbol.lower_ascii())
}

// Such as "12w".
fn parse_offset(word: Str) -> Point? {
  split = try word.bytes.find_where(byte => not byte.is_digit())
  cells = try Distance.of(try word[..split].to_int())
  nest.toward(try parse_direction(word[split..]), cells)
}

// Each run, each trick and a pass, typed as the help shows them, are read as just that.
pub proof fn reads_each_run(run: Run) {
  claim parse_ant("{run.direction.short} {run.steps}") == :run(run)
}

pub proof fn reads_each_trick(trick: Trick) {
  claim parse_trickster(match trick {
    :legs(stride) => stride.name
    :move(landmark, direction, cells) => "move {landmark.name} {direction.short} {cells}"
  }) == :play(trick)
}

claim parse_trickster("pass") == :pass and parse_trickster("p") == :pass
claim parse_trickster("back") == :back
