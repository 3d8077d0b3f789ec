// The player plays the tricks, and the computer is the ant.
import random
import ./ant { Plan }
import ./belief { Belief }
import ./canvas { Canvas }
import ./chart { Thing }
import ./command
import ./duel { Duel, Turn }
import ./ending
import ./grid { Point, Run, Stride }
import ./journal
import ./rehearsal
import ./session { Level, Reply, Session }
import ./tracker
import ./trick { Trick, max_shift }

// How things stood as the ant set off on a run: the game, and its best guess about itself.
data Outset { game: Duel, belief: Belief }

pub type AsTrickster { game: Duel, history: List<Outset> }
  // The ending has a belief to show for every run, and `back` has a game to return to.
  claim @history.size == @game.turns.size
  // Each game in the history is this one, without its later turns.
  claim every index, outset in @history { outset.game.turns == @game.turns[..index] }

pub fn AsTrickster.new(seed: Int, level: Level) -> AsTrickster {
  var rng = random.new(seed)
  game = rehearsal.winnable_game(level.spare_for_computer, edit rng)
  AsTrickster { game, history: [] }
}

fn AsTrickster.take_turn(edit self, trick: Trick?) {
  // The ant's run depends on its journal alone: not on the truth, and not on this trick.
  claim if succeeds {
    @game.turns == old @game.turns + [Turn { trick, run: ant.plan(old @game.journal).run }]
  }

  claim succeeds == (not (old self).is_over() and duel.is_allowed(old @game.turns, trick))
  claim if fails { identical(self, old self) }

  plan = ant.plan(@game.journal)
  outset = Outset { game: @game, belief: plan.belief }
  @game.play(Turn { trick, run: plan.run })
  @history.push(outset)
}

// A trick stays on the record and counts against the budget, so only a pass can be taken back.
fn AsTrickster.take_back(edit self) -> Reply {
  if @game.turns.last() is some(turn) and turn.trick is not none {
    return :said(["That run had a trick, so it can't be taken back."])
  }

  if @game.turns.is_empty() or @is_over() { return :said(["No run can be taken back."]) }
  outset = @history.pop() else panic("the history has every run")
  @game = outset.game
  :changed
}

// Whether the rules accept this line in a game that isn't over. An empty line is a pass.
spec fn is_legal(line: Str, game: Duel) -> Bool {
  match command.parse_trickster(line) {
    some(:play(trick)) => duel.is_allowed(game.turns, trick)
    some(:pass) => true
    some(:back) => game.turns.last() is some(turn) and turn.trick is none
    none => line.is_empty() and game.tricks_left == 0
  }
}

// Whether this is one turn on from `earlier`, with this trick, and has kept that game as it stood.
spec fn AsTrickster.follows(self, earlier: AsTrickster, trick: Trick?) -> Bool {
  turn = @game.turns.last() else return false
  outset = @history.last() else return false
  turn.trick == trick
    and @game.turns == earlier.game.turns + [turn]
    and identical(outset.game, earlier.game)
    and identical(@history, earlier.history + [outset])
}

const commands: List<Text> = [
  "",
  "You are the trickster. A trick hurts most when the ant blames the wrong thing.",
  "  pass, or p                let the ant run",
  "  stilts, stumps, normal    change its legs before it runs",
  "  move rock ne 3            move a landmark 3 cells (n ne e se s sw w nw)",
  "  back                      take back the ant's last run",
  "  map, help, quit",
]

const hint =
  "Type pass, stilts, stumps, normal, or a move of 1 to {max_shift} like \"move rock ne 3\"."

pub AsTrickster is Session {
  fn help(self) -> List<Text> { session.rules + commands }

  fn is_over(self) -> Bool {
    claim result == (@game.true_outcome() is not none)

    @game.journal.outcome() is not none
  }

  fn prompt(self) -> Text {
    if @game.tricks_left == 0 { return "Your tricks are spent. Press Enter to watch it run." }
    "You have {@game.tricks_left.with_noun("trick", "tricks")}. Play one, or pass?"
  }

  fn screen(self) -> List<Text> {
    plan = ant.plan(@game.journal)
    places = tracker.positions(tracker.track(@game.journal))
    var lines = map(@game, plan, places)
    lines.push("")
    lines += report(@game, plan, places)
    lines += Stride.all.filter_map(stride => preview(@game, plan.run, stride))
    lines
  }

  fn respond(edit self, line: Str) -> Reply {
    // Until the game ends, a line is obeyed just when it's legal. Any other changes nothing.
    claim (result is :changed) == (not (old self).is_over() and is_legal(line, old @game))
    claim if result is :said(_) { identical(self, old self) }

    // A line that's obeyed plays one turn as it was typed, or takes back one pass.
    claim if result is :changed {
      match command.parse_trickster(line) {
        some(:play(trick)) => @follows(old self, trick)
        some(:pass) | none => @follows(old self, none)
        some(:back) => (old self).follows(self, none)
      }
    }

    // A new run, and the belief that's kept for the ending, come from the ant's journal alone.
    claim if @history.size > old @history.size {
      plan = ant.plan(old @game.journal)
      @game.turns.last()?.run == plan.run and @history.last()?.belief == plan.belief
    }

    // Whatever is typed, no trick is given back or struck from the record.
    claim @game.tricks_left <= old @game.tricks_left
    claim every index, turn in old @game.turns {
      if turn.trick is not none { index < @game.turns.size and @game.turns[index] == turn }
    }

    // A game that's over stays as it ended.
    claim if (old self).is_over() { identical(self, old self) }

    trick: Trick? = match command.parse_trickster(line) {
      some(:play(chosen)) => chosen
      some(:pass) => none
      some(:back) => return @take_back()
      none if line.is_empty() and @game.tricks_left == 0 => none
      none => return :said([hint])
    }

    @take_turn(trick) catch refusal { return :said([refusal.message]) }
    :changed
  }

  fn reply_time(self, _line: Str) -> Duration { 0s }

  fn ending(self) -> List<Text> {
    // The player is told that they've won just when they really have.
    claim result.last() is some(verdict)
      and verdict.ends_with("You win!") == (@game.true_outcome() == :overheated)

    proof duel.right_side_wins(@game)
    var lines = ending.lines(@game, @history.map(outset => outset.belief))
    lines.push(match @game.journal.outcome() {
      some(:home) => "The ant slips into its nest with every crumb. The ant wins."
      some(:overheated) => "The sand is too hot to cross, and the ant is still out. You win!"
      none => "You leave the game unfinished."
    })

    lines
  }
}

// After a pass that doesn't end the game, `back` leaves everything just as it was before the pass.
// That includes the history, so this covers each further `back` too.
// This is only here to be proved, and nothing calls it.
pub fn back_undoes_a_pass(edit side: AsTrickster, pass: Str, back: Str) -> Bool fails nothing {
  require command.parse_trickster(pass) == :pass or pass.is_empty()
  require command.parse_trickster(back) == :back

  claim result

  earlier = copy side
  if side.respond(pass) is not :changed or side.is_over() { return true }
  side.respond(back) is :changed and side == earlier
}

// Only the ant's likeliest positions are shown.
const places_shown = 3

fn map(game: Duel, plan: Plan, places: [(Point, F64)]) -> List<Text> {
  var picture = Canvas()
  for (place, _) in places.first_items(places_shown) { picture.mark(place, "?") }
  picture.mark(plan.belief.position, "o")
  picture.mark(game.position.after(plan.run, game.stride), "*")
  ending.mark_truth(edit picture, game)

  var lines = picture.lines()
  lines.push("  @ the ant   o its best guess   ? other guesses   * its next stop")
  lines.push("  {chart.legend} (lower case: its old place)")
  lines
}

fn report(game: Duel, plan: Plan, places: [(Point, F64)]) -> List<Text> {
  var lines = List<Text>()
  if game.journal.just_gathered() is some(crumb) {
    lines.push("The ant picks up {Thing.crumb(crumb).title()}!")
  } else if not game.turns.is_empty() {
    lines.push("The ant senses {journal.describe(game.journal.in_sight())}.")
  }

  lines.push(game.journal.status())
  lines.push("In truth:    at {game.position.label()}, on {game.stride.legs}")
  lines.push("It believes: at {plan.belief.position.label()}, on {plan.belief.stride.legs}")
  if places.size > 1 { lines.push("Its odds:    {odds(places)}") }

  purpose = if plan.checking is some(landmark) {
    "a detour to check its bearings at the {landmark.name}"
  } else {
    "on its way to {plan.goal.title()}"
  }

  lines.push("It's about to run {plan.run.label()}, {purpose}.")
  lines
}

fn odds(places: [(Point, F64)]) -> Text {
  var parts = places.first_items(places_shown).map(((place, chance)) => {
    percent = if chance < 0.01 { "<1" } else { (100.0 * chance).floor().to_fixed(0) }
    "{place.label()} {percent}%"
  })

  if places.size > places_shown { parts.push("and {places.size - places_shown} more") }
  parts.join(", ")
}

// What this run comes to on these legs, or none if the player can't choose them.
fn preview(game: Duel, run: Run, stride: Stride) -> Text? {
  trick: Trick? = if stride == game.stride { none } else { :legs(stride) }
  next = try game.after(Turn { trick, run })
  word = if trick is none { "pass" } else { stride.name }
  senses = journal.describe(next.journal.in_sight())
  "  {word.pad_end(8)}stops at {next.position.label()}, and senses {senses}"
}
