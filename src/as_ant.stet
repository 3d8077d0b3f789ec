// The player is the ant, and the computer plays the tricks.
import random
import ./ant_screen
import ./chart { Landmark }
import ./command
import ./correction
import ./duel { Duel, Turn }
import ./ending
import ./grid { Run, max_steps }
import ./reckoning { Reckoning }
import ./rehearsal
import ./session { Level, Reply, Session }
import ./survey { Survey }
import ./trickster

pub type AsAnt { game: Duel, count: Reckoning, rng: random.Rng }
  // The ending has a belief to show for every run.
  claim @count.trail.size == @game.turns.size
  // While the ant smells the nest or a crumb's spot, its count is where it really is.
  claim if @game.journal.has_smell() { @count.belief.position == @game.position }
  // A landmark is only called moved if it really has been.
  claim every landmark: Landmark {
    if @count.calls_moved(landmark) { @game.has_moved(landmark) }
  }

pub fn AsAnt.new(seed: Int, level: Level) -> AsAnt {
  var rng = random.new(seed)
  game = rehearsal.winnable_game(level.spare_for_you, edit rng)
  AsAnt { game, count: Reckoning(), rng }
}

const commands: List<Text> = [
  "",
  "You are the ant. Stop by landmarks to check your count. Only runs take time.",
  "  ne 4            run 4 steps northeast (n ne e se s sw w nw)",
  "  trust rock      correct your count by a landmark in sight",
  "  assume stilts   count from your last run on as stilts, stumps or normal",
  "  at 4e 2s        move your count to a place of your choosing",
  "  where           show each place that you could be in (\"where all\" for more)",
  "  pick 2          move your count to that place and those legs",
  "  try ne 4        see where a run would stop from each, without making it",
  "  log             list your runs and what you sensed",
  "  map, help, quit",
]

// The trickster only thinks while it has a trick left, so a quick reply would show that it has
// none. It has been seen to take 200 ms.
const run_time = 500ms

pub AsAnt is Session {
  fn help(self) -> List<Text> { session.rules + commands }
  fn screen(self) -> List<Text> { ant_screen.overview(@count, @game.journal) }
  fn prompt(self) -> Text { "Your run?" }

  fn is_over(self) -> Bool {
    claim result == (@game.true_outcome() is not none)

    @game.journal.outcome() is not none
  }

  fn respond(edit self, line: Str) -> Reply {
    // Nothing but a run costs time or lets a trick be played.
    claim if command.parse_ant(line) is not some(:run(_)) { identical(@game, old @game) }

    // Until the game ends, the run that's typed is the one run that's added to the record.
    claim if command.parse_ant(line) is some(:run(run)) and not (old self).is_over() {
      result is :changed
        and @game.turns.last() is some(turn)
        and turn.run == run
        and @game.turns == old @game.turns + [turn]
    }

    // What the player believed as it set off is kept for the ending, and is never rewritten.
    claim @count.trail
      == if @game.turns.size > old @game.turns.size {
        old @count.trail + [old @count.belief]
      } else {
        old @count.trail
      }

    // During a smell, any line that's obeyed, but for `assume`, leaves the count on `where`'s list.
    claim if result is :changed and command.parse_ant(line) is not some(:assume(_)) {
      if @game.journal.has_smell() {
        Survey(@game.journal).candidates.any(each => each.belief == @count.belief)
      }
    }

    // An `at` is obeyed, unless the ant has a smell and is really somewhere else.
    claim if command.parse_ant(line) is some(:at(position)) {
      if @game.journal.has_smell() and position != @game.position {
        result is :said(_)
      } else {
        result is :changed and @count.belief.position == position
      }
    }

    // A landmark in sight can be trusted, unless the ant has a smell and the landmark has moved, or
    // it's been called moved before.
    claim if command.parse_ant(line) is some(:trust(landmark)) {
      (result is :changed)
        == (@game.journal.in_sight().any(sighting => sighting.thing == :landmark(landmark))
          and not (@game.journal.has_smell() and @game.has_moved(landmark))
          and not @count.calls_moved(landmark))
    }

    // Whatever is typed, a landmark that's been called moved stays so.
    claim every landmark: Landmark {
      if (old @count).calls_moved(landmark) { @count.calls_moved(landmark) }
    }

    // `where` and `try` change nothing.
    claim if command.parse_ant(line) is some(:survey(_) | :preview(_)) { identical(self, old self) }

    // Any number on the list can be picked, and no other. It only changes the count.
    claim if command.parse_ant(line) is some(:pick(typed)) {
      candidates = Survey(@game.journal).candidates
      identical(@rng, old @rng)
        and if typed is some(number) and 1 <= number <= candidates.size {
          result is :changed and @count.belief == candidates[number - 1].belief
        } else {
          result is :said(_)
        }
    }

    // A mistyped line is refused. No refusal touches the game, the count or the trickster's luck.
    claim if command.parse_ant(line) is none { result is :said(_) }
    claim if result is :said(_) { identical(self, old self) }

    order = command.parse_ant(line) else return :said([
      "Give a direction and 1 to {max_steps} steps, as in \"ne 4\", or \"help\".",
    ])
    match order {
      :run(run) => {
        trick = trickster.choose(@game, run, edit @rng)
        @game.play(Turn { trick, run }) catch refusal { return :said([refusal.message]) }
        @count.advance(@game.journal)
      }
      :trust(landmark) => correction.trust(edit @count, landmark, @game.journal) catch refusal {
        return :said([refusal.message()])
      }
      :assume(stride) => @count.assume(stride, @game.journal)
      :at(position) => correction.move_to(edit @count, position, @game.journal) catch refusal {
        return :said([refusal.message()])
      }
      :survey(lists_all) => return :said(ant_screen.report(@count, @game.journal, lists_all))
      :pick(number) => {
        picked = Survey(@game.journal).numbered(number)
          else return :said(["Pick one of the numbers that \"where\" lists."])
        @count.adopt(picked.belief)
      }
      :preview(run) => return :said(ant_screen.preview(@game.journal, run))
      :log => return :said(ant_screen.log(@game.journal))
    }

    :changed
  }

  fn reply_time(self, line: Str) -> Duration {
    if command.parse_ant(line) is some(:run(_)) { run_time } else { 0s }
  }

  fn ending(self) -> List<Text> {
    // The player is told that they've won just when they really have.
    claim result.last() is some(verdict)
      and verdict.ends_with("You win!") == (@game.true_outcome() == :home)

    proof duel.right_side_wins(@game)
    var lines = ending.lines(@game, @count.trail)
    lines.push(match @game.journal.outcome() {
      some(:home) => "You tumble into the cool of the nest with every crumb. You win!"
      some(:overheated) => "The sand is too hot to cross. The heat wins, and so does the trickster."
      none => "You leave the game unfinished."
    })

    lines
  }
}

// Two games that the player has no right to tell apart. The tricks, the budget that's left, the
// true position and stride, the landmarks and the trickster's luck may all differ.
fn are_alike(one: AsAnt, other: AsAnt) -> Bool {
  one.game.journal == other.game.journal and one.count == other.count
}

// Such games are shown alike. With the next proof, this covers all of a Session but its ending.
pub proof fn shows_no_secret(one: AsAnt, other: AsAnt, line: Str) {
  require are_alike(one, other)

  claim one.screen() == other.screen() and one.prompt() == other.prompt()
  claim one.help() == other.help() and one.is_over() == other.is_over()
  claim one.reply_time(line) == other.reply_time(line)
}

// They answer any line alike, and stay alike until the ant senses something different.
// This is only here to be proved, and nothing calls it.
pub fn tells_no_secret(edit one: AsAnt, edit other: AsAnt, line: Str) -> Bool fails nothing {
  claim result

  if not are_alike(one, other) { return true }
  reply = one.respond(line)
  other_reply = other.respond(line)
  reply == other_reply
    and (are_alike(one, other) or one.game.journal.in_sight() != other.game.journal.in_sight())
}
