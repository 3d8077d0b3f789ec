// Reads the options, and passes lines between the player and a session.
import cli
import io
import ./as_ant { AsAnt }
import ./as_trickster { AsTrickster }
import ./session { Level, Reply, Session }

type Role = ant | trickster

// The Ant on Stilts: a navigation duel between a desert ant and a trickster.
data Options {
  role: Role?,           // your side, which is asked for if it's left out
  level: Level = :fair,  // how hard the game is for you
  seed: Int?,            // play the same desert again
}

Options is cli.Cli { role as "--role", level as "--level" }

// Once the ending has told a human ant the secrets, it gets no further move.
claim before AsAnt.respond(_, _) { not AsAnt.ending called }

// Nobody's game is cut short: the ending only comes once it's over, or the player has left.
claim before AsAnt.ending(_) { last AsAnt.is_over returned true or last ask returned none }

claim before AsTrickster.ending(_) {
  last AsTrickster.is_over returned true or last ask returned none
}

// A fresh seed is short enough to type in again.
const fresh_seeds = 1_000_000

fn print(lines: [Text]) {
  for line in lines { Console.print(line) }
}

// Returns the answer in lower case, or none if the player quits or the input ends.
fn ask(question: Str, edit input: io.Reader) -> Text? {
  Console.print(question)
  line = try input.read_line()
  answer = line.utf8_lossy().trim().lower_ascii()
  if answer is "quit" | "q" { none } else { answer }
}

fn ask_role(edit input: io.Reader) -> Role? {
  loop {
    match try ask("Will you be the ant (a) or the trickster (t)?", edit input) {
      "a" | "ant" => return :ant
      "t" | "trickster" => return :trickster
      else => {}
    }
  }
}

fn play<S: Session>(take game: S, edit input: io.Reader) {
  print(game.help())
  show(game)
  while not game.is_over() {
    line = ask(game.prompt(), edit input) else break
    match line {
      "help" | "?" => print(game.help())
      "map" => show(game)
      else => match respond_on_time(edit game, line) {
        :said(lines) => print(lines)
        :changed => if not game.is_over() { show(game) }
      }
    }
  }

  print(game.ending())
}

fn respond_on_time<S: Session>(edit game: S, line: Str) -> Reply {
  due = Clock.monotonic() + game.reply_time(line)
  reply = game.respond(line)
  early = due - Clock.monotonic()
  if early > 0s { _ = Timer.sleep(early) }
  reply
}

fn show<S: Session>(game: S) {
  Console.print("")
  print(game.screen())
}

fn run(options: Options) {
  seed = options.seed else Random.below(fresh_seeds)
  print(["THE ANT ON STILTS (seed {seed}, level {options.level.name})", ""])

  var input = io.stdin()
  role = options.role else ask_role(edit input) else return
  match role {
    :ant => play(AsAnt(seed, options.level), edit input)
    :trickster => play(AsTrickster(seed, options.level), edit input)
  }
}

fn main() -> u8 {
  options = cli.read<Options>("stilts") catch e { return cli.report(e) }
  run(options) catch e { return io.report(1, "stilts: {e}") }
  0
}
