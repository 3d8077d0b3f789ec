// Helpers that run the real main on a simulated machine. Each play_*.tests file uses them to test
// one rule as a player meets it.
import server/scenarios { run_command }
import ./main
import ./session { Level }

pub fn with_tool(scene: fn()) { scenarios.run(main.main, autostart: false, scene) }

// Types the transcript's lines that begin with "> ", and expects the others in reply. The pictures
// and the lines on the heat are left out. The transcript starts `after` those lines are typed.
pub fn expect_transcript(seed: Int, transcript: Str, level: Level = :fair, after: [Str] = []) {
  typed = after + transcript.lines().filter_map(line => line.strip_prefix("> "))
  options = "--role ant --seed {seed} --level {level.name}"
  ended = run_command(options, input: "{typed.join("\n")}\nquit\n")
  pages = ended.stdout.split_text("Your run?\n").list()
  expect ended.exit_code == 0 and pages.size == typed.size + 2

  var shown = List<Text>()
  for index in after.size..typed.size {
    shown.push("> {typed[index]}")
    for reply in pages[index + 1].lines() {
      if not (reply.is_empty() or reply.starts_with(" ") or reply.starts_with("It's ")) {
        shown.push(reply)
      }
    }
  }

  expect shown.join("\n") == transcript
}

// The trickster's opening screen, and then what's printed for each typed line, each with the prompt
// that follows it. The last page is the ending.
pub fn trickster_pages(options: Str, typed: [Text]) -> List<Text> {
  ended = run_command("--role trickster {options}", input: "{typed.join("\n")}\n")
  expect ended.exit_code == 0
  (_, some(game)) = ended.stdout.cut_text("  map, help, quit\n") else panic("no help is shown")

  var pages = List<Text>(), page = ""
  for line in game.lines() {
    page.add("{line}\n")
    if line.ends_with("Play one, or pass?") or line.ends_with("Press Enter to watch it run.") {
      pages.push(replace(edit page, ""))
    }
  }

  pages.push(page)
  pages
}

// Expects these lines below the heading of the ending's table, and nothing after them.
pub fn expect_ending(options: Str, input: Str, last_lines: Str) {
  ended = run_command(options, input: input)
  expect ended.exit_code == 0 and ended.stdout.ends_with("Off by\n{last_lines}\n")
}
