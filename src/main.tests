// These tests run the real main on a simulated machine.
import server/scenarios { run_command, start_command, wait }
import ./grid { Run }

fn with_tool(scene: fn()) { scenarios.run(main, autostart: false, scene) }

test "quitting, or the end of the input, reveals the paths so far" with scenarios {
  with_tool(() => {
    ended = run_command("--role ant --seed 5", input: "e 4\nse 1\n")
    expect ended.exit_code == 0
    expect ended.stdout.contains("  2  stumps              se 1   10E 2S     9E 1S      1\n")
    expect run_command("--role ant --seed 5", input: " E 4\r\nSE1\nquit\nn 1\n") == ended
  })
}

test "help and mistakes take no time" with scenarios {
  with_tool(() => {
    output = run_command("--role ant --seed 5", input: "help\n\nn 13\ntrust rock\nmap\n").stdout
    expect output.count("It's 40 C, with 15 runs left.") == 2
    expect output.contains("You can't see the rock from here.")
  })
}

test "the tricks are only revealed after the ant's last prompt" with scenarios {
  with_tool(() => {
    input = "e 4\nse 1\nhelp\nmap\nlog\n?\nn 13\n" + each("", "quit\n", "n 12\n".repeat(20))
    output = run_command("--role ant --seed 5", input: input).stdout
    pages = output.split_text("Your run?\n").list()
    for index, page in pages {
      for secret in ["Tricks played", "actual path", "  2  stumps", "9E 1S  "] {
        expect page.contains(secret) == (index == pages.size - 1)
      }
    }
  })
}

test "the role is asked for until it's given" with scenarios {
  with_tool(() => {
    output = run_command("", input: "beetle\nt\n").stdout
    expect output.count("Will you be") == 2 and output.contains("You are the trickster.")
    expect run_command("", input: "ant\n").stdout.contains("You are the ant.")
    expect run_command("", input: "").exit_code == 0
  })
}

test "a wrong option is refused" with scenarios {
  with_tool(() => { expect run_command("--level impossible").exit_code == 2 })
}

type Runs = List<Run> where it.size <= 6

test "each of a human ant's runs takes half a second, whatever tricks are played or left" (
  seed: u8,
  runs: Runs,
) with scenarios {
  with_tool(() => {
    game = start_command("--role ant --seed {seed} --level hard")
    wait(1s)
    for run in runs {
      if game.exit_code() is not none { break }
      earlier = game.stdout()
      game.type_text("{run.label()}\n")
      wait(495ms)
      expect game.stdout().size == earlier.size
      wait(10ms)
      expect game.stdout().size > earlier.size
    }

    game.close_input()
    expect game.wait_for_exit(1s) == 0
  })
}

test "no other line keeps the player waiting" with scenarios {
  with_tool(() => {
    (role, input) = each(("ant", "log\nat 4e\nassume stilts\nn 13\n"), ("trickster", "p\nstilts\n"))
    game = start_command("--role {role} --seed 5", piped_input: input.bytes)
    expect game.wait_for_exit(5ms) == 0
  })
}
