// Only a run costs time, and the wait for it gives no trick away.
import server/scenarios { run_command, start_command, wait }
import ./grid { Run }
import ./terminal { with_tool }

test "help and mistakes take no time" with scenarios {
  with_tool(() => {
    output = run_command("--role ant --seed 5", input: "help\n\nn 13\ntrust rock\nmap\n").stdout
    expect output.count("It's 40 C, with 15 runs left.") == 2
    expect output.contains("You can't see the rock from here.")
  })
}

type Runs = List<Run> where it.size <= 6

test "each of a human ant's runs takes half a second, whatever tricks are played or left" (
  seed: u8,
  runs: Runs,
) with scenarios {
  with_tool(() => {
    game = start_command("--role ant --seed {seed} --level hard")
    wait(1s)
    for run in runs {
      if game.exit_code() is not none { break }
      earlier = game.stdout()
      game.type_text("{run.label()}\n")
      wait(495ms)
      expect game.stdout().size == earlier.size
      wait(10ms)
      expect game.stdout().size > earlier.size
    }

    game.close_input()
    expect game.wait_for_exit(1s) == 0
  })
}

test "no other line keeps the player waiting" with scenarios {
  with_tool(() => {
    (role, input) = each(
      ("ant", "log\nat 4e\nassume stilts\nn 13\nwhere\npick 1\ntry n 1\n"),
      ("trickster", "p\nstilts\n"),
    )
    game = start_command("--role {role} --seed 5", piped_input: input.bytes)
    expect game.wait_for_exit(5ms) == 0
  })
}
