// The options, and the question of which side to play. The game's rules are tested in the
// play_*.tests files.
import server/scenarios { run_command }
import ./terminal { with_tool }

test "the role is asked for until it's given" with scenarios {
  with_tool(() => {
    output = run_command("", input: "beetle\nt\n").stdout
    expect output.count("Will you be") == 2 and output.contains("You are the trickster.")
    expect run_command("", input: "ant\n").stdout.contains("You are the ant.")
    expect run_command("", input: "").exit_code == 0
  })
}

test "a role that's typed starts the same game as the option does" with scenarios {
  question = "Will you be the ant (a) or the trickster (t)?\n"
  with_tool(() => {
    asked = run_command("--seed 5", input: "beetle\n\nA\ne 4\nse 1\n")
    told = run_command("--role ant --seed 5", input: "e 4\nse 1\n")
    expect asked.exit_code == 0 and asked.stdout.count(question) == 3
    expect asked.stdout.replace(question, "") == told.stdout
  })
}

test "a wrong option is refused" with scenarios {
  with_tool(() => {
    ended = run_command("--level impossible")
    expect ended.exit_code == 2 and ended.stdout == "" and ended.stderr.contains("--level")
  })
}
