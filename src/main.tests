// The options, and the question of which side to play. The game's rules are tested in play/.
import server/scenarios { run_command }
import ./play/terminal { with_tool }

test "the role is asked for until it's given" with scenarios {
  with_tool(() => {
    output = run_command("", input: "beetle\nt\n").stdout
    expect output.count("Will you be") == 2 and output.contains("You are the trickster.")
    expect run_command("", input: "ant\n").stdout.contains("You are the ant.")
    expect run_command("", input: "").exit_code == 0
  })
}

test "a wrong option is refused" with scenarios {
  with_tool(() => { expect run_command("--level impossible").exit_code == 2 })
}
