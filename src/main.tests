// These tests run the real main on a simulated machine.
import server/scenarios { run_command, start_command, wait }
import ./grid { Run }

fn with_tool(scene: fn()) { scenarios.run(main, autostart: false, scene) }

test "quitting, or the end of the input, reveals the paths so far" with scenarios {
  with_tool(() => {
    ended = run_command("--role ant --seed 5", input: "e 4\nse 1\n")
    expect ended.exit_code == 0
    expect ended.stdout.contains("  2  stumps              se 1   10E 2S     9E 1S      1\n")
    expect run_command("--role ant --seed 5", input: " E 4\r\nSE1\nquit\nn 1\n") == ended
  })
}

test "help and mistakes take no time" with scenarios {
  with_tool(() => {
    output = run_command("--role ant --seed 5", input: "help\n\nn 13\ntrust rock\nmap\n").stdout
    expect output.count("It's 40 C, with 15 runs left.") == 2
    expect output.contains("You can't see the rock from here.")
  })
}

test "the tricks are only revealed after the ant's last prompt" with scenarios {
  with_tool(() => {
    input = "e 4\nse 1\nhelp\nmap\nlog\n?\nn 13\n" + each("", "quit\n", "n 12\n".repeat(20))
    output = run_command("--role ant --seed 5", input: input).stdout
    pages = output.split_text("Your run?\n").list()
    for index, page in pages {
      for secret in ["Tricks played", "actual path", "  2  stumps", "9E 1S  "] {
        expect page.contains(secret) == (index == pages.size - 1)
      }
    }
  })
}

test "the role is asked for until it's given" with scenarios {
  with_tool(() => {
    output = run_command("", input: "beetle\nt\n").stdout
    expect output.count("Will you be") == 2 and output.contains("You are the trickster.")
    expect run_command("", input: "ant\n").stdout.contains("You are the ant.")
    expect run_command("", input: "").exit_code == 0
  })
}

test "a wrong option is refused" with scenarios {
  with_tool(() => { expect run_command("--level impossible").exit_code == 2 })
}

type Runs = List<Run> where it.size <= 6

test "each of a human ant's runs takes half a second, whatever tricks are played or left" (
  seed: u8,
  runs: Runs,
) with scenarios {
  with_tool(() => {
    game = start_command("--role ant --seed {seed} --level hard")
    wait(1s)
    for run in runs {
      if game.exit_code() is not none { break }
      earlier = game.stdout()
      game.type_text("{run.label()}\n")
      wait(495ms)
      expect game.stdout().size == earlier.size
      wait(10ms)
      expect game.stdout().size > earlier.size
    }

    game.close_input()
    expect game.wait_for_exit(1s) == 0
  })
}

test "no other line keeps the player waiting" with scenarios {
  with_tool(() => {
    (role, input) = each(("ant", "log\nat 4e\nassume stilts\nn 13\n"), ("trickster", "p\nstilts\n"))
    game = start_command("--role {role} --seed 5", piped_input: input.bytes)
    expect game.wait_for_exit(5ms) == 0
  })
}

// Types the transcript's lines that begin with "> ", and expects the others in reply. The pictures
// and the lines on the heat are left out.
fn expect_transcript(seed: Int, transcript: Str) {
  typed = transcript.lines().filter_map(line => line.strip_prefix("> "))
  ended = run_command("--role ant --seed {seed}", input: "{typed.join("\n")}\nquit\n")
  pages = ended.stdout.split_text("Your run?\n").list()
  expect ended.exit_code == 0 and pages.size == typed.size + 2

  var shown = List<Text>()
  for index, line in typed {
    shown.push("> {line}")
    for reply in pages[index + 1].lines() {
      if not (reply.is_empty() or reply.starts_with(" ") or reply.starts_with("It's ")) {
        shown.push(reply)
      }
    }
  }

  expect shown.join("\n") == transcript
}

test "the moved twig can't be trusted beside the nest" with scenarios {
  transcript = """
    > nw 3
    You sense nothing but sand.
    That run ends at 3W 3N on stumps, 6W 6N on normal legs, 9W 9N on stilts.
    You believe you're at 6W 6N, on normal legs.
    From there, crumb 1 is 7W 1N, crumb 2 is 16E 5S, crumb 3 is 5W 11S.
    > se 2
    You smell the nest (1E 1S away), so you're certainly at 1W 1N.
    You see the twig (1N away). It has been moved!
    You believe you're at 1W 1N, on normal legs.
    From there, crumb 1 is 12W 6N, crumb 2 is 11E, crumb 3 is 10W 6S.
    > trust twig
    You smell the nest, so you're certainly at 1W 1N.
    """
  with_tool(() => expect_transcript(182, transcript))
}

test "beside the nest, only the certain place and other legs are accepted" with scenarios {
  transcript = """
    > nw 3
    You sense nothing but sand.
    That run ends at 3W 3N on stumps, 6W 6N on normal legs, 9W 9N on stilts.
    You believe you're at 6W 6N, on normal legs.
    From there, crumb 1 is 7W 1N, crumb 2 is 16E 5S, crumb 3 is 5W 11S.
    > se 2
    You smell the nest (1E 1S away), so you're certainly at 1W 1N.
    You see the twig (1N away). It has been moved!
    You believe you're at 1W 1N, on normal legs.
    From there, crumb 1 is 12W 6N, crumb 2 is 11E, crumb 3 is 10W 6S.
    > at 9e 9n
    You smell the nest, so you're certainly at 1W 1N.
    > trust rock
    You can't see the rock from here.
    > at 1w 1n
    You smell the nest (1E 1S away), so you're certainly at 1W 1N.
    You see the twig (1N away). It has been moved!
    You believe you're at 1W 1N, on normal legs.
    From there, crumb 1 is 12W 6N, crumb 2 is 11E, crumb 3 is 10W 6S.
    > assume stilts
    You smell the nest (1E 1S away), so you're certainly at 1W 1N.
    You see the twig (1N away). It has been moved!
    You believe you're at 1W 1N, on stilts.
    From there, crumb 1 is 12W 6N, crumb 2 is 11E, crumb 3 is 10W 6S.
    """
  with_tool(() => expect_transcript(182, transcript))
}

test "a refusal names the crumb that's smelled, and the game goes on" with scenarios {
  transcript = """
    > e 5
    You see the bush (1S away)! Unless it has moved, you're at 5E.
    That run ends at 5E on stumps, 10E on normal legs, 15E on stilts.
    You believe you're at 10E, on normal legs.
    From there, crumb 1 is 2E 7S, crumb 2 is 3N, crumb 3 is 20W 5S.
    > n 1
    You smell crumb 2 (2N away), so you're certainly at 10E 1N.
    You see the bush (2S away). It has been moved!
    You believe you're at 10E 1N, on stumps.
    From there, crumb 1 is 2E 8S, crumb 2 is 2N, crumb 3 is 20W 6S.
    > trust bush
    You smell crumb 2, so you're certainly at 10E 1N.
    > at 5e 1n
    You smell crumb 2, so you're certainly at 10E 1N.
    > map
    You smell crumb 2 (2N away), so you're certainly at 10E 1N.
    You see the bush (2S away). It has been moved!
    You believe you're at 10E 1N, on stumps.
    From there, crumb 1 is 2E 8S, crumb 2 is 2N, crumb 3 is 20W 6S.
    > n 1
    You smell crumb 2 (1N away), so you're certainly at 10E 2N.
    You see the bush (3S away). It has been moved!
    You pick up crumb 2!
    You believe you're at 10E 2N, on stumps.
    From there, crumb 1 is 2E 9S, crumb 3 is 20W 7S.
    """
  with_tool(() => expect_transcript(53, transcript))
}

test "an unmoved landmark can be trusted beside a crumb" with scenarios {
  transcript = """
    > se 4
    You smell crumb 1 (2E 1N away), so you're certainly at 8E 8S.
    You see the rock (3W 1N away), as your count expects.
    You believe you're at 8E 8S, on normal legs.
    From there, crumb 1 is 2E 1N, crumb 2 is 3E 16N, crumb 3 is 20W 12N.
    > trust rock
    You smell crumb 1 (2E 1N away), so you're certainly at 8E 8S.
    You see the rock (3W 1N away), as your count expects.
    You believe you're at 8E 8S, on normal legs.
    From there, crumb 1 is 2E 1N, crumb 2 is 3E 16N, crumb 3 is 20W 12N.
    > at 8e 7s
    You smell crumb 1, so you're certainly at 8E 8S.
    """
  with_tool(() => expect_transcript(148, transcript))
}

test "the count can go anywhere before the first run, and over bare sand" with scenarios {
  transcript = """
    > at 2e
    You believe you're at 2E, on normal legs.
    From there, crumb 1 is 15W 7N, crumb 2 is 8E 1N, crumb 3 is 13W 5S.
    > nw 3
    You sense nothing but sand.
    That run ends at 1W 3N on stumps, 4W 6N on normal legs, 7W 9N on stilts.
    You believe you're at 4W 6N, on normal legs.
    From there, crumb 1 is 9W 1N, crumb 2 is 14E 5S, crumb 3 is 7W 11S.
    > at 3w 3n
    You sense nothing but sand.
    That run ends at 1W 3N on stumps, 4W 6N on normal legs, 7W 9N on stilts.
    You believe you're at 3W 3N, on normal legs.
    From there, crumb 1 is 10W 4N, crumb 2 is 13E 2S, crumb 3 is 8W 8S.
    """
  with_tool(() => expect_transcript(182, transcript))
}

test "the count is free again once the smell is left behind" with scenarios {
  transcript = """
    > nw 3
    You sense nothing but sand.
    That run ends at 3W 3N on stumps, 6W 6N on normal legs, 9W 9N on stilts.
    You believe you're at 6W 6N, on normal legs.
    From there, crumb 1 is 7W 1N, crumb 2 is 16E 5S, crumb 3 is 5W 11S.
    > se 2
    You smell the nest (1E 1S away), so you're certainly at 1W 1N.
    You see the twig (1N away). It has been moved!
    You believe you're at 1W 1N, on normal legs.
    From there, crumb 1 is 12W 6N, crumb 2 is 11E, crumb 3 is 10W 6S.
    > s 5
    You see the cactus (3E 2S away)! Unless it has moved, you're at 1W 4S.
    That run ends at 1W 4S on stumps, 1W 9S on normal legs, 1W 14S on stilts.
    You believe you're at 1W 9S, on normal legs.
    From there, crumb 1 is 12W 16N, crumb 2 is 11E 10N, crumb 3 is 10W 4N.
    > at 0
    You see the cactus (3E 2S away)! Unless it has moved, you're at 1W 4S.
    By your count, the nest should be here. It isn't!
    That run ends at 1W 4S on stumps, 1W 9S on normal legs, 1W 14S on stilts.
    You believe you're at 0, on normal legs.
    From there, crumb 1 is 13W 7N, crumb 2 is 10E 1N, crumb 3 is 11W 5S.
    """
  with_tool(() => expect_transcript(182, transcript))
}
