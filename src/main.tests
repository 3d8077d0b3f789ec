// These tests run the real main on a simulated machine.
import server/scenarios { run_command, start_command, wait }
import ./grid { Run }

fn with_tool(scene: fn()) { scenarios.run(main, autostart: false, scene) }

test "quitting, or the end of the input, reveals the paths so far" with scenarios {
  with_tool(() => {
    ended = run_command("--role ant --seed 5", input: "e 4\nse 1\n")
    expect ended.exit_code == 0
    expect ended.stdout.contains("  2  stumps              se 1   10E 2S     9E 1S      1\n")
    expect run_command("--role ant --seed 5", input: " E 4\r\nSE1\nquit\nn 1\n") == ended
  })
}

test "help and mistakes take no time" with scenarios {
  with_tool(() => {
    output = run_command("--role ant --seed 5", input: "help\n\nn 13\ntrust rock\nmap\n").stdout
    expect output.count("It's 40 C, with 15 runs left.") == 2
    expect output.contains("You can't see the rock from here.")
  })
}

test "the tricks are only revealed after the ant's last prompt" with scenarios {
  with_tool(() => {
    input = "e 4\nse 1\nhelp\nmap\nlog\n?\nn 13\n" + each("", "quit\n", "n 12\n".repeat(20))
    output = run_command("--role ant --seed 5", input: input).stdout
    pages = output.split_text("Your run?\n").list()
    for index, page in pages {
      for secret in ["Tricks played", "actual path", "  2  stumps", "9E 1S  "] {
        expect page.contains(secret) == (index == pages.size - 1)
      }
    }
  })
}

test "the role is asked for until it's given" with scenarios {
  with_tool(() => {
    output = run_command("", input: "beetle\nt\n").stdout
    expect output.count("Will you be") == 2 and output.contains("You are the trickster.")
    expect run_command("", input: "ant\n").stdout.contains("You are the ant.")
    expect run_command("", input: "").exit_code == 0
  })
}

test "a wrong option is refused" with scenarios {
  with_tool(() => { expect run_command("--level impossible").exit_code == 2 })
}

type Runs = List<Run> where it.size <= 6

test "each of a human ant's runs takes half a second, whatever tricks are played or left" (
  seed: u8,
  runs: Runs,
) with scenarios {
  with_tool(() => {
    game = start_command("--role ant --seed {seed} --level hard")
    wait(1s)
    for run in runs {
      if game.exit_code() is not none { break }
      earlier = game.stdout()
      game.type_text("{run.label()}\n")
      wait(495ms)
      expect game.stdout().size == earlier.size
      wait(10ms)
      expect game.stdout().size > earlier.size
    }

    game.close_input()
    expect game.wait_for_exit(1s) == 0
  })
}

test "no other line keeps the player waiting" with scenarios {
  with_tool(() => {
    (role, input) = each(
      ("ant", "log\nat 4e\nassume stilts\nn 13\nwhere\npick 1\ntry n 1\n"),
      ("trickster", "p\nstilts\n"),
    )
    game = start_command("--role {role} --seed 5", piped_input: input.bytes)
    expect game.wait_for_exit(5ms) == 0
  })
}

// Types the transcript's lines that begin with "> ", and expects the others in reply. The pictures
// and the lines on the heat are left out.
fn expect_transcript(seed: Int, transcript: Str, level: Level = :fair) {
  typed = transcript.lines().filter_map(line => line.strip_prefix("> "))
  options = "--role ant --seed {seed} --level {level.name}"
  ended = run_command(options, input: "{typed.join("\n")}\nquit\n")
  pages = ended.stdout.split_text("Your run?\n").list()
  expect ended.exit_code == 0 and pages.size == typed.size + 2

  var shown = List<Text>()
  for index, line in typed {
    shown.push("> {line}")
    for reply in pages[index + 1].lines() {
      if not (reply.is_empty() or reply.starts_with(" ") or reply.starts_with("It's ")) {
        shown.push(reply)
      }
    }
  }

  expect shown.join("\n") == transcript
}

test "the moved twig can't be trusted beside the nest" with scenarios {
  transcript = """
    > nw 3
    You sense nothing but sand.
    That run ends at 3W 3N on stumps, 6W 6N on normal legs, 9W 9N on stilts.
    You believe you're at 6W 6N, on normal legs.
    From there, crumb 1 is 7W 1N, crumb 2 is 16E 5S, crumb 3 is 5W 11S.
    > se 2
    You smell the nest (1E 1S away), so you're certainly at 1W 1N.
    You see the twig (1N away). It has been moved!
    You believe you're at 1W 1N, on stumps.
    From there, crumb 1 is 12W 6N, crumb 2 is 11E, crumb 3 is 10W 6S.
    > trust twig
    You smell the nest, so you're certainly at 1W 1N.
    """
  with_tool(() => expect_transcript(182, transcript))
}

test "beside the nest, only the certain place and other legs are accepted" with scenarios {
  transcript = """
    > nw 3
    You sense nothing but sand.
    That run ends at 3W 3N on stumps, 6W 6N on normal legs, 9W 9N on stilts.
    You believe you're at 6W 6N, on normal legs.
    From there, crumb 1 is 7W 1N, crumb 2 is 16E 5S, crumb 3 is 5W 11S.
    > se 2
    You smell the nest (1E 1S away), so you're certainly at 1W 1N.
    You see the twig (1N away). It has been moved!
    You believe you're at 1W 1N, on stumps.
    From there, crumb 1 is 12W 6N, crumb 2 is 11E, crumb 3 is 10W 6S.
    > at 9e 9n
    You smell the nest, so you're certainly at 1W 1N.
    > trust rock
    You can't see the rock from here.
    > at 1w 1n
    You smell the nest (1E 1S away), so you're certainly at 1W 1N.
    You see the twig (1N away). It has been moved!
    You believe you're at 1W 1N, on stumps.
    From there, crumb 1 is 12W 6N, crumb 2 is 11E, crumb 3 is 10W 6S.
    > assume stilts
    You smell the nest (1E 1S away), so you're certainly at 1W 1N.
    You see the twig (1N away). It has been moved!
    You believe you're at 1W 1N, on stilts.
    From there, crumb 1 is 12W 6N, crumb 2 is 11E, crumb 3 is 10W 6S.
    """
  with_tool(() => expect_transcript(182, transcript))
}

test "a refusal names the crumb that's smelled, and the game goes on" with scenarios {
  transcript = """
    > e 5
    You see the bush (1S away)! Unless it has moved, you're at 5E.
    That run ends at 5E on stumps, 10E on normal legs, 15E on stilts.
    You believe you're at 10E, on normal legs.
    From there, crumb 1 is 2E 7S, crumb 2 is 3N, crumb 3 is 20W 5S.
    > n 1
    You smell crumb 2 (2N away), so you're certainly at 10E 1N.
    You see the bush (2S away). It has been moved!
    You believe you're at 10E 1N, on stumps.
    From there, crumb 1 is 2E 8S, crumb 2 is 2N, crumb 3 is 20W 6S.
    > trust bush
    You smell crumb 2, so you're certainly at 10E 1N.
    > at 5e 1n
    You smell crumb 2, so you're certainly at 10E 1N.
    > map
    You smell crumb 2 (2N away), so you're certainly at 10E 1N.
    You see the bush (2S away). It has been moved!
    You believe you're at 10E 1N, on stumps.
    From there, crumb 1 is 2E 8S, crumb 2 is 2N, crumb 3 is 20W 6S.
    > n 1
    You smell crumb 2 (1N away), so you're certainly at 10E 2N.
    You see the bush (3S away). It has been moved!
    You pick up crumb 2!
    You believe you're at 10E 2N, on stumps.
    From there, crumb 1 is 2E 9S, crumb 3 is 20W 7S.
    """
  with_tool(() => expect_transcript(53, transcript))
}

test "an unmoved landmark can be trusted beside a crumb" with scenarios {
  transcript = """
    > se 4
    You smell crumb 1 (2E 1N away), so you're certainly at 8E 8S.
    You see the rock (3W 1N away), as your count expects.
    You believe you're at 8E 8S, on normal legs.
    From there, crumb 1 is 2E 1N, crumb 2 is 3E 16N, crumb 3 is 20W 12N.
    > trust rock
    You smell crumb 1 (2E 1N away), so you're certainly at 8E 8S.
    You see the rock (3W 1N away), as your count expects.
    You believe you're at 8E 8S, on normal legs.
    From there, crumb 1 is 2E 1N, crumb 2 is 3E 16N, crumb 3 is 20W 12N.
    > at 8e 7s
    You smell crumb 1, so you're certainly at 8E 8S.
    """
  with_tool(() => expect_transcript(148, transcript))
}

test "the count can go anywhere before the first run, and over bare sand" with scenarios {
  transcript = """
    > at 2e
    You believe you're at 2E, on normal legs.
    From there, crumb 1 is 15W 7N, crumb 2 is 8E 1N, crumb 3 is 13W 5S.
    > nw 3
    You sense nothing but sand.
    That run ends at 1W 3N on stumps, 4W 6N on normal legs, 7W 9N on stilts.
    You believe you're at 4W 6N, on normal legs.
    From there, crumb 1 is 9W 1N, crumb 2 is 14E 5S, crumb 3 is 7W 11S.
    > at 3w 3n
    You sense nothing but sand.
    That run ends at 1W 3N on stumps, 4W 6N on normal legs, 7W 9N on stilts.
    You believe you're at 3W 3N, on normal legs.
    From there, crumb 1 is 10W 4N, crumb 2 is 13E 2S, crumb 3 is 8W 8S.
    """
  with_tool(() => expect_transcript(182, transcript))
}

test "the count is free again once the smell is left behind" with scenarios {
  transcript = """
    > nw 3
    You sense nothing but sand.
    That run ends at 3W 3N on stumps, 6W 6N on normal legs, 9W 9N on stilts.
    You believe you're at 6W 6N, on normal legs.
    From there, crumb 1 is 7W 1N, crumb 2 is 16E 5S, crumb 3 is 5W 11S.
    > se 2
    You smell the nest (1E 1S away), so you're certainly at 1W 1N.
    You see the twig (1N away). It has been moved!
    You believe you're at 1W 1N, on stumps.
    From there, crumb 1 is 12W 6N, crumb 2 is 11E, crumb 3 is 10W 6S.
    > s 5
    You see the cactus (3E 2S away), as your count expects.
    That run ends at 1W 4S on stumps, 1W 9S on normal legs, 1W 14S on stilts.
    You believe you're at 1W 4S, on stumps.
    From there, crumb 1 is 12W 11N, crumb 2 is 11E 5N, crumb 3 is 10W 1S.
    > at 0
    You see the cactus (3E 2S away)! Unless it has moved, you're at 1W 4S.
    By your count, the nest should be here. It isn't!
    That run ends at 1W 4S on stumps, 1W 9S on normal legs, 1W 14S on stilts.
    You believe you're at 0, on stumps.
    From there, crumb 1 is 13W 7N, crumb 2 is 10E 1N, crumb 3 is 11W 5S.
    """
  with_tool(() => expect_transcript(182, transcript))
}

test "a player looks at three places, tries a run, and picks one" with scenarios {
  transcript = """
    > nw 3
    You sense nothing but sand.
    That run ends at 3W 3N on stumps, 6W 6N on normal legs, 9W 9N on stilts.
    You believe you're at 6W 6N, on normal legs.
    From there, crumb 1 is 7W 1N, crumb 2 is 16E 5S, crumb 3 is 5W 11S.
    > where
    1. 6W 6N on normal legs (needs no tricks)
    2. 9W 9N on stilts (needs 1 trick)
    3. 3W 3N on stumps (needs 1 trick)
    Your count is number 1.
    > try se 2
    1. stops at 2W 2N, where the map shows the nest (2E 2S away)
    2. stops at 3W 3N, where the map shows only sand
    3. stops at 1W 1N, where the map shows the nest (1E 1S away)
    > pick 3
    You sense nothing but sand.
    That run ends at 3W 3N on stumps, 6W 6N on normal legs, 9W 9N on stilts.
    You believe you're at 3W 3N, on stumps.
    From there, crumb 1 is 10W 4N, crumb 2 is 13E 2S, crumb 3 is 8W 8S.
    > e 2
    You sense nothing but sand.
    That run ends at 1W 3N on stumps, 1E 3N on normal legs, 3E 3N on stilts.
    You believe you're at 1W 3N, on stumps.
    From there, crumb 1 is 12W 4N, crumb 2 is 11E 2S, crumb 3 is 10W 8S.
    """
  with_tool(() => expect_transcript(182, transcript))
}

test "before the first run there's only the nest, and mistakes are refused" with scenarios {
  transcript = """
    > where
    1. 0 on normal legs (needs no tricks)
    Your count is number 1.
    > try e 4
    1. stops at 8E, where the map shows the twig (1W 3N away)
    > assume stilts
    You believe you're at 0, on stilts.
    From there, crumb 1 is 14W 3S, crumb 2 is 10E 3S, crumb 3 is 14E 8N.
    > where
    1. 0 on normal legs (needs no tricks)
    Your count is none of them.
    > pick 2
    Pick one of the numbers that "where" lists.
    > pick 0
    Pick one of the numbers that "where" lists.
    > pick
    Pick one of the numbers that "where" lists.
    > pick x
    Pick one of the numbers that "where" lists.
    > try ne 13
    Give a direction and 1 to 12 steps, as in "ne 4", or "help".
    > where now
    Give a direction and 1 to 12 steps, as in "ne 4", or "help".
    > pick 1
    You believe you're at 0, on normal legs.
    From there, crumb 1 is 14W 3S, crumb 2 is 10E 3S, crumb 3 is 14E 8N.
    > log
    You set out from the nest.
    """
  with_tool(() => expect_transcript(5, transcript))
}

test "where knows that only stumps fit, and try leaves out the moved twig" with scenarios {
  transcript = """
    > nw 3
    You sense nothing but sand.
    That run ends at 3W 3N on stumps, 6W 6N on normal legs, 9W 9N on stilts.
    You believe you're at 6W 6N, on normal legs.
    From there, crumb 1 is 7W 1N, crumb 2 is 16E 5S, crumb 3 is 5W 11S.
    > se 2
    You smell the nest (1E 1S away), so you're certainly at 1W 1N.
    You see the twig (1N away). It has been moved!
    You believe you're at 1W 1N, on stumps.
    From there, crumb 1 is 12W 6N, crumb 2 is 11E, crumb 3 is 10W 6S.
    > where
    1. 1W 1N on stumps (needs 2 tricks)
    The twig has been moved.
    Your count is number 1.
    > try sw 2
    1. stops at 3W 1S, where the map shows only sand
    """
  with_tool(() => expect_transcript(182, transcript))
}

test "a landmark that's never been seen is known to have been moved" with scenarios {
  transcript = """
    > se 4
    You sense nothing but sand.
    By your count, the rock should be here. It isn't!
    That run ends at 4E 4S on stumps, 8E 8S on normal legs, 12E 12S on stilts.
    You believe you're at 8E 8S, on normal legs.
    From there, crumb 1 is 2E 12N, crumb 2 is 19W 1N, crumb 3 is 19W 16N.
    > nw 7
    You sense nothing but sand.
    That run ends at 1E 1S on stumps, 6W 6N on normal legs, 13W 13N on stilts.
    You believe you're at 6W 6N, on normal legs.
    From there, crumb 1 is 16E 2S, crumb 2 is 5W 13S, crumb 3 is 5W 2N.
    > where
    1. 6W 6N on normal legs (needs 1 trick)
    2. 13W 13N on stilts (needs 2 tricks)
    The rock has been moved.
    Your count is number 1.
    > try se 1
    1. stops at 4W 4N, where the map shows only sand
    2. stops at 10W 10N, where the map shows crumb 3 (1W 2S away)
    """
  with_tool(() => expect_transcript(92, transcript))
}

test "a tenth possibility can be listed and picked, and assume undoes that" with scenarios {
  transcript = """
    > s 3
    You sense nothing but sand.
    By your count, the twig should be here. It isn't!
    That run ends at 3S on stumps, 6S on normal legs, 9S on stilts.
    You believe you're at 6S, on normal legs.
    From there, crumb 1 is 11W, crumb 2 is 10E 9N, crumb 3 is 13W 10N.
    > w 3
    You sense nothing but sand.
    By your count, the cactus should be here. It isn't!
    That run ends at 3W 6S on stumps, 6W 6S on normal legs, 9W 6S on stilts.
    You believe you're at 6W 6S, on normal legs.
    From there, crumb 1 is 5W, crumb 2 is 16E 9N, crumb 3 is 7W 10N.
    > w 2
    You sense nothing but sand.
    By your count, crumb 1 should be here. It isn't!
    That run ends at 8W 6S on stumps, 10W 6S on normal legs, 12W 6S on stilts.
    You believe you're at 10W 6S, on normal legs.
    From there, crumb 1 is 1W, crumb 2 is 20E 9N, crumb 3 is 3W 10N.
    > where
    1. 5W 3S on stumps (needs 1 trick)
    2. 15W 3S on stilts (needs 2 tricks)
    3. 10W 3S on normal legs (needs 2 tricks)
    4. 9W 3S on stilts (needs 2 tricks)
    5. 7W 3S on normal legs (needs 2 tricks)
    6. 13W 3S on normal legs (needs 3 tricks)
    7. 12W 3S on stilts (needs 3 tricks)
    8. 11W 3S on stumps (needs 3 tricks)
    9. 8W 3S on stumps (needs 3 tricks)
    And 1 more, which "where all" lists.
    Your count is none of them.
    > where all
    1. 5W 3S on stumps (needs 1 trick)
    2. 15W 3S on stilts (needs 2 tricks)
    3. 10W 3S on normal legs (needs 2 tricks)
    4. 9W 3S on stilts (needs 2 tricks)
    5. 7W 3S on normal legs (needs 2 tricks)
    6. 13W 3S on normal legs (needs 3 tricks)
    7. 12W 3S on stilts (needs 3 tricks)
    8. 11W 3S on stumps (needs 3 tricks)
    9. 8W 3S on stumps (needs 3 tricks)
    10. 8W 6S on stumps (needs 3 tricks)
    Your count is none of them.
    > try n 3
    1. stops at 5W, where the map shows only sand
    2. stops at 15W 6N, where the map shows crumb 3 (2E 2S away)
    3. stops at 10W 3N, where the map shows the rock (3E 1N away)
    4. stops at 9W 6N, where the map shows the rock (2E 2S away)
    5. stops at 7W 3N, where the map shows the rock (1N away)
    6. stops at 13W 3N, where the map shows crumb 3 (1N away)
    7. stops at 12W 6N, where the map shows crumb 3 (1W 2S away)
    8. stops at 11W, where the map shows only sand
    9. stops at 8W, where the map shows only sand
    And 1 more, which "where all" lists.
    > pick 10
    You sense nothing but sand.
    By your count, the cactus should be here. It isn't!
    That run ends at 8W 6S on stumps, 10W 6S on normal legs, 12W 6S on stilts.
    You believe you're at 8W 6S, on stumps.
    From there, crumb 1 is 3W, crumb 2 is 18E 9N, crumb 3 is 5W 10N.
    > where
    1. 5W 3S on stumps (needs 1 trick)
    2. 15W 3S on stilts (needs 2 tricks)
    3. 10W 3S on normal legs (needs 2 tricks)
    4. 9W 3S on stilts (needs 2 tricks)
    5. 7W 3S on normal legs (needs 2 tricks)
    6. 13W 3S on normal legs (needs 3 tricks)
    7. 12W 3S on stilts (needs 3 tricks)
    8. 11W 3S on stumps (needs 3 tricks)
    9. 8W 3S on stumps (needs 3 tricks)
    And 1 more, which "where all" lists.
    Your count is number 10.
    > assume normal
    You sense nothing but sand.
    By your count, crumb 1 should be here. It isn't!
    That run ends at 8W 6S on stumps, 10W 6S on normal legs, 12W 6S on stilts.
    You believe you're at 10W 6S, on normal legs.
    From there, crumb 1 is 1W, crumb 2 is 20E 9N, crumb 3 is 3W 10N.
    """
  with_tool(() => expect_transcript(56, transcript))
}

test "beside the nest, a pick chooses among the legs" with scenarios {
  transcript = """
    > e 6
    You sense nothing but sand.
    That run ends at 6E on stumps, 12E on normal legs, 18E on stilts.
    You believe you're at 12E, on normal legs.
    From there, crumb 1 is 2W 8N, crumb 2 is 1E 4S, crumb 3 is 22W 4S.
    > w 6
    You smell the nest (right here), so you're certainly at 0.
    You believe you're at 0, on normal legs.
    From there, crumb 1 is 10E 8N, crumb 2 is 13E 4S, crumb 3 is 10W 4S.
    > where
    1. 0 on normal legs (needs no tricks)
    2. 0 on stumps (needs 1 trick)
    3. 0 on stilts (needs 1 trick)
    Your count is number 1.
    > pick 3
    You smell the nest (right here), so you're certainly at 0.
    You believe you're at 0, on stilts.
    From there, crumb 1 is 10E 8N, crumb 2 is 13E 4S, crumb 3 is 10W 4S.
    > where
    1. 0 on normal legs (needs no tricks)
    2. 0 on stumps (needs 1 trick)
    3. 0 on stilts (needs 1 trick)
    Your count is number 3.
    """
  with_tool(() => expect_transcript(21, transcript))
}

test "a landmark that was seen is later known to have been moved" with scenarios {
  transcript = """
    > w 3
    You see the rock (3W away)! Unless it has moved, you're at 3W.
    That run ends at 3W on stumps, 6W on normal legs, 9W on stilts.
    You believe you're at 6W, on normal legs.
    From there, crumb 1 is 4W 5N, crumb 2 is 16E 5S, crumb 3 is 4W 7S.
    > sw 3
    You sense nothing but sand.
    By your count, crumb 3 should be here. It isn't!
    That run ends at 9W 3S on stumps, 12W 6S on normal legs, 15W 9S on stilts.
    You believe you're at 12W 6S, on normal legs.
    From there, crumb 1 is 2E 11N, crumb 2 is 22E 1N, crumb 3 is 2E 1S.
    > where
    1. 6W 3S on stumps (needs 2 tricks)
    2. 15W 9S on stilts (needs 2 tricks)
    The rock has been moved.
    Your count is none of them.
    > try ne 1
    1. stops at 5W 2S, where the map shows only sand
    2. stops at 12W 6S, where the map shows crumb 3 (2E 1S away)
    > pick 2
    You sense nothing but sand.
    That run ends at 9W 3S on stumps, 12W 6S on normal legs, 15W 9S on stilts.
    You believe you're at 15W 9S, on stilts.
    From there, crumb 1 is 5E 14N, crumb 2 is 25E 4N, crumb 3 is 5E 2N.
    > try ne 1
    1. stops at 5W 2S, where the map shows only sand
    2. stops at 12W 6S, where the map shows crumb 3 (2E 1S away)
    > ne 1
    You sense nothing but sand.
    By your count, crumb 3 should be here. It isn't!
    That run ends at 14W 8S on stumps, 13W 7S on normal legs, 12W 6S on stilts.
    You believe you're at 12W 6S, on stilts.
    From there, crumb 1 is 2E 11N, crumb 2 is 22E 1N, crumb 3 is 2E 1S.
    > where
    1. 5W 2S on stumps (needs 2 tricks)
    2. 3W on stilts (needs 3 tricks)
    3. 4W 1S on normal legs (needs 3 tricks)
    4. 13W 7S on normal legs (needs 3 tricks)
    5. 14W 8S on stumps (needs 3 tricks)
    The rock has been moved.
    Your count is none of them.
    """
  with_tool(() => expect_transcript(247, transcript))
}

test "the ending's believed path includes a pick" with scenarios {
  with_tool(() => {
    output = run_command("--role ant --seed 182", input: "nw 3\npick 3\ne 2\nquit\n").stdout
    expect output.lines().last_items(4).first_items(2) == [
      "  1  stumps              nw 3   6W 6N      3W 3N      3",
      "  2                      e 2    1W 3N      1W 3N",
    ]
  })
}

test "the ant's help has where, pick and try just above log" with scenarios {
  commands = """
      where           show each place that you could be in ("where all" for more)
      pick 2          move your count to that place and those legs
      try ne 4        see where a run would stop from each, without making it
      log             list your runs and what you sensed
    """
  with_tool(() => {
    expect run_command("--role ant --seed 5", input: "help\n").stdout.count(commands) == 2
  })
}

test "the trickster has no where, pick or try" with scenarios {
  with_tool(() => {
    output = run_command("--role trickster --seed 3", input: "where\npick 1\ntry ne 4\n").stdout
    expect output.count("Type pass, stilts, stumps, normal, or a move") == 3
    expect not output.contains("where all")
  })
}

// The trickster's opening screen, and then what's printed for each typed line, each with the prompt
// that follows it. The last page is the ending.
fn trickster_pages(options: Str, typed: [Text]) -> List<Text> {
  ended = run_command("--role trickster {options}", input: "{typed.join("\n")}\n")
  expect ended.exit_code == 0
  (_, some(game)) = ended.stdout.cut_text("  map, help, quit\n") else panic("no help is shown")

  var pages = List<Text>(), page = ""
  for line in game.lines() {
    page.add("{line}\n")
    if line.ends_with("Play one, or pass?") or line.ends_with("Press Enter to watch it run.") {
      pages.push(replace(edit page, ""))
    }
  }

  pages.push(page)
  pages
}

test "a pass too many is taken back, and a trick is played on that run" with scenarios {
  last_lines = """
      1                      nw 2   4W 4N      4W 4N
      2  stilts              w 5    14W 4N     19W 4N     5
    Tricks played: 1 of 3.
    You leave the game unfinished.
    """
  with_tool(() => {
    pages = trickster_pages("--seed 3", ["p", "p", "back", "stilts", "quit"])
    expect pages[2].contains("It's 45 C, with 10 runs left. Crumbs gathered: 1 of 3.\n")
    expect pages[3].contains("It's 44 C, with 11 runs left. Crumbs gathered: 0 of 3.\n")
    expect pages[3].contains("It's about to run w 5, on its way to crumb 2.\n")
    expect pages[3..] == trickster_pages("--seed 3", ["p", "stilts", "quit"])[1..]
    expect pages[5].ends_with("Off by\n{last_lines}\n")
  })
}

test "nothing can be taken back before the first run" with scenarios {
  refusal = "No run can be taken back.\nYou have 3 tricks. Play one, or pass?\n"
  with_tool(() => {
    pages = trickster_pages("--seed 3", ["back", "p", "back", "back", "quit"])
    expect pages[1] == refusal and pages[3] == pages[0]
    expect pages[4..] == [refusal, "You leave the game unfinished.\n"]
  })
}

test "back says when it's a trick that stops it" with scenarios {
  refusal = """
    That run had a trick, so it can't be taken back.
    You have 2 tricks. Play one, or pass?
    """
  with_tool(() => {
    pages = trickster_pages("--seed 3", ["back", "stilts", "back", "p", "back", "back", "quit"])
    expect pages[1] == "No run can be taken back.\nYou have 3 tricks. Play one, or pass?\n"
    expect pages[3] == "{refusal}\n" and pages[5] == pages[2] and pages[6] == pages[3]
    expect pages[7] == trickster_pages("--seed 3", ["stilts", "quit"])[2]
  })
}

test "two passes are taken back, and the trick before them stays" with scenarios {
  last_lines = """
      1                      nw 2   4W 4N      4W 4N
      2  stilts              w 5    14W 4N     19W 4N     5
      3  twig moved 2S       e 2    13W 4N     13W 4N
    Tricks played: 2 of 3.
    You leave the game unfinished.
    """
  with_tool(() => {
    pages = trickster_pages("--seed 3", [
      "p", "stilts", "p", "pass", "back", "back", "move twig s 2", "quit",
    ])
    expect pages[5] == pages[3]
    expect pages[6..] == trickster_pages("--seed 3", ["p", "stilts", "move twig s 2", "quit"])[2..]
    expect pages[8].ends_with("Off by\n{last_lines}\n")
  })
}

test "a run that Enter let go is taken back too" with scenarios {
  last_lines = """
      3  normal legs         se 1   4W 4N      3W 3N      1
      4                      w 6    15W 3N     15W 3N
    Tricks played: 3 of 3.
    You leave the game unfinished.
    """
  with_tool(() => {
    options = "--seed 7 --level easy"
    pages = trickster_pages(options, ["stilts", "stumps", "normal", "", "", "back", "quit"])
    expect pages[6].ends_with("Your tricks are spent. Press Enter to watch it run.\n")
    expect pages[6..] == trickster_pages(options, ["stilts", "stumps", "normal", "", "quit"])[4..]
    expect pages[7].ends_with("{last_lines}\n")
  })
}

test "lines that made no run don't count, and the help has back" with scenarios {
  mistyped = """
    Type pass, stilts, stumps, normal, or a move of 1 to 6 like "move rock ne 3".
    You have 3 tricks. Play one, or pass?
    """
  help = """
      move rock ne 3            move a landmark 3 cells (n ne e se s sw w nw)
      back                      take back the ant's last run
      map, help, quit
    """
  with_tool(() => {
    pages =
      trickster_pages("--seed 3", ["p", "p", "back 2", "map", "normal", "help", "BACK", "quit"])
    expect pages[3] == "{mistyped}\n" and pages[4] == pages[2] and pages[6].contains(help)
    expect pages[7..] == trickster_pages("--seed 3", ["p", "quit"])[1..]
  })
}

test "a game with a run taken back still ends at once, and for good" with scenarios {
  last_lines = """
      6                      sw 4   6E         6E
      7                      w 3    0          0
    Tricks played: 0 of 3.
    The ant slips into its nest with every crumb. The ant wins.
    """
  with_tool(() => {
    options = "--seed 5 --level hard"
    typed: List<Text> = ["p", "p", "p", "p", "p", "p", "back", "p", "p"]
    pages = trickster_pages(options, typed)
    expect pages[7..] == trickster_pages(options, ["p", "p", "p", "p", "p", "p", "p"])[5..]
    expect pages[9].ends_with("{last_lines}\n")
    expect trickster_pages(options, typed + ["back"]) == pages
  })
}

test "the ant has no back" with scenarios {
  transcript = """
    > nw 3
    You sense nothing but sand.
    That run ends at 3W 3N on stumps, 6W 6N on normal legs, 9W 9N on stilts.
    You believe you're at 6W 6N, on normal legs.
    From there, crumb 1 is 7W 1N, crumb 2 is 16E 5S, crumb 3 is 5W 11S.
    > back
    Give a direction and 1 to 12 steps, as in "ne 4", or "help".
    """
  with_tool(() => expect_transcript(182, transcript))
}

test "a smell takes the count off legs that where rules out" with scenarios {
  transcript = """
    > w 6
    You see the twig (2W 3S away)! Unless it has moved, you're at 6W.
    That run ends at 6W on stumps, 12W on normal legs, 18W on stilts.
    You believe you're at 12W, on normal legs.
    From there, crumb 1 is 5N, crumb 2 is 25E 6S, crumb 3 is 2W 5S.
    > n 2
    You sense nothing but sand.
    By your count, crumb 1 should be here. It isn't!
    That run ends at 12W 2N on stumps, 12W 4N on normal legs, 12W 6N on stilts.
    You believe you're at 12W 4N, on normal legs.
    From there, crumb 1 is 1N, crumb 2 is 25E 10S, crumb 3 is 2W 9S.
    > n 1
    You smell crumb 1 (2N away), so you're certainly at 12W 3N.
    You believe you're at 12W 3N, on stumps.
    From there, crumb 1 is 2N, crumb 2 is 25E 9S, crumb 3 is 2W 8S.
    > where
    1. 12W 3N on stumps (needs 2 tricks)
    The twig has been moved.
    Your count is number 1.
    > n 2
    You smell crumb 1 (right here), so you're certainly at 12W 5N.
    You pick up crumb 1!
    You believe you're at 12W 5N, on stumps.
    From there, crumb 2 is 25E 11S, crumb 3 is 2W 10S.
    """
  with_tool(() => expect_transcript(156, transcript, :easy))
}

test "ruled-out legs give way to number 1, but assume is obeyed" with scenarios {
  transcript = """
    > nw 5
    You sense nothing but sand.
    By your count, crumb 1 should be here. It isn't!
    That run ends at 5W 5N on stumps, 10W 10N on normal legs, 15W 15N on stilts.
    You believe you're at 10W 10N, on normal legs.
    From there, crumb 1 is 1W 2S, crumb 2 is 1W 15S, crumb 3 is 23E 6S.
    > se 5
    You smell the nest (right here), so you're certainly at 0.
    You believe you're at 0, on stilts.
    From there, crumb 1 is 11W 8N, crumb 2 is 11W 5S, crumb 3 is 13E 4N.
    > nw 5
    You sense nothing but sand.
    That run ends at 5W 5N on stumps, 10W 10N on normal legs, 15W 15N on stilts.
    You believe you're at 15W 15N, on stilts.
    From there, crumb 1 is 4E 7S, crumb 2 is 4E 20S, crumb 3 is 28E 11S.
    > se 5
    You smell the nest (right here), so you're certainly at 0.
    You believe you're at 0, on stilts.
    From there, crumb 1 is 11W 8N, crumb 2 is 11W 5S, crumb 3 is 13E 4N.
    > where
    1. 0 on stilts (needs 1 trick)
    2. 0 on stumps (needs 3 tricks)
    Your count is number 1.
    > assume normal
    You smell the nest (right here), so you're certainly at 0.
    You believe you're at 0, on normal legs.
    From there, crumb 1 is 11W 8N, crumb 2 is 11W 5S, crumb 3 is 13E 4N.
    > at 0
    You smell the nest (right here), so you're certainly at 0.
    You believe you're at 0, on stilts.
    From there, crumb 1 is 11W 8N, crumb 2 is 11W 5S, crumb 3 is 13E 4N.
    > assume stumps
    You smell the nest (right here), so you're certainly at 0.
    You believe you're at 0, on stumps.
    From there, crumb 1 is 11W 8N, crumb 2 is 11W 5S, crumb 3 is 13E 4N.
    > at 0
    You smell the nest (right here), so you're certainly at 0.
    You believe you're at 0, on stilts.
    From there, crumb 1 is 11W 8N, crumb 2 is 11W 5S, crumb 3 is 13E 4N.
    """
  with_tool(() => expect_transcript(206, transcript))
}

test "the computer ant cuts a run short, since that leaves it in range of home" with scenarios {
  last_lines = """
     11                      sw 3   13W 1N     13W 1N
     12                      e 12   1W 1N      1W 1N
    Tricks played: 3 of 3.
    The ant slips into its nest with every crumb. The ant wins.
    """
  with_tool(() => {
    typed: List<Text> = ["p", "stilts", "p", "stumps", "move bush s 3", "", "", "", "", "", "", ""]
    pages = trickster_pages("--seed 64 --level hard", typed)
    expect pages[10].contains("It's about to run sw 3, on its way to crumb 3.\n")
    expect pages[12].ends_with("{last_lines}\n")
  })
}

test "a landmark that's been called moved stays so, and can't be trusted" with scenarios {
  transcript = """
    > nw 3
    You sense nothing but sand.
    That run ends at 3W 3N on stumps, 6W 6N on normal legs, 9W 9N on stilts.
    You believe you're at 6W 6N, on normal legs.
    From there, crumb 1 is 7W 1N, crumb 2 is 16E 5S, crumb 3 is 5W 11S.
    > se 2
    You smell the nest (1E 1S away), so you're certainly at 1W 1N.
    You see the twig (1N away). It has been moved!
    You believe you're at 1W 1N, on stumps.
    From there, crumb 1 is 12W 6N, crumb 2 is 11E, crumb 3 is 10W 6S.
    > trust twig
    You smell the nest, so you're certainly at 1W 1N.
    > sw 1
    You smell the nest (2E away), so you're certainly at 2W.
    You see the twig (1E 2N away). It has been moved!
    You believe you're at 2W, on stumps.
    From there, crumb 1 is 11W 7N, crumb 2 is 12E 1N, crumb 3 is 9W 5S.
    > w 1
    You see the twig (2E 2N away). It has been moved!
    That run ends at 3W on stumps, 4W on normal legs, 5W on stilts.
    You believe you're at 3W, on stumps.
    From there, crumb 1 is 10W 7N, crumb 2 is 13E 1N, crumb 3 is 8W 5S.
    > trust twig
    The twig has been moved.
    > at 7w 4s
    You see the twig (2E 2N away). It has been moved!
    That run ends at 3W on stumps, 4W on normal legs, 5W on stilts.
    You believe you're at 7W 4S, on stumps.
    From there, crumb 1 is 6W 11N, crumb 2 is 17E 5N, crumb 3 is 4W 1S.
    > trust twig
    The twig has been moved.
    """
  with_tool(() => expect_transcript(182, transcript))
}

test "a landmark that's been called moved isn't missed at its old place" with scenarios {
  transcript = """
    > nw 3
    You sense nothing but sand.
    That run ends at 3W 3N on stumps, 6W 6N on normal legs, 9W 9N on stilts.
    You believe you're at 6W 6N, on normal legs.
    From there, crumb 1 is 7W 1N, crumb 2 is 16E 5S, crumb 3 is 5W 11S.
    > se 2
    You smell the nest (1E 1S away), so you're certainly at 1W 1N.
    You see the twig (1N away). It has been moved!
    You believe you're at 1W 1N, on stumps.
    From there, crumb 1 is 12W 6N, crumb 2 is 11E, crumb 3 is 10W 6S.
    > sw 4
    You sense nothing but sand.
    That run ends at 5W 3S on stumps, 9W 7S on normal legs, 13W 11S on stilts.
    You believe you're at 5W 3S, on stumps.
    From there, crumb 1 is 8W 10N, crumb 2 is 15E 4N, crumb 3 is 6W 2S.
    > trust twig
    You can't see the twig from here.
    """
  with_tool(() => expect_transcript(182, transcript))
}

test "a crumb covers a landmark that's moved onto it, on the map and in the ending" with scenarios {
  with_tool(() => {
    pages = trickster_pages("--seed 11302", ["move bush w 5", "quit"])
    expect pages[1].lines().has("  5S       1         b")
    expect pages[2].lines().has("  5S       1         b /")
  })
}

test "a crumb covers a landmark when the ant's map zooms out" with scenarios {
  with_tool(() => {
    output = run_command("--role ant --seed 10", input: "at 250e\nquit\n").stdout
    expect output.lines()
      .has("   0 1  H C 3   .   .   .   .   .   .   .   .   .   .   .   .   .   .  @")
  })
}
