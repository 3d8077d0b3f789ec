// `where`, `pick` and `try`.
import server/scenarios { run_command }
import ./terminal { expect_transcript, with_tool }

test "a player looks at three places, tries a run, and picks one" with scenarios {
  transcript = """
    > where
    1. 6W 6N on normal legs (needs no tricks)
    2. 9W 9N on stilts (needs 1 trick)
    3. 3W 3N on stumps (needs 1 trick)
    Your count is number 1.
    > try se 2
    1. stops at 2W 2N, where the map shows the nest (2E 2S away)
    2. stops at 3W 3N, where the map shows only sand
    3. stops at 1W 1N, where the map shows the nest (1E 1S away)
    > pick 3
    You sense nothing but sand.
    That run ends at 3W 3N on stumps, 6W 6N on normal legs, 9W 9N on stilts.
    You believe you're at 3W 3N, on stumps.
    From there, crumb 1 is 10W 4N, crumb 2 is 13E 2S, crumb 3 is 8W 8S.
    > e 2
    You sense nothing but sand.
    That run ends at 1W 3N on stumps, 1E 3N on normal legs, 3E 3N on stilts.
    You believe you're at 1W 3N, on stumps.
    From there, crumb 1 is 12W 4N, crumb 2 is 11E 2S, crumb 3 is 10W 8S.
    """
  with_tool(() => expect_transcript(182, transcript, after: ["nw 3"]))
}

test "before the first run there's only the nest, and mistakes are refused" with scenarios {
  transcript = """
    > where
    1. 0 on normal legs (needs no tricks)
    Your count is number 1.
    > try e 4
    1. stops at 8E, where the map shows the twig (1W 3N away)
    > assume stilts
    You believe you're at 0, on stilts.
    From there, crumb 1 is 14W 3S, crumb 2 is 10E 3S, crumb 3 is 14E 8N.
    > where
    1. 0 on normal legs (needs no tricks)
    Your count is none of them.
    > pick 2
    Pick one of the numbers that "where" lists.
    > pick 0
    Pick one of the numbers that "where" lists.
    > pick
    Pick one of the numbers that "where" lists.
    > pick x
    Pick one of the numbers that "where" lists.
    > try ne 13
    Give a direction and 1 to 12 steps, as in "ne 4", or "help".
    > where now
    Give a direction and 1 to 12 steps, as in "ne 4", or "help".
    > pick 1
    You believe you're at 0, on normal legs.
    From there, crumb 1 is 14W 3S, crumb 2 is 10E 3S, crumb 3 is 14E 8N.
    > log
    You set out from the nest.
    """
  with_tool(() => expect_transcript(5, transcript))
}

test "where knows that only stumps fit, and try leaves out the moved twig" with scenarios {
  transcript = """
    > where
    1. 1W 1N on stumps (needs 2 tricks)
    The twig has been moved.
    Your count is number 1.
    > try sw 2
    1. stops at 3W 1S, where the map shows only sand
    """
  with_tool(() => expect_transcript(182, transcript, after: ["nw 3", "se 2"]))
}

test "a landmark that's never been seen is known to have been moved" with scenarios {
  transcript = """
    > se 4
    You sense nothing but sand.
    By your count, the rock should be here. It isn't!
    That run ends at 4E 4S on stumps, 8E 8S on normal legs, 12E 12S on stilts.
    You believe you're at 8E 8S, on normal legs.
    From there, crumb 1 is 2E 12N, crumb 2 is 19W 1N, crumb 3 is 19W 16N.
    > nw 7
    You sense nothing but sand.
    That run ends at 1E 1S on stumps, 6W 6N on normal legs, 13W 13N on stilts.
    You believe you're at 6W 6N, on normal legs.
    From there, crumb 1 is 16E 2S, crumb 2 is 5W 13S, crumb 3 is 5W 2N.
    > where
    1. 6W 6N on normal legs (needs 1 trick)
    2. 13W 13N on stilts (needs 2 tricks)
    The rock has been moved.
    Your count is number 1.
    > try se 1
    1. stops at 4W 4N, where the map shows only sand
    2. stops at 10W 10N, where the map shows crumb 3 (1W 2S away)
    """
  with_tool(() => expect_transcript(92, transcript))
}

test "a landmark that was seen is later known to have been moved" with scenarios {
  transcript = """
    > w 3
    You see the rock (3W away)! Unless it has moved, you're at 3W.
    That run ends at 3W on stumps, 6W on normal legs, 9W on stilts.
    You believe you're at 6W, on normal legs.
    From there, crumb 1 is 4W 5N, crumb 2 is 16E 5S, crumb 3 is 4W 7S.
    > sw 3
    You sense nothing but sand.
    By your count, crumb 3 should be here. It isn't!
    That run ends at 9W 3S on stumps, 12W 6S on normal legs, 15W 9S on stilts.
    You believe you're at 12W 6S, on normal legs.
    From there, crumb 1 is 2E 11N, crumb 2 is 22E 1N, crumb 3 is 2E 1S.
    > where
    1. 6W 3S on stumps (needs 2 tricks)
    2. 15W 9S on stilts (needs 2 tricks)
    The rock has been moved.
    Your count is none of them.
    > try ne 1
    1. stops at 5W 2S, where the map shows only sand
    2. stops at 12W 6S, where the map shows crumb 3 (2E 1S away)
    > pick 2
    You sense nothing but sand.
    That run ends at 9W 3S on stumps, 12W 6S on normal legs, 15W 9S on stilts.
    You believe you're at 15W 9S, on stilts.
    From there, crumb 1 is 5E 14N, crumb 2 is 25E 4N, crumb 3 is 5E 2N.
    > try ne 1
    1. stops at 5W 2S, where the map shows only sand
    2. stops at 12W 6S, where the map shows crumb 3 (2E 1S away)
    > ne 1
    You sense nothing but sand.
    By your count, crumb 3 should be here. It isn't!
    That run ends at 14W 8S on stumps, 13W 7S on normal legs, 12W 6S on stilts.
    You believe you're at 12W 6S, on stilts.
    From there, crumb 1 is 2E 11N, crumb 2 is 22E 1N, crumb 3 is 2E 1S.
    > where
    1. 5W 2S on stumps (needs 2 tricks)
    2. 3W on stilts (needs 3 tricks)
    3. 4W 1S on normal legs (needs 3 tricks)
    4. 13W 7S on normal legs (needs 3 tricks)
    5. 14W 8S on stumps (needs 3 tricks)
    The rock has been moved.
    Your count is none of them.
    """
  with_tool(() => expect_transcript(247, transcript))
}

test "a tenth possibility can be listed and picked, and assume undoes that" with scenarios {
  transcript = """
    > s 3
    You sense nothing but sand.
    By your count, the twig should be here. It isn't!
    That run ends at 3S on stumps, 6S on normal legs, 9S on stilts.
    You believe you're at 6S, on normal legs.
    From there, crumb 1 is 11W, crumb 2 is 10E 9N, crumb 3 is 13W 10N.
    > w 3
    You sense nothing but sand.
    By your count, the cactus should be here. It isn't!
    That run ends at 3W 6S on stumps, 6W 6S on normal legs, 9W 6S on stilts.
    You believe you're at 6W 6S, on normal legs.
    From there, crumb 1 is 5W, crumb 2 is 16E 9N, crumb 3 is 7W 10N.
    > w 2
    You sense nothing but sand.
    By your count, crumb 1 should be here. It isn't!
    That run ends at 8W 6S on stumps, 10W 6S on normal legs, 12W 6S on stilts.
    You believe you're at 10W 6S, on normal legs.
    From there, crumb 1 is 1W, crumb 2 is 20E 9N, crumb 3 is 3W 10N.
    > where
    1. 5W 3S on stumps (needs 1 trick)
    2. 15W 3S on stilts (needs 2 tricks)
    3. 10W 3S on normal legs (needs 2 tricks)
    4. 9W 3S on stilts (needs 2 tricks)
    5. 7W 3S on normal legs (needs 2 tricks)
    6. 13W 3S on normal legs (needs 3 tricks)
    7. 12W 3S on stilts (needs 3 tricks)
    8. 11W 3S on stumps (needs 3 tricks)
    9. 8W 3S on stumps (needs 3 tricks)
    And 1 more, which "where all" lists.
    Your count is none of them.
    > where all
    1. 5W 3S on stumps (needs 1 trick)
    2. 15W 3S on stilts (needs 2 tricks)
    3. 10W 3S on normal legs (needs 2 tricks)
    4. 9W 3S on stilts (needs 2 tricks)
    5. 7W 3S on normal legs (needs 2 tricks)
    6. 13W 3S on normal legs (needs 3 tricks)
    7. 12W 3S on stilts (needs 3 tricks)
    8. 11W 3S on stumps (needs 3 tricks)
    9. 8W 3S on stumps (needs 3 tricks)
    10. 8W 6S on stumps (needs 3 tricks)
    Your count is none of them.
    > try n 3
    1. stops at 5W, where the map shows only sand
    2. stops at 15W 6N, where the map shows crumb 3 (2E 2S away)
    3. stops at 10W 3N, where the map shows the rock (3E 1N away)
    4. stops at 9W 6N, where the map shows the rock (2E 2S away)
    5. stops at 7W 3N, where the map shows the rock (1N away)
    6. stops at 13W 3N, where the map shows crumb 3 (1N away)
    7. stops at 12W 6N, where the map shows crumb 3 (1W 2S away)
    8. stops at 11W, where the map shows only sand
    9. stops at 8W, where the map shows only sand
    And 1 more, which "where all" lists.
    > pick 10
    You sense nothing but sand.
    By your count, the cactus should be here. It isn't!
    That run ends at 8W 6S on stumps, 10W 6S on normal legs, 12W 6S on stilts.
    You believe you're at 8W 6S, on stumps.
    From there, crumb 1 is 3W, crumb 2 is 18E 9N, crumb 3 is 5W 10N.
    > where
    1. 5W 3S on stumps (needs 1 trick)
    2. 15W 3S on stilts (needs 2 tricks)
    3. 10W 3S on normal legs (needs 2 tricks)
    4. 9W 3S on stilts (needs 2 tricks)
    5. 7W 3S on normal legs (needs 2 tricks)
    6. 13W 3S on normal legs (needs 3 tricks)
    7. 12W 3S on stilts (needs 3 tricks)
    8. 11W 3S on stumps (needs 3 tricks)
    9. 8W 3S on stumps (needs 3 tricks)
    And 1 more, which "where all" lists.
    Your count is number 10.
    > assume normal
    You sense nothing but sand.
    By your count, crumb 1 should be here. It isn't!
    That run ends at 8W 6S on stumps, 10W 6S on normal legs, 12W 6S on stilts.
    You believe you're at 10W 6S, on normal legs.
    From there, crumb 1 is 1W, crumb 2 is 20E 9N, crumb 3 is 3W 10N.
    """
  with_tool(() => expect_transcript(56, transcript))
}

test "beside the nest, a pick chooses among the legs" with scenarios {
  transcript = """
    > e 6
    You sense nothing but sand.
    That run ends at 6E on stumps, 12E on normal legs, 18E on stilts.
    You believe you're at 12E, on normal legs.
    From there, crumb 1 is 2W 8N, crumb 2 is 1E 4S, crumb 3 is 22W 4S.
    > w 6
    You smell the nest (right here), so you're certainly at 0.
    You believe you're at 0, on normal legs.
    From there, crumb 1 is 10E 8N, crumb 2 is 13E 4S, crumb 3 is 10W 4S.
    > where
    1. 0 on normal legs (needs no tricks)
    2. 0 on stumps (needs 1 trick)
    3. 0 on stilts (needs 1 trick)
    Your count is number 1.
    > pick 3
    You smell the nest (right here), so you're certainly at 0.
    You believe you're at 0, on stilts.
    From there, crumb 1 is 10E 8N, crumb 2 is 13E 4S, crumb 3 is 10W 4S.
    > where
    1. 0 on normal legs (needs no tricks)
    2. 0 on stumps (needs 1 trick)
    3. 0 on stilts (needs 1 trick)
    Your count is number 3.
    """
  with_tool(() => expect_transcript(21, transcript))
}

test "the ending's believed path includes a pick" with scenarios {
  with_tool(() => {
    output = run_command("--role ant --seed 182", input: "nw 3\npick 3\ne 2\nquit\n").stdout
    expect output.lines().last_items(4).first_items(2) == [
      "  1  stumps              nw 3   6W 6N      3W 3N      3",
      "  2                      e 2    1W 3N      1W 3N",
    ]
  })
}

test "the ant's help has where, pick and try just above log" with scenarios {
  commands = """
      where           show each place that you could be in ("where all" for more)
      pick 2          move your count to that place and those legs
      try ne 4        see where a run would stop from each, without making it
      log             list your runs and what you sensed
    """
  with_tool(() => {
    expect run_command("--role ant --seed 5", input: "help\n").stdout.count(commands) == 2
  })
}

test "the trickster has no where, pick or try" with scenarios {
  with_tool(() => {
    output = run_command("--role trickster --seed 3", input: "where\npick 1\ntry ne 4\n").stdout
    expect output.count("Type pass, stilts, stumps, normal, or a move") == 3
    expect not output.contains("where all")
  })
}
