// The forms that a line can take, and the replies to one that's refused.
import server/scenarios { run_command }
import ./terminal { expect_ending, expect_transcript, trickster_pages, with_tool }

test "capitals, spaces, long directions and a landmark's letter are all read" with scenarios {
  transcript = """
    > north 3
    You see the rock (2W 2S away)! Unless it has moved, you're at 9N.
    That run ends at 3N on stumps, 6N on normal legs, 9N on stilts.
    You believe you're at 6N, on normal legs.
    From there, crumb 1 is 10E 2N, crumb 2 is 10E 10S, crumb 3 is 14W 3S.
    > trust rock
    You see the rock (2W 2S away), as your count expects.
    That run ends at 3N on stumps, 6N on normal legs, 9N on stilts.
    You believe you're at 9N, on stilts.
    From there, crumb 1 is 10E 1S, crumb 2 is 10E 13S, crumb 3 is 14W 6S.
    > try se 2
    1. stops at 6E 3N, where the map shows only sand
    2. stops at 4E 2N, where the map shows only sand
    > se 2
    You sense nothing but sand.
    That run ends at 2E 7N on stumps, 4E 5N on normal legs, 6E 3N on stilts.
    You believe you're at 6E 3N, on stilts.
    From there, crumb 1 is 4E 5N, crumb 2 is 4E 7S, crumb 3 is 20W.
    > assume stumps
    You sense nothing but sand.
    That run ends at 2E 7N on stumps, 4E 5N on normal legs, 6E 3N on stilts.
    You believe you're at 2E 7N, on stumps.
    From there, crumb 1 is 8E 1N, crumb 2 is 8E 11S, crumb 3 is 16W 4S.
    """
  last_lines = """
      1  rock moved 3S       n 3    6N         6N
      2  stumps              se 2   6E 3N      2E 4N      4
    Tricks played: 2 of 3.
    You leave the game unfinished.
    """
  loose = "  North  3 \ntrust R\ntry se2\nSE2\nAssume stumps\nq\n"
  plain = "north 3\ntrust rock\ntry se 2\nse 2\nassume stumps\nquit\n"
  options = "--role ant --seed 7"
  with_tool(() => {
    expect_transcript(7, transcript)
    expect_ending(options, plain, last_lines)
    expect run_command(options, input: loose) == run_command(options, input: plain)
  })
}

test "the trickster is told why each line is refused" with scenarios {
  hint = `Type pass, stilts, stumps, normal, or a move of 1 to 6 like "move rock ne 3".`
  with_tool(() => {
    pages = trickster_pages("--seed 4 --level easy", [
      "", "stilts", "stilts", "move rock n 7", "move r north 2", "move rock s 2", "p", "stumps",
      "normal",
    ])
    expect pages[1] == "{hint}\nYou have 3 tricks. Play one, or pass?\n"
    expect pages[3] == "The ant is on those already.\nYou have 2 tricks. Play one, or pass?\n"
    expect pages[4] == "{hint}\nYou have 2 tricks. Play one, or pass?\n"
    expect pages[6]
      == "Each landmark can only be moved once.\nYou have 1 trick. Play one, or pass?\n"
    expect pages[7].contains("Its odds:    15W 9S 97%, 3E 9S 1%, 6W 9S 1%\n")
    expect pages[9]
      == "You have no tricks left.\nYour tricks are spent. Press Enter to watch it run.\n"
  })
}
