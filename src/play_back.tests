// The trickster's `back`.
import server/scenarios
import ./terminal { expect_transcript, trickster_pages, with_tool }

test "a pass too many is taken back, and a trick is played on that run" with scenarios {
  last_lines = """
      1                      nw 2   4W 4N      4W 4N
      2  stilts              w 5    14W 4N     19W 4N     5
    Tricks played: 1 of 3.
    You leave the game unfinished.
    """
  with_tool(() => {
    pages = trickster_pages("--seed 3", ["p", "p", "back", "stilts", "quit"])
    expect pages[2].contains("It's 45 C, with 10 runs left. Crumbs gathered: 1 of 3.\n")
    expect pages[3].contains("It's 44 C, with 11 runs left. Crumbs gathered: 0 of 3.\n")
    expect pages[3].contains("It's about to run w 5, on its way to crumb 2.\n")
    expect pages[3..] == trickster_pages("--seed 3", ["p", "stilts", "quit"])[1..]
    expect pages[5].ends_with("Off by\n{last_lines}\n")
  })
}

test "nothing can be taken back before the first run" with scenarios {
  refusal = "No run can be taken back.\nYou have 3 tricks. Play one, or pass?\n"
  with_tool(() => {
    pages = trickster_pages("--seed 3", ["back", "p", "back", "back", "quit"])
    expect pages[1] == refusal and pages[3] == pages[0]
    expect pages[4..] == [refusal, "You leave the game unfinished.\n"]
  })
}

test "back says when it's a trick that stops it" with scenarios {
  refusal = """
    That run had a trick, so it can't be taken back.
    You have 2 tricks. Play one, or pass?
    """
  with_tool(() => {
    pages = trickster_pages("--seed 3", ["back", "stilts", "back", "p", "back", "back", "quit"])
    expect pages[1] == "No run can be taken back.\nYou have 3 tricks. Play one, or pass?\n"
    expect pages[3] == "{refusal}\n" and pages[5] == pages[2] and pages[6] == pages[3]
    expect pages[7] == trickster_pages("--seed 3", ["stilts", "quit"])[2]
  })
}

test "two passes are taken back, and the trick before them stays" with scenarios {
  last_lines = """
      1                      nw 2   4W 4N      4W 4N
      2  stilts              w 5    14W 4N     19W 4N     5
      3  twig moved 2S       e 2    13W 4N     13W 4N
    Tricks played: 2 of 3.
    You leave the game unfinished.
    """
  with_tool(() => {
    pages = trickster_pages("--seed 3", [
      "p", "stilts", "p", "pass", "back", "back", "move twig s 2", "quit",
    ])
    expect pages[5] == pages[3]
    expect pages[6..] == trickster_pages("--seed 3", ["p", "stilts", "move twig s 2", "quit"])[2..]
    expect pages[8].ends_with("Off by\n{last_lines}\n")
  })
}

test "a run that Enter let go is taken back too" with scenarios {
  last_lines = """
      3  normal legs         se 1   4W 4N      3W 3N      1
      4                      w 6    15W 3N     15W 3N
    Tricks played: 3 of 3.
    You leave the game unfinished.
    """
  with_tool(() => {
    options = "--seed 7 --level easy"
    pages = trickster_pages(options, ["stilts", "stumps", "normal", "", "", "back", "quit"])
    expect pages[6].ends_with("Your tricks are spent. Press Enter to watch it run.\n")
    expect pages[6..] == trickster_pages(options, ["stilts", "stumps", "normal", "", "quit"])[4..]
    expect pages[7].ends_with("{last_lines}\n")
  })
}

test "lines that made no run don't count, and the help has back" with scenarios {
  mistyped = """
    Type pass, stilts, stumps, normal, or a move of 1 to 6 like "move rock ne 3".
    You have 3 tricks. Play one, or pass?
    """
  help = """
      move rock ne 3            move a landmark 3 cells (n ne e se s sw w nw)
      back                      take back the ant's last run
      map, help, quit
    """
  with_tool(() => {
    pages =
      trickster_pages("--seed 3", ["p", "p", "back 2", "map", "normal", "help", "BACK", "quit"])
    expect pages[3] == "{mistyped}\n" and pages[4] == pages[2] and pages[6].contains(help)
    expect pages[7..] == trickster_pages("--seed 3", ["p", "quit"])[1..]
  })
}

test "a game with a run taken back still ends at once, and for good" with scenarios {
  last_lines = """
      6                      sw 4   6E         6E
      7                      w 3    0          0
    Tricks played: 0 of 3.
    The ant slips into its nest with every crumb. The ant wins.
    """
  with_tool(() => {
    options = "--seed 5 --level hard"
    typed: List<Text> = ["p", "p", "p", "p", "p", "p", "back", "p", "p"]
    pages = trickster_pages(options, typed)
    expect pages[7..] == trickster_pages(options, ["p", "p", "p", "p", "p", "p", "p"])[5..]
    expect pages[9].ends_with("{last_lines}\n")
    expect trickster_pages(options, typed + ["back"]) == pages
  })
}

test "the ant has no back" with scenarios {
  transcript = """
    > back
    Give a direction and 1 to 12 steps, as in "ne 4", or "help".
    """
  with_tool(() => expect_transcript(182, transcript, after: ["nw 3"]))
}
