// The runs and tricks that the computer chooses.
import server/scenarios
import ./terminal { expect_ending, trickster_pages, with_tool }

test "the computer ant cuts a run short, since that leaves it in range of home" with scenarios {
  last_lines = """
     11                      sw 3   13W 1N     13W 1N
     12                      e 12   1W 1N      1W 1N
    Tricks played: 3 of 3.
    The ant slips into its nest with every crumb. The ant wins.
    """
  with_tool(() => {
    typed: List<Text> = ["p", "stilts", "p", "stumps", "move bush s 3", "", "", "", "", "", "", ""]
    pages = trickster_pages("--seed 64 --level hard", typed)
    expect pages[10].contains("It's about to run sw 3, on its way to crumb 3.\n")
    expect pages[12].ends_with("{last_lines}\n")
  })
}

test "the computer ant gets home on a map that had to be drawn again" with scenarios {
  last_lines = """
      1                      s 2    4S         4S
      2                      nw 5   10W 6N     10W 6N
      3                      e 11   12E 6N     12E 6N
      4                      s 4    12E 2S     12E 2S
      5                      nw 1   10E        10E
      6                      w 5    0          0
    Tricks played: 0 of 3.
    The ant slips into its nest with every crumb. The ant wins.
    """
  options = "--role trickster --seed 580019 --level easy"
  with_tool(() => expect_ending(options, "p\n".repeat(6), last_lines))
}

// An imagined ant that searched for a sure win would have the last trick held back until later.
test "the computer ant's endgame doesn't change the tricks that a player meets" with scenarios {
  last_lines = """
      1                      e 7    14E        14E
      2  stumps              s 4    14E 8S     14E 4S     4
      3                      w 12   10W 8S     2E 4S      12
      4  normal legs         n 7    10W 6N     2E 10N     12
      5  stumps              se 5   4S         7E 5N      9
    Tricks played: 3 of 3.
    You leave the game unfinished.
    """
  input = "e 7\ns 4\nw 12\nn 7\nse 5\nquit\n"
  with_tool(() => expect_ending("--role ant --seed 168 --level hard", input, last_lines))
}
