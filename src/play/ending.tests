// When a game ends, who wins it, and what's revealed then.
import server/scenarios { run_command }
import ./terminal { trickster_pages, with_tool }

test "quitting, or the end of the input, reveals the paths so far" with scenarios {
  with_tool(() => {
    ended = run_command("--role ant --seed 5", input: "e 4\nse 1\n")
    expect ended.exit_code == 0
    expect ended.stdout.contains("  2  stumps              se 1   10E 2S     9E 1S      1\n")
    expect run_command("--role ant --seed 5", input: " E 4\r\nSE1\nquit\nn 1\n") == ended
  })
}

test "the tricks are only revealed after the ant's last prompt" with scenarios {
  with_tool(() => {
    input = "e 4\nse 1\nhelp\nmap\nlog\n?\nn 13\n" + each("", "quit\n", "n 12\n".repeat(20))
    output = run_command("--role ant --seed 5", input: input).stdout
    pages = output.split_text("Your run?\n").list()
    for index, page in pages {
      for secret in ["Tricks played", "actual path", "  2  stumps", "9E 1S  "] {
        expect page.contains(secret) == (index == pages.size - 1)
      }
    }
  })
}

test "the computer ant cuts a run short, since that leaves it in range of home" with scenarios {
  last_lines = """
     11                      sw 3   13W 1N     13W 1N
     12                      e 12   1W 1N      1W 1N
    Tricks played: 3 of 3.
    The ant slips into its nest with every crumb. The ant wins.
    """
  with_tool(() => {
    typed: List<Text> = ["p", "stilts", "p", "stumps", "move bush s 3", "", "", "", "", "", "", ""]
    pages = trickster_pages("--seed 64 --level hard", typed)
    expect pages[10].contains("It's about to run sw 3, on its way to crumb 3.\n")
    expect pages[12].ends_with("{last_lines}\n")
  })
}
