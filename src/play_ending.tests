// When a game ends, who wins it, and what's revealed then.
import server/scenarios { run_command }
import ./terminal { expect_ending, with_tool }

test "quitting, or the end of the input, reveals the paths so far" with scenarios {
  with_tool(() => {
    ended = run_command("--role ant --seed 5", input: "e 4\nse 1\n")
    expect ended.exit_code == 0
    expect ended.stdout.contains("  2  stumps              se 1   10E 2S     9E 1S      1\n")
    expect run_command("--role ant --seed 5", input: " E 4\r\nSE1\nquit\nn 1\n") == ended
  })
}

test "the tricks are only revealed after the ant's last prompt" with scenarios {
  with_tool(() => {
    input = "e 4\nse 1\nhelp\nmap\nlog\n?\nn 13\n" + each("", "quit\n", "n 12\n".repeat(20))
    output = run_command("--role ant --seed 5", input: input).stdout
    pages = output.split_text("Your run?\n").list()
    for index, page in pages {
      for secret in ["Tricks played", "actual path", "  2  stumps", "9E 1S  "] {
        expect page.contains(secret) == (index == pages.size - 1)
      }
    }
  })
}

test "a human ant wins by picking its way home" with scenarios {
  last_lines = """
      1  stumps              se 4   8E 8S      4E 4S      4
      2                      se 4   8E 8S      8E 8S
      3                      ne 1   9E 7S      9E 7S
      4                      w 12   3W 7S      3W 7S
      5  stilts              w 7    10W 7S     24W 7S     14
      6                      e 12   12W 7S     12E 7S     24
      7                      w 7    9W 7S      9W 7S
      8                      n 3    9W 2N      9W 2N
      9                      w 1    12W 2N     12W 2N
     10                      e 4    2N         2N
     11                      s 1    1S         1S
    Tricks played: 2 of 3.
    You tumble into the cool of the nest with every crumb. You win!
    """
  input = "se 4\npick 1\nse 4\nne 1\nw 12\nw 7\nlog\npick 1\ne 12\nw 7\nn 3\nw 1\ne 4\ns 1\n"
  with_tool(() => expect_ending("--role ant --seed 28", input, last_lines))
}

test "the heat beats a human ant, and what's typed after that is ignored" with scenarios {
  last_lines = """
      1  stilts              ne 12  24E 24N    36E 36N    12
      2  stumps              e 9    42E 24N    45E 36N    12
      3                      s 11   42E 2N     45E 25N    23
      4                      ne 12  66E 26N    57E 37N    11
      5                      e 9    84E 26N    66E 37N    18
      6                      s 11   84E 4N     66E 26N    22
      7                      ne 12  108E 28N   78E 38N    30
      8                      e 9    126E 28N   87E 38N    39
      9                      s 11   126E 6N    87E 27N    39
     10                      ne 12  150E 30N   99E 39N    51
     11                      e 9    168E 30N   108E 39N   60
     12                      s 11   168E 8N    108E 28N   60
    Tricks played: 2 of 3.
    The sand is too hot to cross. The heat wins, and so does the trickster.
    """
  input = "ne 12\ne 9\ns 11\n".repeat(4) + "n 1\nhelp\n"
  with_tool(() => expect_ending("--role ant --seed 1 --level hard", input, last_lines))
}

test "the trickster wins when the heat catches the ant" with scenarios {
  last_lines = """
      1  stilts              se 4   8E 8S      12E 12S    4
      2  rock moved 2N       n 1    12E 9S     12E 9S
      3                      w 9    15W 9S     15W 9S
      4  stumps              n 2    15W 3S     15W 7S     4
      5                      ne 1   14W 6S     14W 6S
      6                      n 2    14W 4S     14W 4S
      7                      n 1    14W 3S     14W 3S
      8                      e 5    9W 3S      9W 3S
      9                      e 9    3S         3S
     10                      sw 2   2W 5S      2W 5S
    Tricks played: 3 of 3.
    The sand is too hot to cross, and the ant is still out. You win!
    """
  input = "\nstilts\nstilts\nmove rock n 7\nmove r north 2\nmove rock s 2\np\nstumps\nnormal\n"
    + "\n".repeat(6)
  with_tool(() => expect_ending("--role trickster --seed 4 --level easy", input, last_lines))
}
