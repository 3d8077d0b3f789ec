// What covers what on a map.
import server/scenarios { run_command }
import ./terminal { trickster_pages, with_tool }

test "a crumb covers a landmark that's moved onto it, on the map and in the ending" with scenarios {
  with_tool(() => {
    pages = trickster_pages("--seed 11302", ["move bush w 5", "quit"])
    expect pages[1].lines().has("  5S       1         b")
    expect pages[2].lines().has("  5S       1         b /")
  })
}

test "a crumb covers a landmark when the ant's map zooms out" with scenarios {
  with_tool(() => {
    output = run_command("--role ant --seed 10", input: "at 250e\nquit\n").stdout
    expect output.lines()
      .has("   0 1  H C 3   .   .   .   .   .   .   .   .   .   .   .   .   .   .  @")
  })
}
