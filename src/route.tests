import ./samples { at, sample_chart }

expect par(sample_chart) == 4

test "takes a far crumb first if a near one is on the way home" {
  choices = goals(sample_chart, [:first, :second], :normal)
  expect best_goal(choices, at(12, 2), :normal).thing == :crumb(:second)
}

test "heads home with the last crumb" {
  expect best_goal(goals(sample_chart, [], :normal), at(12, 8), :normal).thing == :nest
}
