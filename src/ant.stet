// The computer ant. It's given a journal and nothing else.
import ./chart { Chart, Landmark, Thing, things }
import ./grid { Direction, Run, Stride, max_steps }
import ./journal { Journal }
import ./route { Goal }
import ./tracker { Guess }

pub data Plan {
  run: Run,
  goal: Thing,
  checking: Landmark?,  // the landmark that it's going out of its way to see
}

// The rest are too unlikely to change a plan, and there can be thousands.
const guesses_weighed = 16

// The runs that the ant expects to lose if it's wrong about where it is and doesn't find out.
const cost_of_doubt = 2.0

// Among runs that are otherwise as good, this favors the one that ends nearest to its goal.
const cost_of_a_cell = 0.02

pub fn plan(journal: Journal) -> Plan uses nothing {
  guesses = tracker.track(journal)
  prospects = guesses.first_items(guesses_weighed).flat_map(guess => guess.with_any_legs())
  goals = Stride.all.map(stride => route.goals(journal.chart, journal.crumbs_left(), stride))

  var choices = List<Choice>()
  for direction in Direction.all {
    for steps in 1..=max_steps {
      choices.push(weigh(Run { direction, steps }, prospects, goals, journal.chart))
    }
  }

  boldest = cheapest(choices, 0.0)
  run = cheapest(choices, cost_of_doubt)

  likeliest = guesses[0].possibility
  stop = likeliest.position.after(run, likeliest.stride)
  landmark = Landmark.all.first_where(each => journal.chart.is_in_sight(:landmark(each), stop))
  Plan {
    run,
    goal: route.best_goal(goals[Int(likeliest.stride)], stop, likeliest.stride).thing,
    checking: if run == boldest { none } else { landmark },
  }
}

data Choice {
  run: Run,
  runs_to_go: F64,  // on average, if the ant then knew where it was
  doubt: F64,       // the chance that it senses nothing, and its best guess is wrong
}

fn cheapest(choices: [Choice], caution: F64) -> Run {
  best = choices.min_by(choice => choice.runs_to_go + caution * choice.doubt)
    else panic("there is always a run to make")
  best.run
}

// `goals` has a list for each stride.
fn weigh(run: Run, prospects: [Guess], goals: [List<Goal>], chart: Chart) -> Choice {
  var runs_to_go = 0.0, blind = List<Guess>()
  for prospect in prospects {
    moved = prospect.after(run)
    stop = moved.possibility.position
    stride = moved.possibility.stride
    goal = route.best_goal(goals[Int(stride)], stop, stride)
    cost = F64(goal.runs_from(stop, stride)) + cost_of_a_cell * F64(stop.distance(goal.place))
    runs_to_go += moved.chance * cost
    if not things.any(thing => chart.is_in_sight(thing, stop)) { blind.push(moved) }
  }

  var doubt = 0.0
  for rank, (_, chance) in tracker.positions(blind) {
    if rank > 0 { doubt += chance }
  }

  Choice { run, runs_to_go, doubt }
}
