// The computer ant. It's given a journal and nothing else.
import ./belief { Belief }
import ./chart { Chart, Landmark, Thing }
import ./endgame
import ./grid { Direction, Run, Stride, max_steps, nest, reach }
import ./journal { Journal, Sighting }
import ./route { Goal }
import ./tracker { Guess }

pub data Plan {
  run: Run,
  belief: Belief,  // its likeliest guess
  goal: Thing,
  checking: Landmark?,  // the landmark that it's going out of its way to see
}

// The rest are too unlikely to change a plan, and there can be thousands.
const guesses_weighed = 16

// The runs that the ant expects to lose if it's wrong about where it is and doesn't find out.
const cost_of_doubt = 3.0

// Among runs that are otherwise as good, this favors the one that ends nearest to its goal.
const cost_of_a_cell = 0.02

// It goes by the odds, unless that would throw away a sure win.
pub fn plan(journal: Journal) -> Plan uses nothing {
  outlook = Outlook(journal)
  outlook.explain(outlook.decide())
}

// What it would do if it never looked for a sure win.
pub fn plan_by_odds(journal: Journal) -> Plan uses nothing {
  outlook = Outlook(journal)
  outlook.explain(outlook.decide_by_odds())
}

// What the ant makes of its journal, before it thinks of any run.
data Outlook {
  journal: read Journal,
  guesses: List<Guess>,
  likeliest: Guess,
  goals: List<List<Goal>>,  // for each stride
}

fn Outlook.new(journal: Journal) -> Outlook {
  guesses = tracker.track(journal)
  likeliest = best_guess(guesses)
  goals = Stride.all.map(stride => route.goals(journal.chart, journal.crumbs_left(), stride))
  Outlook { journal, guesses, likeliest, goals }
}

// A detour is a run that the ant only prefers because it may be wrong about where it is.
data Decision { run: Run, is_detour: Bool }

fn Outlook.decide(self) -> Decision {
  usual = @decide_by_odds()
  winning = @sure_wins()
  if winning.is_empty() or winning.has(usual.run) { return usual }
  Decision { run: cheapest(@weigh_each(winning), cost_of_doubt), is_detour: false }
}

fn Outlook.decide_by_odds(self) -> Decision {
  is_last_chance = @journal.runs_left() == 1 and @journal.crumbs_left().is_empty()
  choices = @weigh_each(if is_last_chance { likeliest_runs_home(@guesses) } else { every_run() })
  run = cheapest(choices, cost_of_doubt)
  Decision { run, is_detour: run != cheapest(choices, 0.0) }
}

// The runs that keep a sure win. There are none unless the ant must have one place and one kind of
// legs, with no trick left to change them.
fn Outlook.sure_wins(self) -> List<Run> {
  belief = @likeliest.possibility.belief
  is_certain =
    @guesses.all(guess => guess.possibility.belief == belief and guess.possibility.tricks_left == 0)
  if is_certain { endgame.winning_runs(@journal, belief, every_run()) } else { [] }
}

fn Outlook.weigh_each(self, runs: [Run]) -> List<Choice> {
  prospects = @guesses.first_items(guesses_weighed).flat_map(guess => guess.with_any_legs())
  runs.map(run => weigh(run, prospects, @goals, @journal.chart))
}

// Says what the run is for, going by the likeliest guess.
fn Outlook.explain(self, decision: Decision) -> Plan {
  stop = @likeliest.after(decision.run).possibility
  Belief { position, stride } = stop.belief
  landmark =
    Landmark.all.first_where(each => stop.sighting(:landmark(each), @journal.chart) is not none)
  Plan {
    run: decision.run,
    belief: @likeliest.possibility.belief,
    goal: route.best_goal(@goals[Int(stride)], position, stride).thing,
    checking: if decision.is_detour { landmark } else { none },
  }
}

fn every_run() -> List<Run> {
  var runs = List<Run>()
  for direction in Direction.all {
    for steps in 1..=max_steps { runs.push(Run { direction, steps }) }
  }

  runs
}

// On the last run, it's no use to end near the nest or to know the way. Any guess may be the only
// hope, however unlikely.
fn likeliest_runs_home(guesses: [Guess]) -> List<Run> {
  prospects = guesses.flat_map(guess => guess.with_any_legs())
  var best = 0.0
  for run in every_run() { best = max(best, chance_of_home(run, prospects)) }
  every_run().filter(run => chance_of_home(run, prospects) == best)
}

fn chance_of_home(run: Run, prospects: [Guess]) -> F64 {
  prospects
    .filter(prospect => prospect.after(run).possibility.belief.position.distance(nest) <= reach)
    .sum(prospect => prospect.chance)
}

// The likeliest way to have got to the likeliest position.
fn best_guess(guesses: [Guess]) -> Guess {
  (position, _) = tracker.positions(guesses)[0]
  guesses.first_where(each => each.possibility.belief.position == position)
    else panic("each position comes from a guess")
}

data Choice {
  run: Run,
  runs_to_go: F64,  // on average, if the ant then knew where it was
  doubt: F64,       // the chance that it's then wrong about its position or its stride
}

fn cheapest(choices: [Choice], caution: F64) -> Run {
  best = choices.min_by(choice => choice.runs_to_go + caution * choice.doubt)
    else panic("there is always a run to make")
  best.run
}

// `goals` has a list for each stride.
fn weigh(run: Run, prospects: [Guess], goals: [List<Goal>], chart: Chart) -> Choice {
  stops = prospects.map(prospect => prospect.after(run))
  var runs_to_go = 0.0
  for stop in stops {
    Belief { position, stride } = stop.possibility.belief
    goal = route.best_goal(goals[Int(stride)], position, stride)
    cells = position.distance(goal.place)
    runs_to_go += stop.chance
      * (F64(goal.runs_from(position, stride)) + cost_of_a_cell * F64(cells))
  }

  Choice { run, runs_to_go, doubt: doubt_after(stops, chart) }
}

// Of the stops that look alike, the ant will believe in the likeliest. This adds up the others.
fn doubt_after(stops: [Guess], chart: Chart) -> F64 {
  var chances = Map<(Sighting?, Belief), F64>()
  for stop in stops {
    Guess { possibility, chance } = stop
    view = possibility.first_sighting(chart)
    chances.get_or_insert((view, possibility.belief), 0.0) += chance
  }

  var likeliest = Map<Sighting?, F64>()
  for (view, _), chance in chances {
    edit best = likeliest.get_or_insert(view, 0.0)
    best = max(best, chance)
  }

  chances.values().sum() - likeliest.values().sum()
}
