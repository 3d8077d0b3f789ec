// The shortest way to fetch the crumbs and get home, supposing that no more tricks are played.
import ./chart { Chart, Crumb, Thing }
import ./grid { Point, Stride, nest }

// Somewhere to head for, and about how many runs the rest of the trip takes from there.
pub data Goal { thing: Thing, place: Point, runs_after: Int }

pub fn Goal.runs_from(self, position: Point, stride: Stride) -> Int {
  position.runs_to(@place, stride) + @runs_after
}

// Each of the crumbs, or the nest if there are none.
pub fn goals(chart: Chart, crumbs: [Crumb], stride: Stride) -> List<Goal> {
  if crumbs.is_empty() { return [Goal { thing: :nest, place: nest, runs_after: 0 }] }
  crumbs.map(crumb => {
    place = chart.place(:crumb(crumb))
    next = best_goal(goals(chart, crumbs.filter(other => other != crumb), stride), place, stride)
    Goal { thing: :crumb(crumb), place, runs_after: next.runs_from(place, stride) }
  })
}

pub fn best_goal(choices: [Goal], position: Point, stride: Stride) -> Goal {
  choices.min_by(goal => (goal.runs_from(position, stride), position.distance(goal.place)))
    else panic("the nest is a goal when nothing else is")
}

pub fn runs_needed(chart: Chart, crumbs: [Crumb], position: Point, stride: Stride) -> Int {
  best_goal(goals(chart, crumbs, stride), position, stride).runs_from(position, stride)
}

// The runs that the whole trip takes on normal legs.
pub fn par(chart: Chart) -> Int { runs_needed(chart, Crumb.all, nest, :normal) }
