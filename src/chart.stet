// The map that both sides start with. It shows where everything stood before any trick.
import random
import ./grid { Point, nest }

pub type Crumb = first | second | third

pub table Landmark | symbol: Str {
  rock             | "R"
  cactus           | "C"
  bush             | "B"
  twig             | "T"
}

pub type Thing = nest | crumb(Crumb) | landmark(Landmark)

pub const things: List<Thing> = list_things()

fn list_things() -> List<Thing> {
  var all: List<Thing> = [:nest]
  for crumb in Crumb.all { all.push(:crumb(crumb)) }
  for landmark in Landmark.all { all.push(:landmark(landmark)) }
  all
}

pub const landmark_sight = 3
pub const ground_sight = 2

// How far away an ant that has stopped can sense this.
pub table Thing.sight(self) -> Int {
  :landmark(_)       => landmark_sight
  :nest or :crumb(_) => ground_sight
}

pub fn Thing.title(self) -> Text {
  match self {
    :nest => "the nest"
    :crumb(crumb) => "crumb {Int(crumb) + 1}"
    :landmark(landmark) => "the {landmark.name}"
  }
}

pub fn Thing.symbol(self) -> Text {
  match self {
    :nest => "H"
    :crumb(crumb) => "{Int(crumb) + 1}"
    :landmark(landmark) => landmark.symbol
  }
}

pub const legend = "H nest   1-3 crumbs   Rock Cactus Bush Twig"

pub data Chart { crumbs: [Point; 3], landmarks: [Point; 4] }

pub fn Chart.place(self, thing: Thing) -> Point {
  match thing {
    :nest => nest
    :crumb(crumb) => @crumbs[Int(crumb)]
    :landmark(landmark) => @landmarks[Int(landmark)]
  }
}

pub fn Chart.is_in_sight(self, thing: Thing, viewer: Point) -> Bool {
  viewer.distance(@place(thing)) <= thing.sight()
}

// Everything starts within this many cells of the nest, each way.
pub const extent = Point { east: 14, north: 8 }

const crumb_spacing = 10
const landmark_spacing = 5

pub fn Chart.scatter(edit rng: random.Rng) -> Chart {
  var chart = Chart { crumbs: [nest; 3], landmarks: [nest; 4] }
  while not is_spread([nest] + chart.crumbs, crumb_spacing) {
    for edit place in chart.crumbs { place = random_place(edit rng) }
  }

  while not is_spread(things.map(thing => chart.place(thing)), landmark_spacing) {
    for edit place in chart.landmarks { place = random_place(edit rng) }
  }

  chart
}

fn random_place(edit rng: random.Rng) -> Point {
  Point {
    east: rng.between(-extent.east, extent.east),
    north: rng.between(-extent.north, extent.north),
  }
}

fn is_spread(places: [Point], spacing: Int) -> Bool {
  for index, place in places {
    if places[..index].any(other => other.distance(place) < spacing) { return false }
  }

  true
}
