// What each night of her first summer brings.
import ./fox { Name }
import ./point { Point }

// This is a function so that a claim can keep the foxes from it. No claim can see a constant's use,
// so the rules mustn't keep its answer in one.
pub fn nest() -> Point { Point(1000.0, 640.0) }

// A fox waits in the dunes at `lookout`, and then sets off on his usual round of the beach.
pub data Arrival { name: Name, lookout: Point, round: List<Point> }

pub data Plan {
  title: Text,
  forecast: Text,
  wind: Point,
  fish: List<Point>,
  arrivals: List<Arrival>,
}

pub fn arrival(name: Name, x: F64, stops: [(F64, F64)]) -> Arrival {
  Arrival { name, lookout: Point(x, 130.0), round: stops.map(stop => Point(stop.0, stop.1)) }
}

pub const nights: List<Plan> = [
  Plan {
    title: "A young fox",
    forecast: "A west wind carries the smell of the eggs across Bracken's path.",
    wind: Point(0.96, -0.28),
    fish: [Point(1860.0, 880.0), Point(150.0, 870.0)],
    arrivals: [arrival(:bracken, 900.0, [(1000.0, 330.0), (1340.0, 420.0), (1400.0, 850.0)])],
  },
  Plan {
    title: "Eyes in the dunes",
    forecast: "Sorrel comes first. Bracken watches from the dunes, and will see every flight.",
    wind: Point(-0.96, -0.28),
    fish: [Point(130.0, 860.0), Point(1780.0, 900.0)],
    arrivals: [
      arrival(:sorrel, 1100.0, [(1000.0, 290.0), (620.0, 300.0), (680.0, 850.0)]),
      arrival(:bracken, 1330.0, [(1250.0, 330.0), (880.0, 300.0), (760.0, 850.0)]),
    ],
  },
  Plan {
    title: "The long jumper",
    forecast: "Flint leaps further than you can run. When he crouches, dodge to one side.",
    wind: Point(0.6, 0.8),
    fish: [Point(1910.0, 830.0), Point(1700.0, 905.0), Point(110.0, 880.0)],
    arrivals: [
      arrival(:flint, 1150.0, [(1330.0, 400.0), (1400.0, 880.0), (900.0, 880.0)]),
      arrival(:bracken, 620.0, [(640.0, 520.0), (800.0, 860.0), (1300.0, 880.0)]),
      arrival(:sorrel, 880.0, [(950.0, 330.0), (1330.0, 560.0), (1080.0, 880.0)]),
    ],
  },
  Plan {
    title: "A wind off the sea",
    forecast: "The scent lies between the foxes and the fish. Limp close as you cross it, or go round by the shore.",
    wind: Point(0.0, -1.0),
    fish: [Point(90.0, 800.0), Point(230.0, 905.0), Point(400.0, 905.0)],
    arrivals: [
      arrival(:ash, 1420.0, [(1380.0, 320.0), (600.0, 280.0)]),
      arrival(:sorrel, 1680.0, [(1620.0, 330.0), (600.0, 260.0)]),
      arrival(:flint, 1280.0, [(1400.0, 300.0), (600.0, 250.0)]),
    ],
  },
  Plan {
    title: "The eggs are peeping",
    forecast: "They hatch at dawn. All four foxes are out, and none has forgotten a trick.",
    wind: Point(-0.6, -0.8),
    fish: [Point(100.0, 890.0), Point(1620.0, 905.0), Point(1790.0, 900.0), Point(1930.0, 800.0)],
    arrivals: [
      arrival(:bracken, 1080.0, [(1120.0, 330.0), (500.0, 300.0)]),
      arrival(:flint, 1400.0, [(1330.0, 360.0), (500.0, 290.0)]),
      arrival(:sorrel, 440.0, [(450.0, 330.0), (470.0, 600.0), (900.0, 500.0)]),
      arrival(:ash, 1600.0, [(1560.0, 320.0), (500.0, 290.0)]),
    ],
  },
]

expect nights.all(plan => plan.wind.length().is_near(1.0, 1e-9))
expect nights.all(plan => plan.fish.size >= plan.arrivals.size)
expect nights.all(plan => plan.fish.all(fish => fish.distance_to(nest()) > 650.0))

// Memories and the map go by a fox's name, so none may come twice in a night.
expect nights.all(plan => Set.of(plan.arrivals.map(it => it.name)).size == plan.arrivals.size)
