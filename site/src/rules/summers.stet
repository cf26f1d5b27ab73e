// Where she nests in each of her five summers, and what its nights bring. Those don't depend on the
// scrape that she picks.
import json { Json }
import ./fox { Name }
import ./plans { Arrival, Plan }
import ./point { Point }

pub const summer_count = 5
pub const night_count = 5

// The three scrapes that she's offered after each winter.
pub table Pick | title: Str {
  west         | "West scrape"
  middle       | "Middle scrape"
  east         | "East scrape"
}

pub Pick is Json

// Every place where she can nest. Her first summer has just one, so she has no pick then.
//
// This is a function so that a claim can keep the foxes from it. No claim can see a constant's use,
// so none of its answers may be kept in a constant that a fox's code could reach.
pub fn scrape(summer: Int, pick: Pick?) -> Point {
  require 1 <= summer <= summer_count and (pick is none) == (summer == 1)

  offers: [[Point]] = [
    [Point(1000.0, 640.0)],
    [Point(780.0, 560.0), Point(1000.0, 860.0), Point(1220.0, 540.0)],
    [Point(1430.0, 660.0), Point(1660.0, 870.0), Point(1780.0, 500.0)],
    [Point(330.0, 720.0), Point(560.0, 510.0), Point(760.0, 810.0)],
    [Point(940.0, 500.0), Point(1090.0, 780.0), Point(1330.0, 580.0)],
  ]

  offers[summer - 1][if pick is some(chosen) { Int(chosen) } else { 0 }]
}

pub fn first_nest() -> Point { scrape(1, none) }

pub fn plan(summer: Int, night: Int) -> Plan { nights[summer - 1][night - 1] }

fn arrival(name: Name, x: F64, stops: [(F64, F64)]) -> Arrival {
  Arrival { name, lookout: Point(x, 130.0), round: stops.map(stop => Point(stop.0, stop.1)) }
}

// A wind that blows this many degrees clockwise from the east.
fn blowing(degrees: Int) -> Point { Point.at_angle(F64(degrees).to_radians()) }

const nights: List<List<Plan>> = [
  first_summer,
  second_summer,
  third_summer,
  fourth_summer,
  fifth_summer,
]

const first_summer: List<Plan> = [
  Plan {
    title: "A young fox",
    forecast: "A west wind carries the smell of the eggs across Bracken's path.",
    wind: Point(0.96, -0.28),
    fish: [Point(1860.0, 880.0), Point(150.0, 870.0)],
    arrivals: [arrival(:bracken, 900.0, [(1000.0, 330.0), (1340.0, 420.0), (1400.0, 850.0)])],
  },
  Plan {
    title: "Eyes in the dunes",
    forecast: "Sorrel comes first. Bracken watches from the dunes, and will see every flight.",
    wind: Point(-0.96, -0.28),
    fish: [Point(130.0, 860.0), Point(1780.0, 900.0)],
    arrivals: [
      arrival(:sorrel, 1100.0, [(1000.0, 290.0), (620.0, 300.0), (680.0, 850.0)]),
      arrival(:bracken, 1330.0, [(1250.0, 330.0), (880.0, 300.0), (760.0, 850.0)]),
    ],
  },
  Plan {
    title: "The long jumper",
    forecast: "Flint leaps further than you can run. When he crouches, dodge to one side.",
    wind: Point(0.6, 0.8),
    fish: [Point(1910.0, 830.0), Point(1700.0, 905.0), Point(110.0, 880.0)],
    arrivals: [
      arrival(:flint, 1150.0, [(1330.0, 400.0), (1400.0, 880.0), (900.0, 880.0)]),
      arrival(:bracken, 620.0, [(640.0, 520.0), (800.0, 860.0), (1300.0, 880.0)]),
      arrival(:sorrel, 880.0, [(950.0, 330.0), (1330.0, 560.0), (1080.0, 880.0)]),
    ],
  },
  Plan {
    title: "A wind off the sea",
    forecast: "The scent lies between the foxes and the fish. Limp close as you cross it, or go round by the shore.",
    wind: Point(0.0, -1.0),
    fish: [Point(90.0, 800.0), Point(230.0, 905.0), Point(400.0, 905.0)],
    arrivals: [
      arrival(:ash, 1420.0, [(1380.0, 320.0), (600.0, 280.0)]),
      arrival(:sorrel, 1680.0, [(1620.0, 330.0), (600.0, 260.0)]),
      arrival(:flint, 1280.0, [(1400.0, 300.0), (600.0, 250.0)]),
    ],
  },
  Plan {
    title: "The eggs are peeping",
    forecast: "They hatch at dawn. All four foxes are out, and none has forgotten a trick.",
    wind: Point(-0.6, -0.8),
    fish: [Point(100.0, 890.0), Point(1620.0, 905.0), Point(1790.0, 900.0), Point(1930.0, 800.0)],
    arrivals: [
      arrival(:bracken, 1080.0, [(1120.0, 330.0), (500.0, 300.0)]),
      arrival(:flint, 1400.0, [(1330.0, 360.0), (500.0, 290.0)]),
      arrival(:sorrel, 440.0, [(450.0, 330.0), (470.0, 600.0), (900.0, 500.0)]),
      arrival(:ash, 1600.0, [(1560.0, 320.0), (500.0, 290.0)]),
    ],
  },
]

const second_summer: List<Plan> = [
  Plan {
    title: "Back on the shingle",
    forecast: "A south-west wind blows the scent up the beach. There's a fish at each end.",
    wind: blowing(303),
    fish: [Point(110.0, 870.0), Point(1870.0, 890.0)],
    arrivals: [
      arrival(:bracken, 480.0, [(400.0, 280.0), (1380.0, 650.0)]),
      arrival(:flint, 1560.0, [(1740.0, 310.0), (930.0, 400.0)]),
    ],
  },
  Plan {
    title: "The long way down",
    forecast: "A north-east wind carries the scent toward the sea. Sorrel comes first.",
    wind: blowing(140),
    fish: [Point(1900.0, 820.0), Point(1810.0, 905.0), Point(90.0, 800.0)],
    arrivals: [
      arrival(:sorrel, 1520.0, [(1600.0, 290.0), (1160.0, 900.0), (660.0, 670.0)]),
      arrival(:ash, 520.0, [(370.0, 280.0), (880.0, 760.0), (1160.0, 870.0)]),
    ],
  },
  Plan {
    title: "A mean tide",
    forecast: "A west wind, and the only fish lies to the west. Flint comes first.",
    wind: blowing(350),
    fish: [Point(130.0, 890.0)],
    arrivals: [
      arrival(:flint, 420.0, [(650.0, 280.0), (1500.0, 750.0)]),
      arrival(:bracken, 1640.0, [(1520.0, 310.0), (1220.0, 330.0), (1370.0, 900.0)]),
    ],
  },
  Plan {
    title: "Old Ash leads",
    forecast: "A south-east wind carries the scent toward the dunes. Old Ash comes first, and two more are watching.",
    wind: blowing(220),
    fish: [Point(70.0, 760.0), Point(170.0, 905.0), Point(1920.0, 860.0)],
    arrivals: [
      arrival(:ash, 1620.0, [(1420.0, 280.0), (620.0, 580.0)]),
      arrival(:sorrel, 1400.0, [(1550.0, 280.0), (640.0, 640.0)]),
      arrival(:bracken, 250.0, [(180.0, 350.0), (1370.0, 610.0)]),
    ],
  },
  Plan {
    title: "A full house",
    forecast: "A south wind lays the scent across every path. All four foxes are out.",
    wind: blowing(262),
    fish: [Point(60.0, 700.0), Point(150.0, 900.0), Point(1830.0, 900.0), Point(1940.0, 770.0)],
    arrivals: [
      arrival(:sorrel, 430.0, [(350.0, 310.0), (1420.0, 640.0)]),
      arrival(:bracken, 1600.0, [(1630.0, 310.0), (640.0, 500.0)]),
      arrival(:flint, 1780.0, [(1560.0, 280.0), (640.0, 630.0)]),
      arrival(:ash, 300.0, [(330.0, 300.0), (1380.0, 620.0)]),
    ],
  },
]

const third_summer: List<Plan> = [
  Plan {
    title: "The far end",
    forecast: "An east wind sends the scent back along the beach. The fish lie to the west.",
    wind: blowing(185),
    fish: [Point(700.0, 905.0), Point(420.0, 880.0)],
    arrivals: [
      arrival(:sorrel, 900.0, [(1050.0, 280.0), (1460.0, 800.0)]),
      arrival(:ash, 1150.0, [(1040.0, 310.0), (1520.0, 870.0)]),
    ],
  },
  Plan {
    title: "Slim pickings",
    forecast: "A south wind, and the only fish lies to the west. Bracken comes first.",
    wind: blowing(250),
    fish: [Point(640.0, 890.0)],
    arrivals: [
      arrival(:bracken, 1000.0, [(1050.0, 320.0), (1270.0, 560.0), (1820.0, 370.0)]),
      arrival(:flint, 760.0, [(960.0, 360.0), (1900.0, 570.0)]),
    ],
  },
  Plan {
    title: "The long rounds",
    forecast: "A north-west wind carries the scent toward the sea. Flint comes first, and the fish lie to the west.",
    wind: blowing(50),
    fish: [Point(760.0, 900.0), Point(470.0, 905.0), Point(240.0, 860.0)],
    arrivals: [
      arrival(:flint, 1120.0, [(1200.0, 320.0), (1870.0, 750.0), (1530.0, 870.0)]),
      arrival(:sorrel, 820.0, [(860.0, 290.0), (1900.0, 830.0), (1500.0, 900.0)]),
      arrival(:ash, 560.0, [(670.0, 280.0), (1870.0, 740.0), (1470.0, 880.0)]),
    ],
  },
  Plan {
    title: "One goes hungry",
    forecast: "A south-west wind blows the scent up the beach. Old Ash comes first, and the fish lie to the west.",
    wind: blowing(325),
    fish: [Point(730.0, 905.0), Point(520.0, 890.0)],
    arrivals: [
      arrival(:ash, 980.0, [(1130.0, 310.0), (1900.0, 600.0)]),
      arrival(:bracken, 1200.0, [(1200.0, 280.0), (1890.0, 610.0)]),
      arrival(:sorrel, 700.0, [(680.0, 280.0), (1900.0, 580.0)]),
    ],
  },
  Plan {
    title: "A fish for every fox",
    forecast: "A north-east wind, and the fish lie to the west. All four foxes are out.",
    wind: blowing(145),
    fish: [Point(770.0, 905.0), Point(590.0, 880.0), Point(400.0, 905.0), Point(200.0, 880.0)],
    arrivals: [
      arrival(:bracken, 860.0, [(1000.0, 320.0), (1790.0, 900.0)]),
      arrival(:flint, 1180.0, [(1050.0, 360.0), (1470.0, 880.0), (1820.0, 870.0)]),
      arrival(:ash, 620.0, [(610.0, 350.0), (1830.0, 900.0)]),
      arrival(:sorrel, 400.0, [(610.0, 280.0), (1830.0, 900.0)]),
    ],
  },
]

const fourth_summer: List<Plan> = [
  Plan {
    title: "Among the boulders",
    forecast: "A west wind sends the scent out to meet them. The fish lie to the east.",
    wind: blowing(5),
    fish: [Point(1800.0, 905.0), Point(1930.0, 840.0)],
    arrivals: [
      arrival(:flint, 1080.0, [(1160.0, 310.0), (640.0, 890.0)]),
      arrival(:bracken, 1340.0, [(1170.0, 320.0), (630.0, 880.0)]),
    ],
  },
  Plan {
    title: "Three hard foxes",
    forecast: "A south wind carries the scent toward the dunes. Old Ash comes first, and the fish lie to the east.",
    wind: blowing(275),
    fish: [Point(1820.0, 890.0), Point(1940.0, 780.0)],
    arrivals: [
      arrival(:ash, 1200.0, [(950.0, 300.0), (470.0, 370.0)]),
      arrival(:sorrel, 980.0, [(1110.0, 280.0), (220.0, 590.0)]),
      arrival(:flint, 1480.0, [(1230.0, 300.0), (320.0, 590.0)]),
    ],
  },
  Plan {
    title: "A wind off the dunes",
    forecast: "A north wind carries the scent toward the sea. Bracken comes first, and the fish lie to the east.",
    wind: blowing(90),
    fish: [Point(1790.0, 900.0), Point(1890.0, 905.0), Point(1940.0, 810.0)],
    arrivals: [
      arrival(:bracken, 1020.0, [(930.0, 350.0), (980.0, 720.0), (120.0, 870.0)]),
      arrival(:ash, 1300.0, [(1230.0, 310.0), (900.0, 780.0), (170.0, 780.0)]),
      arrival(:sorrel, 1560.0, [(1450.0, 310.0), (900.0, 760.0), (220.0, 830.0)]),
    ],
  },
  Plan {
    title: "Neap tide",
    forecast: "A south-east wind, and the only fish lies to the east. Sorrel comes first.",
    wind: blowing(235),
    fish: [Point(1850.0, 900.0)],
    arrivals: [
      arrival(:sorrel, 1140.0, [(1050.0, 280.0), (170.0, 760.0)]),
      arrival(:flint, 1420.0, [(1170.0, 290.0), (200.0, 700.0)]),
    ],
  },
  Plan {
    title: "The last in line",
    forecast: "A north-west wind, and the fish lie to the east. All four foxes are out.",
    wind: blowing(45),
    fish: [Point(1810.0, 905.0), Point(1910.0, 890.0), Point(1930.0, 760.0)],
    arrivals: [
      arrival(:flint, 1000.0, [(920.0, 340.0), (660.0, 900.0)]),
      arrival(:bracken, 1240.0, [(1180.0, 310.0), (620.0, 890.0)]),
      arrival(:sorrel, 1480.0, [(1290.0, 310.0), (600.0, 870.0)]),
      arrival(:ash, 1720.0, [(1490.0, 350.0), (560.0, 860.0)]),
    ],
  },
]

const fifth_summer: List<Plan> = [
  Plan {
    title: "Her last scrape",
    forecast: "An east wind sends the scent along the beach. Old Ash comes first, and there's a fish at each end.",
    wind: blowing(180),
    fish: [Point(330.0, 900.0), Point(120.0, 820.0), Point(1940.0, 880.0)],
    arrivals: [
      arrival(:ash, 520.0, [(340.0, 310.0), (910.0, 720.0)]),
      arrival(:flint, 1700.0, [(1550.0, 300.0), (910.0, 720.0), (960.0, 280.0)]),
      arrival(:bracken, 760.0, [(660.0, 340.0), (1000.0, 360.0), (810.0, 820.0)]),
    ],
  },
  Plan {
    title: "Old acquaintances",
    forecast: "A north wind, and the only fish lies to the west. Sorrel comes first.",
    wind: blowing(105),
    fish: [Point(300.0, 905.0)],
    arrivals: [
      arrival(:sorrel, 620.0, [(550.0, 340.0), (1310.0, 880.0)]),
      arrival(:ash, 400.0, [(550.0, 320.0), (1320.0, 880.0)]),
    ],
  },
  Plan {
    title: "From end to end",
    forecast: "A south-west wind blows the scent up the beach. Bracken comes first, and there's a fish at each end.",
    wind: blowing(295),
    fish: [Point(1940.0, 860.0), Point(350.0, 900.0), Point(150.0, 880.0)],
    arrivals: [
      arrival(:bracken, 1720.0, [(1770.0, 330.0), (770.0, 560.0)]),
      arrival(:sorrel, 560.0, [(550.0, 280.0), (1430.0, 350.0)]),
      arrival(:flint, 340.0, [(540.0, 320.0), (1480.0, 630.0)]),
    ],
  },
  Plan {
    title: "Both long jumpers",
    forecast: "A west wind, and there's a fish at each end. Flint comes first, with Old Ash behind him.",
    wind: blowing(0),
    fish: [Point(280.0, 890.0), Point(1930.0, 900.0)],
    arrivals: [
      arrival(:flint, 600.0, [(850.0, 300.0), (1560.0, 740.0)]),
      arrival(:ash, 1760.0, [(1790.0, 320.0), (900.0, 900.0)]),
      arrival(:sorrel, 420.0, [(420.0, 300.0), (1530.0, 710.0)]),
    ],
  },
  Plan {
    title: "The final act",
    forecast: "A south wind lays the scent across every path. All four foxes are out, and the eggs hatch at dawn.",
    wind: blowing(255),
    fish: [Point(360.0, 905.0), Point(170.0, 870.0), Point(1950.0, 840.0)],
    arrivals: [
      arrival(:sorrel, 1800.0, [(1670.0, 290.0), (810.0, 580.0)]),
      arrival(:flint, 560.0, [(490.0, 320.0), (1230.0, 390.0)]),
      arrival(:bracken, 330.0, [(550.0, 300.0), (1300.0, 450.0)]),
      arrival(:ash, 1560.0, [(1650.0, 300.0), (920.0, 320.0)]),
    ],
  },
]

expect nights.size == summer_count and nights.all(summer => summer.size == night_count)
