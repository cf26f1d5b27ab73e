// The lie of the land, which every animal knows. The nest is left out of this file on purpose,
// since a fox has to find it.
import ./point { Point }

pub const width = 2000.0
pub const height = 1150.0

// The shingle lies between the dunes and the sea.
pub const dune_line = 190.0
pub const shore_line = 940.0
const side_margin = 30.0

// This leaves room above a fox for his bubble on the canvas, and for his counter on the map.
const crest_line = 90.0

pub data Boulder { center: Point, radius: F64 }

pub const boulders: List<Boulder> = [
  Boulder { center: Point(330.0, 450.0), radius: 54.0 },
  Boulder { center: Point(560.0, 730.0), radius: 44.0 },
  Boulder { center: Point(770.0, 390.0), radius: 36.0 },
  Boulder { center: Point(1270.0, 770.0), radius: 40.0 },
  Boulder { center: Point(1490.0, 480.0), radius: 58.0 },
  Boulder { center: Point(1740.0, 690.0), radius: 42.0 },
]

pub fn is_view_clear(from: Point, to: Point) -> Bool {
  boulders.all(boulder => boulder.center.distance_to_segment(from, to) >= boulder.radius)
}

// Moves an animal of this girth out of any boulder that it has walked into.
pub fn clear_of_boulders(place: Point, girth: F64) -> Point {
  for boulder in boulders {
    away = place - boulder.center
    if away.length() < boulder.radius + girth {
      return boulder.center + Point.at_angle(away.angle()) * (boulder.radius + girth)
    }
  }

  place
}

pub fn on_shingle(place: Point) -> Point {
  Point(place.x.clamp(side_margin, width - side_margin), place.y.clamp(dune_line, shore_line))
}

// A fox can go into the dunes too, as far as their crest.
pub fn on_land(place: Point) -> Point {
  Point(on_shingle(place).x, place.y.clamp(crest_line, shore_line))
}

expect not is_view_clear(Point(230.0, 450.0), Point(430.0, 450.0))
expect not is_view_clear(Point(230.0, 503.0), Point(430.0, 503.0))
expect is_view_clear(Point(130.0, 450.0), Point(270.0, 450.0))

expect boulders.all(
  it => not is_view_clear(it.center - Point(0.0, 70.0), it.center + Point(0.0, 70.0))
)

expect is_view_clear(Point(230.0, 510.0), Point(430.0, 510.0))
expect clear_of_boulders(Point(330.0, 450.0), 10.0) == Point(394.0, 450.0)
