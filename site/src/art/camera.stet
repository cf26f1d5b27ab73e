// Which part of the beach is in the window.
import ../rules/beach
import ../rules/point { Point }

// A strip that runs right across the beach, or the window.
pub data Band { top: F64 = 0.0, bottom: F64 = 0.0 }
pub Band is vector

pub fn Band.height(self) -> F64 { @bottom - @top }

spec fn Band.is_at_least(self, height: F64) -> Bool {
  -1e4 <= @top <= 1e4 and -1e4 <= @bottom <= 1e4 and @height() >= height
}

pub fn Band.joined(self, other: Band) -> Band {
  Band { top: min(@top, other.top), bottom: max(@bottom, other.bottom) }
}

// `corner` is the place at the top left of the window, and `screen` is that window's size in
// pixels.
pub data Camera { corner: Point, zoom: F64, screen: Point }

// Puts `focus` as near to the pixel `anchor` as it can without showing anything beyond the beach.
pub fn Camera.new(focus: Point, anchor: Point, closeness: F64, screen: Point) -> Camera {
  to_cover = max(screen.x / beach.width, screen.y / beach.height)
  zoom = max(to_cover, (screen.x * screen.y).sqrt() / 1050.0 * closeness)
  seen = screen / zoom
  corner = Point(
    (focus.x - anchor.x / zoom).clamp(0.0, beach.width - seen.x),
    (focus.y - anchor.y / zoom).clamp(0.0, beach.height - seen.y),
  )

  Camera { corner, zoom, screen }
}

// With less of the beach than this across the window, she could fly out at its side.
const narrowest_chase = 520.0

// Shifts and draws back just as far as it takes to show the beach's `cast` within the window's
// `clearing`. That may show what's beyond the beach.
pub fn Camera.fitting(self, cast: Band, clearing: Band) -> Camera {
  claim if 0.01 <= @zoom <= 100.0
      and 100.0 <= @screen.x <= 1e5
      and @corner.y.abs() <= 1e4
      and cast.is_at_least(100.0)
      and clearing.is_at_least(40.0) {
    result.to_screen(Point(0.0, cast.top)).y >= clearing.top - 0.01
      and result.to_screen(Point(0.0, cast.bottom)).y <= clearing.bottom + 0.01
  }

  zoom = min(min(@zoom, @screen.x / narrowest_chase), clearing.height() / cast.height())
  seen = @screen.x / zoom
  left = @corner.x + (@screen.x / @zoom - seen) / 2.0
  spare = beach.width - seen
  corner = Point(
    if spare < 0.0 { spare / 2.0 } else { left.clamp(0.0, spare) },
    @corner.y.clamp(cast.bottom - clearing.bottom / zoom, cast.top - clearing.top / zoom),
  )

  Camera { corner, zoom, screen: @screen }
}

// The place at the bottom right of the window.
pub fn Camera.far_corner(self) -> Point { @corner + @screen / @zoom }

pub fn Camera.to_screen(self, place: Point) -> Point { (place - @corner) * @zoom }

// Where to put a pointer to a place, or none if that's in view. It keeps clear of the panels along
// the top and bottom.
pub fn Camera.edge_toward(self, place: Point) -> Point? {
  seen = @to_screen(place)
  if 0.0 <= seen.x <= @screen.x and 0.0 <= seen.y <= @screen.y { return none }
  Point(seen.x.clamp(34.0, @screen.x - 34.0), seen.y.clamp(110.0, @screen.y - 130.0))
}

test "a pointer lies at the edge that's nearest to what's out of view" {
  camera = Camera { corner: Point(500.0, 300.0), zoom: 1.0, screen: Point(1000.0, 600.0) }
  expect camera.edge_toward(Point(1400.0, 800.0)) is none
  expect camera.edge_toward(Point(1928.0, 800.0)) == Point(966.0, 470.0)
  expect camera.edge_toward(Point(1000.0, 180.0)) == Point(500.0, 110.0)
}

test "the beach fills any window, and the focus is in it" {
  screen = each(Point(390.0, 800.0), Point(800.0, 390.0), Point(3440.0, 1200.0))
  focus = each(Point(30.0, 190.0), Point(1000.0, 600.0), Point(1970.0, 940.0))
  camera = Camera(focus, screen / 2.0, 1.0, screen)
  (first, last) = (camera.to_screen(Point {}), camera.to_screen(Point(2000.0, 1150.0)))
  expect first.x <= 0.0 and first.y <= 0.0 and last.x > screen.x - 0.01 and last.y > screen.y - 0.01
  seen = camera.to_screen(focus)
  expect 0.0 < seen.x < screen.x and 0.0 < seen.y < screen.y
}

test "a camera that already shows the cast in the clearing is left as it is" {
  camera = Camera { corner: Point(500.0, 300.0), zoom: 1.0, screen: Point(1000.0, 600.0) }
  expect camera.fitting(Band { top: 400.0, bottom: 700.0 }, Band { top: 60.0, bottom: 500.0 })
    == camera
}
