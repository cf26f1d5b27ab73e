// The parts of the beach that never move. They're painted ahead, in daylight colors, and kept.
import browser
import math { tau }
import random { Rng }
import ../rules/beach { Boulder, dune_line, height, shore_line, width }
import ../rules/point { Point }
import ./brush { Pen, curve, dot, glow, oval }

// The picture has this many pixels to each unit of beach, so that it stays sharp in a close-up.
const detail = 2.0

// Beyond each end of the beach, the dunes come round to the sea and rise to their top in this much.
const flank = 125.0
const dune_top_color = "#a3a677"

// From there on they're tiled with one thicket. Five of those reach from one flank to the other.
const thicket_size = Point(450.0, 225.0)

// A picture has this much room round it, for the marram that leans out.
const overhang = Point(40.0, 40.0)

// A painting of the part of the ground that begins at `corner`.
data Picture { canvas: HTMLCanvasElement, pen: Pen, corner: Point, size: Point }

fn paint_picture(from: Point, to: Point, paint_it: fn(Pen)) -> Picture? {
  (corner, size) = (from - overhang, to - from + overhang * 2.0)
  canvas = try document.create_element("canvas").as<HTMLCanvasElement>()
  canvas.width = size.x * detail
  canvas.height = size.y * detail
  pen = try canvas.get_context("2d")
  pen.scale(detail, detail)
  pen.translate(-corner.x, -corner.y)
  paint_it(pen)
  Picture { canvas, pen, corner, size }
}

// When the browser restarts its graphics it blanks the canvas, and resets the scale of its pen.
// That can still be seen afterward, so a tab that was hidden at the time doesn't miss it.
fn Picture.is_wiped(self) -> Bool { @pen.get_transform().is_identity }

fn Picture.draw(self, pen: Pen, shift: Point) {
  pen.draw_image(@canvas, @corner.x + shift.x, @corner.y + shift.y, @size.x, @size.y)
}

pub type Backdrop { cove: Picture, thicket: Picture }

pub fn paint() -> Backdrop? {
  Backdrop {
    cove: try paint_picture(
      Point(-flank, 0.0),
      Point(width + flank, height - overhang.y),
      pen => paint_cove(pen),
    ),
    thicket: try paint_picture(Point {}, thicket_size, pen => paint_thicket(pen)),
  }
}

pub fn Backdrop.is_wiped(self) -> Bool { @cove.is_wiped() or @thicket.is_wiped() }

// Covers the view between these two corners, down to where the sea hides it.
pub fn Backdrop.draw(self, pen: Pen, from: Point, to: Point) {
  pen.fill_style = dune_top_color
  pen.fill_rect(from.x, from.y, to.x - from.x, to.y - from.y)
  @cove.draw(pen, Point {})

  (first, last) = (tile_at(from - overhang), tile_at(to + overhang))
  for row in first.1..=min(last.1, 3) {
    for column in first.0..=last.0 {
      if row >= 0 and 0 <= column < 5 { continue }
      @thicket.draw(pen, Point(F64(column) * thicket_size.x - flank, F64(row) * thicket_size.y))
    }
  }
}

// The thickets' columns count from the left flank, and four rows of them reach the shore.
fn tile_at(place: Point) -> (Int, Int) {
  (
    ((place.x + flank) / thicket_size.x).floor().to_int_clamped(),
    (place.y / thicket_size.y).floor().to_int_clamped(),
  )
}

fn paint_thicket(pen: Pen) {
  var rng = random.new(11)
  for _ in 0..110 {
    paint_marram(pen, Point(rng.float() * thicket_size.x, rng.float() * thicket_size.y), edit rng)
  }
}

fn paint_cove(pen: Pen) {
  var rng = random.new(7)
  paint_shingle(pen, edit rng)
  paint_wrack(pen, edit rng)
  paint_dunes(pen, edit rng)
  for _ in 0..16 {
    paint_sea_kale(pen, scatter(edit rng, dune_line + 50.0, 480.0), edit rng)
  }

  for boulder in beach.boulders { paint_boulder(pen, boulder, edit rng) }
  for _ in 0..120 {
    out = flank - rng.float().powi(2) * (flank - 30.0)
    root = Point(if rng.chance(0.5) { -out } else { width + out }, between(edit rng, 0.0, 900.0))
    paint_marram(pen, root, edit rng)
  }
}

fn between(edit rng: Rng, low: F64, high: F64) -> F64 { low + (high - low) * rng.float() }

fn scatter(edit rng: Rng, top: F64, bottom: F64) -> Point {
  Point(between(edit rng, 0.0, width), between(edit rng, top, bottom))
}

fn around(edit rng: Rng, center: Point, radius: F64) -> Point {
  center + Point.at_angle(rng.float() * tau) * (radius * rng.float().sqrt())
}

fn paint_shingle(pen: Pen, edit rng: Rng) {
  pen.fill_style = "#a89d8b"
  pen.fill_rect(-flank, 0, width + 2.0 * flank, height)
  for _ in 0..22_000 {
    place = scatter(edit rng, dune_line - 40.0, shore_line + 90.0)

    // Storms sort the stones into ridges of coarse and fine.
    ridge = (place.y / 47.0 + (place.x / 260.0).sin() * 0.9).sin() * 0.5 + 0.5
    paint_pebble(pen, place, 2.2 + rng.float().powi(2) * (2.5 + 6.0 * ridge), edit rng)
  }

  wet = pen.create_linear_gradient(0, shore_line - 60.0, 0, shore_line + 30.0)
  wet.add_color_stop(0, "rgb(50 60 70 / 0)")
  wet.add_color_stop(1, "rgb(50 60 70 / 0.45)")
  pen.fill_style = wet
  pen.fill_rect(-flank, shore_line - 60.0, width + 2.0 * flank, height)
}

fn paint_pebble(pen: Pen, place: Point, size: F64, edit rng: Rng) {
  tilt = between(edit rng, -0.9, 0.9)
  tint = if rng.chance(0.3) { "215 7%" } else { "{between(edit rng, 22.0, 42.0)} 19%" }
  lightness = if rng.chance(0.03) { 82.0 } else { between(edit rng, 54.0, 72.0) }
  oval(pen, place + Point(0.8, 1.3), size, size * 0.74, "rgb(60 50 45 / 0.3)", tilt: tilt)
  oval(pen, place, size, size * 0.72, "hsl({tint} {lightness}%)", tilt: tilt)
}

// The last high tide left a line of weed.
fn paint_wrack(pen: Pen, edit rng: Rng) {
  for _ in 0..900 {
    x = between(edit rng, 0.0, width)
    if (x / 70.0).sin() + (x / 173.0).sin() < -0.5 { continue }
    root = around(edit rng, Point(x, shore_line - 85.0 + (x / 190.0).sin() * 16.0), 8.0)
    color = "hsl({between(edit rng, 25.0, 80.0)} 28% 30% / 0.65)"
    curve(pen, root, around(edit rng, root, 12.0), around(edit rng, root, 17.0), color, 1.8)
  }
}

fn dune_edge(x: F64) -> F64 {
  dune_line + (x / 130.0).sin() * 13.0 + (x / 47.0).sin() * 5.0
}

// The foot of a slope that's `rise` down the beach from the dunes' edge. It runs up one flank,
// along the back of the beach, and down the other.
fn slope_foot(rise: F64) -> List<Point> {
  var foot = List<Point>(), left = List<Point>(), right = List<Point>()
  for x in 0..=2000 by 10 {
    foot.push(Point(F64(x), dune_edge(F64(x) + rise * 4.0) + rise))
  }

  for down in 220..=1250 by 10 {
    y = F64(down) + rise
    out = 12.0 - rise * 0.8 + (dune_edge(y * 1.5 + rise * 4.0) - dune_line) * 0.6
    left.push(Point(-out, y))
    right.push(Point(width + out, y))
  }

  left.reversed() + foot + right
}

fn paint_dunes(pen: Pen, edit rng: Rng) {
  slopes = [(16.0, "#d9c8a070"), (0.0, "#d9c8a0"), (-48.0, "#c5b98c"), (-100.0, dune_top_color)]
  for (rise, color) in slopes {
    pen.fill_style = color
    pen.begin_path()
    for place in slope_foot(rise) { pen.line_to(place.x, place.y) }

    // Only what's outside the foot is filled.
    pen.rect(-2.0 * flank, -overhang.y, width + 4.0 * flank, height)
    pen.fill(:evenodd)
  }

  for _ in 0..260 {
    paint_marram(pen, scatter(edit rng, 0.0, dune_line - 80.0), edit rng)
  }

  for _ in 0..70 {
    paint_marram(pen, scatter(edit rng, dune_line - 80.0, dune_line), edit rng)
  }
}

fn paint_marram(pen: Pen, root: Point, edit rng: Rng) {
  glow(pen, root + Point(4.0, 0.0), 22.0, "50 60 35", 0.3)
  for _ in 0..13 {
    blade = Point.at_angle(between(edit rng, -2.7, -0.4)) * between(edit rng, 16.0, 38.0)
    color = "hsl({between(edit rng, 65.0, 105.0)} 26% {between(edit rng, 30.0, 56.0)}%)"
    curve(pen, root, root + Point(blade.x * 0.2, blade.y * 0.8), root + blade, color, 1.3)
  }
}

fn paint_sea_kale(pen: Pen, center: Point, edit rng: Rng) {
  glow(pen, center + Point(2.0, 3.0), 26.0, "40 45 40", 0.4)
  for leaf in 0..11 {
    angle = F64(leaf) * 2.4
    color = "hsl(140 20% {40 + leaf * 2}%)"
    oval(pen, center + Point.at_angle(angle) * F64(13 - leaf), 8.0, 5.0, color, tilt: angle)
  }

  for _ in 0..10 { dot(pen, around(edit rng, center, 8.0), 1.2, "#fffbea") }
}

fn paint_boulder(pen: Pen, boulder: Boulder, edit rng: Rng) {
  Boulder { center, radius } = boulder
  glow(pen, center + Point(0.25, 0.35) * radius, radius * 1.55, "25 25 35", 0.95)
  for layer in 0..4 {
    top = center + Point(-0.07, -0.1) * (radius * F64(layer))
    pen.fill_style = "hsl(35 6% {44 + layer * 11}%)"
    pen.begin_path()
    for corner in 0..11 {
      reach = radius * (1.05 - 0.18 * F64(layer)) * between(edit rng, 0.92, 1.05)
      tip = top + Point.at_angle((F64(corner) + rng.float() * 0.6) * tau / 11.0) * reach
      pen.line_to(tip.x, tip.y)
    }

    pen.fill()
  }

  for _ in 0..4 {
    lichen = around(edit rng, center, radius * 0.6)
    for _ in 0..12 {
      dot(pen, around(edit rng, lichen, 8.0), rng.float() * 2.5, "#d9b64a90")
    }
  }
}
