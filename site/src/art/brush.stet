// Short ways to put common shapes on a canvas.
import browser
import math { tau }
import ../rules/point { Point }

pub type Pen = CanvasRenderingContext2D

pub fn oval(pen: Pen, center: Point, long: F64, short: F64, color: Str, tilt: F64 = 0.0) {
  pen.fill_style = color
  pen.begin_path()
  pen.ellipse(center.x, center.y, long, short, tilt, 0, tau)
  pen.fill()
}

pub fn dot(pen: Pen, center: Point, radius: F64, color: Str) {
  oval(pen, center, radius, radius, color)
}

// `share` is how much of the ring to draw, clockwise from the top.
pub fn ring(pen: Pen, center: Point, radius: F64, color: Str, width: F64, share: F64 = 1.0) {
  pen.stroke_style = color
  pen.line_width = width
  pen.begin_path()
  pen.arc(center.x, center.y, radius, -tau / 4.0, tau * (share - 0.25))
  pen.stroke()
}

pub fn line(pen: Pen, from: Point, to: Point, color: Str, width: F64) {
  curve(pen, from, from, to, color, width)
}

pub fn curve(pen: Pen, from: Point, bend: Point, to: Point, color: Str, width: F64) {
  pen.stroke_style = color
  pen.line_width = width
  pen.line_cap = :round
  pen.begin_path()
  pen.move_to(from.x, from.y)
  pen.quadratic_curve_to(bend.x, bend.y, to.x, to.y)
  pen.stroke()
}

// The outline is written as an SVG path.
pub fn shape(pen: Pen, outline: Str, color: Str) {
  pen.fill_style = color
  pen.fill(Path2D(outline))
}

// A soft patch of a color that's given as "red green blue".
pub fn glow(pen: Pen, center: Point, radius: F64, rgb: Str, opacity: F64) {
  fade = pen.create_radial_gradient(center.x, center.y, 0, center.x, center.y, radius)
  fade.add_color_stop(0, "rgb({rgb} / {opacity})")
  fade.add_color_stop(1, "rgb({rgb} / 0)")
  pen.fill_style = fade
  pen.fill_rect(center.x - radius, center.y - radius, radius * 2.0, radius * 2.0)
}

// Runs `draw` with the origin at `place` and the x axis along `angle`.
pub fn placed(pen: Pen, place: Point, angle: F64, size: F64, draw: fn()) {
  pen.save()
  pen.translate(place.x, place.y)
  pen.rotate(angle)
  pen.scale(size, size)
  draw()
  pen.restore()
}
