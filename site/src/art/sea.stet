import browser
import ../rules/beach { height, shore_line }
import ../rules/point { Point }
import ./brush { Pen, line }

// Each wave has its distance from the shore, its color, and the opacity of its foam.
const waves: [(F64, Str, F64)] = [
  (34.0, "rgb(110 170 180 / 0.5)", 0.9),
  (70.0, "rgb(62 130 155 / 0.9)", 0.5),
  (115.0, "#33708f", 0.25),
  (165.0, "#2a5f80", 0.12),
]

// The sea goes on as far as the view does, which is from one corner to the other.
pub fn draw(pen: Pen, from: Point, to: Point, time: F64) {
  bottom = max(to.y, height)
  for (distance, color, foam) in waves {
    swell = (time * 0.7 + distance / 40.0).sin() * 13.0
    pen.begin_path()
    pen.move_to(from.x, bottom)
    for step in (from.x / 16.0).floor().to_int_clamped()..=(to.x / 16.0).ceil().to_int_clamped() {
      x = F64(step) * 16.0
      ripple = (x / 120.0 + distance + time * 0.3).sin() * 8.0 + (x / 37.0 - time * 0.8).sin() * 2.5
      pen.line_to(x, shore_line + distance + swell + ripple)
    }

    pen.line_to(to.x, bottom)
    pen.fill_style = color
    pen.fill()
    pen.stroke_style = "rgb(255 255 255 / {foam})"
    pen.line_width = 4.0 - swell / 6.0
    pen.stroke()
  }

  draw_glints(pen, time)
}

fn draw_glints(pen: Pen, time: F64) {
  for i in 0..60 {
    place = Point(F64(i * 773 % 2000), shore_line + 90.0 + F64(i * 37 % 115))
    shine = max(0.0, (time * 1.3 + F64(i)).sin())
    line(
      pen,
      place,
      place + Point(6.0 + shine * 14.0, 0.0),
      "rgb(255 255 255 / {shine * 0.5})",
      1.6,
    )
  }
}
