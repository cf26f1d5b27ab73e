// A ringed plover from above. She's drawn at the origin, facing along the x axis.
import browser
import math { pi }
import ../rules/plover { Plover }
import ../rules/point { Point }
import ./brush { Pen, dot, line, oval, placed, shape }

const size = 1.25
const brown = "#c2a27a"
const dark_brown = "#6b523a"
const white = "#fffaf0"
const black = "#1c1a1e"
const orange = "#ffa532"

pub fn draw(pen: Pen, bird: Plover, time: F64) {
  lift = if bird.pose.is_airborne() { (bird.flight_progress() * pi).sin() } else { 0.0 }
  shadow = bird.place + Point(3.0, 5.0)
  oval(pen, shadow, 18.0, 10.0, "rgb(10 12 30 / {0.4 - lift * 0.2})", tilt: bird.facing)

  lurch = if bird.pose == :limping { (time * 9.0).sin() * 0.2 } else { 0.0 }
  shiver = if bird.shaken_left > 0 { (time * 50.0).sin() * 0.12 } else { 0.0 }
  place = bird.place - Point(0.0, lift * 44.0)
  placed(pen, place, bird.facing + lurch + shiver, size * (1.0 + lift * 0.35), () => {
    if not bird.pose.is_airborne() { draw_legs(pen, bird.velocity.length(), time) }
    draw_open_wings(pen, bird, time)
    draw_body(pen, bird)
    draw_head(pen)
  })
}

pub fn draw_chick(pen: Pen, place: Point, facing: F64, time: F64) {
  dot(pen, place + Point(2.0, 3.0), 7.5, "rgb(10 12 30 / 0.35)")
  placed(pen, place, facing, 0.75, () => {
    draw_legs(pen, 60.0, time)
    for i in 0..14 {
      dot(pen, Point.at_angle(F64(i) * pi / 7.0) * 7.0, 2.3, white)
    }

    dot(pen, Point {}, 7.2, "#d8bf98")
    for i in 1..9 {
      dot(pen, Point.at_angle(F64(i) * 2.4) * (F64(i).sqrt() * 2.0), 0.8, dark_brown)
    }

    shape(pen, "M 12 -1.6 L 17.5 0 L 12 1.6", black)
    dot(pen, Point(8.0, 0.0), 5.8, white)
    dot(pen, Point(7.8, 0.0), 3.9, brown)
    for side in [-1.0, 1.0] { dot(pen, Point(11.2, side * 3.4), 1.0, black) }
  })
}

fn draw_legs(pen: Pen, speed: F64, time: F64) {
  stride = (time * 30.0).sin() * min(speed / 8.0, 8.0)
  for side in [-1.0, 1.0] {
    line(pen, Point(0.0, side * 4.0), Point(2.0 + stride * side, side * 10.0), orange, 1.5)
  }
}

fn draw_open_wings(pen: Pen, bird: Plover, time: F64) {
  if bird.pose.is_airborne() {
    beat = 0.75 + (time * 32.0).sin() * 0.35
    for side in [-1.0, 1.0] { draw_wing(pen, side * beat, 0.0) }
  } else if bird.pose == :limping {
    draw_wing(pen, 0.95, 0.5 + (time * 13.0).sin() * 0.16)
    draw_wing(pen, -0.38 - max(0.0, (time * 9.0).sin()) * 0.22, 0.3)
  }
}

// A negative `span` gives the left wing, and `sweep` trails it backward.
fn draw_wing(pen: Pen, span: F64, sweep: F64) {
  pen.save()
  pen.scale(1, span)
  pen.rotate(sweep)
  shape(
    pen,
    "M 5 2 Q 12 18 -3 35 L -4 29 L -7 29 L -6 23 L -10 22 L -8 16 L -11 14 L -7 2",
    dark_brown,
  )
  shape(pen, "M 5 2 Q 11 17 0 29 Q -5 18 -6 2", white)
  shape(pen, "M 5 2 Q 11 17 2 26 Q -2 16 -3 2", brown)
  pen.restore()
}

fn draw_body(pen: Pen, bird: Plover) {
  if bird.pose == :sound {
    shape(pen, "M -8 -5 L -21 -2 L -21 2 L -8 5", dark_brown)
  } else {
    shape(pen, "M -6 -3 L -21 -10 Q -27 0 -21 10 L -6 3", white)
    shape(pen, "M -6 -2 L -20 -7 Q -25 0 -20 7 L -6 2", dark_brown)
  }

  oval(pen, Point {}, 13.0, 8.8, white)
  oval(pen, Point(-2.5, 0.0), 11.5, 7.0, brown)
  if bird.pose == :sound {
    shape(pen, "M 3 -7 Q -9 -8 -18 -0.5 Q -4 -1 3 -7 M 3 7 Q -9 8 -18 0.5 Q -4 1 3 7", "#a3845e")
  }
}

fn draw_head(pen: Pen) {
  oval(pen, Point(7.0, 0.0), 5.5, 7.4, black)
  shape(pen, "M 15 -1.8 L 22 0 L 15 1.8", orange)
  dot(pen, Point(21.0, 0.0), 0.9, black)
  dot(pen, Point(10.5, 0.0), 6.2, white)
  oval(pen, Point(12.4, 0.0), 2.4, 5.7, black)
  oval(pen, Point(9.8, 0.0), 3.6, 4.3, brown)
}
