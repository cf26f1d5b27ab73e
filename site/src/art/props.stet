// The things that a fox might carry off, and the outlines that serve as signs.
import math { tau }
import ../rules/point { Point }
import ./brush { Pen, dot, glow, line, oval, placed, shape }

pub const egg_outline = "M -10 0 C -8 -5 -1 -7.5 3 -7 C 11 -6 11 6 3 7 C -1 7.5 -8 5 -10 0"
pub const fish_outline = "M 22 0 Q 8 -13 -14 -2 L -24 -9 L -21 0 L -24 9 L -14 2 Q 8 13 22 0"
pub const bird_outline = "M -13 -1 L 0 -3 Q 2 -11 8 -6 L 13 -4 L 9 -2 Q 6 13 -13 -1"
pub const fox_outline = "M -9 1 L -9 -12 L -3 -6 H 3 L 9 -12 L 9 1 L 12 3 L 0 12 L -12 3 Z"

// A plover's nest is a scrape lined with bits of shell, and her eggs lie with their points inward.
pub fn draw_nest(pen: Pen, center: Point, eggs: Int) {
  glow(pen, center, 70.0, "255 225 190", 0.3)
  dot(pen, center, 27.0, "#6f6254")
  glow(pen, center, 28.0, "30 22 25", 0.3)
  for i in 0..26 {
    angle = F64(i) * tau / 26.0
    shell = center + Point.at_angle(angle) * F64(26 + i * 7 % 5)
    oval(pen, shell, 3.8, 2.4, "hsl(35 22% {62 + i * 11 % 24}%)", tilt: F64(i * i))
  }

  for i in 0..eggs {
    angle = 0.6 + F64(i) * tau / 4.0
    placed(pen, center + Point.at_angle(angle) * 12.0, angle, 1.0, () => draw_egg(pen))
  }
}

// A winter has dulled last summer's scrape, and scattered most of its shells.
pub fn draw_hollow(pen: Pen, center: Point) {
  dot(pen, center, 29.0, "rgb(190 190 200 / 0.3)")
  dot(pen, center, 25.0, "#3d3c4c")
  glow(pen, center, 25.0, "15 15 28", 0.5)
  for i in 0..11 {
    shell = center + Point.at_angle(F64(i) * 2.4) * F64(26 + i * 7 % 11)
    oval(pen, shell, 3.6, 2.2, "hsl(220 8% {52 + i * 11 % 18}%)", tilt: F64(i * i))
  }
}

pub fn draw_egg(pen: Pen) {
  shape(pen, egg_outline, "#f0e2c4")
  for i in 0..11 {
    speck = Point.at_angle(F64(i) * 2.4) * (F64(i).sqrt() * 1.7) + Point(1.5, 0.0)
    dot(pen, speck, 0.45 + F64(i % 3) * 0.22, "#54402f")
  }
}

pub fn draw_fish(pen: Pen) {
  shape(pen, fish_outline, "#d5eeee")
  shape(pen, "M 22 0 Q 8 -13 -14 -2 Q 4 0 22 0", "#4fa5a8")
  for x in [-6.0, -1.0, 4.0, 9.0] {
    line(pen, Point(x, -4.6), Point(x - 1.5, -1.0), "#1f5560", 1.2)
  }

  dot(pen, Point(16.0, -0.5), 1.4, "#15202a")
}
