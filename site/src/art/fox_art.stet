// A fox from above. He's drawn at the origin, facing along the x axis.
import ../look { coat, sign_of }
import ../rules/fox { Fox }
import ../rules/point { Point, turn_between }
import ./brush { Pen, dot, line, oval, placed, shape }
import ./props

const cream = "#fff1dc"
const soot = "#2a1c1c"

pub fn draw(pen: Pen, hunter: Fox, time: F64) {
  stretch = match hunter.gait {
    :crouching(_) => 0.78
    :leaping(_) => 1.2
    :walking | :recovering(_) => 1.0
  }

  oval(pen, hunter.place + Point(4.0, 8.0), 44.0, 16.0, "rgb(10 12 30 / 0.35)", tilt: hunter.facing)
  placed(pen, hunter.place, hunter.facing, 1.0, () => {
    draw_legs(pen, hunter, stretch, time)
    draw_tail(pen, hunter, stretch, time)
    oval(pen, Point(-4.0, 0.0), 29.0 * stretch, 13.0 / stretch, coat(hunter.name))
    oval(pen, Point(-7.0, 0.0), 21.0 * stretch, 5.5, "rgb(80 25 10 / 0.2)")
    placed(pen, Point(24.0 * stretch, 0.0), 0.0, 1.0, () => draw_head(pen, hunter))
  })
}

fn draw_legs(pen: Pen, hunter: Fox, stretch: F64, time: F64) {
  swing = (time * 13.0).sin() * min(hunter.speed / 7.0, 12.0)
  for end in [-1.0, 1.0] {
    for side in [-1.0, 1.0] {
      hip = Point(end * 16.0 * stretch - 4.0, side * 8.0)
      step = if hunter.gait is :leaping(_) { end * 20.0 } else { swing * end * side + 3.0 }
      line(pen, hip, hip + Point(step, side * 6.0 / stretch), soot, 5.5)
    }
  }
}

fn draw_tail(pen: Pen, hunter: Fox, stretch: F64, time: F64) {
  sway = (time * (if hunter.gait is :crouching(_) { 22.0 } else { 3.5 })).sin() * 0.22
  placed(pen, Point(-28.0 * stretch, 0.0), sway, 1.0, () => {
    shape(pen, "M 3 -4 C -14 -13 -34 -14 -50 0 C -34 14 -14 13 3 4", coat(hunter.name))
    shape(pen, "M -33 -9.4 Q -43 -6.5 -51 0 Q -43 6.5 -33 9.4 L -37 4 L -31 0 L -37 -4", cream)
  })
}

fn draw_head(pen: Pen, hunter: Fox) {
  if hunter.haul == :egg {
    placed(pen, Point(28.0, 0.0), 1.5, 1.0, () => props.draw_egg(pen))
  }

  if hunter.haul == :fish {
    placed(pen, Point(23.0, 0.0), 1.5, 1.0, () => props.draw_fish(pen))
  }

  oval(pen, Point(-3.0, 0.0), 10.0, 11.0, "rgb(80 25 10 / 0.25)")
  shape(pen, "M -6 -9 L -2 -16 Q 12 -12 25 -2.5 L 25 2.5 Q 12 12 -2 16 L -6 9", cream)
  shape(
    pen,
    "M -9 0 Q -8 -14 5 -11 Q 13 -5 25 -1.5 L 25 1.5 Q 13 5 5 11 Q -8 14 -9 0",
    coat(hunter.name),
  )
  dot(pen, Point(25.0, 0.0), 2.7, soot)
  for side in [-1.0, 1.0] {
    oval(pen, Point(10.0, side * 4.8), 2.6, 1.3, soot, tilt: side * -0.5)
    draw_ear(pen, hunter, side)
  }
}

// His ears are larger than life. They point at what interests him, and take its color.
fn draw_ear(pen: Pen, hunter: Fox, side: F64) {
  turn = turn_between(hunter.facing, hunter.ear_angle())
  placed(pen, Point(-3.0, side * 10.0), turn + side * 0.55 * turn.cos(), 1.0, () => {
    shape(pen, "M -2 -7.5 Q 10 -7 19 0 Q 10 7 -2 7.5 Q -6 0 -2 -7.5", soot)
    shape(pen, "M -1 -4.8 Q 7 -4.4 14 0 Q 7 4.4 -1 4.8", sign_of(hunter.mind.attention.ears).color)
  })
}
