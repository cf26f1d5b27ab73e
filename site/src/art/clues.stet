// Draws what's in a fox's head, and what might get into it.
import browser
import ../look { Sign, doubt_color, sign_of }
import ../rules/beliefs { same_spot_radius }
import ../rules/fox { Fox }
import ../rules/point { Point }
import ../rules/senses { plume_edge, plume_length }
import ../rules/ticks { in_seconds }
import ../words
import ./brush { Pen, curve, dot, glow, line, oval, placed, ring, shape }
import ./props

pub fn draw_scent(pen: Pen, nest: Point, wind: Point, time: F64) {
  spread = plume_edge.acos()
  placed(pen, nest, wind.angle(), 1.0, () => {
    haze = pen.create_radial_gradient(0, 0, 0, 0, 0, plume_length)
    haze.add_color_stop(0, "rgb(255 111 156 / 0.1)")
    haze.add_color_stop(0.9, "rgb(255 111 156 / 0.03)")
    haze.add_color_stop(1, "rgb(255 111 156 / 0)")
    pen.fill_style = haze
    for share in [1.0, 0.92, 0.8] {
      pen.begin_path()
      pen.move_to(0, 0)
      pen.arc(0, 0, plume_length, -spread * share, spread * share)
      pen.fill()
    }

    for i in 0..40 {
      age = (time * 0.09 + F64(i) * 0.618).floor_mod(1.0)
      way = Point.at_angle(spread * (F64(i) / 20.0 - 1.0) * 0.9)
      start = way * (age * (plume_length - 30.0))
      bend = start + way * 13.0 + Point(0.0, (time * 2.0 + F64(i)).sin() * 6.0)
      curve(pen, start, bend, start + way * 26.0, "rgb(255 160 190 / {0.6 * (1.0 - age)})", 1.5)
    }
  })
}

// She tempts him from inside the gold ring, and he pounces if she's inside the red one.
pub fn draw_ranges(pen: Pen, hunter: Fox) {
  is_following = hunter.mind.attention.course == :bird
  if not hunter.mind.sees_through_her() {
    range = hunter.mind.chase_range()
    dot(pen, hunter.place, range, "rgb(255 212 94 / {0.02 + hunter.mind.pulls.bird * 0.04})")
    pen.save()
    if not is_following { pen.set_line_dash([3.0, 9.0]) }
    ring(pen, hunter.place, range, "rgb(255 212 94 / 0.7)", 2.0)
    pen.restore()
  }

  if is_following {
    alarm = if hunter.gait is :crouching(_) { 0.45 } else { 0.12 }
    dot(pen, hunter.place, fox.pounce_range, "rgb(255 70 50 / {alarm})")
    ring(pen, hunter.place, fox.pounce_range, "rgb(255 100 80 / 0.8)", 1.5)
  }
}

// A feather lies wherever he's watching for a trick that he has seen before.
pub fn draw_suspect_spot(pen: Pen, spot: Point) {
  dot(pen, spot, same_spot_radius, "rgb(143 200 255 / 0.07)")
  ring(pen, spot, same_spot_radius, "rgb(143 200 255 / 0.3)", 1.0)
  placed(pen, spot, spot.x, 1.2, () => draw_feather(pen, doubt_color))
}

pub fn draw_feather(pen: Pen, color: Str) {
  shape(pen, "M -7 0 Q 2 -8 12 0 Q 2 6 -7 0", color)
  line(pen, Point(-13.0, 1.0), Point(9.0, -0.3), "#ffffffb0", 0.9)
}

pub fn draw_watcher(pen: Pen, lookout: Point, bird: Point, time: F64) {
  glance = (bird - lookout).with_length(1.5)
  is_blinking = (time + lookout.x / 90.0).floor_mod(4.0) < 0.15
  placed(pen, lookout, 0.0, 1.2, () => {
    shape(pen, "M -17 2 L -16 -24 L -6 -12 H 6 L 16 -24 L 17 2 L 21 6 L 0 19 L -21 6", "#171a2c")
    if is_blinking { return }
    for side in [-1.0, 1.0] {
      eye = Point(side * 7.0, 0.0) + glance
      glow(pen, eye, 10.0, "220 255 150", 0.35)
      oval(pen, eye, 3.2, 1.8, "#eaffa8", tilt: side * -0.4)
    }
  })
}

// The bubble holds what his ears are on. Its rim fills as he gets ready to turn.
pub fn draw_thought(pen: Pen, hunter: Fox) {
  sign = sign_of(hunter.mind.attention.ears)
  progress = hunter.mind.attention.turn_progress()
  if sign is :round | :home and progress is none { return }
  size = if progress is none { 0.85 } else { 1.15 }
  placed(pen, hunter.place - Point(0.0, 68.0), 0.0, size, () => {
    dot(pen, Point {}, 18.0, "rgb(14 18 40 / 0.8)")
    ring(pen, Point {}, 18.0, sign.color, 3.0, share: progress else 1.0)
    draw_sign(pen, sign, hunter.ear_angle())
  })
}

fn draw_sign(pen: Pen, sign: Sign, angle: F64) {
  match sign {
    :bird => shape(pen, props.bird_outline, sign.color)
    :nest => placed(pen, Point {}, 1.57, 1.0, () => shape(pen, props.egg_outline, sign.color))
    :fish => placed(pen, Point {}, 0.0, 0.55, () => shape(pen, props.fish_outline, sign.color))
    :round | :home => placed(
      pen,
      Point {},
      angle,
      1.0,
      () => shape(pen, "M -7 -7 L 10 0 L -7 7 L -3 0", sign.color),
    )
  }
}

// His latest doubt drifts up from where he had it.
pub fn draw_doubt(pen: Pen, hunter: Fox) {
  doubt = hunter.mind.doubts.marks.last() else return
  age = in_seconds(hunter.mind.time - doubt.time)
  if age > 2.5 { return }
  placed(pen, doubt.place - Point(0.0, 92.0 + age * 8.0), 0.0, 1.0, () => {
    pen.global_alpha = min(1.0, 2.5 - age)
    pen.font = "italic 24px Georgia, 'Liberation Serif', serif"
    pen.text_align = :center
    pen.line_join = :round
    pen.line_width = 5
    pen.stroke_style = "#141a30"
    pen.stroke_text(words.thought(doubt.cause), 0, 0)
    pen.fill_style = doubt_color
    pen.fill_text(words.thought(doubt.cause), 0, 0)
  })
}
