// Where the camera wants to be, and in what light. The stage eases from one shot to the next.
import ./art/camera { Band, Camera }
import ./game
import ./rules/night { Night }
import ./rules/point { Point }
import ./rules/summers { first_nest }

// When `aside` is 1, the focus is off center, to leave room for words. `cast` is the strip of beach
// that has to be kept clear of any panels.
pub data Shot {
  focus: Point,
  moved_by: Point = Point {},
  closeness: F64 = 1.0,
  aside: F64 = 0.0,
  daylight: F64 = 0.0,
  cast: Band = strip_round(first_nest().y),
}

pub Shot is vector

// Between nights, each shot is framed round her first nest, and then moved to this summer's. So a
// nest is always in the same part of the window, even if that shows what's beyond the beach.
live move = game.life.nest() - first_nest()

pub live wanted: Shot = match game.phase {
  :dusk if game.is_very_first_night => Shot {
    focus: first_nest() - Point(12.0, 30.0),
    closeness: 2.5,
    aside: 1.0,
    daylight: 0.35,
  }
  :dusk => Shot {
    focus: first_nest() - Point(0.0, 150.0),
    moved_by: @move,
    aside: 1.0,
    daylight: 0.35,
  }
  :playing | :paused => of_chase(game.tonight)
  :dawn | :looking_back | :picking => Shot { focus: first_nest(), moved_by: @move, daylight: 0.85 }
  :ending => Shot {
    focus: first_nest(),
    moved_by: @move,
    closeness: 2.5,
    aside: 1.0,
    daylight: if game.life.eggs > 0 { 1.0 } else { 0.3 },
  }
}

pub fn of_chase(tonight: Night) -> Shot {
  Shot {
    focus: heart_of_the_chase(tonight),
    closeness: 1.1,
    daylight: if tonight.is_quiet() { 0.5 } else { 0.0 },
    cast: cast_of(tonight),
  }
}

// This has room for her at the top of a flight, and for his bubble and his head.
fn strip_round(y: F64) -> Band { Band { top: y - 110.0, bottom: y + 60.0 } }

// A hunting fox counts even while he's out of view to one side, so that he can only come in between
// the panels. Before he arrives, the strip widens toward his lookout.
fn cast_of(tonight: Night) -> Band {
  hers = strip_round(tonight.bird.place.y)
  if tonight.visit is some(visit) {
    if visit.fox.mind.attention.course == :home { return hers }
    return hers.joined(strip_round(visit.fox.place.y))
  }

  if tonight.is_quiet() { return hers }
  his = strip_round(tonight.watchers[0].arrival.lookout.y)
  hers.joined(his + (hers - his) * tonight.share_of_lull_left().powi(2))
}

// The view leans from the plover toward a fox who's still hunting.
fn heart_of_the_chase(tonight: Night) -> Point {
  bird = tonight.bird.place
  visit = tonight.visit else return bird
  if visit.fox.mind.attention.course == :home { return bird }
  bird + (visit.fox.place - bird).limited_to(300.0) * 0.4
}

// The cast's strip narrows gently, but widens at once, so that it never lags behind a leap.
pub fn Shot.eased_toward(self, next: Shot, seconds: F64) -> Shot {
  eased = self + (next - self) * (1.0 - (-3.5 * seconds).exp())
  Shot { ..eased, cast: eased.cast.joined(next.cast) }
}

// `clearing` is the strip of the window between its panels, if it has any.
pub fn Shot.camera(self, screen: Point, clearing: Band?) -> Camera {
  framed = Camera(@focus, @anchor(screen), @closeness, screen)
  lens = Camera { ..framed, corner: framed.corner + @moved_by }
  if clearing is some(room) { lens.fitting(@cast, room) } else { lens }
}

// Words go on the left of a wide window, and at the bottom of a tall one.
fn Shot.anchor(self, screen: Point) -> Point {
  shift = if screen.x > screen.y {
    Point(screen.x * 0.24, 0.0)
  } else {
    Point(0.0, screen.y * -0.28)
  }

  screen / 2.0 + shift * @aside
}
