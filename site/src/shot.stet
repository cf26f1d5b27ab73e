// Where the camera wants to be, and in what light. The stage eases from one shot to the next.
import ./game
import ./rules/night { Night }
import ./rules/plans { nest }
import ./rules/point { Point }

// When `aside` is 1, the focus is off center, to leave room for words.
pub data Shot { focus: Point, closeness: F64 = 1.0, aside: F64 = 0.0, daylight: F64 = 0.0 }
pub Shot is vector

pub live wanted: Shot = match game.phase {
  :dusk if game.night_number == 1 => Shot {
    focus: nest() - Point(12.0, 30.0),
    closeness: 2.5,
    aside: 1.0,
    daylight: 0.35,
  }
  :dusk => Shot { focus: nest() - Point(0.0, 150.0), aside: 1.0, daylight: 0.35 }
  :playing | :paused => Shot {
    focus: heart_of_the_chase(game.tonight),
    closeness: 1.1,
    daylight: if game.tonight.is_quiet() { 0.5 } else { 0.0 },
  }
  :dawn | :looking_back => Shot { focus: nest(), daylight: 0.85 }
  :ending => Shot {
    focus: nest(),
    closeness: 2.5,
    aside: 1.0,
    daylight: if game.progress.eggs > 0 { 1.0 } else { 0.3 },
  }
}

// The view leans from the plover toward a fox who's still hunting.
fn heart_of_the_chase(tonight: Night) -> Point {
  bird = tonight.bird.place
  visit = tonight.visit else return bird
  if visit.fox.mind.attention.course == :home { return bird }
  bird + (visit.fox.place - bird).limited_to(300.0) * 0.4
}

// Words go on the left of a wide window, and at the bottom of a tall one.
pub fn Shot.anchor(self, screen: Point) -> Point {
  shift = if screen.x > screen.y {
    Point(screen.x * 0.24, 0.0)
  } else {
    Point(0.0, screen.y * -0.28)
  }

  screen / 2.0 + shift * @aside
}
