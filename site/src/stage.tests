import test_tabs { css, wait }
import ./driver { start_game }
import ./rules/players { fresh_night }
import ./rules/plover { Wish }

with test_tabs

test "his ears are drawn pink, and turned to the nest, while he's still on his round" {
  set_time_limit(120s)
  var twin = fresh_night(0), frames = 0
  while twin.visit?.fox.mind.attention.ears != :nest {
    for _ in 0..30 { twin.step(Wish {}) }
    frames += 1
  }

  hunter = twin.visit?.fox else panic("he has gone")
  expect hunter.mind.attention.course == :round(1)

  // A pause holds him still while the camera settles, part of the way from her to him.
  tab = start_game()
  wait(250ms * frames)
  tab.press("p")
  wait(4s)
  focus = twin.bird.place + (hunter.place - twin.bird.place).limited_to(300.0) * 0.4
  lens = Camera(focus, Point(500.0, 300.0), 1.1, Point(1000.0, 600.0))

  // His ears grow from 21 units ahead of his middle, and 10 to each side.
  ahead = Point.at_angle(hunter.facing)
  to_nest = (Point(1000.0, 640.0) - hunter.place).with_length(5.0)
  for side in [-10.0, 10.0] {
    pixel = lens.to_screen(hunter.place + ahead * 21.0 + Point(-ahead.y, ahead.x) * side + to_nest)
    color = tab.color_at(css("canvas"), pixel.x, pixel.y)
    expect (color.r, color.g, color.b) == (255, 111, 156)
  }
}
