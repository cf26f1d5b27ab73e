import ../rules/players { straight_to_fish }
import ../rules/plover { Wish }
import ../rules/setups { fresh_night }
import ../rules/ticks { second }
import ../shot

// She makes each move for a second, or plays well for that long if it's none.
type Moves = List<(i8, i8, Bool, Bool)?> where it.size <= 40

fn expect_both_in_the_clear(moves: Moves, night: Int, screen: Point, frame: Int) {
  clearing = Band { top: 95.0, bottom: screen.y - 105.0 }
  var game = fresh_night(night), framing = shot.of_chase(game)
  for move in moves + [none, none, none, none] {
    wish = if move is some((x, y, drags_wing, flies)) {
      Wish { heading: Point(F64(x), F64(y)), drags_wing, flies }
    } else {
      straight_to_fish(game)
    }

    for _ in 0..second / frame {
      for _ in 0..frame { game.step(wish) }
      framing = framing.eased_toward(shot.of_chase(game), F64(frame) / F64(second))
      lens = framing.camera(screen, clearing)
      expect 0.0 < lens.to_screen(game.bird.place).x < screen.x

      // These are the top of her flight and the tip of her wing, and then his bubble and his nose.
      var ends = [-109.0, 48.0].map(y => game.bird.place + Point(0.0, y))
      if game.visit is some(it) and it.fox.mind.attention.course != :home {
        ends.append([-91.0, 57.0].map(y => it.fox.place + Point(0.0, y)))
      }

      expect ends.all(end => clearing.top < lens.to_screen(end).y < clearing.bottom)
    }
  }
}

test "whatever she does in any window, both stay between the panels, and she stays in view" (
  moves: Moves,
  night: u8,
  width: u16,
  height: u16,
  ticks_a_frame: u8,
) {
  screen = Point(F64(320 + width % 3000), F64(320 + height % 1500))
  expect_both_in_the_clear(moves, 1 + night % 5, screen, 1 + ticks_a_frame % 30)
}

test "she can't fly out at the side of a tall and narrow window" {
  expect_both_in_the_clear([none, none, (1, 0, false, true)], 1, Point(320.0, 1148.0), 1)
}

test "the view has made room for a fox by the time that he comes, so it doesn't jump" {
  var game = fresh_night(each(1..=5)), framing = shot.of_chase(game)
  (screen, clearing) = (Point(800.0, 390.0), Band { top: 60.0, bottom: 285.0 })
  for _ in 0..3 * second {
    before = framing.camera(screen, clearing)
    game.step(Wish {})
    framing = framing.eased_toward(shot.of_chase(game), 1.0 / 120.0)
    after = framing.camera(screen, clearing)
    expect before.to_screen(Point {}).distance_to(after.to_screen(Point {})) < 8.0
  }
}
