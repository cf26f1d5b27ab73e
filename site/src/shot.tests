import test_tabs { BoundingBox, BrowserTab, css, wait }
import ./driver { Device, act_until, phone, start_game }
import ./readings { clearing_in }
import ./rules/fox { Fox }
import ./rules/players { eager, from_behind }
import ./rules/plover { Wish }
import ./rules/setups { fresh_night }

with test_tabs

fn box_round(lens: Camera, place: Point, radius: F64) -> BoundingBox {
  corner = lens.to_screen(place - Point(radius, radius))
  side = 2.0 * radius * lens.zoom
  BoundingBox { x: corner.x, y: corner.y, width: side, height: side }
}

// His head with its ears, his bubble at its largest, and the plover with a wing out.
fn what_must_show(lens: Camera, hunter: Fox, bird: Point) -> List<BoundingBox> {
  [
    box_round(lens, hunter.place + Point.at_angle(hunter.facing) * 27.0, 27.0),
    box_round(lens, hunter.place - Point(0.0, 68.0), 23.0),
    box_round(lens, bird, 42.0),
  ]
}

// She's brown, and the moonlit beach is blue.
fn is_plover_at(tab: BrowserTab, pixel: Point) -> Bool {
  color = tab.color_at(css("canvas"), pixel.x, pixel.y)
  color.r > 150 and color.r > color.b + 40
}

// The badges at the window's edge, and the words of a doubt, have these colors and he has neither.
fn is_painted_over(tab: BrowserTab, lens: Camera, hunter: Fox) -> Bool {
  var parts: List<Point> =
    [24.0, 38.0].map(ahead => hunter.place + Point.at_angle(hunter.facing) * ahead)
  if hunter.mind.attention.ears is :bird | :nest | :fish {
    parts.push(hunter.place - Point(0.0, 68.0))
  }

  parts.map(part => lens.to_screen(part)).any(pixel => {
    if not (0.0 <= pixel.x < lens.screen.x - 1.0) { return false }
    color = tab.color_at(css("canvas"), pixel.x, pixel.y)
    (color.r, color.g, color.b) is (20, 26, 48) | (143, 200, 255)
  })
}

// Plays the first night until the fox turns for home, with a twin of the page's camera. The canvas
// is read back at each frame, to be sure that the twin has her where she's really drawn, or at one
// of these `offsets` from there.
fn expect_a_clear_chase(
  tab: BrowserTab,
  screen: Point,
  player: fn(Night) -> Wish,
  offsets: [Point] = [Point {}],
) -> Night {
  var twin = fresh_night(1), frames = 0, frames_matched = 0
  var framing = of_chase(twin), wanted_before = of_chase(twin)
  act_until(tab, edit twin, player, now => {
    // What's read back has a frame's ticks in it, but has had time to ease only toward the shot
    // from before them.
    framing = framing.eased_toward(wanted_before, 0.25).eased_toward(of_chase(now), 0.0)
    wanted_before = of_chase(now)
    lens = framing.camera(screen, clearing_in(tab))
    hunter = now.visit?.fox else return false
    if hunter.mind.attention.course == :home { return true }
    covers = tab.bounding_boxes(css(".hud .glass"))
    for part in what_must_show(lens, hunter, now.bird.place) {
      expect not covers.any(cover => cover.overlaps(part))
    }

    expect not is_painted_over(tab, lens, hunter)
    frames += 1
    if offsets.any(it => is_plover_at(tab, lens.to_screen(now.bird.place) + it)) {
      frames_matched += 1
    }

    false
  })

  // She's drawn higher up while she flies.
  expect frames > 40 and frames_matched > frames * 9 / 10
  twin
}

test "on a phone held either way, nothing covers the chase from the dunes to either fish" {
  set_time_limit(5m)
  (width, height) = each((390, 800), (800, 390))
  fish = each(Point(1860.0, 880.0), Point(150.0, 870.0))
  tab = start_game(device: phone(width, height))
  twin = expect_a_clear_chase(tab, Point(F64(width), F64(height)), now => eager(fish, now))
  expect twin.visit?.fox.haul == :fish and not twin.fish.has(fish)
}

fn waiting_at(post: Point, game: Night) -> Wish {
  Wish { heading: (post - game.bird.place) / 40.0 }
}

test "in any window, nothing covers either of them, however far from him she waits" {
  set_time_limit(10m)
  (width, height, has_touch, post) = each(
    (390, 800, true, Point(1440.0, 640.0)),
    (360, 640, true, Point(1000.0, 940.0)),
    (800, 390, true, Point(1970.0, 940.0)),
    (667, 375, true, Point(1046.0, 626.0)),
    (1024, 768, true, Point(700.0, 940.0)),
    (600, 520, true, Point(1300.0, 940.0)),
    (390, 800, false, Point(1100.0, 190.0)),
    (800, 390, false, Point(1800.0, 190.0)),
    (1000, 600, false, Point(30.0, 940.0)),
  )
  tab = start_game(device: Device { width, height, has_touch })
  _ = expect_a_clear_chase(tab, Point(F64(width), F64(height)), now => waiting_at(post, now))
}

test "in the smallest window too, nothing covers either of them" {
  set_time_limit(120s)

  // She's only a few pixels across here, so her middle one can be blended with the beach.
  offsets = [Point {}, Point(1.0, 0.0), Point(-1.0, 0.0), Point(0.0, 1.0), Point(0.0, -1.0)]
  _ = expect_a_clear_chase(
    start_game(device: phone(320, 320)),
    Point(320.0, 320.0),
    now => waiting_at(Point(1100.0, 700.0), now),
    offsets: offsets,
  )
}

test "the badge that points to a fish doesn't hide a fox who passes it" {
  set_time_limit(120s)
  tab = start_game(device: phone(800, 390))
  _ = expect_a_clear_chase(tab, Point(800.0, 390.0), now => waiting_at(Point(400.0, 190.0), now))
}

// She draws him back toward the dunes, and flies as soon as he follows.
fn startling(game: Night) -> Wish {
  mind = game.visit?.fox.mind else return from_behind(game)
  if mind.doubts.percent > 0 { return Wish { drags_wing: mind.time < 1200 } }
  Wish { ..from_behind(game), flies: mind.attention.course == :bird }
}

test "the words of his doubt don't hide him as he walks through them" {
  set_time_limit(120s)
  _ = expect_a_clear_chase(start_game(), Point(1000.0, 600.0), startling)
}

test "beyond the beach there are only more dunes and more sea" {
  set_time_limit(120s)
  tab = start_game(device: phone(800, 390))
  tab.key_down("down")
  wait(3s)

  // With her at the water's edge and him in the dunes, the beach is from 160 to 640 across.
  for x in [0.0, 60.0, 400.0, 740.0, 799.0] {
    for y in (if x == 400.0 { [0.0, 15.0] } else { [0.0, 250.0] }) {
      dune = tab.color_at(css("canvas"), x, y)
      expect dune.a == 255 and dune.g > dune.r and dune.g < 110 and dune.b < dune.g + 10
    }

    sea = tab.color_at(css("canvas"), x, 389.0)
    expect (sea.r, sea.g, sea.b, sea.a) == (19, 51, 96, 255)
  }
}
