import test_tabs { BoundingBox, BrowserTab, css }
import ./art/camera { Camera }
import ./driver { act_until, start_on_phone }
import ./rules/fox { Fox }
import ./rules/players { eager, fresh_night }
import ./rules/plover { Wish }

with test_tabs

fn box_round(lens: Camera, place: Point, radius: F64) -> BoundingBox {
  corner = lens.to_screen(place - Point(radius, radius))
  side = 2.0 * radius * lens.zoom
  BoundingBox { x: corner.x, y: corner.y, width: side, height: side }
}

// His head with its ears, his bubble at its largest, and the plover with a wing out.
fn what_must_show(lens: Camera, hunter: Fox, bird: Point) -> List<BoundingBox> {
  [
    box_round(lens, hunter.place + Point.at_angle(hunter.facing) * 27.0, 27.0),
    box_round(lens, hunter.place - Point(0.0, 68.0), 23.0),
    box_round(lens, bird, 42.0),
  ]
}

fn color_of(tab: BrowserTab, lens: Camera, place: Point) -> Text {
  pixel = lens.to_screen(place)
  color = tab.color_at(css("canvas"), pixel.x, pixel.y)
  "#{color.r.hex(2)}{color.g.hex(2)}{color.b.hex(2)}"
}

// Plays the first night until the fox turns for home, with a twin of the page's camera. The canvas
// is read back at each frame, to be sure that the twin has her where she's really drawn.
fn expect_a_clear_chase(tab: BrowserTab, screen: Point, player: fn(Night) -> Wish) -> Night {
  var twin = fresh_night(0), frames = 0, frames_matched = 0
  var focus = twin.bird.place
  act_until(tab, edit twin, player, now => {
    focus += (heart_of_the_chase(now) - focus) * (1.0 - (-3.5 * 0.25).exp())
    hunter = now.visit?.fox else return false
    if hunter.mind.attention.course == :home { return true }
    lens = Camera(focus, screen / 2.0, 1.1, screen)
    covers = tab.bounding_boxes(css(".hud .glass"))
    for part in what_must_show(lens, hunter, now.bird.place) {
      expect not covers.any(cover => cover.overlaps(part))
    }

    frames += 1
    if color_of(tab, lens, now.bird.place) == "#c2a27a" { frames_matched += 1 }
    false
  })

  // She's drawn higher up while she flies.
  expect frames > 40 and frames_matched > frames * 9 / 10
  twin
}

test "on a phone held either way, nothing covers the chase from the dunes to either fish" {
  set_time_limit(5m)
  (width, height) = each((390, 800), (800, 390))
  fish = each(Point(1860.0, 880.0), Point(150.0, 870.0))
  tab = start_on_phone(width, height)
  twin = expect_a_clear_chase(tab, Point(F64(width), F64(height)), now => eager(fish, now))
  expect twin.visit?.fox.haul == :fish and not twin.fish.has(fish)
}
