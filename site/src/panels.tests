// The night's panels and buttons fit any window of at least 320 by 320.
import test_tabs { BoundingBox, BrowserTab, css, role, wait }
import ./driver { Device, act_until, open_game, phone, start_game, tiny }
import ./readings { is_inside, meter, window_of }
import ./rules/players { round_the_hazards }
import ./rules/setups { mean_tide }

with test_tabs

fn expect_apart(boxes: [BoundingBox], outer: BoundingBox) {
  for i, box in boxes {
    expect is_inside(box, outer)
    expect not boxes[..i].any(other => other.overlaps(box))
  }
}

fn expect_the_panels_to_fit(tab: BrowserTab, width: Int, height: Int) {
  expect_apart(tab.bounding_boxes(css(".hud .glass, .clearing")), window_of(width, height))

  // The camera's claim holds for a clearing of 40 or more.
  expect tab.bounding_box(css(".clearing")).height >= 40.0

  expect_apart(tab.bounding_boxes(css(".hud header > *")), tab.bounding_box(css(".hud header")))
  parts = css(".fox-panel :is(.face, small, h2, p, .meters > *)")
  expect_apart(tab.bounding_boxes(parts), tab.bounding_box(css(".fox-panel")))
  expect not tab.overflows_horizontally(css(".hud .glass, .fox-panel :is(div, p, h2)"))
  expect tab.bounding_boxes(css(".meter")).count(meter => meter.width >= 24.0) == 3
}

test "in a small touch window, the panels fit, and a finger can work each button" {
  set_time_limit(120s)
  (width, height) = each((600, 520), (640, 540), (320, 568), (360, 320), (360, 640), (667, 375))
  tab = start_game(device: phone(width, height))
  wait(3s)
  expect tab.is_visible("Ears on his round")
  expect_the_panels_to_fit(tab, width, height)

  // Four lines of the smallest advice would take 83 pixels.
  expect tab.bounding_box(
    css(".coach", text: "Get inside his gold ring, and drag your wing.")
  ).height < 80.0

  tab.finger_down("Drag wing", 40.0, 40.0)
  wait(500ms)
  expect tab.name_of(css("canvas")).ends_with("dragging a wing")
  tab.finger_up()
  tab.tap("Fly")
  wait(500ms)
  expect tab.name_of(css("canvas")).ends_with("in flight")
  for button in ["Turn the sound off", "Turn the sound on", "Pause", "Carry on"] { tab.tap(button) }
  expect not tab.is_visible("Carry on")
}

// These have each side of every size at which the layout changes.
const widths = [
  320, 340, 360, 379, 380, 389, 390, 480, 501, 559, 560, 600, 700, 799, 800, 1280, 2560,
]

const heights = [320, 360, 420, 500, 501, 560, 700, 900, 1440]

fn expect_them_to_fit_any_window(tab: BrowserTab) {
  for width in widths {
    for height in heights {
      tab.resize(width, height)
      expect_the_panels_to_fit(tab, width, height)
    }
  }

  tab.resize(320, 320)
}

test "in any window, by touch or by keys, the panels fit and leave room for the chase" {
  set_time_limit(10m)
  dusk = mean_tide()
  tab = open_game(saved: dusk, device: Device {
    width: 320,
    height: 320,
    has_touch: each(true, false),
  })

  tab.click("Begin night 3")
  var twin = dusk.next_night()
  act_until(tab, edit twin, round_the_hazards, now => now.visit is not none)
  expect_them_to_fit_any_window(tab)

  // With no fish left, his panel and the advice are at their fullest.
  act_until(tab, edit twin, round_the_hazards, now => now.seconds_to_hold() is not none)
  expect tab.is_visible("No fish left. Limp inside his gold ring to hold him off.")
  expect_them_to_fit_any_window(tab)
}

test "on a phone, the countdown is inside his panel, and that's clear of the chase" {
  set_time_limit(5m)
  tab = open_game(saved: mean_tide(), device: Device { ..tiny, has_touch: true })
  tab.click("Begin night 3")
  var twin = mean_tide().next_night()
  act_until(tab, edit twin, round_the_hazards, now => now.seconds_to_hold() == 69)
  for (width, height) in [(390, 800), (800, 390), (360, 640), (1024, 768)] {
    tab.resize(width, height)
    (timer, panel) =
      (tab.bounding_box(css(".countdown strong")), tab.bounding_box(css(".fox-panel")))
    expect tab.is_visible(role(:timer)) and timer.height > 10.0
    expect panel.x < timer.x < panel.x + panel.width - timer.width
    expect panel.y < timer.y < panel.y + panel.height - timer.height
    expect panel.y + panel.height <= F64(height)
    expect not panel.overlaps(tab.bounding_box(css(".clearing")))
  }
}
