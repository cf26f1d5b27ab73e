import test_tabs { BrowserTab, css, wait }
import ./driver { phone, start_game }

with test_tabs

test "one thumb runs her up to the fox, and the other draws him on" {
  set_time_limit(120s)
  tab = start_game(device: phone(390, 800))
  tab.finger_down(css(".pad"), 100.0, 500.0)
  tab.finger_move(css(".pad"), 100.0, 400.0)
  wait(2s)
  tab.finger_down("Drag wing", 30.0, 30.0, finger: 2)
  tab.finger_up()
  wait(1s)
  expect tab.is_visible("Ears on you") and tab.count(css(".stick")) == 0
  tab.finger_move(css(".pad"), 50.0, 300.0, finger: 2)
  tab.finger_up(finger: 2)
  wait(500ms)
  expect tab.name_of(css("canvas")).ends_with("looking well")
}

test "a tap that misses the buttons doesn't stop her running" {
  set_time_limit(120s)
  tab = start_game(device: phone(390, 800))
  tab.finger_down(css(".pad"), 100.0, 500.0)
  tab.finger_move(css(".pad"), 100.0, 400.0)
  tab.finger_down(css(".pad"), 330.0, 650.0, finger: 2)
  tab.finger_up(finger: 2)
  wait(2s)
  tab.finger_down("Drag wing", 30.0, 30.0, finger: 2)
  tab.finger_up()
  wait(1s)
  expect tab.is_visible("Ears on you")
}

// In each order, a finger's first turn puts it down and its second lifts it.
const finger_orders: [[Int]] = [
  [1, 1, 2, 2],
  [1, 2, 1, 2],
  [1, 2, 2, 1],
  [2, 1, 1, 2],
  [2, 1, 2, 1],
  [2, 2, 1, 1],
]

fn is_pushed_up(tab: BrowserTab) -> Bool {
  tab.count(css(".stick")) == 1
    and tab.bounding_box(css(".knob")).y < tab.bounding_box(css(".stick")).y
}

test "however two fingers come and go, neither undoes what the other is holding" {
  set_time_limit(120s)
  control = each(".pad", ".wing")
  tab = start_game(device: phone(390, 800))
  for order in finger_orders {
    var down = Set<Int>()
    for finger in order {
      if down.has(finger) {
        tab.finger_up(finger: finger)
        down.swap_remove(finger)
      } else if control == ".wing" {
        tab.finger_down(css(control), 30.0 * F64(finger), 45.0, finger: finger)
        down.add(finger)
      } else {
        // The first finger steers, and the second only rests there.
        tab.finger_down(css(control), 100.0 * F64(finger), 500.0, finger: finger)
        if finger == 1 { tab.finger_move(css(control), 100.0, 400.0) }
        down.add(finger)
      }

      expect is_pushed_up(tab) == (control == ".pad" and down.has(1))
      expect (tab.attribute(css(".wing"), "aria-pressed") == "true")
        == (control == ".wing" and down.size > 0)
    }
  }
}

test "a touch that's interrupted lets go of everything" {
  set_time_limit(120s)
  tab = start_game(device: phone(390, 800))
  tab.finger_down(css(".pad"), 100.0, 500.0)
  tab.finger_down("Drag wing", 30.0, 30.0, finger: 2)
  wait(500ms)
  expect tab.count(css(".stick")) == 1 and tab.name_of(css("canvas")).ends_with("dragging a wing")
  tab.cancel_touch()
  wait(500ms)
  expect tab.count(css(".stick")) == 0 and tab.name_of(css("canvas")).ends_with("looking well")
  tab.tap("Fly")
  wait(500ms)
  expect tab.name_of(css("canvas")).ends_with("in flight")
}
