import test_tabs { BoundingBox, BrowserTab, becomes_true, css }
import ../driver { resume, wait_for_dawn }
import ../rules/season { Season }

with test_tabs

fn expect_no_button_on_the_map(tab: BrowserTab) {
  sheet = tab.bounding_box(css(".map"))
  expect not tab.bounding_boxes(css(".dawn button")).any(button => button.overlaps(sheet))
}

fn is_within(box: BoundingBox, frame: BoundingBox) -> Bool {
  frame.x <= box.x <= frame.x + frame.width - box.width
    and frame.y <= box.y <= frame.y + frame.height - box.height
}

// A line of 11-pixel type is a little over 12 pixels high.
fn expect_legible_names(tab: BrowserTab) {
  names = tab.bounding_boxes(css(".map .name"))
  for i, name in names {
    expect name.height >= 12.5 and is_within(name, tab.bounding_box(css(".map")))
    expect not names[..i].any(other => other.overlaps(name))
  }
}

fn fourth_dawn() -> BrowserTab {
  tab = resume(Season { nights_done: 3 })
  tab.click("Begin night 4")
  tab.resize(320, 240)
  wait_for_dawn(tab)
  tab.resize(390, 800)
  tab
}

test "at night 4's dawn on a phone, the zoom buttons are off the map, and work" {
  set_time_limit(120s)
  tab = fourth_dawn()
  expect_no_button_on_the_map(tab)
  width = tab.bounding_box(css(".map")).width
  tab.click("Zoom in")
  expect becomes_true(2s, () => tab.bounding_box(css(".map")).width > width * 1.9)
}

test "at night 4's dawn on a phone, all three names can be read" {
  set_time_limit(120s)
  tab = fourth_dawn()
  expect tab.texts(css(".map .name")) == ["Old Ash", "Sorrel", "Flint"]
  expect_legible_names(tab)
}
