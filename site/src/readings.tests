// How the page tests read back what's saved and what's shown.
import json
import test_tabs { BoundingBox, BrowserTab, TestColor, css }
import ./art/camera { Band, Camera }
import ./rules/life { Life }
import ./rules/point { Point }

// This fails the test if no life has been saved.
pub fn saved_life(tab: BrowserTab) -> Life {
  json.decode<Life>(tab.stored(:local, "season") else "")
}

pub fn all_that_is_saved(tab: BrowserTab) -> List<(Text, Text?)> {
  tab.stored_keys(:local).map(key => (key, tab.stored(:local, key)))
}

pub fn meter(tab: BrowserTab, label: Str) -> Int? {
  tab.attribute(css("[aria-label='{label}']"), "aria-valuenow")?.to_int()
}

pub fn color_on_beach(tab: BrowserTab, lens: Camera, place: Point) -> TestColor {
  pixel = lens.to_screen(place)
  tab.color_at(css("canvas"), pixel.x, pixel.y)
}

// The strip of the window that the night's panels leave for the chase.
pub fn clearing_in(tab: BrowserTab) -> Band {
  box = tab.bounding_box(css(".clearing"))
  Band { top: box.y, bottom: box.y + box.height }
}

pub fn is_inside(inner: BoundingBox, outer: BoundingBox) -> Bool {
  outer.x <= inner.x
    and outer.y <= inner.y
    and inner.x + inner.width <= outer.x + outer.width
    and inner.y + inner.height <= outer.y + outer.height
}

pub fn window_of(width: Int, height: Int) -> BoundingBox {
  BoundingBox { x: 0.0, y: 0.0, width: F64(width), height: F64(height) }
}

// Every word on the dawn's sheet, and the place of every mark on its map.
pub type Sheet = (List<Text>, List<BoundingBox>)

pub fn sheet(tab: BrowserTab) -> Sheet {
  words = tab.texts(css(".dawn *")) + [tab.name_of(css(".eggs"))]
  (words, tab.bounding_boxes(css(".map > :not(pattern), .map g > *")))
}
