import json
import test_tabs { BrowserTab, becomes_true, css, role }
import ../driver { map_button, open_game, tiny, wait_for_dawn }
import ../readings { is_inside }
import ../rules/attention { Interest }
import ../rules/doubts { Doubt }
import ../rules/fox { Name }
import ../rules/life { Life }
import ../rules/players { play_out, round_the_hazards, straight_to_fish }
import ../rules/setups { dusk_of }
import ./record { Record }

with test_tabs

fn expect_no_button_on_the_map(tab: BrowserTab) {
  sheet = tab.bounding_box(css(".map"))
  expect not tab.bounding_boxes(css(".dawn button")).any(button => button.overlaps(sheet))
}

// A line of 11-pixel type is a little over 12 pixels high.
fn expect_legible_names(tab: BrowserTab) {
  names = tab.bounding_boxes(css(".map .name"))
  for i, name in names {
    expect name.height >= 12.5 and is_inside(name, tab.bounding_box(css(".map")))
    expect not names[..i].any(other => other.overlaps(name))
  }
}

fn fourth_dawn() -> BrowserTab {
  tab = open_game(saved: Life { nights_done: 3 }, device: tiny)
  tab.click("Begin night 4")
  wait_for_dawn(tab)
  tab.resize(390, 800)
  tab
}

test "at night 4's dawn on a phone, the zoom buttons are off the map, and work" {
  set_time_limit(120s)
  tab = fourth_dawn()
  expect_no_button_on_the_map(tab)
  width = tab.bounding_box(css(".map")).width
  tab.click("Zoom in")
  expect becomes_true(2s, () => tab.bounding_box(css(".map")).width > width * 1.9)
}

test "at night 4's dawn on a phone, all three names can be read" {
  set_time_limit(120s)
  tab = fourth_dawn()
  expect tab.texts(css(".map .name")) == ["Old Ash", "Sorrel", "Flint"]
  expect_legible_names(tab)
}

fn open_map(record: Record) -> BrowserTab {
  tab = open_game(saved: record.life)
  tab.store(:local, "map", json.encode(record))
  tab.click(map_button)
  tab
}

// The record of this night, in a summer that's played well.
fn well_played(number: Int) -> Record {
  var life = Life {}
  loop {
    var game = life.next_night()
    play_out(edit game, straight_to_fish)
    life = life.after(game)
    if life.nights_done == number { return Record(life, game) }
  }
}

const windows: [(Int, Int)] = [
  (320, 568), (390, 800), (600, 900), (640, 900), (768, 1024), (568, 320), (640, 360), (800, 390),
  (1000, 600), (1280, 720), (1920, 1080),
]

test "on any night's map in any window, the names can be read and nothing lies on them" {
  set_time_limit(5m)
  tab = open_map(well_played(each(1..=5)))
  for (width, height) in windows {
    tab.resize(width, height)
    expect_legible_names(tab)
    expect_no_button_on_the_map(tab)
    marks = tab.bounding_boxes(css(".map :is(.trail, .pin > *)"))
    for name in tab.bounding_boxes(css(".map .name")) {
      expect not marks.any(mark => mark.overlaps(name))
    }

    controls = tab.bounding_boxes(css("figure :is(button, input)"))
    for i, control in controls {
      expect not controls[..i].any(other => other.overlaps(control))
    }

    expect not tab.overflows_horizontally(css("[role=tabpanel]"))
  }
}

test "on every later night's map, the names can be read on the smallest phone" {
  set_time_limit(5m)
  dusk = Life { ..dusk_of(each(2..=5), :middle), nights_done: each(0..5) }
  var game = dusk.next_night()
  play_out(edit game, round_the_hazards)
  tab = open_map(Record(dusk.after(game), game))
  tab.resize(320, 568)
  expect_legible_names(tab)
}

// An SVG is painted in order, so this counts the foxes' trails that lie on top of one of hers.
fn trails_over_hers(tab: BrowserTab) -> Int { tab.count(css(".map .trail:not(.fox) ~ .trail.fox")) }

test "on a night of close chases, no fox's trail lies on top of hers" {
  set_time_limit(120s)
  tab = open_map(well_played(4))
  expect tab.count(css(".map .pose-limping")) > 10 and tab.count(css(".map .course-bird")) == 3
  expect trails_over_hers(tab) == 0
}

// Each fox walks exactly in her track, and has one doubt. Between them, they put every course with
// every pose.
fn in_her_track() -> Record {
  courses: [Interest] = [:round(0), :bird, :nest, :fish, :home]
  chases = Name.all.map(name => {
    tracks = List.filled_by(30, i => {
      place = Point(F64(300 + Int(name) * 400), F64(130 + i * 25))
      Track {
        time: 1 + i * 15,
        fox: place,
        course: courses[i / 6],
        bird: place,
        pose: Pose.all[Int(name)],
        eggs: 4,
      }
    })

    doubt = Doubt { cause: :flight, place: tracks[9].fox, time: 136, percent: 15 }
    Chase { name, haul: none, doubts: [doubt], tracks }
  })

  Record { life: Life { nights_done: 5 }, chases }
}

// How wide a kind of trail is in pixels, whatever the map's size, and how it's dashed.
fn line_of(tab: BrowserTab, kind: Str) -> (F64, Text?) {
  line = css(".map .{kind}:nth-child(1 of .{kind})")
  expect tab.attribute(line, "vector-effect") == "non-scaling-stroke"
  width = tab.attribute(line, "stroke-width")?.to_float() else panic("no width")
  (width, tab.attribute(line, "stroke-dasharray"))
}

test "whatever each was doing, his trail shows on both sides of hers, and her poses differ" {
  set_time_limit(120s)
  tab = open_map(in_her_track())
  expect trails_over_hers(tab) == 0
  hers = ["limping", "sound", "flying"].map(pose => line_of(tab, "pose-{pose}"))
  expect Set.of(hers.map(line => line.1)).size == 3
  for sign in Sign.all {
    (his_width, _) = line_of(tab, "course-{sign.name}")
    expect hers.all(line => 1.5 <= line.0 <= his_width - 2.0)
  }
}

test "zooming in draws the trails apart, and doesn't thicken them" {
  set_time_limit(120s)
  tab = open_map(in_her_track())
  kinds = ["course-bird", "course-home", "pose-limping", "pose-sound"]
  widths = kinds.map(kind => line_of(tab, kind).0)
  tab.click("Zoom in")
  expect becomes_true(2s, () => kinds.map(kind => line_of(tab, kind).0 * 2.0) == widths)
}

// The outline round the nth pin's number, on the map and in its story. A plain disc has none.
fn outlines_of(tab: BrowserTab, n: Int) -> List<Text?> {
  [".map .pin:nth-child({n} of .pin)", ".stories article:nth-child({n}) li"].map(
    pin => if tab.count(css("{pin} path")) == 0 {
      none
    } else {
      tab.attribute(css("{pin} path"), "d")
    }
  )
}

test "Bracken's pins and Sorrel's differ in more than color" {
  set_time_limit(120s)
  tab = open_map(in_her_track())
  expect outlines_of(tab, 1) != outlines_of(tab, 2)
}

test "each fox's pins have a shape of their own, the same on the map as in his story" {
  set_time_limit(120s)
  tab = open_map(in_her_track())
  shapes = List.filled_by(Name.all.size, i => outlines_of(tab, i + 1))
  expect Set.of(shapes).size == Name.all.size and shapes.all(both => both[0] == both[1])

  // His pin is the first under his own tab, and keeps its shape.
  for i, name in Name.all {
    tab.click(role(:tab, name.title))
    expect outlines_of(tab, 1) == shapes[i]
  }
}
