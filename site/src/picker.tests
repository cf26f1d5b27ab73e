import test_tabs { BoundingBox, BrowserTab, css, wait }
import ./driver { map_button, open_game, phone, reload }
import ./readings { all_that_is_saved, is_inside, saved_life, window_of }
import ./rules/setups { dusk_of }

with test_tabs

// The game wrote these before it had summers. The map is cut down to two tracks of one chase.
const old_life = `{"nights_done":5,"eggs":3,"memories":[{"tricks":[{"x":1143.1400027640027,"y":301.38377676990086}],"nest":{"x":1000,"y":640}},{"tricks":[]},{"tricks":[{"x":1456.0116832804958,"y":361.7764963270975}]},{"tricks":[]}]}`
const old_chases = `[{"name":"ash","haul":"fish","doubts":[],"tracks":[{"time":1,"fox":{"x":1599.9948998099658,"y":130.02422590266303},"course":{"round":0},"bird":{"x":788.1889512593891,"y":684.3548985746294},"pose":"sound","eggs":3},{"time":16,"fox":{"x":1599.431910407558,"y":132.6984255640995},"course":{"round":0},"bird":{"x":805.7110882742768,"y":676.0865915332828},"pose":"sound","eggs":3}]}]`

fn load_old_save(tab: BrowserTab) {
  tab.store(:local, "season", old_life)
  tab.store(:local, "map", `{"season":` + old_life + `,"chases":` + old_chases + "}")
  reload(tab)
}

type Means = keys | mouse | upright_phone | sideways_phone

// A finger doesn't scroll, and the keys get to a button by Tab alone.
fn press(tab: BrowserTab, means: Means, button: Str) {
  match means {
    :keys => {
      for _ in 0..16 {
        if not tab.is_focused(button) { tab.press("tab") }
      }

      expect tab.is_focused(button)
      tab.press("enter")
    }
    :mouse => tab.click(button)
    :upright_phone | :sideways_phone => {
      (box, window) = (tab.bounding_box(button), tab.bounding_box(css("main")))
      expect box.y >= 0.0 and box.y + box.height <= window.height
      tab.tap(button)
    }
  }
}

fn pick_the_east_scrape(tab: BrowserTab, means: Means) {
  press(tab, means, "Come back next summer")
  expect tab.is_disabled("Nest here")
  if means == :keys {
    for key in ["space", "right", "right"] { tab.press(key) }
  } else {
    press(tab, means, "East scrape")
  }

  expect tab.is_checked("East scrape")
}

test "an old save is summer 1 with its map, and nothing changes until she nests at a new scrape" {
  set_time_limit(5m)
  means = each(Means.all)
  tab = match means {
    :keys | :mouse => open_game()
    :upright_phone => open_game(device: phone(390, 800))
    :sideways_phone => open_game(device: phone(800, 390))
  }

  load_old_save(tab)
  (ending, saved) = (tab.screen(), all_that_is_saved(tab))
  expect tab.is_visible("3 chicks on the shingle") and not tab.is_visible("Lay a new clutch")
  expect tab.texts(css(".tally div > *")) == ["Summer 1", "3 chicks", "Total", "3"]

  pick_the_east_scrape(tab, means)
  reload(tab)
  expect tab.screen() == ending
  pick_the_east_scrape(tab, means)
  press(tab, means, "Back")
  expect (tab.screen(), all_that_is_saved(tab)) == (ending, saved)
  press(tab, means, map_button)
  expect tab.is_visible("Summer 1") and tab.is_visible("Night 5 is over, and no egg was lost.")
  expect tab.attribute(css(".map .nest"), "transform") == "translate(1000 640)"
  expect tab.count(css(".hollow")) == 0
  press(tab, means, "Go on")

  pick_the_east_scrape(tab, means)
  press(tab, means, "Nest here")
  for _ in 0..2 {
    expect tab.is_visible("Summer 2 · Night 1 of 5") and not tab.is_visible(map_button)
    expect tab.texts(css(".cast li")) == [
      "Bracken is young and hopeful. He remembers 1 trick. He remembers last summer's scrape.",
      "Flint is a long jumper. He remembers 1 trick.",
    ]
    expect saved_life(tab).nest() == Point(1220.0, 540.0) and tab.stored_keys(:local) == ["season"]
    reload(tab)
  }

  press(tab, means, "Begin night 1")
  expect tab.name_of(css(".eggs")) == "4 of 4 eggs"
}

test "she's shown last summer's scrape, the five coming winds, and the scent from her pick" {
  set_time_limit(120s)
  tab = open_game(saved: Life { ..dusk_of(2, :west), nights_done: 5 })
  tab.click("Come back next summer")
  expect tab.is_visible("Summer 3") and tab.count(css(".hollow[cx='780'][cy='560']")) == 1
  expect tab.texts(css(".winds li")) == [
    "Night 1: east wind",
    "Night 2: south wind",
    "Night 3: north-west wind",
    "Night 4: south-west wind",
    "Night 5: north-east wind",
  ]
  expect tab.count(css(".scent")) == 0
  tab.click("Middle scrape")
  expect tab.count(css(".scent[transform^='translate(1660 870)']")) == 5
}

test "in any window, each scrape is at its place on the map, and clear of the others" {
  set_time_limit(5m)
  summer = each(1..5)
  tab = open_game(saved: Life { ..dusk_of(summer, :east), nights_done: 5 })
  tab.click("Come back next summer")
  for (width, height) in [
    (320, 568), (390, 800), (768, 1024), (568, 320), (800, 390), (1920, 1080),
  ] {
    tab.resize(width, height)
    sheet = tab.bounding_box(css(".map"))
    marks = Pick.all.map(pick => tab.bounding_box(pick.title))
    middles = marks.map(middle_of)
    for i, pick in Pick.all {
      place = (summers.scrape(summer + 1, pick) + Point(0.0, 15.0)) * (sheet.width / 2000.0)
      expect middles[i].distance_to(Point(sheet.x, sheet.y) + place) < 1.0
      expect marks[i].width >= 30.0 and marks[i].height == marks[i].width
      expect middles[..i].all(other => other.distance_to(middles[i]) > marks[i].width)
    }

    for box in tab.bounding_boxes(css(".picker :is(button, .map, .outlook)")) {
      expect is_inside(box, window_of(width, height))
    }
  }
}

fn middle_of(box: BoundingBox) -> Point { Point(box.x + box.width / 2.0, box.y + box.height / 2.0) }

fn expect_scrapes_to_suit_a_finger(tab: BrowserTab) {
  marks = Pick.all.map(pick => tab.bounding_box(pick.title))
  for i, mark in marks {
    expect mark.width >= 24.0 and mark.height >= 24.0
    expect marks[..i].all(other => middle_of(other).distance_to(middle_of(mark)) > mark.width)
  }
}

test "in a small touch window, a tap picks just the scrape that it's on" {
  set_time_limit(120s)
  (width, height, nest) =
    each((360, 320, Pick.west), (412, 380, Pick.middle), (320, 256, Pick.east))
  tab = open_game(saved: Life { ..dusk_of(4, :west), nights_done: 5 }, device: phone(width, height))
  tab.tap("Come back next summer")
  expect_scrapes_to_suit_a_finger(tab)

  // A scrape can appear where that button was, and a quick tap there is taken for a double.
  wait(1s)
  for pick in Pick.all[..] + [nest] {
    tab.tap(pick.title)
    expect Pick.all.filter(other => tab.is_checked(other.title)) == [pick]
  }

  tab.tap("Nest here")
  expect tab.is_visible("Summer 5 · Night 1 of 5")
    and saved_life(tab).nest() == summers.scrape(5, nest)
}

test "in any window at least 320 wide, however short, a finger can get to each scrape" {
  set_time_limit(10m)
  ending = Life { ..dusk_of(each(1..5), :east), nights_done: 5 }
  tab = open_game(saved: ending, device: phone(320, 568))
  tab.set_frame_rate(1)
  tab.tap("Come back next summer")
  for width in [320, 412, 501, 559, 560, 700, 1280] {
    for height in [100, 200, 320, 450, 451, 501, 900] {
      tab.resize(width, height)
      expect_scrapes_to_suit_a_finger(tab)
      expect not tab.overflows_horizontally(css(".picker"))
      for pick in Pick.all {
        // Scrolling can put this where the last one was, and a quick tap there is taken for a
        // double.
        wait(1s)
        tab.tap(pick.title)
        expect tab.is_checked(pick.title)
      }
    }
  }
}
