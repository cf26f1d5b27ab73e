import math { pi }
import ./doubts { Doubt }
import ./memory { Memory }

fn scene_with(nest: Point) -> Scene {
  Scene { bird: Point(100.0, 900.0), pose: :sound, nest, wind: Point(0.0, 1.0), fish: [] }
}

fn visit_along_the_dunes() -> Visit {
  Visit { fox: Fox(:flint, Point(600.0, 250.0), [Point(1400.0, 250.0)], Memory {}) }
}

test "he walks straight past a nest that's downwind of him, just out of sight" {
  var current = visit_along_the_dunes(), eggs = 4
  for _ in 0..12 * second { current.step(scene_with(Point(1000.0, 340.0)), edit eggs) }
  expect eggs == 4 and current.fox.place.x > 1300.0
  expect current.tracks.all(track => track.fox.y == 250.0)
}

test "he takes one egg, however long he's within reach of the rest" {
  var current = visit_along_the_dunes(), eggs = 4, ticks_in_reach = 0
  nest = Point(1000.0, 330.0)
  while not current.fox.is_gone() {
    current.step(scene_with(nest), edit eggs)
    if current.can_reach(nest) { ticks_in_reach += 1 }
  }

  expect eggs == 3 and ticks_in_reach > second
}

const old_scrape = Point(1000.0, 640.0)

// Flint saw last summer's nest, and his round leads away from it.
fn flints_return() -> Visit {
  memory = Memory { nest: old_scrape }.after_winter()
  Visit { fox: Fox(:flint, Point(1000.0, 300.0), [Point(200.0, 250.0)], memory) }
}

fn moved_to(nest: Point, wind: Point) -> Scene {
  Scene { ..scene_with(nest), hollow: old_scrape, wind }
}

test "he makes for last summer's scrape, finds it empty, and goes back to his round" {
  scene = moved_to(Point(1660.0, 870.0), Point(1.0, 0.0))
  var current = flints_return(), eggs = 4
  while current.fox.mind.attention.ears != :nest { current.step(scene, edit eggs) }
  expect current.fox.mind.beliefs.aim(:nest, current.fox.place) == old_scrape
  for _ in 0..72 {
    expect current.fox.mind.attention.course == :round(0)
    current.step(scene, edit eggs)
  }

  expect current.fox.mind.attention.course == :nest
  while current.fox.place.distance_to(old_scrape) > 85.0 { current.step(scene, edit eggs) }
  expect current.fox.mind.doubts.percent == 0
  (place, time) = (current.fox.place, current.fox.mind.time + 1)
  current.step(scene, edit eggs)
  expect current.fox.mind.attention.ears == :round(0)

  // His feet keep on until his ears have given their warning.
  facing = current.fox.facing
  for _ in 0..72 {
    expect current.fox.mind.attention.course == :nest
    expect current.fox.facing.is_near(facing, 1e-6) and current.fox.speed > 50.0
    current.step(scene, edit eggs)
  }

  while not current.fox.is_gone() {
    expect current.fox.mind.attention.course is :round(_) | :home
    current.step(scene, edit eggs)
  }

  expect current.fox.mind.doubts.marks == [Doubt { cause: :empty_scrape, place, time, percent: 10 }]
  expect eggs == 4 and current.fox.mind.beliefs.memory == Memory {}
}

test "a smell of the new eggs turns him from the old scrape, and the sight of them replaces it" {
  // The edge of the scent crosses his way at about (975, 440).
  nest = Point(1330.0, 580.0)
  scene = moved_to(nest, Point.at_angle(-0.08 - pi))
  var current = flints_return(), eggs = 4
  while sense(current.fox.place, scene).whiff is none { current.step(scene, edit eggs) }
  expect current.fox.mind.attention.course == :nest
  expect current.fox.place.distance_to(old_scrape).is_near(200.0, 10.0)
  while current.fox.mind.beliefs.memory.nest is none {
    current.step(scene, edit eggs)
    expect current.fox.place.distance_to(old_scrape) > 150.0
  }

  expect current.fox.mind.beliefs.memory == Memory { nest }
  current.fox.place = old_scrape
  current.step(scene, edit eggs)
  expect current.fox.mind.doubts.percent == 0
}

test "a smell lasts only for its visit, and an old scrape only for its summer" {
  var current = flints_return(), eggs = 4
  current.step(moved_to(Point(1330.0, 300.0), Point(-1.0, 0.0)), edit eggs)
  memory = current.fox.mind.beliefs.memory
  expect memory == Memory { old_scrape } and memory.after_winter() == Memory {}
}

test "a fox who doesn't remember the old scrape walks right over it" {
  var current = Visit { fox: Fox(:flint, Point(1000.0, 300.0), [Point(1000.0, 900.0)], Memory {}) }
  var eggs = 4
  while current.fox.place.y < 800.0 {
    current.step(moved_to(Point(1660.0, 870.0), Point(1.0, 0.0)), edit eggs)
    expect current.fox.mind.attention.ears == :round(0)
  }

  expect current.fox.mind.doubts.marks.is_empty() and eggs == 4
}
