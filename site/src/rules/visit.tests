import ./mind { Memory }

fn scene_with(nest: Point) -> Scene {
  Scene { bird: Point(100.0, 900.0), pose: :sound, nest, wind: Point(0.0, 1.0), fish: [] }
}

fn visit_along_the_dunes() -> Visit {
  Visit { fox: Fox(:flint, Point(600.0, 250.0), [Point(1400.0, 250.0)], Memory {}) }
}

test "he walks straight past a nest that's downwind of him, just out of sight" {
  var current = visit_along_the_dunes(), eggs = 4
  for _ in 0..12 * second { current.step(scene_with(Point(1000.0, 340.0)), edit eggs) }
  expect eggs == 4 and current.fox.place.x > 1300.0
  expect current.tracks.all(track => track.fox.y == 250.0)
}

test "he takes one egg, however long he's within reach of the rest" {
  var current = visit_along_the_dunes(), eggs = 4, ticks_in_reach = 0
  nest = Point(1000.0, 330.0)
  while not current.fox.is_gone() {
    current.step(scene_with(nest), edit eggs)
    if current.can_reach(nest) { ticks_in_reach += 1 }
  }

  expect eggs == 3 and ticks_in_reach > second
}
