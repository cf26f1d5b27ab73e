// Stand-ins for a person at the keys.
import ./beach
import ./fox { Fox }
import ./life { Life }
import ./night { Night }
import ./plover { Wish }
import ./point { Point, turn_toward }
import ./senses { whiff_at }
import ./setups { fox_in }
import ./ticks { second }

// The player gets to change the keys only four times a second.
pub fn play_out(edit game: Night, player: fn(Night) -> Wish) {
  while not game.is_over() {
    wish = player(game)
    for _ in 0..second / 4 { game.step(wish) }
  }
}

// She plays the next night of this life, and moves it on to that dawn.
pub fn play_night(edit life: Life, player: fn(Night) -> Wish) -> Night {
  var game = life.next_night()
  play_out(edit game, player)
  life = life.after(game)
  game
}

// The keys can steer her only eight ways.
pub fn on_keyboard(wish: Wish) -> Wish {
  way = wish.heading.limited_to(1.0) * 1.3
  Wish { ..wish, heading: Point(way.x.round(), way.y.round()) }
}

// She stands idle at the water's edge.
pub fn absent(game: Night) -> Wish { Wish { heading: Point(1000.0, 2000.0) - game.bird.place } }

// She meets each fox, and leads him to the fish that's nearest to him, heeding nothing but the
// nest. That's enough for her first summer.
pub fn straight_to_fish(game: Night) -> Wish {
  here = game.bird.place
  if game.visit is some(current) and current.fox.mind.attention.ears is not :fish | :home {
    return lure(game, current.fox, game.fish)
  }

  next = game.watchers.first()?.arrival.round[0] else game.nest
  Wish { heading: next - here }
}

// She runs up to the foot of the dunes to meet him, and then leads him to `fish`.
pub fn eager(fish: Point, game: Night) -> Wish {
  if game.visit is some(current) and current.fox.mind.time > second * 3 / 2 {
    return lure(game, current.fox, [fish])
  }

  Wish { heading: Point(1046.0, 190.0) - game.bird.place }
}

// She hooks a fox again and again, and lets him go for each of his four reasons in turn.
pub fn fickle(game: Night) -> Wish {
  careful = straight_to_fish(game)
  hunter = game.visit?.fox else return careful
  (ears, course) = (hunter.mind.attention.ears, hunter.mind.attention.course)
  so_far = hunter.mind.doubts.marks.map(mark => mark.cause)
  away = game.bird.place - hunter.place

  // He can't prefer the eggs until he has smelled them.
  if so_far.has(:too_far) and hunter.mind.pulls.nest < 0.5 {
    return Wish { ..careful, drags_wing: false }
  }

  if course != :bird or so_far.has(:prefers_eggs) { return careful }
  if not so_far.has(:looked_well) { return Wish { ..careful, drags_wing: false } }
  if not so_far.has(:lost_sight) {
    return Wish { heading: away, flies: not so_far.has(:flight) }
  }

  if not so_far.has(:too_far) {
    return Wish { heading: away, drags_wing: away.length() > 280.0 }
  }

  edge = away.with_length(hunter.mind.chase_range() - 10.0)
  Wish { heading: edge - away, drags_wing: ears == :nest }
}

// She keeps just ahead of each fox, on the side that draws him toward `goal`.
pub fn leading_to(goal: Point, game: Night) -> Wish {
  hunter = game.visit?.fox else return straight_to_fish(game)
  here = game.bird.place
  station = hunter.place + (goal - hunter.place).with_length(115.0)
  Wish {
    heading: (station - here) / 20.0,
    drags_wing: 90.0 < here.distance_to(hunter.place) < 150.0,
  }
}

// She limps this far to the west of him, and runs whenever she's out of place.
pub fn limping_by(gap: F64, game: Night) -> Wish {
  way = fox_in(game).place + Point(-gap, 0.0) - game.bird.place
  Wish { heading: way / 4.0, drags_wing: way.length() < 8.0 }
}

// She lets him go by, and then limps at the foot of the dunes behind him.
pub fn from_behind(game: Night) -> Wish {
  hunter = game.visit?.fox else return Wish { heading: Point(0.0, -1.0) }
  Wish {
    heading: Point(hunter.place.x, 190.0) - game.bird.place,
    drags_wing: hunter.place.y > 300.0 or hunter.mind.attention.ears == :bird,
  }
}

fn clear_of_nest(nest: Point, from: Point, to: Point) -> Point {
  if nest.distance_to_segment(from, to) > 190.0 { return to }
  Point(to.x, if from.y < nest.y { 300.0 } else { 930.0 })
}

fn lure(game: Night, hunter: Fox, fish: [Point]) -> Wish {
  here = game.bird.place
  bait = fish.min_by(place => place.distance_to(hunter.place).to_int_clamped()) else game.nest
  goal = clear_of_nest(game.nest, hunter.place, bait)
  lead = (90.0 + hunter.mind.chase_range()) / 2.0 - 10.0
  station = hunter.place + (goal - hunter.place).with_length(lead)
  if hunter.gait is :crouching(_) { return Wish { heading: goal - here, flies: true } }
  limping_at(station, lead, here, hunter)
}

// She makes for `station`, which is `lead` ahead of him, and limps once she's about there.
fn limping_at(station: Point, lead: F64, here: Point, hunter: Fox) -> Wish {
  distance = here.distance_to(hunter.place)
  shy = if distance < 110.0 { (here - hunter.place).with_length(1.0) } else { Point {} }
  Wish {
    heading: ((station - here) / 20.0).limited_to(1.0) + shy,
    drags_wing: lead - 25.0 < distance < hunter.mind.chase_range()
      and here.distance_to(station) < 110.0,
  }
}

// She plays any night at any scrape. She picks her way round the nest, its scent and the boulders,
// and once the fish are gone she keeps each fox circling until he gives up.
pub fn round_the_hazards(game: Night) -> Wish {
  here = game.bird.place
  hunter = game.visit?.fox else return straight_to_fish(game)
  if hunter.mind.attention.ears is :fish | :home { return straight_to_fish(game) }

  lead = max(125.0, (90.0 + hunter.mind.chase_range()) / 2.0 - 10.0)
  ways = List.filled_by(24, i => Point.at_angle(F64(i * 15).to_radians()))
  way = ways.min_by(it => cost_of(it, game, hunter).to_int_clamped()) else panic("no way")
  if hunter.gait is :crouching(_) { return Wish { heading: way, flies: true } }

  // She works her way round him, and never cuts across his nose.
  bearing = (here - hunter.place).angle()
  station = hunter.place + Point.at_angle(turn_toward(bearing, way.angle(), 0.7)) * lead
  limping_at(station, lead, here, hunter)
}

// How little she likes the idea of leading him this way.
fn cost_of(way: Point, game: Night, hunter: Fox) -> F64 {
  ahead = hunter.place + way * 150.0
  swerve = 1.0 - way.dot((game.bird.place - hunter.place).with_length(1.0))
  var cost = 160.0 * swerve
  if game.fish.min_by(it => it.distance_to(hunter.place).to_int_clamped()) is some(fish) {
    cost += fish.distance_to(hunter.place + way * min(150.0, fish.distance_to(hunter.place)))
  } else {
    // She holds him at the other end of the beach from the nest.
    arena = Point(if game.nest.x < 1000.0 { 1550.0 } else { 450.0 }, 565.0)
    cost += max(0.0, ahead.distance_to(arena) - 270.0)
  }

  cost += 2.0 * ahead.distance_to(beach.on_shingle(ahead))
  cost += 4.0 * max(0.0, 190.0 - game.nest.distance_to_segment(hunter.place + way * 50.0, ahead))
  cost += 250.0 * (whiff_at(ahead, game.nest, game.wind)?.strength else 0.0)
  for boulder in beach.boulders {
    gap = boulder.center.distance_to_segment(hunter.place + way * 50.0, hunter.place + way * 200.0)
    cost += 3.0 * max(0.0, boulder.radius + 40.0 - gap)
  }

  cost
}

// She plays as `round_the_hazards` does, except that she flies whenever he comes close.
pub fn flighty(game: Night) -> Wish {
  wish = round_the_hazards(game)
  hunter = game.visit?.fox else return wish
  Wish { ..wish, flies: wish.flies or hunter.place.distance_to(game.bird.place) < 125.0 }
}

// She leads Sorrel east, and once he's well clear of the nest she flies until his doubt is 100.
pub fn wearing_him_out(game: Night) -> Wish {
  here = game.bird.place
  hunter = game.visit?.fox else return Wish { heading: Point(1250.0, 280.0) - here }
  station = hunter.place + (Point(1900.0, 280.0) - hunter.place).with_length(115.0)
  Wish {
    heading: (station - here) / 20.0,
    drags_wing: 100.0 < here.distance_to(hunter.place) < hunter.mind.chase_range() - 10.0,
    flies: hunter.place.x > 1400.0 and hunter.mind.doubts.percent < 100,
  }
}
