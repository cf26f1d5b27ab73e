import ../words
import ./beach
import ./fox { Fox, Name }
import ./memory { Memory }
import ./night { Night }
import ./players { play_out }
import ./plover { Wish }
import ./senses { Scene }
import ./ticks { second }
import ./visit { Visit }

fn offers(summer: Int) -> List<Point> {
  if summer == 1 { [first_nest()] } else { Pick.all.map(pick => scrape(summer, pick)) }
}

test "each summer's scrapes are new, 300 apart, and 200 from any that she could have had last" {
  summer = each(2..=5)
  for i, place in offers(summer) {
    expect offers(summer)[..i].all(other => other.distance_to(place) >= 300.0 and other.x < place.x)
    expect offers(summer - 1).all(last => last.distance_to(place) >= 200.0)
    for earlier in 1..summer { expect not offers(earlier).has(place) }
  }
}

// Her chicks circle within 90 of the nest, and a fox sees it from 85.
test "every scrape is on open shingle, and over 650 from every fish of its summer" {
  summer = each(1..=5)
  place = each(offers(summer))
  expect beach.on_shingle(place) == place and 400.0 < place.y <= 870.0
  expect beach.boulders.all(it => it.center.distance_to(place) > it.radius + 105.0)
  expect nights[summer - 1].all(night => night.fish.all(fish => fish.distance_to(place) > 650.0))
}

test "every night is one of its own, and no fox comes twice in it" {
  all = nights.flat_map(summer => summer)
  expect nights.map(summer => summer.size) == [5, 5, 5, 5, 5]
  for i, night in all {
    expect all[..i].all(other => other.title != night.title and other.fish != night.fish)
    expect all[..i].all(other => other.wind.distance_to(night.wind) > 0.01)
    expect all[..i].all(other => not other.arrivals.any(it => night.arrivals.has(it)))
    expect Set.of(night.arrivals.map(it => it.name)).size == night.arrivals.size
    expect night.wind.length().is_near(1.0, 1e-9)
  }
}

test "each later summer has a night with fewer fish than foxes" {
  short = nights.map(summer => summer.count(night => night.fish.size < night.arrivals.size))
  expect short == [0, 1, 2, 3, 3]
}

// Everything that a later forecast may say, with whether it's true of this night.
fn sayings(night: Plan) -> List<(Text, Bool)> {
  (west, east) = (night.fish.count(it => it.x < 800.0), night.fish.count(it => it.x > 1200.0))
  foxes = night.arrivals.map(it => it.name)
  facts: List<(Text, Bool)> = [
    ("toward the sea", night.wind.y > 0.5),
    ("toward the dunes", night.wind.y < -0.5),
    ("up the beach", night.wind.y < -0.5),
    ("along the beach", night.wind.y.abs() < 0.3),
    ("only fish", night.fish.size == 1),
    ("to the west", west == night.fish.size),
    ("to the east", east == night.fish.size),
    ("fish at each end", west > 0 and east > 0),
    ("two more are watching", foxes.size == 3),
    ("All four foxes", foxes.size == 4),
  ]

  facts
    + Name.all.map(name => ("{name.title} comes first", foxes[0] == name))
    + Name.all.map(name => ("{name.title} behind him", foxes[1] == name))
}

test "every later forecast is true" {
  night = plan(each(2..=5), each(1..=5))
  expect night.forecast.contains(" {words.wind_name(night.wind)} wind")
  said = sayings(night).filter(saying => night.forecast.contains(saying.0))
  expect not said.is_empty() and said.all(saying => saying.1)
}

test "left alone, every fox finds the nest at any scrape, whether or not he knew the last one" {
  summer = each(2..=5)
  (night, nest, hollow) =
    (plan(summer, each(1..=5)), each(offers(summer)), each(offers(summer - 1)))
  memory = each(Memory {}, Memory { old_scrape: hollow })
  var game = Night(night, nest, hollow, 4, List.filled(4, memory))
  play_out(edit game, _ => Wish {})
  expect game.eggs == 4 - night.arrivals.size and game.finished.all(past => past.took_egg())
}

// The places in this wind's scent from which a fox doesn't get to the nest in 20 seconds.
fn dead_ends(nest: Point, wind: Point) -> List<Point> {
  scene = Scene { bird: nest, pose: :sound, nest, wind, fish: [] }
  var found = List<Point>()
  for degrees in -25..=25 {
    for distance in 150..=510 by 40 {
      start = nest + Point.at_angle(wind.angle() + F64(degrees).to_radians()) * F64(distance)
      if beach.on_land(beach.clear_of_boulders(start, 20.0)) != start { continue }
      var current = Visit { fox: Fox(:bracken, start, [nest], Memory {}) }, eggs = 1
      while eggs == 1 and current.fox.mind.time < 20 * second { current.step(scene, edit eggs) }
      if eggs == 1 { found.push(start) }
    }
  }

  found
}

test "at every scrape and in every wind, the scent leads a fox past the boulders to the nest" {
  set_time_limit(120s)
  summer = each(1..=5)
  expect dead_ends(each(offers(summer)), plan(summer, each(1..=5)).wind).is_empty()
}
