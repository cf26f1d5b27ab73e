import random
import ../rules/attention { Interest }
import ../rules/memory { Memory }
import ../rules/night { Night }
import ../rules/players { fickle, play_out }
import ../rules/plover { Wish }
import ../rules/senses { Senses, Sighting }
import ../rules/setups { fresh_night }
import ../rules/visit { Visit }

fn chases_of(game: Night) -> List<Chase> { game.finished.map(past => Chase(past)) }

fn track(x: F64, course: Interest, pose: Pose) -> Track {
  Track { time: 0, fox: Point(x, 0.0), course, bird: Point(x, 9.0), pose, eggs: 4 }
}

test "a trail is cut into legs that join up" {
  tracks = [
    track(1.0, :round(0), :limping),
    track(2.0, :round(1), :taking_off),
    track(3.0, :bird, :flying),
    track(4.0, :bird, :flying),
  ]
  expect fox_legs(tracks) == [
    Leg { kind: Sign.round, places: [1.0, 2.0, 3.0].map(x => Point(x, 0.0)) },
    Leg { kind: Sign.bird, places: [3.0, 4.0].map(x => Point(x, 0.0)) },
  ]
  expect bird_legs(tracks) == [
    Leg { kind: Pose.limping, places: [1.0, 2.0].map(x => Point(x, 9.0)) },
    Leg { kind: Pose.flying, places: [2.0, 3.0, 4.0].map(x => Point(x, 9.0)) },
  ]
  expect fox_legs([]).is_empty()
}

test "after a night of constant flying, every doubt has a pin and none hides another" {
  var game = fresh_night(5)
  play_out(edit game, _ => Wish { flies: true })
  found = pins(chases_of(game))
  expect found.size > 40
  for past in chases_of(game) {
    his = found.filter(pin => pin.name == past.name)
    expect his.map(pin => pin.doubt) == past.doubts
  }

  for i, pin in found {
    expect pin.number == i + 1 and pin.has_happened(chases_of(game))
    expect found[..i].all(other => other.label.distance_to(pin.label) > 60.0)
  }
}

// A pin reaches 30 from its middle, and the dot that marks a doubt has one of 7.
fn expect_nothing_hidden(found: [Pin]) {
  for i, pin in found {
    expect found.all(other => other.doubt.place.distance_to(pin.label) > 37.0)
    expect found[..i].all(other => other.label.distance_to(pin.label) > 60.0)
    expect 30.0 <= pin.label.x <= 1970.0 and 80.0 <= pin.label.y <= 995.0
  }
}

test "where several chases cross, no number covers the dot of another doubt" {
  var game = fresh_night(5)
  play_out(edit game, fickle)
  expect_nothing_hidden(pins(chases_of(game)))
}

// He sees a flight from each of `count` places, within `spread` of `center`.
fn doubting(count: Int, center: Point, spread: F64) -> Chase {
  var hunter = fox.Fox(:ash, center, [center], Memory {}), rng = random.new(count)
  for _ in 0..count {
    place = beach.on_land(center + Point.at_angle(rng.float() * 7.0) * (rng.float() * spread))
    hunter.mind.think(place, Senses { bird: Sighting { place, pose: :taking_off } }, false)
  }

  Chase(Visit { fox: hunter })
}

test "wherever doubts crowd, none is hidden" (count: u8, x: u16, y: u16, spread: u8) {
  center = Point(F64(x % 2000), F64(y % 1000))
  expect_nothing_hidden(pins([doubting(count % 64, center, F64(spread))]))
}

test "there's room for a whole night of flights in one corner" {
  // She can take off every 1.3 seconds, and four foxes stay for 75 seconds each.
  corner = each(Point(30.0, 90.0), Point(1970.0, 940.0))
  expect_nothing_hidden(pins([doubting(230, corner, 100.0)]))
}

test "with several foxes, a replay shows each pin just as its own fox gets there" {
  var game = fresh_night(each(2..=5))
  play_out(edit game, fickle)
  chases = chases_of(game)
  found = pins(chases)
  expect found.any(pin => pin.name != found[0].name)

  var shown_so_far = 0
  for moment in 1..=chases.sum(past => past.tracks.size) {
    shown = replay(chases, moment)
    expect shown.sum(past => past.tracks.size) == moment
    latest = shown[shown.size - 1]
    track = latest.tracks[latest.tracks.size - 1]
    visible = found.filter(pin => pin.has_happened(shown))
    expect visible == found[..visible.size]

    // Between two tracks, the longest leap covers 73 units.
    for pin in visible[shown_so_far..] {
      expect pin.name == latest.name and (pin.doubt.time - track.time).abs() < 15
      expect pin.doubt.place.distance_to(track.fox) < 73.0
    }

    shown_so_far = visible.size
  }

  expect shown_so_far == found.size
}
