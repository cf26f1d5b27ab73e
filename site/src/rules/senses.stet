// What a fox sees and smells. This is the only way that news of the beach gets into his head.
import ./beach
import ./plover { Pose }
import ./point { Point }

const bird_sight = 480.0

// The eggs look just like pebbles, so he has to be almost on top of them.
const nest_sight = 85.0
pub const fish_smell = 80.0

// The eggs' scent fills a wedge downwind of the nest. At its edges, `plume_edge` is the cosine of
// the angle to the wind.
pub const plume_length = 520.0
pub const plume_edge = 0.9

// How things really stand. `wind` is the way that it blows, and has a length of 1. `hollow` is last
// summer's scrape, which is empty and has no scent.
pub data Scene {
  bird: Point,
  pose: Pose,
  nest: Point,
  hollow: Point? = none,
  wind: Point,
  fish: List<Point>,
}

pub data Sighting { place: Point, pose: Pose }

// A whiff tells him which way the eggs are, but not where. Its strength is from 0 to 1.
pub data Whiff { from: Point, strength: F64 }

pub data Senses {
  bird: Sighting? = none,
  nest: Point? = none,
  hollow: Point? = none,
  whiff: Whiff? = none,
  fish: Point? = none,
}

// Where she is, if he can see her limping.
pub fn Senses.limp(self) -> Point? {
  if @bird is some(bird) and bird.pose == :limping { bird.place } else { none }
}

pub fn sense(fox: Point, scene: Scene) -> Senses {
  // He sees every flight. On the ground, he never sees her from afar or through a boulder.
  claim if scene.pose.is_airborne() { result.bird?.pose == scene.pose }
  claim if result.bird is not none and not scene.pose.is_airborne() {
    fox.distance_to(scene.bird) <= 480.0 and beach.is_view_clear(fox, scene.bird)
  }

  claim if fox.distance_to(scene.bird) <= 480.0 and beach.is_view_clear(fox, scene.bird) {
    result.bird is not none
  }

  claim (result.nest is not none)
    == (fox.distance_to(scene.nest) <= 85.0 and beach.is_view_clear(fox, scene.nest))
  claim (result.hollow is not none)
    == (scene.hollow is some(it) and fox.distance_to(it) <= 85.0 and beach.is_view_clear(fox, it))
  claim (result.fish is not none) == scene.fish.any(fish => fox.distance_to(fish) <= 80.0)

  // What he senses is really there.
  claim if result.bird is some(seen) {
    identical(seen.place, scene.bird) and seen.pose == scene.pose
  }

  claim if result.nest is some(seen) { identical(seen, scene.nest) }
  claim if result.hollow is not none { identical(result.hollow, scene.hollow) }
  claim if result.fish is some(smelled) {
    fox.distance_to(smelled) <= 80.0 and any fish in scene.fish { identical(fish, smelled) }
  }

  Senses {
    bird: if sees_bird(fox, scene) {
      Sighting { place: scene.bird, pose: scene.pose }
    } else {
      none
    },
    nest: if sees(fox, scene.nest, nest_sight) { scene.nest } else { none },
    hollow: if scene.hollow is some(it) and sees(fox, it, nest_sight) { it } else { none },
    whiff: whiff_at(fox, scene.nest, scene.wind),
    fish: scene.fish.first_where(fish => fox.distance_to(fish) <= fish_smell),
  }
}

fn sees(fox: Point, place: Point, range: F64) -> Bool {
  fox.distance_to(place) <= range and beach.is_view_clear(fox, place)
}

// A bird in the air shows against the sky from anywhere on the beach.
fn sees_bird(fox: Point, scene: Scene) -> Bool {
  scene.pose.is_airborne() or sees(fox, scene.bird, bird_sight)
}

pub fn whiff_at(place: Point, nest: Point, wind: Point) -> Whiff? {
  distance = nest.distance_to(place)
  if distance >= plume_length or (place - nest).dot(wind) < distance * plume_edge { return none }
  Whiff { from: (nest - place).with_length(1.0), strength: 1.0 - distance / plume_length }
}

// If he neither sees nor smells the nest, it could be in any other such place for all he can tell.
pub proof fn a_hidden_nest_tells_him_nothing(fox: Point, scene: Scene, elsewhere: Point) {
  spec here = sense(fox, scene)
  spec there = sense(fox, Scene { ..scene, nest: elsewhere })

  require here.nest is none and here.whiff is none
  require there.nest is none and there.whiff is none

  claim identical(here, there)
}

pub proof fn a_hidden_bird_tells_him_nothing(fox: Point, scene: Scene, bird: Point, pose: Pose) {
  spec here = sense(fox, scene)
  spec there = sense(fox, Scene { ..scene, bird, pose })

  require here.bird is none and there.bird is none

  claim identical(here, there)
}
