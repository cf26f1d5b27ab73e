// Where a fox believes that each thing is. Nothing gets in here but what he has seen and smelled.
import ./attention { Interest }
import ./memory { Memory }
import ./point { Point }
import ./senses { Senses }
import ./trail { Trail, has_gone_by_smell }

// He recognizes a trick that's played this near to where he saw one before.
pub const same_spot_radius = 85.0

// From this near to a stop on his round, he thinks of the next.
const stop_radius = 55.0

// Only `memory` outlasts his visit.
pub type Beliefs {
  pub readonly memory: Memory,
  // The places of old tricks that he hasn't yet caught her repeating.
  pub readonly suspect_spots: List<Point>,
  pub readonly round: List<Point>,
  pub readonly next_stop: Int = 0,
  pub readonly last_seen_bird: Point? = none,
  pub readonly last_seen_limp: Point? = none,
  pub readonly trail: Trail? = none,
  pub readonly smelled_fish: Point? = none,
  // The old scrape that he has found empty on this visit. His feet go on toward it until his ears
  // have given their warning.
  pub readonly found_empty: Point? = none,
  has_been_lured: Bool = false,
}

pub fn Beliefs.new(round: [Point], memory: Memory) -> Beliefs {
  Beliefs { memory, suspect_spots: memory.tricks, round }
}

// Call this once a tick. He's at `place`, and making for `course`.
pub fn Beliefs.take_note(edit self, place: Point, sensed: Senses, course: Interest) {
  if sensed.bird is some(bird) {
    @last_seen_bird = bird.place
    if bird.pose == :limping { @last_seen_limp = bird.place }
    if bird.pose == :taking_off { @memory.tricks.push(bird.place) }
  }

  if sensed.nest is some(nest) {
    @memory.nest = nest
    @memory.old_scrape = none
  }

  if sensed.whiff is some(whiff) {
    @trail = Trail(place, whiff)
  } else if edit @trail is some(stale) {
    stale.follow(place, course == :nest)
  }

  if sensed.fish is some(fish) { @smelled_fish = fish }
  if @is_at_stop(place) { @next_stop += 1 }
}

pub fn Beliefs.is_at_stop(self, place: Point) -> Bool {
  place.distance_to(@aim(:round(@next_stop), place)) < stop_radius
}

pub fn Beliefs.has_nest_lead(self) -> Bool {
  @memory.nest is not none or @trail is not none or @memory.old_scrape is not none
}

pub fn Beliefs.sees_old_scrape(self, sensed: Senses) -> Bool {
  sensed.hollow is some(hollow) and @memory.old_scrape == hollow
}

pub fn Beliefs.give_up_old_scrape(edit self) {
  proved require @memory.old_scrape is not none

  @found_empty = @memory.old_scrape.take()
}

pub fn Beliefs.is_suspect(self, place: Point) -> Bool {
  @suspect_spots.any(spot => is_same_spot(spot, place))
}

pub fn Beliefs.stop_suspecting(edit self, place: Point) {
  @suspect_spots.retain(spot => not is_same_spot(spot, place))
}

pub fn is_same_spot(a: Point, b: Point) -> Bool { a.distance_to(b) < same_spot_radius }

// The limp that first draws him in is a trick too, and he'll know it next time.
pub fn Beliefs.remember_lure(edit self) {
  if not @has_been_lured and @last_seen_limp is some(spot) { @memory.tricks.push(spot) }
  @has_been_lured = true
}

// Where he believes that he'll find something, when he's standing at `place`.
pub fn Beliefs.aim(self, interest: Interest, place: Point) -> Point {
  // That doesn't depend on what his ears are on.
  claim if interest is :round(stop) and 0 <= stop < @round.size { identical(result, @round[stop]) }
  claim if interest == :home { identical(result, Point(place.x, 0.0)) }
  claim if interest == :bird and @last_seen_bird is some(seen) { identical(result, seen) }
  claim if interest == :fish and @smelled_fish is some(smelled) { identical(result, smelled) }
  claim if interest == :nest and latest(@memory.nest, @trail?.lead) is some(lead) {
    identical(result, lead)
  }

  // Last summer's place counts only while he has neither seen nor smelled the eggs.
  claim if interest == :nest
      and latest(@memory.nest, @trail?.lead) is none
      and latest(@memory.old_scrape, @found_empty) is some(scrape) {
    identical(result, scrape)
  }

  match interest {
    :round(stop) => @round[stop % @round.size]
    :bird => @last_seen_bird else place
    :nest => @memory.nest else @trail?.lead else @memory.old_scrape else @found_empty else place
    :fish => @smelled_fish else place
    :home => Point(place.x, 0.0)
  }
}

// Beyond this memory he has no news of anything.
pub spec fn Beliefs.hold_only(self, memory: Memory) -> Bool {
  identical(@memory, memory)
    and identical(@suspect_spots, memory.tricks)
    and @last_seen_bird is none
    and @last_seen_limp is none
    and @trail is none
    and @smelled_fish is none
    and @found_empty is none
    and not @has_been_lured
}

// He believes that each thing is where he last sensed it. `course` is what he ends up making for.
pub spec fn has_learned_only(
  before: Beliefs,
  after: Beliefs,
  place: Point,
  sensed: Senses,
  course: Interest,
) -> Bool {
  identical(after.memory.nest, latest(sensed.nest, before.memory.nest))
    and identical(
      after.memory.old_scrape,
      if sensed.nest is not none or finds_it_empty(before, sensed) {
        none
      } else {
        before.memory.old_scrape
      },
    )
    and identical(
      after.found_empty,
      if finds_it_empty(before, sensed) { before.memory.old_scrape } else { before.found_empty },
    )
    and identical(after.last_seen_bird, latest(sensed.bird?.place, before.last_seen_bird))
    and identical(after.last_seen_limp, latest(limp_in(sensed), before.last_seen_limp))
    and identical(after.smelled_fish, latest(sensed.fish, before.smelled_fish))
    and has_gone_by_smell(before.trail, after.trail, place, sensed.whiff)
    and identical(after.round, before.round)
    and identical(
      after.memory.tricks,
      before.memory.tricks + tricks_learned(before, after, sensed, course),
    )
    and after.has_been_lured == (before.has_been_lured or course == :bird)
}

// He sees a hollow where he remembers last summer's nest, and hasn't seen this summer's.
pub spec fn finds_it_empty(before: Beliefs, sensed: Senses) -> Bool {
  sensed.nest is none and sensed.hollow is not none and sensed.hollow == before.memory.old_scrape
}

// He forgets no trick, and gains just each takeoff that he sees, and the limp that first lures him.
spec fn tricks_learned(
  before: Beliefs,
  after: Beliefs,
  sensed: Senses,
  course: Interest,
) -> [Point] {
  flights: [Point] = if sensed.bird is some(bird) and bird.pose == :taking_off {
    [bird.place]
  } else {
    []
  }

  is_first_lure = course == :bird and not before.has_been_lured
  if is_first_lure and after.last_seen_limp is some(spot) { flights + [spot] } else { flights }
}

spec fn limp_in(sensed: Senses) -> Point? {
  if sensed.bird is some(bird) and bird.pose == :limping { bird.place } else { none }
}

spec fn latest(news: Point?, belief: Point?) -> Point? {
  if news is none { belief } else { news }
}
