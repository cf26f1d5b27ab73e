// Rules that compare two foxes' thinking, or follow one's from tick to tick. These functions are
// only here to be proved, and nothing calls them.
part of mind

// All that he has to go on at one tick, with no place in it: only how far she is, and what he has
// had signs of.
spec data Grounds {
  attention: Attention,
  pulls: Pulls,
  doubt: Int,
  time: Int,
  seeing_through_left: Int,
  next_stop: Int,
  is_at_stop: Bool,
  is_balked: Bool,
  has_fresh_lead: Bool,
  has_old_scrape: Bool,
  has_smelled_fish: Bool,
  bird: (F64, Pose)?,
  is_at_suspect_spot: Bool,
  sees_nest: Bool,
  sees_old_scrape: Bool,
  whiff: F64?,
  smells_fish: Bool,
}

spec fn Mind.grounds(self, place: Point, sensed: Senses) -> Grounds {
  Grounds {
    attention: @attention,
    pulls: @pulls,
    doubt: @doubts.percent,
    time: @time,
    seeing_through_left: @seeing_through_left,
    next_stop: @beliefs.next_stop,
    is_at_stop: @beliefs.is_at_stop(place),
    is_balked: @footing.is_balked,
    has_fresh_lead: @beliefs.memory.nest is not none or @beliefs.trail is not none,
    has_old_scrape: @beliefs.memory.old_scrape is not none,
    has_smelled_fish: @beliefs.smelled_fish is not none,
    bird: sensed.bird.map(bird => (place.distance_to(bird.place), bird.pose)),
    is_at_suspect_spot: sensed.bird is some(bird)
      and @beliefs.suspect_spots.any(spot => beliefs.is_same_spot(spot, bird.place)),
    sees_nest: sensed.nest is not none,
    sees_old_scrape: @beliefs.sees_old_scrape(sensed),
    whiff: sensed.whiff?.strength,
    smells_fish: sensed.fish is not none,
  }
}

// Two foxes with the same grounds make the same choice, wherever they and all that they've sensed
// may be. So no place on the beach, such as the nest's, can count for anything in itself.
pub fn no_place_sways_him(
  edit one: Mind,
  here: Point,
  sensed: Senses,
  edit other: Mind,
  there: Point,
  also_sensed: Senses,
  is_fed: Bool,
) {
  proved require identical(one.grounds(here, sensed), other.grounds(there, also_sensed))

  claim one.doubts.percent == other.doubts.percent
    and one.beliefs.next_stop == other.beliefs.next_stop
  claim identical(one.pulls.nest, other.pulls.nest)
  claim identical(one.pulls.bird, other.pulls.bird)
  claim identical(one.attention, other.attention)

  one.think(here, sensed, is_fed)
  other.think(there, also_sensed, is_fed)
}

// A hollow means nothing to a fox who doesn't remember it.
pub fn a_stranger_passes_the_hollow_by(
  edit one: Mind,
  edit other: Mind,
  place: Point,
  sensed: Senses,
  is_fed: Bool,
) {
  proved require identical(one, other) and one.beliefs.memory.old_scrape is none

  claim identical(one, other)

  one.think(place, sensed, is_fed)
  other.think(place, Senses { ..sensed, hollow: none }, is_fed)
}

// Once eggs in plain sight have hold of him, they keep it for as long as she stays 160 away.
pub fn no_distant_limp_draws_him_off_the_eggs(edit fox: Mind, place: Point, sensed: Senses) {
  proved require sensed.nest is not none
  proved require sensed.bird is some(bird) and place.distance_to(bird.place) >= 160.0
  proved require 0.0 <= (sensed.whiff?.strength else 0.0) <= 1.0
  proved require fox.is_held_by_the_eggs()

  claim fox.is_held_by_the_eggs() and fox.attention.ears != :bird

  fox.think(place, sensed, false)
}

spec fn Mind.is_held_by_the_eggs(self) -> Bool {
  0.85 <= @pulls.nest <= 1.0 and -0.01 <= @pulls.bird <= 0.8
}
