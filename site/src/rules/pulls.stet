// How a fox weighs the bird against the nest. This is the heart of the game.
import ./attention { Interest }
import ./senses { Senses }
import ./ticks { tick }

// The bird, the nest and his round each pull at him with a strength from 0 to 1. His round's never
// changes.
pub data Pulls { bird: F64 = 0.0, nest: F64 = 0.0 }
const round_pull = 0.15

// Whichever has his ears gets this much extra, so that he doesn't dither.
const loyalty = 0.04

// His gold ring is this big until he doubts her.
const trusting_range = 250.0
const range_lost_per_doubt = 1.1

// She's as tempting as she can be from this near, and this share less so at the ring's edge.
const easy_distance = 90.0
const allure_lost_at_the_edge = 0.55

// Doubt dulls her allure too, and would end it if it could reach this many points.
const doubt_that_ends_allure = 220.0

// The nest's pull settles at these, by his best evidence of it.
const sight_of_eggs = 0.9
const faintest_whiff = 0.32
const added_by_a_full_whiff = 0.4
const memory_of_eggs = 0.27

// A pull rises or falls by at most this much in a second. So he warms quickly and cools slowly.
const warming = 1.3
const nest_cooling = 0.12
const bird_cooling = 0.3

// He cools to her less slowly the more he doubts. This many points would add 1 to that rate.
const doubt_per_cooling = 400.0

// Beyond this distance, she doesn't look worth chasing.
pub fn chase_range(doubt: Int) -> F64 { trusting_range - range_lost_per_doubt * F64(doubt) }

// `limp_distance` is how far she is, if he can see her limping.
pub fn Pulls.weigh_bird(edit self, limp_distance: F64?, doubt: Int) {
  proved require 0 <= doubt <= 100

  // From a distance she never gets as strong a hold on him as eggs in plain sight do.
  spec is_distant = if limp_distance is some(distance) { distance >= 160.0 }
  claim if is_distant and -0.01 <= old @bird <= 0.8 { -0.01 <= @bird <= 0.8 }

  cooling = bird_cooling + F64(doubt) / doubt_per_cooling
  @bird = ease(@bird, allure(limp_distance, doubt), cooling)
}

// How easy a catch she looks at this moment, from 0 to 1.
fn allure(limp_distance: F64?, doubt: Int) -> F64 {
  distance = limp_distance else return 0.0
  if distance > chase_range(doubt) { return 0.0 }
  lead = max(0.0, distance - easy_distance) / (chase_range(doubt) - easy_distance)
  (1.0 - allure_lost_at_the_edge * lead) * (1.0 - F64(doubt) / doubt_that_ends_allure)
}

// He `has_lead` if he has any idea where the eggs are, from now or from before.
pub fn Pulls.weigh_nest(edit self, sensed: Senses, has_lead: Bool) {
  // Seeing the eggs draws him further than any smell of them does, and a smell further than any
  // memory.
  spec before = old @nest
  spec is_in_range = 0.0 <= before <= 1.0 and 0.0 <= (sensed.whiff?.strength else 0.0) <= 1.0
  claim if is_in_range and sensed.nest is not none { min(before + 0.01, 0.85) <= @nest <= 1.0 }
  claim if is_in_range and sensed.nest is none { @nest <= max(before, 0.75) }
  claim if is_in_range and sensed.whiff is not none { @nest >= min(before + 0.01, 0.3) }
  claim if is_in_range and sensed.nest is none and sensed.whiff is none {
    @nest <= max(before, 0.3)
  }

  // With no lead it drops at once, so that a scrape that he has given up can't draw him back.
  @nest = if evidence(sensed, has_lead) is some(goal) {
    ease(@nest, goal, nest_cooling)
  } else {
    0.0
  }
}

fn evidence(sensed: Senses, has_lead: Bool) -> F64? {
  if sensed.nest is not none { return sight_of_eggs }
  if sensed.whiff is some(whiff) {
    return faintest_whiff + added_by_a_full_whiff * whiff.strength
  }

  if has_lead { memory_of_eggs } else { none }
}

fn ease(pull: F64, goal: F64, cooling: F64) -> F64 {
  pull + (goal - pull).clamp(-cooling * tick, warming * tick)
}

// What pulls hardest, for a fox whose ears are on `ears` and whose round goes on to `next_stop`.
pub fn Pulls.strongest(self, ears: Interest, next_stop: Int) -> Interest {
  claim @favor(result)

  bird = @bird + (if ears == :bird { loyalty } else { 0.0 })
  nest = @nest + (if ears == :nest { loyalty } else { 0.0 })
  if bird > nest and bird > round_pull { return :bird }
  if nest > round_pull { :nest } else { :round(next_stop) }
}

// Nothing pulls at him harder than this does, by more than his loyalty to it. Pulls that aren't
// numbers can't be compared.
pub spec fn Pulls.favor(self, interest: Interest) -> Bool {
  if @bird.is_nan() or @nest.is_nan() { return true }
  match interest {
    :bird => @bird + 0.04 >= max(@nest, 0.15)
    :nest => @nest + 0.04 >= max(@bird, 0.15)
    :round(_) => @bird <= 0.15 and @nest <= 0.15
    :fish | :home => false
  }
}
