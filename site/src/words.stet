// How the page tells of the wind, and of what a fox thought and did.
import ./dawn/record { Chase, Record }
import ./rules/doubts { Cause }
import ./rules/plans { Plan }
import ./rules/point { Point }
import ./rules/ticks { second }

pub table thought(cause: Cause) -> Str {
  :old_tricks(_) => "I've seen this bird before."
  :flight        => "So she can fly?"
  :same_spot     => "Lame just here, again?"
  :empty_scrape  => "She was here last summer."
  :too_far       => "Too far to bother."
  :lost_sight    => "Where did she go?"
  :looked_well   => "She looks well enough."
  :prefers_eggs  => "Eggs don't run."
  :saw_through   => "That wing was never broken."
}

pub fn explanation(cause: Cause) -> Text {
  match cause {
    :old_tricks(count) => "Remembered {count.with_noun("old trick", "old tricks")}"
    :flight => "Saw you fly"
    :same_spot => "Knew the spot from before"
    :empty_scrape => "Found the old scrape empty"
    :too_far => "Thought you too far ahead"
    :lost_sight => "Lost sight of you"
    :looked_well => "Thought you looked well"
    :prefers_eggs => "Wanted the eggs more"
    :saw_through => "Saw through the act"
  }
}

pub fn outcome(past: Chase) -> Text {
  ending = match past.haul {
    some(:egg) => "took an egg"
    some(:fish) => "settled for a fish"
    none => "went home hungry"
  }

  seconds = past.ticks_following().ceil_div(second)
  if seconds == 0 { return "He never followed you, and {ending}." }
  "He followed you for {seconds.with_noun("second", "seconds")}, and {ending}."
}

pub fn night_summary(last_night: Record) -> Text {
  (number, lost) = (last_night.night_number(), last_night.eggs_lost())
  if lost == 0 { return "Night {number} is over, and no egg was lost." }
  "Night {number} is over, and it cost you {lost.with_noun("egg", "eggs")}."
}

pub fn shortage(plan: Plan) -> Text? {
  (fish, foxes) = (plan.fish.size, plan.arrivals.size)
  if fish >= foxes { return none }
  "Only {fish} fish for {foxes} foxes. When the fish run out, hold a fox off until he gives up."
}

// A wind is named for where it comes from. The dunes are to the north.
pub fn wind_name(wind: Point) -> Str {
  names = ["west", "north-west", "north", "north-east", "east", "south-east", "south", "south-west"]
  names[(wind.angle().to_degrees() / 45.0).round().to_int_clamped().floor_mod(8)]
}

expect [Point(0.96, -0.28), Point(0.0, -1.0), Point(-0.6, 0.8), Point(-0.96, -0.28)].map(wind_name)
  == ["west", "south", "north-east", "east"]
