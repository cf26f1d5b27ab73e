// What a fox makes of his last whiff of the eggs, which told him their way but not how far.
import ./beach { Boulder }
import ./footing { arrival_range, girth }
import ./point { Point }
import ./senses { Whiff }
import ./ticks { second }

const stretch = 80.0

// He casts about this near to the lead for this long. If he has walked straight up to it, that
// leaves him time to come to a stop, which may yet bring him back into the scent.
const casting_range = 60.0
const casting_time = 2 * second

// He makes for `lead`, which lies along `way` from where he had the whiff. He has been near it,
// with no fresh one, for `stalled_for` ticks.
pub data Trail { lead: Point, way: Point, stalled_for: Int = 0 }

pub fn Trail.new(place: Point, whiff: Whiff) -> Trail {
  Trail { lead: place + whiff.from * stretch, way: whiff.from }
}

// A whiff gives him a point 80 units up it. With no fresh one he keeps that point until he has been
// within 60 of it for two seconds, or is at a boulder. Then he may take the next, 80 further on.
pub spec fn has_gone_by_smell(before: Trail?, after: Trail?, place: Point, whiff: Whiff?) -> Bool {
  if whiff is some(fresh) {
    return identical(after, some(Trail { lead: place + fresh.from * 80.0, way: fresh.from }))
  }

  earlier = before else return after is none
  later = after else return false
  waited = if place.distance_to(earlier.lead) < 60.0 { earlier.stalled_for + 1 } else { 0 }
  is_at_boulder = beach.boulders.any(it => it.center.distance_to(place) < it.radius + 28.0)
  identical(later.way, earlier.way)
    and (later.stalled_for == 0 or later.stalled_for == waited)
    and (identical(later.lead, earlier.lead)
      or ((waited >= 240 or is_at_boulder)
        and identical(later.lead, earlier.lead + earlier.way * 80.0)))
}

// Call this at each tick that brings no fresh whiff.
pub fn Trail.follow(edit self, place: Point, is_his_course: Bool) {
  distance = place.distance_to(@lead)
  @stalled_for = if distance < casting_range { @stalled_for + 1 } else { 0 }
  has_run_out = is_his_course and distance < arrival_range and @stalled_for >= casting_time
  if has_run_out or beach.boulders.any(it => @is_cut_off_by(it, place)) {
    self = Trail { lead: @lead + @way * stretch, way: @way }
  }
}

// He has come up to this boulder, and it's where he would have to stand.
fn Trail.is_cut_off_by(self, boulder: Boulder, place: Point) -> Bool {
  boulder.center.distance_to(place) < boulder.radius + (girth + arrival_range)
    and boulder.center.distance_to(@lead) < boulder.radius + girth
}
