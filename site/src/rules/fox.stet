// A fox's body, which goes where his mind has settled, and pounces on a bird who's too near.
import json { Json }
import ./attention { is_fair_warning }
import ./beach
import ./beliefs { has_learned_only }
import ./footing { Stride, arrival_range, girth }
import ./memory { Memory }
import ./mind { Mind }
import ./point { Point, turn_between, turn_toward }
import ./senses { Senses }
import ./summers
import ./ticks { second, tick }

// `pace` scales all his speeds, and `leap` is the length of his pounce.
pub table Name | title: Str | pace: F64 | leap: F64 | nature: Str {
  bracken      | "Bracken"  | 0.9       | 100.0     | "young and hopeful"
  sorrel       | "Sorrel"   | 1.15      | 110.0     | "quick on his feet"
  flint        | "Flint"    | 1.0       | 175.0     | "a long jumper"
  ash          | "Old Ash"  | 1.15      | 175.0     | "both quick and a long jumper"
}

pub Name is Json

pub const pounce_range = 80.0
const crouch_time = second / 2
const leap_time = second * 3 / 10
const recovery_time = second * 3 / 5

pub type Haul = egg | fish
pub Haul is Json

// The parts of a pounce count down their ticks.
pub type Gait = walking | crouching(Int) | leaping(Int) | recovering(Int)

pub data Fox {
  name: Name,
  place: Point,
  facing: F64,
  mind: Mind,
  speed: F64 = 0.0,
  gait: Gait = :walking,
  haul: Haul? = none,
}

pub fn Fox.new(name: Name, place: Point, round: [Point], memory: Memory) -> Fox {
  claim never uses summers.scrape

  Fox { name, place, facing: (round[0] - place).angle(), mind: Mind(place, round, memory) }
}

// He goes only the way that he faces, and turns only toward his course, wherever his ears are.
spec fn has_kept_to_his_course(before: Fox, after: Fox) -> Bool {
  aim = after.mind.beliefs.aim(after.mind.attention.course, before.place)
  turned = turn_toward(before.facing, way_around_boulders(before.place, aim), 4.5 * tick)
  stride = Point.at_angle(after.facing) * (after.speed * tick)
  (identical(after.facing, turned)
      or (identical(after.facing, before.facing)
        and (after.gait != :walking or before.place.distance_to(aim) < 8.0)))
    and identical(after.place, beach.on_land(beach.clear_of_boulders(before.place + stride, girth)))
}

// Nothing but `steer` sets his facing or his speed, so `his_ears_never_steer_him` covers a whole
// step.
spec fn has_only_steered(before: Fox, after: Fox) -> Bool {
  steered = after_steering(Fox { ..before, mind: after.mind, gait: after.gait })
  identical(after.facing, steered.facing) and identical(after.speed, steered.speed)
}

// He crouches only with his ears and his course both on her, and leaps only after 60 ticks of that.
spec fn is_fair_pounce(before: Gait, after: Fox) -> Bool {
  attention = after.mind.attention
  match (before, after.gait) {
    (:crouching(earlier), :crouching(left)) => left == earlier - 1
    (_, :crouching(left)) => left == 60 and attention.ears == :bird and attention.course == :bird
    (:crouching(earlier), :leaping(_)) => earlier <= 1
    (_, :leaping(_)) => before is :leaping(_)
    (_, :recovering(_)) => before != :walking
    (_, :walking) => true
  }
}

pub fn Fox.step(edit self, sensed: Senses) {
  claim is_fair_warning(old @mind.attention, @mind.attention)
  claim has_learned_only(
    old @mind.beliefs,
    @mind.beliefs,
    old @place,
    sensed,
    @mind.attention.course,
  )
  claim @haul == old @haul and @name == old @name
  claim has_kept_to_his_course(old self, self)
  claim has_only_steered(old self, self)
  claim never uses summers.scrape

  // He never leaves the part of the beach where both the canvas and the map have room to show him.
  claim not (@place.x < 30.0 or @place.x > 1970.0 or @place.y < 90.0 or @place.y > 940.0)

  // A pounce never comes out of the blue.
  claim is_fair_pounce(old @gait, self)

  // He finishes any that he has begun, but begins none while he sees through her.
  claim if old @gait is :crouching(_) { @gait is :crouching(_) | :leaping(_) }
  claim if old @gait is :leaping(left) and left > 1 { @gait == :leaping(left - 1) }
  claim if old @gait == :walking and @mind.sees_through_her() { @gait == :walking }

  // He's balked only from the end of a leap that has got him nowhere, until he has moved on.
  spec before = old @mind.footing
  claim if @mind.footing.is_balked {
    before.landing is some(spot)
      and spot.distance_to(@place) <= 60.0
      and (before.is_balked or @gait == :leaping(1))
  }

  claim @mind.footing.landing is none
    or identical(
      @mind.footing.landing,
      if @gait == :leaping(1) { some(@place) } else { before.landing },
    )
  claim if before.is_balked and sensed.bird?.pose != :limping { @mind.attention.ears != :bird }

  @mind.think(@place, sensed, @haul is not none)
  @gait = @next_gait(sensed)
  @steer()
  ahead = @place + Point.at_angle(@facing) * (@speed * tick)
  @place = beach.on_land(beach.clear_of_boulders(ahead, girth))
  @mind.note_stride(Stride {
    place: @place,
    ends_leap: @gait == :leaping(1),
    is_blocked: @place != ahead,
  })
}

pub fn Fox.snaps_at(self, bird: Point) -> Bool {
  jaws = @place + Point.at_angle(@facing) * 26.0
  @gait is :leaping(_) and jaws.distance_to(bird) < 22.0
}

pub fn Fox.is_gone(self) -> Bool {
  @mind.attention.course == :home and @place.y < beach.dune_line - 70.0
}

// The way to the thing that his ears are on.
pub fn Fox.ear_angle(self) -> F64 {
  (@mind.beliefs.aim(@mind.attention.ears, @place) - @place).angle()
}

fn Fox.next_gait(self, sensed: Senses) -> Gait {
  match @gait {
    :walking => if @can_pounce(sensed) { :crouching(crouch_time) } else { :walking }
    :crouching(left) => if left > 1 { :crouching(left - 1) } else { :leaping(leap_time) }
    :leaping(left) => if left > 1 { :leaping(left - 1) } else { :recovering(recovery_time) }
    :recovering(left) => if left > 1 { :recovering(left - 1) } else { :walking }
  }
}

fn Fox.can_pounce(self, sensed: Senses) -> Bool {
  bird = sensed.bird else return false
  @mind.attention.course == :bird
    and @mind.attention.ears == :bird
    and not bird.pose.is_airborne()
    and @place.distance_to(bird.place) < pounce_range
}

fn Fox.steer(edit self) {
  if @gait is :leaping(_) {
    @speed = @name.leap / ticks.in_seconds(leap_time)
    return
  }

  aim = @mind.beliefs.aim(@mind.attention.course, @place)
  has_arrived = @place.distance_to(aim) < arrival_range
  bearing = way_around_boulders(@place, aim)
  if not has_arrived and not @is_about_to_leap() {
    @facing = turn_toward(@facing, bearing, 4.5 * tick)
  }

  // He slows for a sharp turn, or he'd circle a near aim forever.
  straightness = max(0.0, turn_between(@facing, bearing).cos())
  wanted = if @gait == :walking and not has_arrived { @top_speed() * straightness } else { 0.0 }
  @speed += (wanted - @speed) * ((if @gait == :walking { 5.0 } else { 30.0 }) * tick)
}

fn after_steering(take hunter: Fox) -> Fox {
  hunter.steer()
  hunter
}

// Give him any other mind with the same course and the same eagerness, and he steers just the same.
pub proof fn his_ears_never_steer_him(hunter: Fox, other: Mind) {
  spec course = hunter.mind.attention.course
  spec as_he_is = after_steering(hunter)
  spec otherwise = after_steering(Fox { ..hunter, mind: other })

  require other.attention.course == course
  require identical(
    other.beliefs.aim(course, hunter.place),
    hunter.mind.beliefs.aim(course, hunter.place),
  )
  require identical(other.pulls.bird, hunter.mind.pulls.bird)

  claim identical(as_he_is.facing, otherwise.facing) and identical(as_he_is.speed, otherwise.speed)
}

// He picks his line a moment before he leaps, so she can dodge by running across it.
fn Fox.is_about_to_leap(self) -> Bool { @gait is :crouching(left) and left < crouch_time / 3 }

// The more she tempts him the faster he comes, and he soon gains on a limp.
fn Fox.top_speed(self) -> F64 {
  usual = match @mind.attention.course {
    :round(_) => 62.0
    :nest => 52.0
    :bird => 48.0 + 66.0 * @mind.pulls.bird
    :fish => 110.0
    :home => 230.0
  }

  usual * @name.pace
}

// The bearing to `aim`, or along the side of a near boulder that's in the way.
fn way_around_boulders(place: Point, aim: Point) -> F64 {
  direct = (aim - place).angle()
  for boulder in beach.boulders {
    ahead = boulder.center - place
    clearance = boulder.radius + girth + 4.0
    if ahead.length() > min(clearance + 60.0, place.distance_to(aim)) { continue }
    spread = min(1.0, clearance / ahead.length()).asin()
    offset = turn_between(ahead.angle(), direct)
    if offset.abs() < spread { return ahead.angle() + spread.copysign(offset) }
  }

  direct
}
