// How the plover moves. Speeds are in beach units a second.
import json { Json }
import ./beach
import ./point { Point, turn_toward }
import ./ticks { second, tick }

const running_speed = 155.0
const limping_speed = 50.0
const flying_speed = 340.0
const girth = 12.0

const flight_time = second * 4 / 5
const rest_time = second / 2
const shaken_time = second * 2

// What the player asks of her. She goes at full speed if `heading` is 1 or longer.
pub data Wish { heading: Point = Point {}, drags_wing: Bool = false, flies: Bool = false }

// How she looks to a fox. She's `taking_off` for just the first tick of each flight.
pub type Pose = sound | limping | taking_off | flying
pub Pose is Json

pub fn Pose.is_airborne(self) -> Bool { self is :taking_off | :flying }

pub data Plover {
  place: Point,
  velocity: Point = Point {},
  facing: F64 = 0.0,
  pose: Pose = :sound,
  // These count down the ticks until she lands, can fly again, and can act again.
  flight_left: Int = 0,
  rest_left: Int = 0,
  shaken_left: Int = 0,
}

pub fn Plover.step(edit self, wish: Wish) {
  // Foxes count flights by their takeoffs, so each has to have just one.
  claim (@pose == :taking_off) == (@pose.is_airborne() and not old @pose.is_airborne())

  // A scare wears off whatever she does. On the ground, nothing else stops her from limping.
  claim @shaken_left == max(0, old @shaken_left - 1)
  claim if not old @pose.is_airborne() and not @pose.is_airborne() {
    (@pose == :limping) == (wish.drags_wing and @shaken_left == 0)
  }

  @shaken_left = max(0, @shaken_left - 1)
  if @pose.is_airborne() {
    @fly(wish.heading)
  } else if wish.flies and @rest_left == 0 {
    @take_off(if wish.heading.length() > 0.0 { wish.heading.angle() } else { @facing })
  } else {
    @walk(wish)
  }
}

// A fox's jaws only ever close on feathers, but she bolts, and is too shaken to act for a while.
pub fn Plover.bolt(edit self, direction: F64) {
  @take_off(direction)
  @shaken_left = flight_time + shaken_time
}

pub fn Plover.is_bolting(self) -> Bool { @shaken_left > shaken_time }

// How far through her flight she is, from 0 to 1.
pub fn Plover.flight_progress(self) -> F64 { 1.0 - F64(@flight_left) / F64(flight_time) }

fn Plover.take_off(edit self, direction: F64) {
  @pose = :taking_off
  @facing = direction
  @flight_left = flight_time
}

fn Plover.fly(edit self, heading: Point) {
  if heading.length() > 0.0 { @facing = turn_toward(@facing, heading.angle(), 3.0 * tick) }
  @velocity = Point.at_angle(@facing) * flying_speed * min(1.0, 2.2 - 1.9 * @flight_progress())
  @place = beach.on_shingle(@place + @velocity * tick)
  @flight_left -= 1
  @pose = :flying
  if @flight_left <= 0 { @land() }
}

fn Plover.land(edit self) {
  @pose = :sound
  @rest_left = rest_time
  @place = beach.clear_of_boulders(@place, girth)
}

fn Plover.walk(edit self, wish: Wish) {
  @rest_left = max(0, @rest_left - 1)
  @pose = if wish.drags_wing and @shaken_left == 0 { :limping } else { :sound }

  speed = if @pose == :limping { limping_speed } else { running_speed }
  @velocity += (wish.heading.limited_to(1.0) * speed - @velocity) * (14.0 * tick)
  @place = beach.on_shingle(beach.clear_of_boulders(@place + @velocity * tick, girth))
  if wish.heading.length() > 0.0 {
    @facing = turn_toward(@facing, wish.heading.angle(), 14.0 * tick)
  }
}
