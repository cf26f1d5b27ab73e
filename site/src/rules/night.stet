// A night on the beach, in which the foxes come one after another.
import ./attention { is_fair_warning }
import ./doubts { are_marked_at }
import ./fox { Fox, Name }
import ./memory { Memory }
import ./mind { has_timed_her }
import ./plans { Arrival, Plan }
import ./plover { Plover, Wish }
import ./point { Point }
import ./senses { Scene }
import ./ticks { second }
import ./visit { Visit, has_gone_by_senses, is_truly_tracked }

const lull_time = 2 * second

// A fox who's waiting his turn in the dunes.
pub data Watcher { arrival: Arrival, memory: Memory }

pub type Night {
  pub readonly nest: Point,
  // Last summer's scrape, if she had one.
  pub readonly hollow: Point?,
  pub readonly wind: Point,
  pub readonly bird: Plover,
  pub readonly fish: List<Point>,
  pub readonly eggs_at_dusk: Int,
  pub readonly eggs: Int,
  pub readonly watchers: List<Watcher>,
  pub readonly visit: Visit? = none,
  pub readonly finished: List<Visit> = [],
  // The ticks until the next fox comes, or the sun rises.
  lull_left: Int = lull_time,
}
  // Every missing egg went with a visit of its own.
  claim @eggs_at_dusk - @eggs
    == @finished.count(past => past.took_egg()) + (if @visit?.took_egg() == true { 1 } else { 0 })
  claim @eggs >= 0

// `memories` has one for each fox, in the order of `Name.all`.
pub fn Night.new(plan: Plan, nest: Point, hollow: Point?, eggs: Size, memories: [Memory]) -> Night {
  claim result.eggs == eggs and identical(result.nest, nest) and identical(result.hollow, hollow)
  claim result.is_dusk_of(plan, memories)

  Night {
    nest,
    hollow,
    wind: plan.wind,
    bird: Plover { place: nest + Point(46.0, -14.0), facing: -1.2 },
    fish: plan.fish,
    eggs_at_dusk: eggs,
    eggs,
    watchers: plan.arrivals.map(arrival => Watcher {
      arrival,
      memory: memories[Int(arrival.name)],
    }),
  }
}

// The plan's wind blows, its fish lie there, and all of its foxes are still in the dunes, each with
// his own memory.
pub spec fn Night.is_dusk_of(self, plan: Plan, memories: [Memory]) -> Bool {
  @visit is none
    and @finished.is_empty()
    and identical(@wind, plan.wind)
    and identical(@fish, plan.fish)
    and @watchers.size == plan.arrivals.size
    and every i in 0..@watchers.size {
      identical(@watchers[i].arrival, plan.arrivals[i])
        and identical(@watchers[i].memory, memories[Int(plan.arrivals[i].name)])
    }
}

// From the dunes, a fox sees where she takes off, and nothing else.
spec fn has_only_watched(before: Memory, after: Memory, bird: Plover) -> Bool {
  identical(after.nest, before.nest)
    and identical(after.old_scrape, before.old_scrape)
    and if bird.pose == :taking_off {
      identical(after.tricks, before.tricks + [bird.place])
    } else {
      identical(after.tricks, before.tricks)
    }
}

spec fn have_only_watched(before: [Watcher], after: [Watcher], bird: Plover) -> Bool {
  after.size == before.size and every i in 0..after.size {
    identical(after[i].arrival, before[i].arrival)
      and has_only_watched(before[i].memory, after[i].memory, bird)
  }
}

pub fn Night.step(edit self, wish: Wish) {
  // Whatever the plover does, no egg goes unless a fox is at the nest and now has it in his mouth.
  claim @eggs == old @eggs
    or (@eggs == old @eggs - 1
      and @visit is some(raid)
      and raid.took_egg()
      and raid.fox.place.distance_to(@nest) < 38.0)

  // He senses the beach as it really is, nothing else moves him, and the tracks show it.
  claim if old @visit is some(before) and @visit is some(after) {
    scene = Scene {
      bird: @bird.place,
      pose: @bird.pose,
      nest: old @nest,
      hollow: old @hollow,
      wind: old @wind,
      fish: old @fish,
    }

    has_gone_by_senses(before.fox, after.fox, scene)
      and is_truly_tracked(before.tracks, after, scene, @eggs)
  }

  claim identical(@wind, old @wind)
    and identical(@nest, old @nest)
    and identical(@hollow, old @hollow)

  // His ears give fair warning, and his doubt never fades.
  claim if old @visit is some(before) and @visit is some(after) {
    is_fair_warning(before.fox.mind.attention, after.fox.mind.attention)
      and after.fox.mind.doubts.percent >= before.fox.mind.doubts.percent
  }

  // Every flight teaches the fox on the beach, even one that she didn't choose.
  claim if old @visit is some(before)
      and @visit is some(after)
      and @bird.pose.is_airborne()
      and not old @bird.pose.is_airborne() {
    after.fox.mind.doubts.percent >= min(100, before.fox.mind.doubts.percent + 15)
  }

  // Each flight that he sees at 100 starts five seconds in which no limp tempts him, and they run
  // down whatever else she does.
  claim if old @visit is some(before) and @visit is some(after) {
    takes_off = @bird.pose.is_airborne() and not old @bird.pose.is_airborne()
    has_timed_her(before.fox.mind, after.fox.mind, takes_off, before.fox.haul is not none)
      and after.fox.mind.ignores_her_while_seeing_through()
  }

  // Every doubt, whatever its cause, is marked where he stood and with the ticks since he came.
  claim if old @visit is some(before) and @visit is some(after) {
    after.fox.mind.time == before.fox.mind.time + 1
      and are_marked_at(
        before.fox.mind.doubts, after.fox.mind.doubts, before.fox.place, after.fox.mind.time,
      )
  }

  claim if old @visit is none and @visit is some(begun) {
    begun.fox.mind.time == 0 and every mark in begun.fox.mind.doubts.marks {
      identical(mark.place, begun.fox.place) and mark.time == 0
    }
  }

  // The foxes in the dunes keep their order, and learn of nothing but her flights.
  claim if old @visit is none and @visit is not none {
    have_only_watched((old @watchers)[1..], @watchers, @bird)
  } else {
    have_only_watched(old @watchers, @watchers, @bird)
  }

  // The first of them comes down for his usual round, knowing just what he knew there.
  claim if old @visit is none and @visit is some(begun) {
    (old @watchers).first() is some(watcher)
      and begun.fox.name == watcher.arrival.name
      and identical(begun.fox.place, watcher.arrival.lookout)
      and identical(begun.fox.mind.beliefs.round, watcher.arrival.round)
      and has_only_watched(watcher.memory, begun.fox.mind.beliefs.memory, @bird)
      and begun.fox.mind.knows_only(begun.fox.mind.beliefs.memory)
      and begun.fox.mind.doubts.percent == min(40, 4 * begun.fox.mind.beliefs.memory.tricks.size)
  }

  // A visit goes into the night's record just as it ended, and is never changed there.
  claim if old @visit is some(ended) and @visit is none {
    identical(@finished, old @finished + [ended])
  } else {
    identical(@finished, old @finished)
  }

  @move_bird(wish)
  if @bird.pose == :taking_off {
    for edit watcher in @watchers { watcher.memory.tricks.push(@bird.place) }
  }

  if @visit is none { @wait_for_fox() } else { @move_fox() }
}

pub fn Night.is_over(self) -> Bool { @is_quiet() and @lull_left <= 0 }

// While a fox hunts with no fish left, this is how long she still has to hold him off.
pub fn Night.seconds_to_hold(self) -> Int? {
  claim (result is not none)
    == (@fish.is_empty()
      and @visit is some(it)
      and it.fox.haul is none
      and it.fox.mind.time <= 70 * second)
  claim if result is some(left) and @visit is some(it) {
    (left - 1) * second < 70 * second - it.fox.mind.time <= left * second
  }

  hunter = try @visit?.fox
  if not @fish.is_empty() or hunter.haul is not none or hunter.mind.has_given_up() { return none }
  hunter.mind.seconds_of_patience()
}

// How much of the wait between foxes is still to come, from 1 to 0.
pub fn Night.share_of_lull_left(self) -> F64 { F64(@lull_left) / F64(lull_time) }

// No more foxes will come tonight.
pub fn Night.is_quiet(self) -> Bool { @visit is none and (@watchers.is_empty() or @eggs == 0) }

fn Night.move_bird(edit self, wish: Wish) {
  if @visit is some(current)
      and current.fox.snaps_at(@bird.place)
      and not @bird.pose.is_airborne() {
    @bird.bolt(current.fox.facing)
  } else {
    @bird.step(wish)
  }
}

fn Night.wait_for_fox(edit self) {
  proved require @visit is none

  @lull_left -= 1
  if @lull_left > 0 or @is_quiet() { return }
  Watcher { arrival, memory } = @watchers.remove(0)
  @visit = Visit { fox: Fox(arrival.name, arrival.lookout, arrival.round, memory) }
}

fn Night.move_fox(edit self) {
  // `step` claims this too, and its proof is much quicker with it here.
  claim if old @visit is some(before) and @visit is some(after) {
    is_fair_warning(before.fox.mind.attention, after.fox.mind.attention)
      and after.fox.mind.doubts.percent >= before.fox.mind.doubts.percent
  }

  scene = Scene {
    bird: @bird.place,
    pose: @bird.pose,
    nest: @nest,
    hollow: @hollow,
    wind: @wind,
    fish: @fish,
  }

  edit current = @visit else return
  if current.fox.is_gone() {
    @finished.push(current)
    @visit = none
    @lull_left = lull_time
    return
  }

  was_hungry = current.fox.haul is none
  current.step(scene, edit @eggs)
  if was_hungry and current.fox.haul == :fish { @fish.retain(fish => not current.can_reach(fish)) }
}
