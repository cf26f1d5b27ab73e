// A night on the beach, in which the foxes come one after another.
import ./attention { is_fair_warning }
import ./fox { Fox, Name }
import ./mind { Memory }
import ./plans { Arrival, Plan, nest }
import ./plover { Plover, Wish }
import ./point { Point }
import ./senses { Scene }
import ./ticks { second }
import ./visit { Visit }

const lull_time = 2 * second

// A fox who's waiting his turn in the dunes.
pub data Watcher { arrival: Arrival, memory: Memory }

pub type Night {
  pub readonly wind: Point,
  pub readonly bird: Plover,
  pub readonly fish: List<Point>,
  pub readonly eggs_at_dusk: Int,
  pub readonly eggs: Int,
  pub readonly watchers: List<Watcher>,
  pub readonly visit: Visit? = none,
  pub readonly finished: List<Visit> = [],
  // The ticks until the next fox comes, or the sun rises.
  lull_left: Int = lull_time,
}
  // Every missing egg went with a visit of its own.
  claim @eggs_at_dusk - @eggs
    == @finished.count(past => past.took_egg()) + (if @visit?.took_egg() == true { 1 } else { 0 })
  claim @eggs >= 0

// `memories` has one for each fox, in the order of `Name.all`.
pub fn Night.new(plan: Plan, eggs: Size, memories: [Memory]) -> Night {
  claim result.eggs == eggs

  Night {
    wind: plan.wind,
    bird: Plover { place: nest + Point(46.0, -14.0), facing: -1.2 },
    fish: plan.fish,
    eggs_at_dusk: eggs,
    eggs,
    watchers: plan.arrivals.map(arrival => Watcher {
      arrival,
      memory: memories[Int(arrival.name)],
    }),
  }
}

pub fn Night.step(edit self, wish: Wish) {
  // Whatever the plover does, no egg goes unless a fox is at the nest and now has it in his mouth.
  claim @eggs == old @eggs
    or (@eggs == old @eggs - 1
      and @visit is some(raid)
      and raid.took_egg()
      and raid.fox.place.distance_to(nest) < 38.0)

  // His ears give fair warning, and his doubt never fades.
  claim if old @visit is some(before) and @visit is some(after) {
    is_fair_warning(before.fox.mind.attention, after.fox.mind.attention)
      and after.fox.mind.doubts.percent >= before.fox.mind.doubts.percent
  }

  // Every flight teaches the fox on the beach, even one that she didn't choose.
  claim if old @visit is some(before)
      and @visit is some(after)
      and @bird.pose.is_airborne()
      and not old @bird.pose.is_airborne() {
    after.fox.mind.doubts.percent >= min(100, before.fox.mind.doubts.percent + 15)
  }

  @move_bird(wish)
  if @bird.pose == :taking_off {
    for edit watcher in @watchers { watcher.memory.tricks.push(@bird.place) }
  }

  if @visit is none { @wait_for_fox() } else { @move_fox() }
}

pub fn Night.is_over(self) -> Bool { @is_quiet() and @lull_left <= 0 }

// No more foxes will come tonight.
pub fn Night.is_quiet(self) -> Bool { @visit is none and (@watchers.is_empty() or @eggs == 0) }

fn Night.move_bird(edit self, wish: Wish) {
  if @visit is some(current)
      and current.fox.snaps_at(@bird.place)
      and not @bird.pose.is_airborne() {
    @bird.bolt(current.fox.facing)
  } else {
    @bird.step(wish)
  }
}

fn Night.wait_for_fox(edit self) {
  proved require @visit is none

  @lull_left -= 1
  if @lull_left > 0 or @is_quiet() { return }
  Watcher { arrival, memory } = @watchers.remove(0)
  @visit = Visit { fox: Fox(arrival.name, arrival.lookout, arrival.round, memory) }
}

fn Night.move_fox(edit self) {
  scene = Scene { bird: @bird.place, pose: @bird.pose, nest, wind: @wind, fish: @fish }
  edit current = @visit else return
  if current.fox.is_gone() {
    @finished.push(current)
    @visit = none
    @lull_left = lull_time
    return
  }

  was_hungry = current.fox.haul is none
  current.step(scene, edit @eggs)
  if was_hungry and current.fox.haul == :fish { @fish.retain(fish => not current.can_reach(fish)) }
}
