// How a fox makes up his mind. He's given his own place and his senses, and never the scene itself.
// Each tick he updates his beliefs, judges her act, weighs what pulls at him, and turns his ears.
import ./attention { Attention, Interest, is_fair_warning }
import ./beliefs { Beliefs, finds_it_empty, has_learned_only }
import ./doubts { Cause, Doubts, are_marked_at }
import ./footing { Footing, Stride }
import ./memory { Memory }
import ./plover { Pose }
import ./point { Point }
import ./pulls { Pulls }
import ./senses { Senses, Sighting }
import ./ticks { second }

part mind_proofs

const patience = 70 * second

// A flight that he sees at full doubt leaves him seeing through her for this long.
const seeing_through_time = 5 * second

pub type Mind {
  pub readonly beliefs: Beliefs,
  pub readonly doubts: Doubts,
  pub readonly footing: Footing = Footing(),
  pub readonly pulls: Pulls = Pulls {},
  pub readonly attention: Attention = Attention(),
  // The ticks since he arrived.
  pub readonly time: Int = 0,
  // This counts down the ticks for which he sees through her.
  pub readonly seeing_through_left: Int = 0,
  last_letdown: Cause = :lost_sight,
}
  claim @last_letdown.is_reason_to_give_up() and @last_letdown != :saw_through
  // Only a fox who's full of doubt sees through her, and never with more than five seconds to go.
  claim 0 <= @seeing_through_left <= 5 * second
  claim if @seeing_through_left > 0 { @doubts.percent == 100 }
  // He never wants, or makes for, a thing that he has had no sign of.
  claim if not @beliefs.has_nest_lead() and @beliefs.found_empty is none {
    @pulls.nest == 0.0 and not @attention.is_on(:nest)
  }
  claim if @beliefs.last_seen_bird is none { @pulls.bird == 0.0 and not @attention.is_on(:bird) }
  claim if @beliefs.smelled_fish is none { not @attention.is_on(:fish) }
  // Nor does he want her until he has seen her limp.
  claim if @beliefs.last_seen_limp is none { @pulls.bird == 0.0 and not @attention.is_on(:bird) }

pub fn Mind.new(place: Point, round: [Point], memory: Memory) -> Mind {
  // He arrives in doubt just if he has seen a trick before.
  claim (result.doubts.percent > 0) == (memory.tricks.size > 0)
  claim result.knows_only(memory)

  var first_doubts = Doubts()
  if memory.tricks.size > 0 { first_doubts.add(:old_tricks(memory.tricks.size), place, 0) }
  Mind { beliefs: Beliefs(round, memory), doubts: first_doubts }
}

// Beyond this memory he has no news of anything, and no leaning toward it.
pub spec fn Mind.knows_only(self, memory: Memory) -> Bool {
  @beliefs.hold_only(memory)
    and @footing.landing is none
    and not @footing.is_balked
    and @seeing_through_left == 0
    and @pulls.bird == 0.0
    and @pulls.nest == 0.0
    and @attention.ears == :round(0)
    and @attention.course == :round(0)
}

// Five seconds are 600 ticks, of which the takeoff's own is the first.
pub spec fn has_timed_her(before: Mind, after: Mind, takes_off: Bool, is_fed: Bool) -> Bool {
  after.seeing_through_left
    == if is_fed or after.beliefs.smelled_fish is not none or after.time > 70 * second {
      0
    } else if takes_off and before.doubts.percent == 100 {
      600
    } else {
      max(0, before.seeing_through_left - 1)
    }
}

// While he sees through her he has no wish for her at all. His ears are on the eggs if he wants
// them more than his round, and otherwise on that.
pub spec fn Mind.ignores_her_while_seeing_through(self) -> Bool {
  if @seeing_through_left > 0 {
    @pulls.bird == 0.0
      and @attention.ears is :nest | :round(_)
      and if @pulls.nest > 0.15 { @attention.ears == :nest }
  }
}

pub fn Mind.think(edit self, place: Point, sensed: Senses, is_fed: Bool) {
  claim is_fair_warning(old @attention, @attention)
  claim has_learned_only(old @beliefs, @beliefs, place, sensed, @attention.course)
  claim @time == old @time + 1 and are_marked_at(old @doubts, @doubts, place, @time)

  // His doubt never fades, and each flight adds to it until it's full.
  claim @doubts.percent >= old @doubts.percent
  claim if sensed.bird?.pose == :taking_off {
    @doubts.percent >= min(100, old @doubts.percent + 15)
  }

  // A limp at the place of an old trick adds to it too.
  claim if sensed.bird is some(bird)
      and bird.pose == :limping
      and (old @beliefs.suspect_spots).any(spot => spot.distance_to(bird.place) < 85.0) {
    @doubts.percent >= min(100, old @doubts.percent + 10)
  }

  // So does finding the old scrape empty, and that's marked.
  claim if finds_it_empty(old @beliefs, sensed) {
    @doubts.marks.size > old @doubts.marks.size
      and @doubts.marks[old @doubts.marks.size].cause == :empty_scrape
      and @doubts.marks[old @doubts.marks.size].percent == min(100, old @doubts.percent + 10)
  }

  // Nothing else is ever marked as that.
  claim if not finds_it_empty(old @beliefs, sensed) {
    every i in old @doubts.marks.size..@doubts.marks.size {
      @doubts.marks[i].cause != :empty_scrape
    }
  }

  // With that given up, and no other sign of the eggs, he has no wish for them at all.
  claim if not @beliefs.has_nest_lead() { @pulls.nest == 0.0 and @attention.ears != :nest }

  // When he gives her up for the eggs or his round, the map is told why.
  claim if old @attention.course == :bird and @attention.course is :nest | :round(_) {
    @doubts.marks.size > old @doubts.marks.size
      and @doubts.marks.last() is some(mark)
      and mark.cause.is_reason_to_give_up()
  }

  // A takeoff that finds him hunting at 100 has him see through her for five seconds, and nothing
  // else does.
  claim has_timed_her(old self, self, sensed.bird?.pose == :taking_off, is_fed)
  claim @ignores_her_while_seeing_through()

  // If he leaves her meanwhile, that's the reason that the map is given, and it's given for nothing
  // else.
  claim if @sees_through_her() and old @attention.course == :bird and @attention.course != :bird {
    @doubts.marks.last()?.cause == :saw_through
  } else {
    every i in old @doubts.marks.size..@doubts.marks.size { @doubts.marks[i].cause != :saw_through }
  }

  // For as long as he's hunting, his ears are on what he wants most.
  claim if not is_fed and @time <= 70 * second and @beliefs.smelled_fish is none {
    @pulls.favor(@attention.ears)
  }

  // If he's balked, nothing but a limp keeps his ears on her.
  claim if old @footing.is_balked and sensed.bird?.pose != :limping {
    @pulls.bird == 0.0 and @attention.ears != :bird
  }

  @time += 1
  @beliefs.take_note(place, sensed, @attention.course)

  // This goes before any new doubt, so that the flight that brings him to 100 doesn't count.
  @seeing_through_left = @next_seeing_through(sensed.bird, is_fed)
  if @beliefs.sees_old_scrape(sensed) {
    @beliefs.give_up_old_scrape()
    @doubts.add(:empty_scrape, place, @time)
  }

  if sensed.bird is some(bird) { @judge(place, bird) }
  if @letdown(place, sensed.bird) is some(cause) { @last_letdown = cause }

  limp = sensed.limp()
  if @sees_through_her() or (@footing.is_balked and limp is none) {
    @pulls.bird = 0.0
  } else {
    @pulls.weigh_bird(limp.map(spot => place.distance_to(spot)), @doubts.percent)
  }

  @pulls.weigh_nest(sensed, @beliefs.has_nest_lead())

  was_following = @attention.course == :bird
  @attention.attend(@wanted(is_fed))
  if @attention.course == :bird { @beliefs.remember_lure() }
  if was_following and @attention.course is :nest | :round(_) {
    @doubts.add(@reason_to_give_up(place, sensed.bird), place, @time)
  }
}

// Call this after each tick's movement.
pub fn Mind.note_stride(edit self, stride: Stride) { @footing.note(stride) }

pub fn Mind.has_given_up(self) -> Bool { @time > patience }

pub fn Mind.sees_through_her(self) -> Bool { @seeing_through_left > 0 }

// The seconds until he gives up, rounded up.
pub fn Mind.seconds_of_patience(self) -> Int { (patience - @time).ceil_div(second) }

// The radius of his gold ring.
pub fn Mind.chase_range(self) -> F64 { pulls.chase_range(@doubts.percent) }

fn Mind.next_seeing_through(self, sighting: Sighting?, is_fed: Bool) -> Int {
  if is_fed or @has_given_up() or @beliefs.smelled_fish is not none { return 0 }
  if sighting?.pose == :taking_off and @doubts.percent == 100 { return seeing_through_time }
  max(0, @seeing_through_left - 1)
}

fn Mind.judge(edit self, place: Point, bird: Sighting) {
  // `think` claims this too, and its proof is much quicker with it here.
  claim if bird.pose == :limping
      and (old @beliefs.suspect_spots).any(spot => spot.distance_to(bird.place) < 85.0) {
    @doubts.percent >= min(100, old @doubts.percent + 10)
  }

  if bird.pose == :taking_off {
    @doubts.add(:flight, place, @time)
  } else if bird.pose == :limping and @beliefs.is_suspect(bird.place) {
    @doubts.add(:same_spot, place, @time)
    @beliefs.stop_suspecting(bird.place)
  }
}

fn Mind.wanted(self, is_fed: Bool) -> Interest {
  if is_fed or @has_given_up() { return :home }
  if @beliefs.smelled_fish is not none { return :fish }
  @pulls.strongest(@attention.ears, @beliefs.next_stop)
}

// What spoils her act at this moment, if anything does.
fn Mind.letdown(self, place: Point, sighting: Sighting?) -> Cause? {
  bird = sighting else return :lost_sight
  if place.distance_to(bird.place) > @chase_range() { return :too_far }
  if bird.pose == :limping { none } else { :looked_well }
}

// By the time that he turns away she may have mended her act, too late.
fn Mind.reason_to_give_up(self, place: Point, sighting: Sighting?) -> Cause {
  if @sees_through_her() { return :saw_through }
  is_tempting = @letdown(place, sighting) is none
  if is_tempting and @attention.course == :nest { :prefers_eggs } else { @last_letdown }
}
