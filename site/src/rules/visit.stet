// One fox's time on the beach: what he takes, and the tracks that he and the plover leave.
import json { Json }
import ./attention { Interest, is_fair_warning }
import ./doubts { are_marked_at }
import ./fox { Fox }
import ./plover { Pose }
import ./point { Point }
import ./senses { Scene, Senses, sense }
import ./ticks { second }

// He can pick up what's this near to the middle of his body.
const reach = 38.0

pub const track_interval = second / 8

// Where they both were, and how many eggs were left, `time` ticks after he arrived.
pub data Track { time: Int, fox: Point, course: Interest, bird: Point, pose: Pose, eggs: Int }
pub Track is Json

pub data Visit { fox: Fox, tracks: List<Track> = [] }

pub fn Visit.took_egg(self) -> Bool { @fox.haul == :egg }

pub fn Visit.step(edit self, scene: Scene, edit eggs: Int) {
  // An egg is lost just when he reaches the nest in time with an empty mouth, and he never puts it
  // down.
  claim if old @fox.haul is none
      and @fox.mind.time <= 70 * second
      and old eggs > 0
      and @fox.place.distance_to(scene.nest) < 38.0 {
    eggs == old eggs - 1 and @took_egg()
  } else {
    eggs == old eggs and @took_egg() == old @took_egg()
  }

  // Once she has held him off for 70 seconds, he takes nothing.
  claim if @fox.mind.time > 70 * second { eggs == old eggs and @fox.haul == old @fox.haul }

  // The scene affects what he thinks and where he goes only through his senses.
  claim has_gone_by_senses(old @fox, @fox, scene)
  claim is_fair_warning(old @fox.mind.attention, @fox.mind.attention)
  claim are_marked_at(old @fox.mind.doubts, @fox.mind.doubts, old @fox.place, @fox.mind.time)
  claim is_truly_tracked(old @tracks, self, scene, eggs)

  @fox.step(sense(@fox.place, scene))
  @pick_up(scene, edit eggs)
  if @fox.mind.time % track_interval == 1 { @leave_track(scene, eggs) }
}

// Apart from what's in his mouth, he's just as a step on his senses alone would leave him.
pub spec fn has_gone_by_senses(before: Fox, after: Fox, scene: Scene) -> Bool {
  opaque  // Otherwise the night's proof about his ears needs the longer search.
  identical(after, Fox { ..after_sensing(before, sense(before.place, scene)), haul: after.haul })
}

// His first tick, and each fifteenth one after it, leaves a track of how things really stood.
pub spec fn is_truly_tracked(earlier: [Track], now: Visit, scene: Scene, eggs: Int) -> Bool {
  if now.fox.mind.time % 15 != 1 { return identical(now.tracks, earlier) }
  identical(
    now.tracks,
    earlier + [
      Track {
        time: now.fox.mind.time,
        fox: now.fox.place,
        course: now.fox.mind.attention.course,
        bird: scene.bird,
        pose: scene.pose,
        eggs,
      },
    ],
  )
}

fn after_sensing(take hunter: Fox, sensed: Senses) -> Fox {
  hunter.step(sensed)
  hunter
}

pub fn Visit.can_reach(self, place: Point) -> Bool { @fox.place.distance_to(place) < reach }

fn Visit.pick_up(edit self, scene: Scene, edit eggs: Int) {
  if @fox.haul is not none or @fox.mind.has_given_up() { return }
  if eggs > 0 and @can_reach(scene.nest) {
    eggs -= 1
    @fox.haul = :egg
  } else if scene.fish.any(fish => @can_reach(fish)) {
    @fox.haul = :fish
  }
}

fn Visit.leave_track(edit self, scene: Scene, eggs: Int) {
  @tracks.push(Track {
    time: @fox.mind.time,
    fox: @fox.place,
    course: @fox.mind.attention.course,
    bird: scene.bird,
    pose: scene.pose,
    eggs,
  })
}
