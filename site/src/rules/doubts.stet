// What makes a fox suspect that the plover is faking, and where it happened.
import json { Json }
import ./point { Point }

pub type Cause =
  | old_tricks(count: Size)
  | flight
  | same_spot
  | empty_scrape
  // The rest are his reasons for giving up on her.
  | too_far
  | lost_sight
  | looked_well
  | prefers_eggs
  | saw_through

pub Cause is Json

pub spec fn Cause.is_reason_to_give_up(self) -> Bool {
  self is :too_far | :lost_sight | :looked_well | :prefers_eggs | :saw_through
}

// Old tricks alone never take him past 40%, so that a bad night doesn't spoil the whole summer.
fn weight(cause: Cause) -> Int {
  match cause {
    :old_tricks(count) => min(count, 10) * 4
    :flight => 15
    :same_spot | :empty_scrape => 10
    :too_far | :lost_sight | :looked_well | :prefers_eggs | :saw_through => 5
  }
}

// `time` is in ticks since he arrived, and `percent` is his doubt afterward.
pub data Doubt { cause: Cause, place: Point, time: Int, percent: Int }
pub Doubt is Json

pub type Doubts { pub readonly percent: Int, pub readonly marks: List<Doubt> }
  claim 0 <= @percent <= 100
  // He has no doubt that isn't marked for the map.
  claim @percent == (@marks.last()?.percent else 0)

pub fn Doubts.new() -> Doubts { Doubts { percent: 0, marks: [] } }

// The earlier marks stand, and every new one has this place and time.
pub spec fn are_marked_at(before: Doubts, after: Doubts, place: Point, time: Int) -> Bool {
  after.marks.size >= before.marks.size and every i in 0..after.marks.size {
    if i < before.marks.size {
      identical(after.marks[i], before.marks[i])
    } else {
      identical(after.marks[i].place, place) and after.marks[i].time == time
    }
  }
}

pub fn Doubts.add(edit self, cause: Cause, place: Point, time: Int) {
  claim identical(@marks, old @marks + [Doubt { cause, place, time, percent: @percent }])

  @percent = min(100, @percent + weight(cause))
  @marks.push(Doubt { cause, place, time, percent: @percent })
}
