// A fox's ears always show his interest before he changes course.
import json { Json }
import ./ticks { second }

// With nothing better to do, a fox walks his round from one stop to the next.
pub type Interest = round(stop: Int) | bird | nest | fish | home
pub Interest is Json

const warning_time = second * 3 / 5

// `ears` is what he's interested in, and they've shown it for `shown_for` ticks. `course` is what
// he's walking toward. Only `attend` can change them.
pub type Attention {
  pub readonly ears: Interest,
  pub readonly course: Interest,
  pub readonly shown_for: Int,
}
  // His ears never lie for long.
  claim @ears == @course or 0 <= @shown_for < warning_time

pub fn Attention.new() -> Attention {
  Attention { ears: :round(0), course: :round(0), shown_for: 0 }
}

// Call this once a tick, with what he now wants most.
pub fn Attention.attend(edit self, wanted: Interest) {
  claim @ears == wanted
  claim is_fair_warning(old self, self)

  @shown_for = if wanted == @ears { @shown_for + 1 } else { 0 }
  @ears = wanted
  if @shown_for >= warning_time { @course = @ears }
}

// From one tick to the next, the count is honest, and he changes course only to what his ears have
// been showing for 72 ticks, which is 0.6 seconds.
pub spec fn is_fair_warning(before: Attention, after: Attention) -> Bool {
  after.shown_for == (if after.ears == before.ears { before.shown_for + 1 } else { 0 })
    and (after.course == before.course or (after.course == after.ears and after.shown_for >= 72))
}

pub spec fn Attention.is_on(self, interest: Interest) -> Bool {
  @ears == interest or @course == interest
}

// How near he is to turning, from 0 to 1, or none if he means to keep his course.
pub fn Attention.turn_progress(self) -> F64? {
  if @ears == @course { none } else { F64(@shown_for) / F64(warning_time) }
}
