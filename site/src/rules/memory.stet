// What a fox keeps from one night to the next, and over a winter.
import json { Json }
import ./point { Point }

const tricks_kept_over_winter = 3

// He keeps where he saw each trick, oldest first, and the nest if he's found it this summer.
// `old_scrape` is where he saw it last summer, until he learns better.
pub data Memory { tricks: List<Point> = [], nest: Point? = none, old_scrape: Point? = none }
pub Memory is Json

pub fn Memory.after_winter(self) -> Memory {
  claim has_wintered(self, result)

  Memory { tricks: @tricks[max(0, @tricks.size - tricks_kept_over_winter)..], old_scrape: @nest }
}

// He keeps his last three tricks, and the place of a nest that he saw that very summer.
pub spec fn has_wintered(before: Memory, after: Memory) -> Bool {
  after.nest is none
    and identical(after.old_scrape, before.nest)
    and after.tricks.size == min(3, before.tricks.size)
    and identical(after.tricks, before.tricks[before.tricks.size - after.tricks.size..])
}
