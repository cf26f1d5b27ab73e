// Her life of five summers: all that's carried from one night to the next, and over each winter.
import json { Json }
import ./fox { Name }
import ./memory { Memory, has_wintered }
import ./night { Night }
import ./plans { Plan }
import ./point { Point }
import ./summers { Pick, night_count, summer_count }

pub const clutch = 4

type EggCount = Int where 0 <= it <= clutch
type NightCount = Int where 0 <= it <= night_count

// There's one for each fox, in the order of `Name.all`.
type Memories = List<Memory> where it.size == Name.all.size

// The chicks of the summer before it, and the scrape that she picked for the summer after.
pub data Winter { chicks: EggCount, pick: Pick }
pub Winter is Json

type Winters = List<Winter> where it.size < summer_count

// `nights_done` and `eggs` are this summer's.
pub data Life {
  nights_done: NightCount = 0,
  eggs: EggCount = clutch,
  memories: Memories = List.filled(Name.all.size, Memory {}),
  winters: Winters = [],
}

pub Life is Json

pub fn Life.is_summer_over(self) -> Bool { @eggs == 0 or @nights_done == night_count }

pub fn Life.summer(self) -> Int { @winters.size + 1 }

pub fn Life.nest(self) -> Point {
  claim identical(result, summers.scrape(@winters.size + 1, @winters.last()?.pick))

  @nest_in(@summer())
}

pub fn Life.hollow(self) -> Point? {
  if @summer() == 1 { none } else { @nest_in(@summer() - 1) }
}

fn Life.nest_in(self, summer: Int) -> Point {
  summers.scrape(summer, @winters[..summer - 1].last()?.pick)
}

pub fn Life.plan(self, night: Int) -> Plan { summers.plan(@summer(), night) }

// Once the summer is over, this is the last night again, which serves as a backdrop.
pub fn Life.next_night(self) -> Night {
  claim result.eggs == @eggs and identical(result.nest, @nest())
  claim identical(result.hollow, @hollow())
  claim if not @is_summer_over() {
    result.is_dusk_of(summers.plan(@winters.size + 1, @nights_done + 1), @memories)
  }

  Night(@plan(min(@nights_done + 1, night_count)), @nest(), @hollow(), @eggs, @memories)
}

pub fn Life.after(self, last_night: Night) -> Life {
  require not @is_summer_over()

  // No egg is lost by day.
  claim result.eggs == last_night.eggs
  claim result.nights_done == @nights_done + 1 and result.winters == @winters

  // Foxes tell each other nothing. Each keeps what he went home with, or what he knew in the dunes
  // if the eggs ran out before his turn, or else what he had.
  claim every name: Name {
    if last_night.finished.any(past => past.fox.name == name) {
      any past in last_night.finished {
        past.fox.name == name
          and identical(result.memories[Int(name)], past.fox.mind.beliefs.memory)
      }
    } else if last_night.watchers.any(watcher => watcher.arrival.name == name) {
      any watcher in last_night.watchers {
        watcher.arrival.name == name and identical(result.memories[Int(name)], watcher.memory)
      }
    } else {
      identical(result.memories[Int(name)], @memories[Int(name)])
    }
  }

  var memories = @memories
  for watcher in last_night.watchers { memories[Int(watcher.arrival.name)] = watcher.memory }
  for past in last_night.finished { memories[Int(past.fox.name)] = past.fox.mind.beliefs.memory }
  Life { ..self, nights_done: @nights_done + 1, eggs: last_night.eggs, memories }
}

// A night counts only if her life is just as it was at its dusk.
pub fn Life.awaits_night_from(self, dusk: Life) -> Bool { self == dusk }

// A night has taken her from `dusk` to `dawn`, and this gives whether it counts. Another tab may
// have moved this life on meanwhile, or started it over.
pub fn Life.confirm_night(edit self, dusk: Life, dawn: Life) -> Bool {
  claim result == (old self == dusk)
  claim identical(self, if result { dawn } else { old self })

  if not @awaits_night_from(dusk) { return false }
  self = dawn
  true
}

pub fn Life.can_come_back(self) -> Bool { @is_summer_over() and @summer() < summer_count }

pub fn Life.next_summer(self, pick: Pick) -> Life {
  require @can_come_back()

  // Whatever hatched, she has four eggs at the scrape that she picked, and the last one is a
  // hollow.
  claim result.nights_done == 0 and result.eggs == 4
  claim result.winters == @winters + [Winter { chicks: @eggs, pick }]
  claim identical(result.nest(), summers.scrape(@summer() + 1, pick))
  claim identical(result.hollow(), some(@nest()))

  claim every name: Name {
    has_wintered(@memories[Int(name)], result.memories[Int(name)])
  }

  Life {
    memories: @memories.map(memory => memory.after_winter()),
    winters: copy @winters + [Winter { chicks: @eggs, pick }],
  }
}

pub fn Life.awaits_pick_after(self, summer: Int) -> Bool {
  @summer() == summer and @can_come_back()
}

// She confirms a pick at the end of `summer`. Another tab may have moved this life on meanwhile.
pub fn Life.confirm_pick(edit self, summer: Int, pick: Pick) {
  claim if old @summer() == summer and summer < 5 and old @is_summer_over() {
    identical(self, (old self).next_summer(pick))
  } else {
    identical(self, old self)
  }

  // No pick ever changes an earlier one, or the count of a summer's chicks.
  claim @winters.size >= old @winters.size and @winters[..old @winters.size] == old @winters

  if @awaits_pick_after(summer) { self = @next_summer(pick) }
}

// The chicks of each summer so far, once this one is over.
pub fn Life.broods(self) -> List<Int> { @winters.map(winter => Int(winter.chicks)) + [Int(@eggs)] }

pub fn Life.total(self) -> Int {
  claim result == @winters.sum(winter => winter.chicks) + @eggs

  @broods().sum()
}

pub fn Life.is_finished(self) -> Bool { @is_summer_over() and @summer() == summer_count }

// The best total of any finished life, given the best before this one.
pub fn Life.best_after(self, best: Int?) -> Int? {
  claim if @winters.size == 4 and (@eggs == 0 or @nights_done == 5) {
    result == max(best else @total(), @total())
  } else {
    result == best
  }

  // No life takes a best away.
  claim if best is some(earlier) { result is some(now) and now >= earlier }

  if not @is_finished() or (best is some(earlier) and earlier > @total()) { return best }
  @total()
}

// Whichever scrape she picks, the foxes begin the summer with the same memories, and each of its
// nights has the same wind, fish and rounds.
pub proof fn her_pick_tells_the_foxes_nothing(ending: Life, pick: Pick, other: Pick, night: Int) {
  spec here = ending.next_summer(pick)
  spec there = ending.next_summer(other)

  require ending.can_come_back() and 1 <= night <= 5

  claim identical(here.memories, there.memories) and identical(here.hollow(), there.hollow())
  claim identical(here.plan(night), there.plan(night))
}
