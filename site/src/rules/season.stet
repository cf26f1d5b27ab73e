// What's carried from one night to the next, until the eggs hatch or are all gone.
import json { Json }
import ./fox { Name }
import ./mind { Memory }
import ./night { Night }
import ./plans
import ./point { Point }

pub const clutch = 4
pub const night_count = 5

type EggCount = Int where 0 <= it <= clutch
type NightCount = Int where 0 <= it <= night_count

// There's one for each fox, in the order of `Name.all`.
type Memories = List<Memory> where it.size == Name.all.size

pub data Season {
  nights_done: NightCount = 0,
  eggs: EggCount = clutch,
  memories: Memories = List.filled(Name.all.size, Memory {}),
}

pub Season is Json

pub fn Season.is_over(self) -> Bool { @eggs == 0 or @nights_done == night_count }

pub fn Season.nest(self) -> Point { plans.nest() }

// Once the season is over, this is the last night again, which serves as a backdrop.
pub fn Season.next_night(self) -> Night {
  claim result.eggs == @eggs and identical(result.nest, @nest())
  claim if not @is_over() { result.is_dusk_of(plans.nights[@nights_done], @memories) }

  Night(plans.nights[min(@nights_done, night_count - 1)], @nest(), none, @eggs, @memories)
}

pub fn Season.after(self, last_night: Night) -> Season {
  require not @is_over()

  // No egg is lost by day.
  claim result.eggs == last_night.eggs

  // Foxes tell each other nothing. Each keeps what he went home with, or what he had if he never
  // came.
  claim every name: Name {
    if last_night.finished.any(past => past.fox.name == name) {
      any past in last_night.finished {
        past.fox.name == name and identical(result.memories[Int(name)], past.fox.mind.memory)
      }
    } else {
      identical(result.memories[Int(name)], @memories[Int(name)])
    }
  }

  var memories = @memories
  for past in last_night.finished { memories[Int(past.fox.name)] = past.fox.mind.memory }
  Season { nights_done: @nights_done + 1, eggs: last_night.eggs, memories }
}

expect plans.nights.size == night_count
