// The lives and the moments of a night that tests begin from. players.tests has who plays them.
import ./fox { Fox, Name }
import ./life { Life, Winter }
import ./memory { Memory }
import ./night { Night, put_on_beach }
import ./plover { Plover, Pose, Wish }
import ./point { Point }
import ./senses { Senses, Sighting }
import ./summers { Pick }
import ./ticks { second }

// The first dusk of a later summer, in which every fox has this memory.
pub fn dusk_of(summer: Int, pick: Pick, memory: Memory = Memory {}) -> Life {
  Life {
    memories: List.filled(4, memory),
    winters: List.filled(summer - 1, Winter { chicks: 3, pick }),
  }
}

// Each fox knows a trick from near where she first meets Bracken.
pub fn wary_life() -> Life {
  Life { memories: List.filled(4, Memory { tricks: [Point(900.0, 300.0)] }) }
}

// Flint and then Bracken come, and there's one fish.
pub fn mean_tide() -> Life { Life { ..dusk_of(2, :middle), nights_done: 2 } }

// This night of her first summer, with foxes who remember nothing.
pub fn fresh_night(number: Int, eggs: Size = 4) -> Night {
  Night(summers.plan(1, number), summers.first_nest(), none, eggs, Name.all.map(_ => Memory {}))
}

pub fn fox_in(game: Night) -> Fox { game.visit?.fox else panic("he has gone") }

// Once a fox has come, the two of them are put at these places.
pub fn meeting(take game: Night, his: Point, hers: Point) -> Night {
  while game.visit is none { game.step(Wish {}) }
  put_on_beach(edit game, Fox { ..fox_in(game), place: his }, Plover { place: hers })
  game
}

// It's night 2, and Sorrel knows where the nest is. Ten old tricks give him a doubt of 40.
pub fn wary_sorrel() -> Life {
  var dusk = Life { nights_done: 1 }
  dusk.memories[Int(Name.sorrel)] = Memory {
    tricks: List.filled(10, Point(100.0, 250.0)),
    nest: dusk.nest(),
  }

  dusk
}

// He has seen this many flights as well. He's at `place`, and is following her as she limps `lead`
// ahead of him.
pub fn chased_by_sorrel(flights: Int, place: Point, lead: Point) -> Night {
  var game = wary_sorrel().next_night()
  while game.visit is none { game.step(Wish {}) }

  var hunter = fox_in(game)
  for pose in List.filled(flights, Pose.taking_off) + List.filled(3 * second, Pose.limping) {
    hunter.step(Senses { bird: Sighting { place: place + lead, pose } })
    hunter.place = place
  }

  expect hunter.mind.attention.course == :bird and hunter.gait == :walking
  put_on_beach(edit game, hunter, Plover {
    place: place + lead,
    facing: lead.angle(),
    pose: :limping,
  })

  game
}

// He's at (1600, 280), and she's 100 ahead. Three flights give him a doubt of 85, and four of 100.
pub fn far_chase(flights: Int) -> Night {
  chased_by_sorrel(flights, Point(1600.0, 280.0), Point(-100.0, 0.0))
}

// He has just smelled the fish at (1780, 900), and his feet are still following her.
pub fn fish_smelled() -> Night {
  var game = chased_by_sorrel(4, Point(1701.0, 900.0), Point(0.0, -100.0))
  game.step(Wish { drags_wing: true })
  expect fox_in(game).mind.attention.ears == :fish
  game
}

pub fn take_off(edit game: Night) {
  game.step(Wish { flies: true })
  expect game.bird.pose == :taking_off
}

// She limps on the spot until he has her.
pub fn be_caught(edit game: Night) {
  while game.bird.shaken_left == 0 { game.step(Wish { drags_wing: true }) }
}
