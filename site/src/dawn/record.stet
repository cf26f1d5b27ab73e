// All that a dawn shows of its night. Its map and stories are drawn from this and nothing else.
import json { Json }
import ../rules/doubts { Doubt }
import ../rules/fox { Haul, Name }
import ../rules/life { Life, clutch }
import ../rules/night { Night }
import ../rules/plans { Plan }
import ../rules/visit { Track, Visit, track_interval }

// What's told of one fox's visit.
pub data Chase { name: Name, haul: Haul?, doubts: List<Doubt>, tracks: List<Track> }
pub Chase is Json

pub fn Chase.new(past: Visit) -> Chase {
  Chase {
    name: past.fox.name,
    haul: past.fox.haul,
    doubts: past.fox.mind.doubts.marks,
    tracks: past.tracks,
  }
}

pub fn Chase.ticks_tracked(self) -> Int { @tracks.size * track_interval }

pub fn Chase.ticks_following(self) -> Int {
  @tracks.count(track => track.course == :bird) * track_interval
}

// `life` is as the night left it. A saved record that the page couldn't draw isn't read.
pub data Record { life: Life, chases: List<Chase> }
  where life.nights_done >= 1 and can_be_drawn(chases)

// A life is saved under its old name, so that earlier saves still open.
pub Record is Json { life as "season" }

fn can_be_drawn(chases: [Chase]) -> Bool {
  not chases.is_empty()
    and Name.all.all(name => chases.count(chase => chase.name == name) <= 1)
    and chases.all(chase => not chase.tracks.is_empty())
    and chases.all(chase => chase.tracks.all(track => 0 <= track.eggs <= clutch))
}

pub fn Record.new(life: Life, last_night: Night) -> Record {
  claim identical(result.life, life)

  // Every visit is there in its turn, with the fox's own name, haul, doubts and tracks.
  claim result.chases.size == last_night.finished.size
  claim every i, past in last_night.finished {
    result.chases[i].name == past.fox.name
      and result.chases[i].haul == past.fox.haul
      and identical(result.chases[i].doubts, past.fox.mind.doubts.marks)
      and identical(result.chases[i].tracks, past.tracks)
  }

  Record { life, chases: last_night.finished.map(past => Chase(past)) }
}

pub fn Record.night_number(self) -> Int { @life.nights_done }
pub fn Record.plan(self) -> Plan { @life.plan(@night_number()) }
pub fn Record.eggs_lost(self) -> Int { @chases.count(chase => chase.haul == :egg) }
