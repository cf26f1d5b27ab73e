// All that a dawn shows of its night. Its map and stories are drawn from this and nothing else.
import json { Json }
import ../rules/doubts { Doubt }
import ../rules/fox { Haul, Name }
import ../rules/night { Night }
import ../rules/plans { Plan }
import ../rules/season { Season, clutch }
import ../rules/visit { Track, Visit, track_interval }

// What's told of one fox's visit.
pub data Chase { name: Name, haul: Haul?, doubts: List<Doubt>, tracks: List<Track> }
pub Chase is Json

pub fn Chase.new(past: Visit) -> Chase {
  Chase {
    name: past.fox.name,
    haul: past.fox.haul,
    doubts: past.fox.mind.doubts.marks,
    tracks: past.tracks,
  }
}

pub fn Chase.ticks_tracked(self) -> Int { @tracks.size * track_interval }

pub fn Chase.ticks_following(self) -> Int {
  @tracks.count(track => track.course == :bird) * track_interval
}

// `season` is as the night left it. A saved record that the page couldn't draw isn't read.
pub data Record { season: Season, chases: List<Chase> }
  where season.nights_done >= 1 and can_be_drawn(chases)

pub Record is Json

fn can_be_drawn(chases: [Chase]) -> Bool {
  not chases.is_empty()
    and Name.all.all(name => chases.count(chase => chase.name == name) <= 1)
    and chases.all(chase => not chase.tracks.is_empty())
    and chases.all(chase => chase.tracks.all(track => 0 <= track.eggs <= clutch))
}

pub fn Record.new(season: Season, last_night: Night) -> Record {
  claim identical(result.season, season)

  // Every visit is there in its turn, with the fox's own name, haul, doubts and tracks.
  claim result.chases.size == last_night.finished.size
  claim every i, past in last_night.finished {
    result.chases[i].name == past.fox.name
      and result.chases[i].haul == past.fox.haul
      and identical(result.chases[i].doubts, past.fox.mind.doubts.marks)
      and identical(result.chases[i].tracks, past.tracks)
  }

  Record { season, chases: last_night.finished.map(past => Chase(past)) }
}

pub fn Record.night_number(self) -> Int { @season.nights_done }
pub fn Record.plan(self) -> Plan { @season.plan(@night_number()) }
pub fn Record.eggs_lost(self) -> Int { @chases.count(chase => chase.haul == :egg) }
