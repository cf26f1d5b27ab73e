// Works out what goes on the map of a night's chases.
import ../look { Sign, sign_of }
import ../rules/beach
import ../rules/doubts { Doubt }
import ../rules/fox { Name }
import ../rules/plover { Pose }
import ../rules/point { Point }
import ../rules/visit { Track }
import ./record { Chase }

// A stretch of a trail that's all of one kind.
pub data Leg<Kind> { kind: Kind, places: List<Point> }

// A doubt, with its number, and where that's written.
pub data Pin { key number: Int, name: Name, doubt: Doubt, label: Point }

// A fox's name is written in the dunes, with its middle at `x`, and a line runs to where he set
// out.
pub data Caption { key name: Name, start: Point, x: F64 }

// A pin of any shape fits in a circle of this radius.
pub const pin_radius = 30.0

// A replay runs through each chase's tracks in turn, and `moment` is how many it has shown.
pub fn replay(chases: [Chase], moment: Int) -> List<Chase> {
  var shown = List<Chase>(), left = moment
  for past in chases {
    if left <= 0 { break }
    shown.push(Chase { ..past, tracks: past.tracks[..min(left, past.tracks.size)] })
    left -= past.tracks.size
  }

  shown
}

// Before the replay has shown a track, the nest is as the first fox found it.
pub fn eggs_at(chases: [Chase], moment: Int) -> Int {
  chases.flat_map(past => past.tracks.map(track => track.eggs))[max(0, moment - 1)]
}

pub fn Pin.has_happened(self, shown: [Chase]) -> Bool {
  shown.any(past => past.name == @name and @doubt.time <= past.ticks_tracked())
}

pub fn fox_legs(tracks: [Track]) -> List<Leg<Sign>> {
  legs(tracks.map(track => (sign_of(track.course), track.fox)))
}

pub fn bird_legs(tracks: [Track]) -> List<Leg<Pose>> {
  legs(
    tracks.map(
      track => (if track.pose.is_airborne() { Pose.flying } else { track.pose }, track.bird)
    )
  )
}

// Each leg ends where the next begins, so that the trail has no gaps.
fn legs<Kind: Equal + Copy + Owned>(steps: [(Kind, Point)]) -> List<Leg<Kind>> {
  var found = List<Leg<Kind>>()
  for (kind, place) in steps {
    if not found.is_empty() { found[found.size - 1].places.push(place) }
    if found.last()?.kind != kind { found.push(Leg { kind, places: [place] }) }
  }

  found
}

// A letter takes no more than this, on average, at the largest size that the style sheet gives it.
const letter_width = 46.0

fn half_width(name: Name) -> F64 { F64(name.title.size) * letter_width / 2.0 }

// Each name is over its fox's start, or else as far to the left as keeps it clear of the next.
pub fn captions(chases: [Chase]) -> List<Caption> {
  var found = List<Caption>(), edge = beach.width
  for past in chases.sorted_by(it => -it.tracks[0].fox.x.to_int_clamped()) {
    (start, half) = (past.tracks[0].fox, half_width(past.name))
    x = min(start.x, edge - half)
    found.push(Caption { name: past.name, start, x })
    edge = x - half
  }

  // Any that have gone off the left of the map are pushed back.
  edge = 0.0
  for i in reverse 0..found.size {
    found[i].x = max(found[i].x, edge + half_width(found[i].name))
    edge = found[i].x + half_width(found[i].name)
  }

  chases.filter_map(past => found.first_where(caption => caption.name == past.name))
}

spec fn named_doubts(past: Chase) -> [(Name, Doubt)] {
  past.doubts.map(doubt => (past.name, doubt))
}

pub fn pins(chases: [Chase]) -> List<Pin> {
  // Each doubt has one pin, in order and under the name of the fox who had it.
  claim identical(result.map(pin => (pin.name, pin.doubt)), chases.flat_map(named_doubts))
  claim every i in 0..result.size { result[i].number == i + 1 }

  dots = chases.flat_map(past => past.doubts.map(doubt => doubt.place))
  var placed = List<Pin>()
  for past in chases {
    for doubt in past.doubts {
      label = free_spot(doubt.place, placed, dots)
      placed.push(Pin { number: placed.size + 1, name: past.name, doubt, label })
    }
  }

  placed
}

// Doubts often come close together, so this spirals outward, across the whole beach if need be, to
// where a number hides neither another number nor a doubt's dot.
fn free_spot(place: Point, others: [Pin], dots: [Point]) -> Point {
  for attempt in 0..8000 {
    offset = Point.at_angle(F64(attempt) * 2.4 - 1.57) * (52.0 * (1.0 + F64(attempt) / 5.0).sqrt())
    spot = beach.on_shingle(place + offset)
    if others.all(other => other.label.distance_to(spot) > pin_radius * 2.0 + 2.0)
        and dots.all(dot => dot.distance_to(spot) > pin_radius + 8.0) {
      return spot
    }
  }

  place
}
