// How much room a fox takes up, and whether his leaps are getting him anywhere.
import ./point { Point }

pub const girth = 20.0

// He stops when he's this near to what he's making for.
pub const arrival_range = 8.0

// A fox who's within this of his last landing has got nowhere since.
const landing_range = 60.0

pub type Footing {
  // Where his last leap ended, for as long as he stays near it.
  pub readonly landing: Point? = none,
  // That leap was stopped short, and left him where the one before had, as in a corner.
  pub readonly is_balked: Bool = false,
}

pub fn Footing.new() -> Footing { Footing {} }

// One tick's movement, which has brought him to `place`. It `is_blocked` if a boulder or the
// beach's edge cut it short.
pub data Stride { place: Point, ends_leap: Bool, is_blocked: Bool }

pub fn Footing.note(edit self, stride: Stride) {
  is_near = @landing is some(spot) and spot.distance_to(stride.place) <= landing_range
  if stride.ends_leap {
    @landing = stride.place
    @is_balked = is_near and stride.is_blocked
  } else if not is_near {
    @landing = none
    @is_balked = false
  }
}
