// Which sounds a moment of the night calls for.
import ./look { Sign, sign_of }
import ./rules/fox { Haul }
import ./rules/night { Night }
import ./rules/plover { Pose }

pub type Cue = peep | wingbeats | hooked | scented | growl | egg_lost | fish_taken

// Just the parts of a night whose changes can be heard.
pub data Audible { pose: Pose, ears: Sign? = none, is_crouching: Bool = false, haul: Haul? = none }

pub fn audible(tonight: Night) -> Audible {
  visit = tonight.visit else return Audible { pose: tonight.bird.pose }
  Audible {
    pose: tonight.bird.pose,
    ears: sign_of(visit.fox.mind.attention.ears),
    is_crouching: visit.fox.gait is :crouching(_),
    haul: visit.fox.haul,
  }
}

pub fn between(before: Audible, after: Audible) -> List<Cue> {
  var found = List<Cue>()
  if after.pose == :limping and before.pose != :limping { found.push(:peep) }
  if after.pose == :taking_off { found.push(:wingbeats) }
  if after.ears == :bird and before.ears != :bird { found.push(:hooked) }
  if after.ears == :nest and before.ears != :nest { found.push(:scented) }
  if after.is_crouching and not before.is_crouching { found.push(:growl) }
  if after.haul == :egg and before.haul is none { found.push(:egg_lost) }
  if after.haul == :fish and before.haul is none { found.push(:fish_taken) }
  found
}
