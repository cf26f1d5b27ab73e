// How the page tells what a fox thought and did.
import ./rules/doubts { Cause }

pub table thought(cause: Cause) -> Str {
  :old_tricks(_) => "I've seen this bird before."
  :flight        => "So she can fly?"
  :same_spot     => "Lame just here, again?"
  :too_far       => "Too far to bother."
  :lost_sight    => "Where did she go?"
  :looked_well   => "She looks well enough."
  :prefers_eggs  => "Eggs don't run."
}
