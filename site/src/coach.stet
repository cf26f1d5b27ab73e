// One line that says what's happening, and what to do about it.
import ./rules/fox { Fox }
import ./rules/night { Night }
import ./rules/plover { Plover }

pub fn advice(tonight: Night) -> Text {
  if tonight.visit is some(visit) {
    return about_fox(visit.fox, tonight.bird, not tonight.fish.is_empty())
  }

  if tonight.is_quiet() { return "The sky is growing pale." }
  "{tonight.watchers[0].arrival.name.title} is stirring in the dunes."
}

fn about_fox(hunter: Fox, bird: Plover, has_fish: Bool) -> Text {
  attention = hunter.mind.attention
  if hunter.haul == :egg { return "He has taken an egg." }
  if hunter.haul == :fish { return "He settles for the fish. Well acted!" }
  if attention.ears == :home { return "He gives up, and goes home hungry." }
  if attention.ears == :fish { return "He has smelled the fish." }
  if bird.shaken_left > 0 {
    return "He got a mouthful of feathers! You're too shaken to act."
  }

  if hunter.gait is :crouching(_) | :leaping(_) { return "He's pouncing! Run aside, or fly." }
  if hunter.mind.sees_through_her() {
    return "He's seen through you. Get ahead of him, and try again."
  }

  match (attention.ears, attention.course) {
    (:bird, :bird) if hunter.place.distance_to(bird.place) > hunter.mind.chase_range() =>
      "You're too far ahead. Let him catch up."
    (:bird, :bird) if has_fish => "Lead him to a fish. Run when he's close, then limp again."
    (:bird, :bird) => "No fish left. Hold him off until he gives up."
    (:bird, _) => "His ears are on you. Keep limping."
    (_, :bird) => "His ears are turning away! Limp closer."
    (:nest, _) if not has_fish => "He's after the eggs! Limp close to hold him off."
    (:nest, _) => "He's after the eggs! Limp close to draw him off."
    _ if not has_fish => "No fish left. Limp inside his gold ring to hold him off."
    else => "Get inside his gold ring, and drag your wing."
  }
}
