// Puts the layers of the picture together.
import browser
import ../rules/beach
import ../rules/fox { Fox }
import ../rules/night { Night }
import ../rules/plover { Plover }
import ../rules/point { Point }
import ../rules/ticks { in_seconds }
import ../rules/visit { Visit }
import ./brush { Pen, glow, line, oval, placed }
import ./camera { Camera }
import ./clues
import ./fox_art
import ./ground { Backdrop }
import ./plover_art
import ./props
import ./sea

// `daylight` runs from 0 under the moon to 1 at sunrise. The animals are drawn afterward, without
// the tint, so that they stand out.
pub fn draw_beach(pen: Pen, backdrop: Backdrop, lens: Camera, daylight: F64, time: F64) {
  // These reach a little past the window, so that their own edges never show.
  (from, to) = (lens.corner - Point(20.0, 20.0), lens.far_corner() + Point(20.0, 20.0))
  backdrop.draw(pen, from, to)
  sea.draw(pen, from, to, time)
  pen.save()
  pen.global_composite_operation = :multiply
  pen.fill_style =
    "rgb({112.0 + 143.0 * daylight} {136.0 + 98.0 * daylight * daylight} {192.0 + 12.0 * daylight})"
  pen.fill_rect(from.x, from.y, to.x - from.x, to.y - from.y)
  pen.restore()
}

pub fn draw_night(pen: Pen, tonight: Night, time: F64) {
  if tonight.eggs > 0 { clues.draw_scent(pen, tonight.nest, tonight.wind, time) }
  if tonight.hollow is some(hollow) { props.draw_hollow(pen, hollow) }
  props.draw_nest(pen, tonight.nest, tonight.eggs)
  for fish in tonight.fish {
    glow(pen, fish, 70.0, "111 227 214", 0.3)
    placed(pen, fish, fish.x, 1.1, () => props.draw_fish(pen))
  }

  for watcher in tonight.watchers {
    clues.draw_watcher(pen, watcher.arrival.lookout, tonight.bird.place, time)
  }

  if tonight.visit is some(current) { draw_visit(pen, current, time) }
  draw_lost_feathers(pen, tonight.bird)
  plover_art.draw(pen, tonight.bird, time)
}

fn draw_visit(pen: Pen, current: Visit, time: F64) {
  hunter = current.fox
  draw_tracks(pen, current)
  if hunter.mind.attention.ears is not :fish | :home {
    for spot in hunter.mind.beliefs.suspect_spots { clues.draw_suspect_spot(pen, spot) }
    clues.draw_ranges(pen, hunter)
  }

  clues.draw_doubt(pen, hunter)
  pen.save()
  pen.global_alpha = opacity(hunter)
  fox_art.draw(pen, hunter, time)
  clues.draw_thought(pen, hunter)
  pen.restore()
}

// He fades in as he arrives, and out as he goes home into the dunes.
fn opacity(hunter: Fox) -> F64 {
  // In between he's in plain view, even if a pounce has carried him into the dunes.
  claim if hunter.mind.time >= 60 and hunter.mind.attention.course != :home { result == 1.0 }

  if hunter.mind.attention.course == :home {
    return ((hunter.place.y - beach.dune_line + 70.0) / 40.0).clamp(0.0, 1.0)
  }

  min(1.0, 0.25 + in_seconds(hunter.mind.time) * 2.0)
}

// His paws leave prints, and her wing leaves a furrow. Both fade in a few seconds.
fn draw_tracks(pen: Pen, current: Visit) {
  for i in max(1, current.tracks.size - 48)..current.tracks.size {
    (earlier, track) = (current.tracks[i - 1], current.tracks[i])
    freshness = max(0.0, 1.0 - in_seconds(current.fox.mind.time - track.time) / 6.0)
    heading = (track.fox - earlier.fox).angle()
    paw = track.fox + Point.at_angle(heading + 1.57) * (if i % 2 == 0 { 6.0 } else { -6.0 })
    oval(pen, paw, 3.6, 2.6, "rgb(15 18 40 / {freshness * 0.5})", tilt: heading)
    if track.pose == :limping {
      line(pen, earlier.bird, track.bird, "rgb(255 230 170 / {freshness * 0.3})", 3.0)
    }
  }
}

fn draw_lost_feathers(pen: Pen, bird: Plover) {
  if not bird.is_bolting() { return }
  age = bird.flight_progress()
  for i in 0..9 {
    lag = Point.at_angle(bird.facing) * (age * F64(120 + i * 14))
    place = bird.place - lag + Point.at_angle(F64(i) * 2.4) * (age.sqrt() * 44.0)
    color = "rgb(255 250 240 / {1.0 - age * age})"
    placed(pen, place, F64(i) + age * 4.0, 0.7, () => clues.draw_feather(pen, color))
  }
}
