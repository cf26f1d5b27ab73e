// Badges round the edge of the window, which point to things that are out of view.
import ../look { Sign, coat }
import ../rules/fox { Name }
import ../rules/night { Night }
import ../rules/point { Point }
import ./brush { Pen, dot, placed, ring, shape }
import ./camera { Camera }
import ./props

pub fn draw(pen: Pen, lens: Camera, tonight: Night) {
  // Only the nearest fish each way gets a badge, or they would pile up in a corner.
  here = tonight.bird.place
  for is_left in [true, false] {
    that_way = tonight.fish.filter(place => (place.x < here.x) == is_left)
    fish = that_way.min_by(place => place.distance_to(here).to_int_clamped()) else continue
    point_to(pen, lens, fish, Sign.fish.color, 0.55, () => props.draw_fish(pen))
  }

  point_to(pen, lens, tonight.nest, Sign.nest.color, 1.0, () => props.draw_egg(pen))
  if next_threat(tonight) is some((name, place)) {
    point_to(pen, lens, place, coat(name), 1.0, () => shape(pen, props.fox_outline, coat(name)))
  }
}

// Once a fox is leaving, it's the next one that she has to get to.
fn next_threat(tonight: Night) -> (Name, Point)? {
  if tonight.visit is some(visit) and visit.fox.mind.attention.ears != :home {
    return (visit.fox.name, visit.fox.place)
  }

  if tonight.eggs == 0 { return none }
  next = try tonight.watchers.first()
  (next.arrival.name, next.arrival.lookout)
}

fn point_to(pen: Pen, lens: Camera, place: Point, color: Str, size: F64, draw_icon: fn()) {
  badge = lens.edge_toward(place) else return
  angle = (lens.to_screen(place) - badge).angle()
  placed(pen, badge, angle, 1.0, () => shape(pen, "M 16 -9 L 29 0 L 16 9", color))
  dot(pen, badge, 18.0, "#141a30")
  ring(pen, badge, 18.0, color, 2.0)
  placed(pen, badge, 0.0, size, draw_icon)
}
