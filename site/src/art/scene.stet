// Puts the layers of the picture together.
import browser
import ../rules/beach
import ../rules/night { Night }
import ../rules/plans { nest }
import ./brush { Pen, glow, placed }
import ./fox_art
import ./plover_art
import ./props
import ./sea

// `daylight` runs from 0 under the moon to 1 at sunrise. The animals are drawn afterward, without
// the tint, so that they stand out.
pub fn draw_beach(pen: Pen, ground: HTMLCanvasElement, daylight: F64, time: F64) {
  pen.draw_image(ground, 0, 0, beach.width, beach.height)
  sea.draw(pen, time)
  pen.save()
  pen.global_composite_operation = :multiply
  pen.fill_style =
    "rgb({112.0 + 143.0 * daylight} {136.0 + 98.0 * daylight * daylight} {192.0 + 12.0 * daylight})"
  pen.fill_rect(0, 0, beach.width, beach.height)
  pen.restore()
}

pub fn draw_night(pen: Pen, tonight: Night, time: F64) {
  props.draw_nest(pen, nest, tonight.eggs)
  for fish in tonight.fish {
    glow(pen, fish, 70.0, "111 227 214", 0.3)
    placed(pen, fish, fish.x, 1.1, () => props.draw_fish(pen))
  }

  if tonight.visit is some(visit) { fox_art.draw(pen, visit.fox, time) }
  plover_art.draw(pen, tonight.bird, time)
}
