// The little scenes that play behind the title and the ending.
import math { pi }
import ../rules/fox { Fox }
import ../rules/life { Life, clutch }
import ../rules/memory { Memory }
import ../rules/plover { Plover }
import ../rules/point { Point }
import ../rules/senses { Senses, Sighting }
import ../rules/summers { first_nest }
import ../rules/ticks { second }
import ./brush { Pen }
import ./fox_art
import ./plover_art
import ./props

const actress = Plover { place: first_nest() + Point(75.0, -85.0), facing: -0.2, pose: :limping }
const audience: Fox = rapt_fox()

// His ears can't be posed, so he's really shown the act.
fn rapt_fox() -> Fox {
  var hunter = Fox(:bracken, first_nest() + Point(-45.0, -62.0), [actress.place], Memory {})
  sensed = Senses { bird: Sighting { place: actress.place, pose: :limping } }
  for _ in 0..second { hunter.mind.think(hunter.place, sensed, false) }
  hunter
}

pub fn draw_act(pen: Pen, time: F64) {
  props.draw_nest(pen, first_nest() + Point(-50.0, 25.0), clutch)
  fox_art.draw(pen, audience, time)
  plover_art.draw(pen, actress, time * 0.6)
}

// She leads her chicks round the empty nest, or stands beside it if there are none.
pub fn draw_family(pen: Pen, ending: Life, time: F64) {
  (nest, chicks) = (ending.nest(), ending.eggs)
  if ending.hollow() is some(hollow) { props.draw_hollow(pen, hollow) }
  props.draw_nest(pen, nest, 0)
  if chicks == 0 {
    plover_art.draw(pen, Plover { place: nest + Point(62.0, -16.0), facing: 2.9 }, time)
    return
  }

  lead = time * 0.5
  for i in 1..=chicks {
    angle = lead - 0.25 - F64(i) * 0.45 + (time * 2.0 + F64(i * i)).sin() * 0.06
    place = nest + Point.at_angle(angle) * (70.0 + (time + F64(i) * 2.0).sin() * 7.0)
    plover_art.draw_chick(pen, place, angle + pi / 2.0, time + F64(i))
  }

  facing = lead + pi / 2.0
  velocity = Point.at_angle(facing) * 35.0
  plover_art.draw(pen, Plover { place: nest + Point.at_angle(lead) * 70.0, velocity, facing }, time)
}
