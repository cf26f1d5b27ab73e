// The canvas that fills the window, and the loop that paints it.
import browser
import page
import ./art/brush { Pen, placed }
import ./art/camera { Band }
import ./art/ground
import ./art/scene
import ./art/signposts
import ./art/tableaux
import ./shot
import ./game
import ./rules/plover { Pose }
import ./rules/point { Point }

pub view Stage() {
  <canvas
    role="img"
    aria-label="A plover on a shingle beach, {describe(game.tonight.bird.pose)}"
    on.mount={await animate(element)}
  ></canvas>
  <div class="vignette"></div>
}

table describe(pose: Pose) -> Str {
  :sound                 => "looking well"
  :limping               => "dragging a wing"
  :taking_off or :flying => "in flight"
}

fn animate(canvas: HTMLCanvasElement) {
  pen = canvas.get_context("2d") else return
  var backdrop = ground.paint() else return
  var framing = shot.wanted
  var last_time = 0.0
  loop {
    time = await Window.next_frame() / 1000.0
    framing = framing.eased_toward(shot.wanted, time - last_time)
    last_time = time
    if backdrop.is_wiped() and ground.paint() is some(fresh) { backdrop = fresh }
    lens = framing.camera(fit_to_window(canvas, pen), clearing())
    origin = lens.to_screen(Point {})
    placed(
      pen,
      origin,
      0.0,
      lens.zoom,
      () => scene.draw_beach(pen, backdrop, lens, framing.daylight, time),
    )

    // The animals go on last, so that no badge hides one.
    if game.phase is :playing | :paused { signposts.draw(pen, lens, game.tonight) }
    placed(pen, origin, 0.0, lens.zoom, () => draw_cast(pen, time))
  }
}

fn clearing() -> Band? {
  box = try page.rect(".clearing")
  Band { top: box.y, bottom: box.y + box.height }
}

fn draw_cast(pen: Pen, time: F64) {
  match game.phase {
    :dusk if game.is_very_first_night => tableaux.draw_act(pen, time)
    :dusk | :playing | :dawn => scene.draw_night(pen, game.tonight, time)
    :paused => scene.draw_night(pen, game.tonight, 0.0)
    // The coming night has no place behind the last one's map, nor the last nest behind the next.
    :looking_back | :picking => {}
    :ending => tableaux.draw_family(pen, game.life, time)
  }
}

// Returns the window's size, and leaves the pen measuring in its pixels.
fn fit_to_window(canvas: HTMLCanvasElement, pen: Pen) -> Point {
  (width, height) = Window.size()
  screen = Point(F64(max(width, 1)), F64(max(height, 1)))
  density = min(window.device_pixel_ratio, 2.0)
  (across, down) = ((screen.x * density).to_int_clamped(), (screen.y * density).to_int_clamped())
  if canvas.width != across or canvas.height != down {
    canvas.width = across
    canvas.height = down
  }

  pen.set_transform(density, 0, 0, density, 0, 0)
  screen
}
