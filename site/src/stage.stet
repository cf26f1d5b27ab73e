// The canvas that fills the window, and the loop that paints it.
import browser
import ./art/brush { Pen }
import ./art/camera { Camera }
import ./art/ground
import ./art/scene
import ./art/signposts
import ./game
import ./rules/plover { Pose }
import ./rules/point { Point }

pub view Stage() {
  <canvas
    role="img"
    aria-label="A plover on a shingle beach, {describe(game.tonight.bird.pose)}"
    on.mount={await animate(element)}
  ></canvas>
}

table describe(pose: Pose) -> Str {
  :sound                 => "looking well"
  :limping               => "dragging a wing"
  :taking_off or :flying => "in flight"
}

fn animate(canvas: HTMLCanvasElement) {
  pen = canvas.get_context("2d") else return
  backdrop = ground.paint() else return
  loop {
    time = await Window.next_frame() / 1000.0
    lens = Camera(game.tonight.bird.place, 1.0, fit_to_window(canvas, pen))
    pen.save()
    pen.scale(lens.zoom, lens.zoom)
    pen.translate(-lens.corner.x, -lens.corner.y)
    scene.draw_beach(pen, backdrop, 0.0, time)
    scene.draw_night(pen, game.tonight, time)
    pen.restore()
    if game.phase is :playing | :paused { signposts.draw(pen, lens, game.tonight) }
  }
}

// Returns the window's size, and leaves the pen measuring in its pixels.
fn fit_to_window(canvas: HTMLCanvasElement, pen: Pen) -> Point {
  (width, height) = Window.size()
  screen = Point(F64(max(width, 1)), F64(max(height, 1)))
  density = min(window.device_pixel_ratio, 2.0)
  (across, down) = ((screen.x * density).to_int_clamped(), (screen.y * density).to_int_clamped())
  if canvas.width != across or canvas.height != down {
    canvas.width = across
    canvas.height = down
  }

  pen.set_transform(density, 0, 0, density, 0, 0)
  screen
}
