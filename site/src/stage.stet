// The canvas that shows the island.
import browser
import ./game
import ./paint/balloon
import ./paint/camera
import ./paint/scene { Scene }

pub view Stage() {
  <div class="stage">
    <canvas
      id="scene"
      role="img"
      aria-label="{game.isle.title}, afloat on the sea"
      on.mount={await animate(element)}
    ></canvas>
  </div>
}

fn animate(canvas: HTMLCanvasElement) {
  pen = canvas.get_context("2d") else return
  scene = Scene(game.reign.island)
  var last_frame = await Window.next_frame()
  loop {
    now = await Window.next_frame()
    _ = game.advance((now - last_frame) / 1000.0)
    last_frame = now
    fit(canvas)
    pen.reset()
    pen.scale(F64(canvas.width) / camera.width, F64(canvas.height) / camera.height)
    pen.line_cap = :round
    pen.line_join = :round
    scene.paint(pen, game.reign, now / 1000.0)
    balloon.paint(pen, game.reign, game.chute_steps(), game.is_pouring, now / 1000.0)
  }
}

// Gives the canvas a pixel for each of the screen's, up to twice the usual density.
fn fit(canvas: HTMLCanvasElement) {
  width = (F64(canvas.client_width) * min(window.device_pixel_ratio, 2.0)).round()
  if F64(canvas.width) == width { return }
  canvas.width = width
  canvas.height = (width * camera.height / camera.width).round()
}
