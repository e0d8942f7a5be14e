// The canvas that shows the island.
import browser
import ./game
import ./paint/balloon
import ./paint/camera
import ./paint/effects { Effects }
import ./paint/scene { Scene }
import ./rules/grid { Point }
import ./rules/island { Cottage }
import ./words

pub view Stage() {
  <div class="stage">
    <canvas
      id="scene"
      role="img"
      aria-label="{game.isle.title}, afloat on the sea"
      on.mount={await animate(element)}
    ></canvas>
    <ul aria-label="Each door’s height above the sea">
      for cottage in game.reign.island.cottages key cottage.owner { <DoorTag cottage={cottage}/> }
    </ul>
  </div>
}

// The tag is out to sea from its cottage, where it hides neither the door nor the gold.
view DoorTag(cottage: Cottage) {
  live centimeters = words.centimeters_dry(game.reign.margin(cottage))
  live door = game.reign.island.point(cottage.door)
  live place = camera.project(Point.at_bearing(@door.bearing(), 13.4), -0.33 * @door.y + 1.4)

  <li
    class="door door-{words.danger(@centimeters).name}"
    style.left="{100.0 * @place.x / camera.width}%"
    style.top="{100.0 * @place.y / camera.height}%"
  >
    "{cottage.owner} "
    <b>"{@centimeters} cm"</b>
  </li>
}

fn animate(canvas: HTMLCanvasElement) {
  pen = canvas.get_context("2d") else return
  scene = Scene(game.reign.island)
  var effects = Effects()
  var last_frame = await Window.next_frame()
  loop {
    now = await Window.next_frame()
    elapsed = (now - last_frame) / 1000.0
    last_frame = now
    effects.advance(elapsed)
    for events in game.advance(elapsed) { effects.add(game.reign, events) }

    fit(canvas)
    pen.reset()
    pen.scale(F64(canvas.width) / camera.width, F64(canvas.height) / camera.height)
    pen.line_cap = :round
    pen.line_join = :round
    scene.paint(pen, game.reign, now / 1000.0)
    effects.paint(pen)
    balloon.paint(pen, game.reign, game.chute_steps(), game.is_pouring, now / 1000.0)
  }
}

// Gives the canvas a pixel for each of the screen's, up to twice the usual density.
fn fit(canvas: HTMLCanvasElement) {
  width = (F64(canvas.client_width) * min(window.device_pixel_ratio, 2.0)).round()
  if F64(canvas.width) == width { return }
  canvas.width = width
  canvas.height = (width * camera.height / camera.width).round()
}
