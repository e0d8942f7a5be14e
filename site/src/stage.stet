// The canvas that shows the island.
import browser
import ./canvases
import ./game
import ./paint/camera { is_far }
import ./paint/dukes_balloon
import ./paint/effects { Effects }
import ./paint/scene { Scene }
import ./rules/doors
import ./rules/grid { Point }
import ./rules/island { Cottage }
import ./words

pub view Stage() {
  <div class="stage">
    <canvas
      id="scene"
      key={canvases.wipes}
      role="img"
      aria-label="{game.isle.title}, afloat on the sea"
      on.mount={await animate(element)}
    ></canvas>
    <ul aria-label="Each door’s height above the sea">
      for cottage in game.reign.island.cottages key cottage.owner { <DoorTag cottage={cottage}/> }
    </ul>
  </div>
}

view DoorTag(cottage: Cottage) {
  live centimeters = doors.centimeters_dry(game.reign, cottage)
  live door = game.reign.island.point(cottage.door)
  live place = tag_place(@door)

  <li
    class="door door-{doors.danger(game.reign, cottage).name}"
    class.hanging={not is_far(@door)}
    style.left="{100.0 * @place.x / camera.width}%"
    style.top="{100.0 * @place.y / camera.height}%"
  >
    "{cottage.owner} "
    <b>{words.door_height(@centimeters)}</b>
  </li>
}

// A tag goes where it hides neither the door nor the gold: above a far cottage, and out to sea from
// the others. Those hang from below the door's lowest place, so they clear it at any size.
fn tag_place(door: Point) -> Point {
  if is_far(door) { return camera.project(door.times(0.95), 9.3) }

  offshore = Point { ..door, x: Point.at_bearing(door.bearing(), 12.9).x }
  camera.project(offshore, -max(0.8, 0.22 * door.y))
}

fn animate(canvas: HTMLCanvasElement) {
  var scene = Scene(game.reign.island)
  var effects = Effects()
  var last_frame = await Window.next_frame()
  loop {
    now = await Window.next_frame()
    elapsed = (now - last_frame) / 1000.0
    last_frame = now
    effects.advance(elapsed)
    for events in game.advance(elapsed) { effects.add(game.reign, events) }

    pen = camera.clear(canvas, pixels_across(canvas))
    scene.paint(pen, game.reign, now / 1000.0)
    effects.paint(pen, game.reign)
    dukes_balloon.paint(pen, game.reign, game.chute_steps(), game.is_pouring, now / 1000.0)
  }
}

// The canvas has a pixel for each of the screen's, up to twice the usual density.
fn pixels_across(canvas: HTMLCanvasElement) -> Int {
  (F64(canvas.client_width) * min(window.device_pixel_ratio, 2.0)).to_int_clamped(low: 1)
}
