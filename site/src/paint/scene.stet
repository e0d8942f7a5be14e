// Paints one frame of the game.
import browser
import math { tau }
import ../rules/doors
import ../rules/grid { Spot }
import ../rules/island { Island, Plot, centimeter }
import ../rules/reign { Reign }
import ./balloons
import ./brush { Color, Pen, at, noise, placed }
import ./camera
import ./cottage
import ./effects
import ./field
import ./gold { Stacks }
import ./hidden { Hidden }
import ./land { Land }
import ./sea
import ./village

type Feature = keep | cottage(Int) | tree(F64)

// What's kept from frame to frame for one island. `features` has what stands on each plot.
pub type Scene { land: Land, features: List<Feature?>, stacks: Stacks }

pub fn Scene.new(island: Island) -> Scene {
  features = List.filled_by(island.plots.size, plot => feature_on(island, plot))
  Scene { land: Land(island), features, stacks: Stacks() }
}

fn feature_on(island: Island, number: Int) -> Feature? {
  plot = island.plots[number]
  if plot.spot == (Spot { column: 0, row: 0 }) { return :keep }
  if island.cottages.find_where(home => home.door == number) is some(found) {
    return :cottage(found)
  }

  // Trees keep clear of the cottages, so that they never hide a door.
  point = plot.spot.point()
  is_clear = island.cottages.all(home => island.point(home.door).distance_to(point) > 3.2)
  is_wooded = point.length() > 8.0 and plot.ground > 130 * centimeter and noise(number) < 0.2
  if is_clear and is_wooded { :tree(0.7 + 0.4 * noise(-number)) } else { none }
}

pub fn Scene.paint(edit self, pen: Pen, reign: Reign, seconds: F64) {
  claim last Land.paint(_, _, _, pose, _) returned _ and pose == reign.pose
  claim after Stacks.paint_heap returned stacks { Hidden.show_through(stacks: stacks) called }

  @land.paint(pen, reign.island, reign.pose, seconds)
  sea.paint_behind(pen, seconds)

  var hidden = Hidden(reign)

  // The plots run from north to south, so nearer things are painted over farther ones.
  for i, plot in reign.island.plots {
    if @features[i] is some(feature) { paint_feature(pen, reign, plot, feature, seconds) }
    if reign.hoard.heaps[i] == 0 { continue }
    stacks = @stacks.paint_heap(pen, camera.ground_at(plot, reign.pose), i, reign.hoard.heaps)
    gold.paint_glint(pen, reign, i, seconds)
    hidden.show_through(pen, stacks)
  }

  hidden.mark_steps(pen)

  // These go over the gold, but never over a door.
  pen.save()
  spare_doors(pen, reign)
  field.paint(pen, reign)
  balloons.paint(pen, reign, seconds)
  pen.restore()
}

// Keeps the paint off each door and its step.
fn spare_doors(pen: Pen, reign: Reign) {
  pen.begin_path()
  pen.rect(0, 0, camera.width, camera.height)
  for cottage in reign.island.cottages {
    step = camera.doorstep(reign, cottage)
    pen.move_to(step.x + 20.0, step.y - 8.0)
    pen.arc(step.x, step.y - 8.0, 20, 0, tau)
  }

  pen.clip(:evenodd)
}

fn paint_feature(pen: Pen, reign: Reign, plot: Plot, feature: Feature, seconds: F64) {
  placed(pen, camera.ground_at(plot, reign.pose), camera.lean(reign.pose), () => {
    match feature {
      :keep => village.paint_keep(pen, reign.phase is :overdue | :feasting, seconds)
      :tree(size) => village.paint_tree(
        pen,
        size,
        camera.meters(-reign.pose.clearance(plot)) * camera.meter_height,
      )
      :cottage(number) => paint_household(pen, reign, number, seconds)
    }
  })
}

fn paint_household(pen: Pen, reign: Reign, number: Int, seconds: F64) {
  home = reign.island.cottages[number]
  danger = doors.danger(reign, home)
  if danger == :flooded {
    for ring in [0.0, 0.33, 0.66] {
      effects.paint_ring(
        pen,
        Color(255.0, 236.0, 226.0),
        at(0.0, 0.0),
        90.0,
        (0.7 * seconds + ring).floor_mod(1.0),
      )
    }
  }

  cottage.paint(pen, number, home.facing)
  feet = at(if home.facing < 180.0 { -13.0 } else { 13.0 }, 5.0)
  village.paint_person(pen, feet, "#39486b", danger is :lapping | :flooded, seconds)
}
