// The ground, the shallows over its sunken parts, and the waterline between them.
import browser
import ../rules/balance { Pose }
import ../rules/grid { Point }
import ../rules/island { Facet, Island }
import ../rules/shore
import ./brush { Color, Pen, at, noise, outline, polygon, stroke }
import ./camera { ground_at, meters, on_sea, project }

const sand = Color(238.0, 216.0, 160.0)
const meadow = Color(134.0, 186.0, 92.0)
const upland = Color(66.0, 138.0, 84.0)
const earth = Color(138.0, 98.0, 66.0)
const rock = Color(150.0, 152.0, 138.0)

// Sunken ground is out of sight at this many meters, and takes at least this many pixels to fade.
const deepest_seen = 2.3
const narrowest_fade = 42.0

// The water over sunken ground, a shade for each tenth of a meter.
const shallows = List.filled_by(24, tenths => {
  depth = F64(tenths) / 23.0
  Color(132.0, 226.0, 210.0)
    .mix(Color(44.0, 164.0, 184.0), depth * 2.2)
    .css(opacity: 0.9 * (1.0 - depth).pow(2.4))
})

// The color of each facet while it's dry, with the sun in the west.
fn dry_colors(island: Island) -> List<Text> {
  island.facets.map(facet => {
    corners = [facet.a, facet.b, facet.c]
    middle =
      island.point(facet.a).plus(island.point(facet.b)).plus(island.point(facet.c)).times(1.0 / 3.0)
    var height = 0.0, sunward = 0.0
    for corner in corners {
      ground = meters(island.plots[corner].ground)
      step = island.point(corner).minus(middle)
      height += ground / 3.0
      sunward += ground * (step.x - 0.3 * step.y)
    }

    grain = noise(facet.a + 7 * facet.b) - 0.5
    cover = sand.mix(meadow, (height - 0.95 + 0.3 * grain) * 3.5).mix(upland, (height - 1.7) / 2.4)
    light = 1.0 + 0.42 * sunward.clamp(-0.6, if height < 1.5 { 0.15 } else { 0.6 }) + 0.045 * grain
    cover.mix(rock, height - 5.2).mix(earth, -0.6 - 1.2 * height).lit(light).css()
  })
}

// The land has nearly two thousand facets, so it's kept on a canvas of its own, which is painted
// again only when the island has moved.
pub type Land { colors: List<Text>, layer: HTMLCanvasElement, painted_at: Pose? = none }

pub fn Land.new(island: Island) -> Land {
  Land { colors: dry_colors(island), layer: document.create_element("canvas") }
}

pub fn Land.paint(edit self, pen: Pen, island: Island, pose: Pose, seconds: F64) {
  // The kept picture is never shown for a pose that it wasn't painted at.
  claim @painted_at == pose
  claim old @painted_at == pose or Land.paint_layer(pose: pose) called

  if @painted_at != pose or @layer.width != pen.canvas.width {
    @paint_layer(camera.clear(@layer, pen.canvas.width), island, pose)
    @painted_at = pose
  }

  paint_ripples(pen, island, pose, seconds)
  pen.draw_image(@layer, 0, 0, camera.width, camera.height)
}

fn Land.paint_layer(self, pen: Pen, island: Island, pose: Pose) {
  claim last trace_waterline(_, _, traced) returned _ and traced == pose

  // Every height that goes into the picture is measured from this one sea.
  claim before Pose.clearance(sea, _) { sea == pose }

  paint_shallows(pen, island, pose)

  // The land covers the inner half of the foam, so the foam's edge is the waterline.
  trace_waterline(pen, island, pose)
  stroke(pen, "#fff", 7.0)
  for i, facet in island.facets { paint_dry_part(pen, island, pose, facet, @colors[i]) }
}

fn paint_shallows(pen: Pen, island: Island, pose: Pose) {
  // Adding the facets together, on a clear canvas, leaves no seams between them.
  pen.global_composite_operation = :lighter
  fade = pen.create_linear_gradient(0, 0, deepest_seen, 0)
  for i, shade in shallows { fade.add_color_stop(F64(i) / F64(shallows.size - 1), shade) }
  pen.fill_style = fade

  depths = seen_depths(island, pose)
  for facet in island.facets {
    corners = [facet.a, facet.b, facet.c]
    below = corners.map(corner => depths[corner])
    if below.all(depth => depth < 0.0) or below.all(depth => depth >= deepest_seen) { continue }

    fill_by_depth(pen, corners.map(corner => project(island.point(corner), 0.0)), below)
  }

  pen.global_composite_operation = :source_over
}

// How deep each plot looks. The island's side is so steep that its true depths would make a ragged
// fringe, so the ground there looks like a beach that slopes evenly from the waterline.
fn seen_depths(island: Island, pose: Pose) -> List<F64> {
  line = shore.waterline(island, pose).map(stretch => on_sea(island, stretch.from))
  island.plots.map(plot => {
    if plot.is_on_rim() { return deepest_seen }

    spot = project(plot.spot.point(), 0.0)
    var nearest = F64.infinity()
    for other in line { nearest = min(nearest, other.distance_to(spot)) }

    limit = deepest_seen * nearest / narrowest_fade
    (-meters(pose.clearance(plot))).clamp(-limit, limit)
  })
}

// Fills a triangle with the pen's gradient, turned and stretched so that its x is the depth in
// meters. Neighbors then have the same shades along the side that they share.
fn fill_by_depth(pen: Pen, corners: [Point], depths: [F64]) {
  (out, back) = (corners[1].minus(corners[0]), corners[2].minus(corners[0]))
  (out_drop, back_drop) = (depths[1] - depths[0], depths[2] - depths[0])
  downhill = at(out_drop * back.y - back_drop * out.y, back_drop * out.x - out_drop * back.x)

  // The shortest step in the picture that goes a meter deeper, and a spot that's at the surface.
  step = downhill.times((out.x * back.y - out.y * back.x) / downhill.length().powi(2))
  surface = corners[0].minus(step.times(depths[0]))

  pen.begin_path()
  outline(pen, corners)
  pen.save()
  pen.transform(step.x, step.y, -step.y, step.x, surface.x, surface.y)
  pen.fill()
  pen.restore()
}

// Each ripple is the waterline of a sea that's a little lower, so it never runs ahead of the real
// one.
fn paint_ripples(pen: Pen, island: Island, pose: Pose, seconds: F64) {
  for ripple in [0.0, 0.5] {
    nearness = (seconds / 5.0 + ripple).floor_mod(1.0)
    ebb = ((1.0 - nearness) * 650_000.0).to_int_clamped()
    trace_waterline(pen, island, Pose { ..pose, depth: pose.depth - ebb })
    stroke(pen, Color(255.0, 255.0, 255.0).css(opacity: 0.9 * nearness), 1.6)
  }
}

fn paint_dry_part(pen: Pen, island: Island, pose: Pose, facet: Facet, color: Str) {
  plots = island.plots
  if shore.stretch_in(plots, pose, facet) is some(stretch) {
    polygon(pen, color, [
      on_sea(island, stretch.from),
      ground_at(plots[stretch.from.dry], pose),
      ground_at(plots[stretch.to.dry], pose),
      on_sea(island, stretch.to),
    ])
    stroke(pen, color, 1.0)
  } else if pose.clearance(plots[facet.a]) > 0 {
    (a, b, c) = (
      ground_at(plots[facet.a], pose),
      ground_at(plots[facet.b], pose),
      ground_at(plots[facet.c], pose),
    )

    // The facet is enlarged a little to hide its seams, which is much quicker than outlining it.
    middle = a.plus(b).plus(c).times(1.0 / 3.0)
    polygon(pen, color, [middle.toward(a, 1.14), middle.toward(b, 1.14), middle.toward(c, 1.14)])
  }
}

fn trace_waterline(pen: Pen, island: Island, pose: Pose) {
  claim shore.waterline called
  claim before shore.waterline(_, sea) { sea == pose }

  pen.begin_path()
  for it in camera.project_shore(island, pose) { outline(pen, [it.from, it.to]) }
}
