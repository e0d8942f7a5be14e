// The final map: the fortune and the waterline that ended the reign, seen from straight above.
import browser
import ../rules/balance { Pose }
import ../rules/doors
import ../rules/grid { Point }
import ../rules/island { Cottage, Island, meter }
import ../rules/reign { Reign }
import ../rules/shore
import ../words
import ./brush { Color, Pen, at, fill, line, outline, oval, placed, polygon, stroke }
import ./labels
import ./shapes { Area, Segment }
import ./sheet { ink, paper, write }

const plot_width = 21.0
const blue = "#14587c"
const faint_blue = "#14587c55"
const crimson = "#b02a2a"
const violet = "#5c14a8"
const waterline_width = 4.0
const ring_radius = 27.0
const name_style = "bold 17px"

// These leave room between them for an island that's lifted as far as it goes.
const caption_y = 69.0
const legend_y = 756.0

// The part of the sheet that's inside the frame, below the heading and above the legend.
pub const room_for_labels = Area { left: 24.0, top: 84.0, right: 776.0, bottom: 740.0 }

pub fn place(point: Point) -> Point { at(400.0, 416.0).plus(point.times(plot_width)) }

// The waterline, as it lies on the map.
fn place_shore(island: Island, pose: Pose) -> List<Segment> {
  shore.waterline(island, pose)
    .map(it => Segment { from: place(it.from.point(island)), to: place(it.to.point(island)) })
}

pub fn paint(pen: Pen, title: Str, reign: Reign) {
  claim any sheet.write(_, text, _, _, _, _) returned _ { text == words.map_caption(reign) }

  claim every cottage in reign.island.cottages { paint_cottage(cottage: cottage) called }

  // Each year's shore is traced, and last of all the one that ended the reign.
  claim every past in reign.reckonings { trace_waterline(pose: past.pose) called }
  claim last trace_waterline(_, _, pose) returned _ and pose == reign.pose

  sheet.paint(pen)
  write(pen, title, at(400.0, 42.0), "bold 34px")
  write(pen, words.map_caption(reign), at(400.0, caption_y), "italic 19px")

  areas = label_areas(reign)
  paint_land(pen, reign)
  paint_past_shores(pen, reign)
  paint_leaders(pen, reign, areas)
  paint_gold(pen, reign)
  paint_rings(pen, reign)

  // A heap's coin can reach past the shore, and a ring always does, so the line goes on top.
  trace_waterline(pen, reign.island, reign.pose)
  stroke(pen, blue, waterline_width)

  oval(pen, "#cfc4aa", place(at(0.0, 0.0)), 19.0, 19.0)
  stroke(pen, ink, 2.0)
  write(pen, "Keep", place(at(0.0, 0.0)), "italic 13px")
  for i, cottage in reign.island.cottages { paint_cottage(pen, reign, cottage, areas[i].middle()) }

  paint_legend(pen)
}

fn paint_land(pen: Pen, reign: Reign) {
  island = reign.island
  for width in [16.0, 36.0, 60.0] {
    trace_waterline(pen, island, Pose {})
    stroke(pen, "#4f9fae1c", width)
  }

  trace_dry_land(pen, island, Pose {})
  fill(pen, "#a9ccc8")
  trace_dry_land(pen, island, reign.pose)
  fill(pen, "#e3e2ac")

  // Each contour is the land that a higher sea would leave dry.
  for contour in 1..10 {
    trace_dry_land(pen, island, Pose {
      ..reign.pose,
      depth: reign.pose.depth + contour * meter / 2,
    })

    fill(pen, "#5d8f3e1c")
  }
}

fn paint_past_shores(pen: Pen, reign: Reign) {
  island = reign.island
  for past in reign.reckonings {
    trace_waterline(pen, island, past.pose)
    stroke(pen, faint_blue, 1.0)
  }

  for stretch in shore.waterline(island, Pose {}) {
    middle = stretch.from.point(island).toward(stretch.to.point(island), 0.5)
    oval(pen, ink, place(middle), 1.3, 1.3)
  }
}

fn trace_dry_land(pen: Pen, island: Island, pose: Pose) {
  pen.begin_path()
  for facet in island.facets {
    if shore.stretch_in(island.plots, pose, facet) is some(stretch) {
      (from, to) = (stretch.from, stretch.to)
      trace_clockwise(pen, [
        from.point(island),
        island.point(from.dry),
        island.point(to.dry),
        to.point(island),
      ])
    } else if pose.clearance(island.plots[facet.a]) > 0 {
      trace_clockwise(pen, [facet.a, facet.b, facet.c].map(corner => island.point(corner)))
    }
  }
}

// The pieces of one path join without seams only if they all wind the same way.
fn trace_clockwise(pen: Pen, corners: [Point]) {
  (out, back) = (corners[1].minus(corners[0]), corners[corners.size - 1].minus(corners[0]))
  var placed_corners = corners.map(place)
  if out.x * back.y < out.y * back.x { placed_corners.reverse() }
  outline(pen, placed_corners)
}

fn trace_waterline(pen: Pen, island: Island, pose: Pose) {
  claim shore.waterline called
  claim before shore.waterline(_, sea) { sea == pose }

  pen.begin_path()
  for it in place_shore(island, pose) { outline(pen, [it.from, it.to]) }
}

// A larger heap is a larger, brighter coin, and lies on top of the smaller ones.
fn paint_gold(pen: Pen, reign: Reign) {
  heaps = reign.hoard.heaps
  for plot in List.filled_by(heaps.size, i => i).sorted_by(i => heaps[i]) {
    if heaps[plot] > 0 {
      paint_heap(pen, place(reign.island.point(plot)), heaps[plot])
    }
  }
}

fn heap_radius(coins: Int) -> F64 { min(2.0 + 0.85 * F64(coins).sqrt(), 14.0) }

fn paint_heap(pen: Pen, middle: Point, coins: Int) {
  radius = heap_radius(coins)
  color = Color(228.0, 158.0, 32.0).mix(Color(255.0, 232.0, 120.0), F64(coins) / 280.0)
  oval(pen, color.css(), middle, radius, radius)
  stroke(pen, "#94600f", 1.0)
}

fn ring_middle(island: Island, cottage: Cottage) -> Point {
  place(island.point(cottage.door)).plus(at(0.0, -8.0))
}

fn paint_rings(pen: Pen, reign: Reign) {
  for cottage in doors.flooded(reign) {
    oval(pen, "#b02a2a22", ring_middle(reign.island, cottage), ring_radius, ring_radius)
    stroke(pen, crimson, 2.5)
  }
}

// Where each cottage's label goes.
pub fn label_areas(reign: Reign) -> List<Area> {
  island = reign.island
  var obstacles: List<Area> = [sheet.compass_area, Area.around(place(at(0.0, 0.0)), 42.0, 42.0)]
  for it in place_shore(island, reign.pose) { obstacles.push(it.area(waterline_width)) }

  for plot, coins in reign.hoard.heaps {
    across = 2.0 * heap_radius(coins) + 1.0
    if coins > 0 {
      obstacles.push(Area.around(place(island.point(plot)), across, across))
    }
  }

  cottages = island.cottages.map(cottage => cottage_area(reign, cottage))
  lines = island.cottages.map(cottage => label_lines(reign, cottage))
  labels.lay_out(room_for_labels, cottages, lines, obstacles)
}

fn label_lines(reign: Reign, cottage: Cottage) -> Int {
  if reign.lift(cottage) > 0 { 3 } else { 2 }
}

fn cottage_area(reign: Reign, cottage: Cottage) -> Area {
  if doors.is_flooded(reign, cottage) {
    across = 2.0 * ring_radius + 3.0
    Area.around(ring_middle(reign.island, cottage), across, across)
  } else {
    Area.around(place(reign.island.point(cottage.door)).plus(at(0.0, -12.5)), 30.0, 28.0)
  }
}

// A label that isn't right against its cottage is tied to it by a line.
fn paint_leaders(pen: Pen, reign: Reign, areas: [Area]) {
  for i, cottage in reign.island.cottages {
    (home, label) = (cottage_area(reign, cottage).middle(), areas[i].middle())
    if home.distance_to(label) <= 25.0 + (label.y - areas[i].top) { continue }

    // A short name is narrower than the height or the lift that's written under it.
    least = if reign.lift(cottage) > 0 { 76.0 } else { 58.0 }
    across = (sheet.width_of(pen, cottage.owner, name_style) + 6.0).clamp(least, labels.width)
    line(pen, ink, 1.2, [home, labels.entry(areas[i], across, home)])
  }
}

spec fn true_fate(micrometers_dry: Int) -> Text {
  if micrometers_dry > 0 { "{micrometers_dry.ceil_div(10_000)} cm" } else { "flooded" }
}

fn paint_cottage(pen: Pen, reign: Reign, cottage: Cottage, label: Point) {
  // A cottage is labeled as flooded exactly when the sea has reached its door.
  claim last sheet.write(_, text, _, _, _, _) returned _
    and (text == "flooded") == (reign.margin(cottage) <= 0)

  // The label has the cottage's own name, and a dry door's height in centimeters, rounded up.
  claim sheet.write(text: cottage.owner) called
  claim any sheet.write(_, text) returned _ { text == true_fate(reign.margin(cottage)) }

  // It has the total lift of the cottage's balloons if there are any, and no other words.
  claim reign.lift(cottage) <= 0
    or any sheet.write(_, text) returned _ { text == words.total_lift(reign.lift(cottage)) }
  claim before sheet.write(_, text) {
    text == cottage.owner
      or text == true_fate(reign.margin(cottage))
      or (reign.lift(cottage) > 0 and text == words.total_lift(reign.lift(cottage)))
  }

  door = reign.island.point(cottage.door)
  centimeters = doors.centimeters_dry(reign, cottage)
  color = if centimeters == 0 { crimson } else { ink }
  placed(pen, place(door), 0.0, () => {
    polygon(pen, paper, [at(-10.0, -14.0), at(-10.0, 0.0), at(10.0, 0.0), at(10.0, -14.0)])
    stroke(pen, color, 1.5)
    polygon(pen, color, [at(-14.0, -13.0), at(0.0, -26.0), at(14.0, -13.0)])
    pen.fill_rect(-3, -9, 6, 9)
  })

  // The letters' halo has to fit in the label's area too.
  max_width = labels.width - 6.0
  down = at(0.0, labels.line_height)
  top = label.minus(down.times(F64(label_lines(reign, cottage) - 1) / 2.0))
  if reign.lift(cottage) > 0 {
    lift = words.total_lift(reign.lift(cottage))
    write(pen, lift, top.plus(down.times(2.0)), "italic 16px", color: violet, max_width: max_width)
  }

  write(pen, cottage.owner, top, name_style, color: color, max_width: max_width)
  fate = if centimeters == 0 { "flooded" } else { "{centimeters} cm" }
  write(pen, fate, top.plus(down), "italic 16px", color: color, max_width: max_width)
}

fn paint_legend(pen: Pen) {
  y = legend_y
  for dot in 0..4 { oval(pen, ink, at(62.0 + 9.0 * F64(dot), y), 1.3, 1.3) }

  line(pen, faint_blue, 1.5, [at(218.0, y), at(248.0, y)])
  line(pen, blue, waterline_width, [at(418.0, y), at(448.0, y)])
  paint_heap(pen, at(638.0, y), 100)
  keys = [
    (100.0, "First shore"), (258.0, "Each year’s shore"), (458.0, "The last waterline"),
    (658.0, "100 coins"),
  ]
  for (x, label) in keys { write(pen, label, at(x, y), "17px", align: :left) }
}
