// The final map: the fortune and the waterline that ended the reign, seen from straight above.
import browser
import ../rules/balance { Pose }
import ../rules/grid { Point }
import ../rules/island { Cottage, Island, meter }
import ../rules/reign { Reign }
import ../rules/shore
import ../words
import ./brush { Color, Pen, at, fill, line, outline, oval, placed, polygon, stroke }
import ./sheet { ink, paper, write }

const plot_width = 21.0
const blue = "#14587c"
const faint_blue = "#14587c55"
const crimson = "#b02a2a"

pub fn place(point: Point) -> Point { at(400.0, 416.0).plus(point.times(plot_width)) }

pub fn paint(pen: Pen, title: Str, reign: Reign) {
  claim any sheet.write(_, text, _, _, _, _) returned _ { text == words.map_caption(reign) }

  // Each year's shore is traced, and last of all the one that ended the reign.
  claim every past in reign.reckonings { trace_waterline(pose: past.pose) called }
  claim last trace_waterline(_, _, pose) returned _ and pose == reign.pose

  sheet.paint(pen)
  write(pen, title, at(400.0, 52.0), "bold 34px")
  write(pen, words.map_caption(reign), at(400.0, 81.0), "italic 19px")

  paint_land(pen, reign)
  paint_past_shores(pen, reign)
  paint_gold(pen, reign)

  // A heap's coin can reach past the shore, so the line goes on top.
  trace_waterline(pen, reign.island, reign.pose)
  stroke(pen, blue, 4.0)

  oval(pen, "#cfc4aa", place(at(0.0, 0.0)), 19.0, 19.0)
  stroke(pen, ink, 2.0)
  write(pen, "Keep", place(at(0.0, 0.0)), "italic 13px")
  for cottage in reign.island.cottages { paint_cottage(pen, reign, cottage) }

  paint_legend(pen)
}

fn paint_land(pen: Pen, reign: Reign) {
  island = reign.island
  for width in [16.0, 36.0, 60.0] {
    trace_waterline(pen, island, Pose {})
    stroke(pen, "#4f9fae1c", width)
  }

  trace_dry_land(pen, island, Pose {})
  fill(pen, "#a9ccc8")
  trace_dry_land(pen, island, reign.pose)
  fill(pen, "#e3e2ac")

  // Each contour is the land that a higher sea would leave dry.
  for contour in 1..10 {
    trace_dry_land(pen, island, Pose {
      ..reign.pose,
      depth: reign.pose.depth + contour * meter / 2,
    })

    fill(pen, "#5d8f3e1c")
  }
}

fn paint_past_shores(pen: Pen, reign: Reign) {
  island = reign.island
  for past in reign.reckonings {
    trace_waterline(pen, island, past.pose)
    stroke(pen, faint_blue, 1.0)
  }

  for stretch in shore.waterline(island, Pose {}) {
    middle = stretch.from.point(island).toward(stretch.to.point(island), 0.5)
    oval(pen, ink, place(middle), 1.3, 1.3)
  }
}

fn trace_dry_land(pen: Pen, island: Island, pose: Pose) {
  pen.begin_path()
  for facet in island.facets {
    if shore.stretch_in(island.plots, pose, facet) is some(stretch) {
      (from, to) = (stretch.from, stretch.to)
      trace_clockwise(pen, [
        from.point(island),
        island.point(from.dry),
        island.point(to.dry),
        to.point(island),
      ])
    } else if pose.clearance(island.plots[facet.a]) > 0 {
      trace_clockwise(pen, [facet.a, facet.b, facet.c].map(corner => island.point(corner)))
    }
  }
}

// The pieces of one path join without seams only if they all wind the same way.
fn trace_clockwise(pen: Pen, corners: [Point]) {
  (out, back) = (corners[1].minus(corners[0]), corners[corners.size - 1].minus(corners[0]))
  var placed_corners = corners.map(place)
  if out.x * back.y < out.y * back.x { placed_corners.reverse() }
  outline(pen, placed_corners)
}

fn trace_waterline(pen: Pen, island: Island, pose: Pose) {
  claim shore.waterline called
  claim before shore.waterline(_, sea) { sea == pose }

  pen.begin_path()
  for stretch in shore.waterline(island, pose) {
    outline(pen, [place(stretch.from.point(island)), place(stretch.to.point(island))])
  }
}

// A larger heap is a larger, brighter coin, and lies on top of the smaller ones.
fn paint_gold(pen: Pen, reign: Reign) {
  heaps = reign.hoard.heaps
  for plot in List.filled_by(heaps.size, i => i).sorted_by(i => heaps[i]) {
    if heaps[plot] > 0 {
      paint_heap(pen, place(reign.island.point(plot)), heaps[plot])
    }
  }
}

fn paint_heap(pen: Pen, middle: Point, coins: Int) {
  radius = min(2.0 + 0.85 * F64(coins).sqrt(), 14.0)
  color = Color(228.0, 158.0, 32.0).mix(Color(255.0, 232.0, 120.0), F64(coins) / 280.0)
  oval(pen, color.css(), middle, radius, radius)
  stroke(pen, "#94600f", 1.0)
}

fn paint_cottage(pen: Pen, reign: Reign, cottage: Cottage) {
  // A cottage is labeled as flooded exactly when the sea has reached its door.
  claim last sheet.write(_, text, _, _, _, _) returned _
    and (text == "flooded") == (reign.margin(cottage) <= 0)

  door = reign.island.point(cottage.door)
  centimeters = words.centimeters_dry(reign.margin(cottage))
  color = if centimeters == 0 { crimson } else { ink }
  placed(pen, place(door), 0.0, () => {
    if centimeters == 0 {
      oval(pen, "#b02a2a22", at(0.0, -8.0), 27.0, 27.0)
      stroke(pen, crimson, 2.5)
    }

    polygon(pen, paper, [at(-10.0, -14.0), at(-10.0, 0.0), at(10.0, 0.0), at(10.0, -14.0)])
    stroke(pen, color, 1.5)
    polygon(pen, color, [at(-14.0, -13.0), at(0.0, -26.0), at(14.0, -13.0)])
    pen.fill_rect(-3, -9, 6, 9)
  })

  label = place(door).plus(Point.at_bearing(door.bearing(), 62.0)).plus(at(0.0, -16.0))
  write(pen, cottage.owner, label, "bold 17px", color: color)
  fate = if centimeters == 0 { "flooded" } else { "{centimeters} cm" }
  write(pen, fate, label.plus(at(0.0, 17.0)), "italic 16px", color: color)
}

fn paint_legend(pen: Pen) {
  y = 756.0
  for dot in 0..4 { oval(pen, ink, at(62.0 + 9.0 * F64(dot), y), 1.3, 1.3) }

  line(pen, faint_blue, 1.5, [at(218.0, y), at(248.0, y)])
  line(pen, blue, 4.0, [at(418.0, y), at(448.0, y)])
  paint_heap(pen, at(638.0, y), 100)
  labels = [
    (100.0, "First shore"), (258.0, "Each year’s shore"), (458.0, "The last waterline"),
    (658.0, "100 coins"),
  ]
  for (x, label) in labels { write(pen, label, at(x, y), "17px", align: :left) }
}
