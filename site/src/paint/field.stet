// The marking on an open bargain's field. It lies over the gold, so that no heap can bury it.
import browser
import ../rules/grid { Point }
import ../rules/reign { Reign }
import ./brush { Pen, line, polygon }
import ./gold { surface_at }

pub const violet = "#7a1fd6"
const tint = "rgba(226, 170, 255, 0.32)"

// The marking runs from the keep's wall to about the beach, in plots.
const distances = List.filled_by(14, step => 1.5 + F64(step))
const farthest = 14.5

pub fn paint(pen: Pen, reign: Reign) {
  offered = reign.open_bargain() else return
  middle = reign.island.point(offered.cottage.door).bearing()
  left = distances.map(distance => surface_at(reign, Point.at_bearing(middle - 30.0, distance)))
  right = distances.map(distance => surface_at(reign, Point.at_bearing(middle + 30.0, distance)))
  far_end = List.filled_by(9, step => {
    surface_at(reign, Point.at_bearing(middle - 24.0 + 6.0 * F64(step), farthest))
  })

  polygon(pen, tint, left + far_end + right.reversed())

  // The far end has no edge, since the field goes on however far out.
  edges = left.reversed() + right
  line(pen, "#fff", 13.0, edges)
  line(pen, violet, 8.0, edges)
}
