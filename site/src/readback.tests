// Helpers for the tests that read pixels back.
import test_tabs { BrowserTab, TestColor, css }
import ./paint/shapes { Segment }
import ./rules/balance { Pose }
import ./rules/grid { Point }
import ./rules/island { Island }
import ./rules/reign { Reign }
import ./rules/shore { waterline }

pub fn scene_at(tab: BrowserTab, x: F64, y: F64) -> TestColor { tab.color_at(css("#scene"), x, y) }

// The map is 800 units across, and 768 pixels in this window.
pub fn map_at(tab: BrowserTab, x: F64, y: F64) -> TestColor {
  tab.color_at(css("#map"), 0.96 * x, 0.96 * y)
}

pub fn in_scene(point: Point, micrometers_up: Int) -> Point {
  Point { x: 550.0 + 33.0 * point.x, y: 414.0 + 21.5 * point.y - 0.000016 * F64(micrometers_up) }
}

pub fn on_map(point: Point) -> Point {
  Point { x: 400.0 + 21.0 * point.x, y: 416.0 + 21.0 * point.y }
}

// Whether a cottage or its ring may lie over this spot of the map.
pub fn is_by_a_cottage(island: Island, spot: Point) -> Bool {
  island.cottages.any(cottage => {
    spot.distance_to(on_map(island.point(cottage.door)).minus(Point { x: 0.0, y: 8.0 })) < 30.0
  })
}

// Whether a cottage's walls or roof may lie over this spot of the map.
pub fn is_under_a_cottage(island: Island, spot: Point) -> Bool {
  island.cottages.any(cottage => {
    from_door = spot.minus(on_map(island.point(cottage.door)))
    from_door.x.abs() < 15.0 and -27.0 < from_door.y < 1.5
  })
}

pub fn shore_on_map(island: Island, pose: Pose) -> List<Segment> {
  waterline(island, pose).map(stretch => {
    Segment { from: on_map(stretch.from.point(island)), to: on_map(stretch.to.point(island)) }
  })
}

// The spots along the last waterline where the map shows something else, but not a cottage.
pub fn gaps_in_waterline(tab: BrowserTab, reign: Reign) -> List<Point> {
  spots = shore_on_map(reign.island, reign.pose).map(it => it.from.toward(it.to, 0.5))
  spots.filter(spot => {
    not is_under_a_cottage(reign.island, spot) and not is_waterline(map_at(tab, spot.x, spot.y))
  })
}

pub fn distance_to(line: [Segment], place: Point) -> F64 {
  var shortest = F64.infinity()
  for Segment { from, to } in line {
    (along, out) = (to.minus(from), place.minus(from))
    share = if from == to { 0.0 } else { dot(out, along) / dot(along, along) }
    shortest = min(shortest, from.toward(to, share.clamp(0.0, 1.0)).distance_to(place))
  }

  shortest
}

pub fn dot(a: Point, b: Point) -> F64 { a.x * b.x + a.y * b.y }

pub fn is_grass(color: TestColor) -> Bool {
  color.a == 255 and color.g > color.r and color.g > color.b + 30
}

pub fn is_gold(color: TestColor) -> Bool { color.r > color.g and color.r > color.b + 100 }
pub fn is_violet(color: TestColor) -> Bool { color.b > 180 and color.g < 70 and color.r > 90 }
pub fn is_foam(color: TestColor) -> Bool { color.a == 255 and min(color.r, color.b) > 220 }
pub fn is_water(color: TestColor) -> Bool { color.b > color.r + 15 }

pub fn is_waterline(color: TestColor) -> Bool { color.r < 70 and color.b > 100 }
pub fn rgb(r: Int, g: Int, b: Int) -> TestColor { TestColor { r, g, b, a: 255 } }

// How much of the shallows' turquoise a pixel has, from 0 to about 85. The island's shadow, the
// whale and the waves each add under 20.
pub fn tint(color: TestColor) -> Int { (color.g - color.r) * color.a / 255 }
