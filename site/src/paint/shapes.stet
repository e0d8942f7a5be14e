// The plain shapes that the painters measure with, in the scene and on the map alike.
import ../rules/grid { Point }

// An upright rectangle.
pub data Area { left: F64, top: F64, right: F64, bottom: F64 }

pub fn Area.around(middle: Point, across: F64, down: F64) -> Area {
  Area {
    left: middle.x - across / 2.0,
    top: middle.y - down / 2.0,
    right: middle.x + across / 2.0,
    bottom: middle.y + down / 2.0,
  }
}

// The least area that holds these points, with this much to spare beside, above and below them.
pub fn Area.spanning(points: [Point], beside: F64, above: F64) -> Area {
  far = F64.infinity()
  var area = Area { left: far, top: far, right: -far, bottom: -far }
  for point in points {
    area = Area {
      left: min(area.left, point.x - beside),
      top: min(area.top, point.y - above),
      right: max(area.right, point.x + beside),
      bottom: max(area.bottom, point.y + above),
    }
  }

  area
}

pub fn Area.middle(self) -> Point {
  Point { x: (@left + @right) / 2.0, y: (@top + @bottom) / 2.0 }
}

pub fn Area.holds(self, inner: Area) -> Bool {
  @left <= inner.left and inner.right <= @right and @top <= inner.top and inner.bottom <= @bottom
}

pub fn Area.misses(self, other: Area) -> Bool {
  @right < other.left or other.right < @left or @bottom < other.top or other.bottom < @top
}

// A straight line in a picture. Each `shore.Stretch` of the waterline is drawn as one.
pub data Segment { from: Point, to: Point }

// The area that this takes up when it's stroked `width` wide.
pub fn Segment.area(self, width: F64) -> Area {
  Area.spanning([@from, @to], width / 2.0, width / 2.0)
}
