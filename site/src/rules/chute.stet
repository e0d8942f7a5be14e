// The chute's course over the island.
import ./grid { Point }

// The course is counted in steps, and this many make one lap.
pub const steps_per_lap = 1080

// The point under the chute. It flies a circle whose middle drifts with the wind, so that no lap is
// like the last, and pouring all the way round doesn't keep the island level.
pub fn aim(steps: F64) -> Point {
  degrees = 360.0 * steps / F64(steps_per_lap)
  drift = Point.at_bearing(100.0 - 0.07 * degrees, 1.9)
  drift.plus(Point.at_bearing(80.0 + degrees, 4.8))
}
