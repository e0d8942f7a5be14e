test "the chute circles clockwise without a jump, between the keep and the cottages" (steps: u32) {
  (here, next) = (aim(F64(steps)), aim(F64(steps) + 1.0))
  expect 2.8 < here.length() < 6.8
  expect 0.0 < (next.bearing() - here.bearing()).floor_mod(360.0) < 1.0
}
