test "coins are poured, moved and lost" {
  var hoard = Hoard(3)
  hoard.pour(0, 10)
  hoard.shift(0, 1, 7)
  hoard.shift(1, 2, 2)
  hoard.lose(2)
  expect hoard.heaps == [3, 5, 0]
  expect (hoard.poured, hoard.fortune(), hoard.lost) == (10, 8, 2)
}

test "coins that are taken back are no longer counted as poured" {
  var hoard = Hoard(3)
  for plot in 0..3 { hoard.pour(plot, 10) }
  hoard.lose(2)
  hoard.take_back([10, 4, 0])
  expect hoard.heaps == [0, 6, 0]
  expect (hoard.poured, hoard.fortune(), hoard.lost) == (16, 6, 10)
}
