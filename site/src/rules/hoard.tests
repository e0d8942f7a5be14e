test "coins are poured, moved and lost" {
  var hoard = Hoard(3)
  hoard.pour(0, 10)
  hoard.shift(0, 1, 7)
  hoard.shift(1, 2, 2)
  hoard.lose(2)
  expect hoard.heaps == [3, 5, 0]
  expect (hoard.poured, hoard.fortune(), hoard.lost) == (10, 8, 2)
}
