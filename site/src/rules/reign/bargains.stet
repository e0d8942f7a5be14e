// Each year's bargain, from its offer to the balloon that it may win.
part of reign

// Whether this year's bargain has been won.
pub fn Reign.has_won(self) -> Bool {
  claim result == any balloon in @balloons { balloon.year == @year }

  @balloons.any(balloon => balloon.year == @year)
}

// This year's bargain, for as long as it can still be won.
pub fn Reign.open_bargain(self) -> read Bargain? {
  if @phase == :collecting and not @has_won() { @bargain } else { none }
}

pub fn Reign.balloons_on(self, cottage: Cottage) -> List<Balloon> {
  @balloons.filter(balloon => balloon.cottage.door == cottage.door)
}

// The coins that a cottage's balloons lift between them.
pub fn Reign.lift(self, cottage: Cottage) -> Int {
  claim result == @balloons.sum(it => if it.cottage.door == cottage.door { it.lift } else { 0 })

  @balloons_on(cottage).sum(balloon => balloon.lift)
}

// The lowest cottager makes the offer as a year begins, and it stays the same all year.
spec fn offers_once_a_year(before: Reign, after: Reign) -> Bool {
  if after.year == before.year { return identical(after.bargain, before.bargain) }
  offered = after.bargain else return true
  is_lowest(after.island, after.pose, offered.cottage)
    and offered.coins_at_start
      == field_coins(after.island.plots, after.hoard.heaps, offered.cottage.door)
}

spec fn is_met(offered: Bargain, reign: Reign) -> Bool {
  coins = field_coins(reign.island.plots, reign.hoard.heaps, offered.cottage.door)
  coins - offered.coins_at_start >= offered.price
}

spec fn prize(offered: Bargain, year: Int) -> Balloon {
  Balloon { year, cottage: offered.cottage, lift: offered.price }
}

// A balloon is won just when a tick of the year's own time ends with the price in the field and
// every door dry, unless the year has won one already. None is ever taken away.
spec fn awards_what_is_won(before: Reign, after: Reign) -> Bool {
  can_win = before.phase == :collecting
    and after.phase != :ended
    and every balloon in before.balloons { balloon.year != before.year }

  if can_win and before.bargain is some(offered) and is_met(offered, after) {
    before.balloons.is_prefix_of(after.balloons)
      and after.balloons.size == before.balloons.size + 1
      and identical(after.balloons[after.balloons.size - 1], prize(offered, before.year))
  } else {
    identical(after.balloons, before.balloons)
  }
}

fn Reign.judge_bargain(edit self) {
  offered = @open_bargain() else return
  if offered.gain(@island.plots, @hoard.heaps) >= offered.price {
    door = offered.cottage.door
    @balloons.push(Balloon { year: @year, cottage: offered.cottage, lift: offered.price })

    // The last pour has a part in the win if any of its coins lie in the field.
    if edit @last_pour is some(pour) {
      if count_field(@island.plots, pour.coins.heaps, door) > 0 { pour.has_won = true }
    }
  }
}
