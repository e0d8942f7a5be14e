// The duke's accounts. Only this file can move a coin.

// `heaps` has the number of coins on each plot.
pub type Hoard { pub readonly heaps: List<Int>, pub readonly poured: Int, pub readonly lost: Int }
  // Every coin poured is either on the island or counted as lost at sea.
  claim @poured == @heaps.sum() + @lost
  claim @lost >= 0 and every heap in @heaps { heap >= 0 }

pub fn Hoard.new(plots: Size) -> Hoard {
  claim result.heaps.size == plots and result.poured == 0 and result.lost == 0
  claim every heap in result.heaps { heap == 0 }

  Hoard { heaps: List.filled(plots, 0), poured: 0, lost: 0 }
}

// The coins that are on the island.
pub fn Hoard.fortune(self) -> Int {
  claim result == @heaps.sum()

  @poured - @lost
}

pub fn Hoard.pour(edit self, plot: Size, coins: Int) {
  require plot < @heaps.size and coins >= 0
  claim @poured == old @poured + coins and @lost == old @lost
  claim @heaps.size == old @heaps.size
  claim every i in 0..@heaps.size {
    @heaps[i] == (old @heaps)[i] + (if i == plot { coins } else { 0 })
  }

  @heaps[plot] += coins
  @poured += coins
}

// Sends coins back up the chute, as if they'd never been poured. `coins` has a number for each
// plot.
pub fn Hoard.take_back(edit self, coins: [Int]) {
  require coins.size == @heaps.size and every i, taken in coins { 0 <= taken <= @heaps[i] }
  claim @poured == old @poured - coins.sum() and @lost == old @lost
  claim @heaps.size == old @heaps.size
  claim every i in 0..@heaps.size { @heaps[i] == (old @heaps)[i] - coins[i] }

  for i, taken in coins {
    @heaps[i] -= taken
    @poured -= taken
  }
}

pub fn Hoard.shift(edit self, from: Size, to: Size, coins: Int) {
  require from < @heaps.size and to < @heaps.size and 0 <= coins <= @heaps[from]
  claim @poured == old @poured and @lost == old @lost
  claim @heaps.size == old @heaps.size
  claim every i in 0..@heaps.size {
    (gained, given) = (if i == to { coins } else { 0 }, if i == from { coins } else { 0 })
    @heaps[i] == (old @heaps)[i] + gained - given
  }

  @heaps[from] -= coins
  @heaps[to] += coins
}

// Gives a plot's whole heap to the sea.
pub fn Hoard.lose(edit self, plot: Size) {
  require plot < @heaps.size
  claim @heaps[plot] == 0 and @lost == old @lost + old @heaps[plot] and @poured == old @poured
  claim @heaps.size == old @heaps.size
  claim every i in 0..@heaps.size { i == plot or @heaps[i] == (old @heaps)[i] }

  @lost += @heaps[plot]
  @heaps[plot] = 0
}
