// The land itself, which doesn't change during a reign.
import ./grid { Point, Spot }

// Heights are whole micrometers, so that even one coin's weight counts without any rounding.
pub const meter = 1_000_000
pub const centimeter = 10_000

// Plots are known by their positions in the island's list.
pub data Plot {
  spot: Spot,
  // Its height above the sea while the island carries no coins.
  ground: Int,
  neighbors: List<Size>,
  // Coins can't lie where a building or a doorstep stands.
  is_built_on: Bool = false,
}

pub fn Plot.is_on_rim(self) -> Bool { @neighbors.size < 6 }

// The flat triangle of ground between the middles of three plots.
pub data Facet { a: Size, b: Size, c: Size }

// `door` is the plot that has its doorstep, and `facing` is the bearing that the door looks along.
pub data Cottage { owner: Text, door: Size, facing: F64 }

pub type Island {
  pub readonly plots: List<Plot>,
  pub readonly facets: List<Facet>,
  pub readonly cottages: List<Cottage> = [],
}
  claim every cottage in @cottages { cottage.door < @plots.size }

// Makes a bare island from its spots and the height of the ground at each.
pub fn Island.new(spots: [Spot], ground: fn(Spot) -> Int) -> Island {
  var positions = Map<Spot, Size>()
  for position, spot in spots { positions[spot] = position }

  var plots = List<Plot>(), facets = List<Facet>()
  for a, spot in spots {
    around = spot.neighbors().map(neighbor => copy positions.get(neighbor))
    plots.push(Plot { spot, ground: ground(spot), neighbors: around.filter_map(found => found) })

    // Each plot adds only the two facets to its south-east and south, so none is added twice.
    for side in 0..2 {
      if around[side] is some(b) and around[side + 1] is some(c) { facets.push(Facet { a, b, c }) }
    }
  }

  Island { plots, facets }
}

pub fn Island.point(self, plot: Size) -> Point { @plots[plot].spot.point() }

// The nearest plot to `point` on which coins can lie.
pub fn Island.open_plot_near(self, point: Point) -> Size {
  claim result < @plots.size and not @plots[result].is_built_on
  claim every plot in @plots {
    plot.is_built_on
      or not (plot.spot.point().distance_to(point) < @point(result).distance_to(point))
  }

  var nearest: Size? = none, shortest = F64.infinity()
  for i, plot in @plots {
    distance = plot.spot.point().distance_to(point)
    if distance < shortest and not plot.is_built_on {
      nearest = i
      shortest = distance
    }
  }

  nearest else panic("an island has some open ground")
}

pub fn Island.build_on(edit self, middle: Point, radius: F64) {
  for edit plot in @plots {
    if plot.spot.point().distance_to(middle) <= radius { plot.is_built_on = true }
  }
}

// Builds a cottage whose doorstep is on the open plot nearest to `site`.
pub fn Island.add_cottage(edit self, owner: Str, site: Point, facing: F64) {
  door = @open_plot_near(site)
  @build_on(@point(door).minus(Point.at_bearing(facing, 0.7)), 1.5)
  @cottages.push(Cottage { owner, door, facing })
}
