// The land itself, which doesn't change during a reign.
import ./grid { Point, Spot, are_adjacent }

// Heights are whole micrometers, so that even one coin's weight counts without any rounding.
pub const meter = 1_000_000
pub const centimeter = 10_000

// Plots are known by their positions in the island's list.
pub data Plot {
  spot: Spot,
  // Its height above the sea while the island carries no coins.
  ground: Int,
  neighbors: List<Size>,
  // Coins can't lie where a building or a doorstep stands.
  is_built_on: Bool = false,
}

pub fn Plot.is_on_rim(self) -> Bool { @neighbors.size < 6 }

// The flat triangle of ground between the middles of three plots.
pub data Facet { a: Size, b: Size, c: Size }

pub spec fn has_corner(facet: Facet, plot: Int) -> Bool {
  facet.a == plot or facet.b == plot or facet.c == plot
}

spec fn is_a_corner(facets: [Facet], plot: Int) -> Bool {
  any facet in facets { has_corner(facet, plot) }
}

// `door` is the plot that has its doorstep, and `facing` is the bearing that the door looks along.
pub data Cottage { owner: Text, door: Size, facing: F64 }

pub type Island {
  pub readonly plots: List<Plot>,
  pub readonly facets: List<Facet>,
  pub readonly cottages: List<Cottage> = [],
}
  claim every cottage in @cottages { cottage.door < @plots.size }
  // Each door is on a corner of the ground that's drawn, so the waterline can't miss it.
  claim every cottage in @cottages { is_a_corner(@facets, cottage.door) }
  claim every i, plot in @plots { plot.is_on_rim() or is_a_corner(@facets, i) }
  // Neither a slip nor a facet's side spans more than one plot.
  claim every i, plot in @plots {
    every other in plot.neighbors { adjoin(@plots, i, other) }
  }
  claim every facet in @facets {
    adjoin(@plots, facet.a, facet.b)
      and adjoin(@plots, facet.b, facet.c)
      and adjoin(@plots, facet.c, facet.a)
  }

pub spec fn adjoin(plots: [Plot], a: Int, b: Int) -> Bool {
  0 <= a < plots.size and 0 <= b < plots.size and are_adjacent(plots[a].spot, plots[b].spot)
}

// Makes a bare island from its spots and the height of the ground at each.
pub fn Island.new(spots: [Spot], ground: fn(Spot) -> Int) -> Island {
  claim result.plots.size == spots.size and result.cottages.is_empty()
  claim every i, plot in result.plots { plot.spot == spots[i] }

  rings = rings_around(spots)
  var plots = List<Plot>()
  for i, spot in spots {
    plots.push(Plot { spot, ground: ground(spot), neighbors: rings[i].filter_map(found => found) })
  }

  Island { plots, facets: facets_in(rings) }
}

// The positions of a spot's six neighbors, with none for each that's off the island.
type Ring = List<Size?> where it.size == 6

fn rings_around(spots: [Spot]) -> List<Ring> {
  claim result.size == spots.size
  claim every a, ring in result { is_ring_of(spots, spots[a], ring) }

  var positions = Map<Spot, Size>()
  for position, spot in spots {
    invariant every known, at in positions { at < spots.size and spots[at] == known }

    positions[spot] = position
  }

  var rings = List<Ring>()
  for spot in spots {
    rings.push(spot.neighbors().map(neighbor => copy positions.get(neighbor)))
  }

  rings
}

spec fn is_ring_of(spots: [Spot], middle: Spot, ring: Ring) -> Bool {
  every side in 0..6 {
    if ring[side] is some(b) {
      b < spots.size
        and are_adjacent(middle, spots[b])
        and if ring[(side + 1) % 6] is some(c) {
          c < spots.size and are_adjacent(spots[b], spots[c])
        }
    }
  }
}

fn facets_in(rings: [Ring]) -> List<Facet> {
  claim every facet in result {
    facet.a < rings.size and any side in 0..2 {
      rings[facet.a][side] == facet.b and rings[facet.a][side + 1] == facet.c
    }
  }

  claim every a, ring in rings { ring[0] is none or ring[1] is none or is_a_corner(result, a) }

  var facets = List<Facet>()
  for a, ring in rings {
    // Each plot adds only the two facets to its south-east and south, so none is added twice.
    for side in 0..2 {
      if ring[side] is some(b) and ring[side + 1] is some(c) { facets.push(Facet { a, b, c }) }
    }
  }

  facets
}

pub fn Island.point(self, plot: Size) -> Point { @plots[plot].spot.point() }

// The nearest plot to `point` on which coins can lie.
pub fn Island.open_plot_near(self, point: Point) -> Size {
  claim result < @plots.size and not @plots[result].is_built_on
  claim every plot in @plots {
    plot.is_built_on
      or not (plot.spot.point().distance_to(point) < @point(result).distance_to(point))
  }

  @nearest_plot(point, plot => not plot.is_built_on)
}

fn Island.nearest_plot(self, point: Point, suits: fn(Plot) -> Bool) -> Size {
  var nearest: Size? = none, shortest = F64.infinity()
  for i, plot in @plots {
    distance = plot.spot.point().distance_to(point)
    if distance < shortest and suits(plot) {
      nearest = i
      shortest = distance
    }
  }

  nearest else panic("an island has some open ground")
}

pub fn Island.build_on(edit self, middle: Point, radius: F64) {
  for edit plot in @plots {
    if plot.spot.point().distance_to(middle) <= radius { plot.is_built_on = true }
  }
}

// Builds a cottage whose doorstep is on the open plot nearest to `site`, leaving out the rim.
pub fn Island.add_cottage(edit self, owner: Str, site: Point, facing: F64) {
  door = @nearest_plot(site, plot => not plot.is_built_on and not plot.is_on_rim())
  @build_on(@point(door).minus(Point.at_bearing(facing, 0.7)), 1.5)
  @cottages.push(Cottage { owner, door, facing })
}
