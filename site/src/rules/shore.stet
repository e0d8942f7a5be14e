// The waterline. Both the scene and the final map draw it from here, and it comes from the same
// clearances that decide a flood. Each door is at a corner of some facets, so the line arrives at a
// door exactly when that door's clearance reaches zero.
import ./balance { Pose, above_sea }
import ./grid { Point }
import ./island { Facet, Island, Plot, adjoin, has_corner }

// Where the waterline crosses between two plots: `part / whole` of the way from the wet to the dry.
pub data Crossing { wet: Size, dry: Size, part: Int, whole: Int }

// The piece of waterline in one facet.
pub data Stretch { from: Crossing, to: Crossing }

spec fn is_at_sea_level(plots: [Plot], pose: Pose, crossing: Crossing) -> Bool {
  if crossing.wet >= plots.size or crossing.dry >= plots.size { return false }
  (low, high) = (above_sea(pose, plots[crossing.wet]), above_sea(pose, plots[crossing.dry]))

  // The line may touch the wet plot but never the dry one, and the ground under it is at zero.
  low <= 0 < high
    and 0 <= crossing.part < crossing.whole
    and low * (crossing.whole - crossing.part) + high * crossing.part == 0
}

pub fn stretch_in(plots: [Plot], pose: Pose, facet: Facet) -> Stretch? {
  require facet.a < plots.size and facet.b < plots.size and facet.c < plots.size
  spec corners = [facet.a, facet.b, facet.c]
  spec has_wet = any corner in corners { above_sea(pose, plots[corner]) <= 0 }
  spec has_dry = any corner in corners { above_sea(pose, plots[corner]) > 0 }
  claim (result is not none) == (has_wet and has_dry)
  claim if result is some(line) {
    is_at_sea_level(plots, pose, line.from) and is_at_sea_level(plots, pose, line.to)
  }

  // The stretch parts all of the facet's wet corners from all of its dry ones.
  claim if result is some(line) {
    ends = [line.from.wet, line.from.dry, line.to.wet, line.to.dry]
    corners.all(corner => ends.has(corner)) and ends.all(end => corners.has(end))
  }

  ab = crossing(plots, pose, facet.a, facet.b)
  bc = crossing(plots, pose, facet.b, facet.c)
  ca = crossing(plots, pose, facet.c, facet.a)
  match (ab, bc, ca) {
    (some(from), some(to), _) | (some(from), _, some(to)) | (_, some(from), some(to)) => Stretch {
      from,
      to,
    }
    else => none
  }
}

fn crossing(plots: [Plot], pose: Pose, a: Size, b: Size) -> Crossing? {
  (at_a, at_b) = (pose.clearance(plots[a]), pose.clearance(plots[b]))
  if at_a <= 0 < at_b {
    return Crossing { wet: a, dry: b, part: -at_a, whole: at_b - at_a }
  }

  if at_b <= 0 < at_a {
    return Crossing { wet: b, dry: a, part: -at_b, whole: at_a - at_b }
  }

  none
}

spec fn crosses(stretch: Stretch, wet: Int, dry: Int) -> Bool {
  (stretch.from.wet == wet and stretch.from.dry == dry)
    or (stretch.to.wet == wet and stretch.to.dry == dry)
}

// Whether the line is on a plot, or has passed it and not yet reached the next one.
pub spec fn is_at(line: [Stretch], plot: Int) -> Bool {
  any stretch in line { stretch.from.wet == plot or stretch.to.wet == plot }
}

// Whether the line has left a plot behind: there's ground around it, and all of that is wet.
pub spec fn is_out_at_sea(island: Island, pose: Pose, plot: Int) -> Bool {
  (any facet in island.facets { has_corner(facet, plot) }) and every facet in island.facets {
    if has_corner(facet, plot) {
      every corner in [facet.a, facet.b, facet.c] { above_sea(pose, island.plots[corner]) <= 0 }
    }
  }
}

pub fn waterline(island: Island, pose: Pose) -> List<Stretch> {
  // All of the line is at sea level.
  claim every stretch in result {
    every end in [stretch.from, stretch.to] {
      is_at_sea_level(island.plots, pose, end) and adjoin(island.plots, end.wet, end.dry)
    }
  }

  // None of it is missing: no side of a facet leads from wet to dry without crossing it.
  claim every facet in island.facets {
    every wet in [facet.a, facet.b, facet.c] {
      every dry in [facet.a, facet.b, facet.c] {
        if above_sea(pose, island.plots[wet]) <= 0 < above_sea(pose, island.plots[dry]) {
          any stretch in result { crosses(stretch, wet, dry) }
        }
      }
    }
  }

  // It has reached every wet door, and no dry one.
  claim every cottage in island.cottages {
    (above_sea(pose, island.plots[cottage.door]) <= 0)
      == (is_at(result, cottage.door) or is_out_at_sea(island, pose, cottage.door))
  }

  island.facets.filter_map(facet => stretch_in(island.plots, pose, facet))
}

pub fn Crossing.point(self, island: Island) -> Point {
  island.point(@wet).toward(island.point(@dry), F64(@part) / F64(@whole))
}
