// The three islands that a player can choose from.
import ./grid { Point, spots_within }
import ./island { Island, meter }

pub table Isle | title: Str       | blurb: Str {
  holm         | "Tuppence Holm"  | "A gentle meadow"
  ridge        | "Farthing Ridge" | "Steep and slippery"
  cove         | "Miser’s Cove"   | "Mind the bay"
}

const radius = 15.0
const keep_radius = 1.1

// The ground's height in meters at even steps from the middle to the edge, before any hills.
const profile = [3.5, 3.4, 3.1, 2.9, 2.8, 2.7, 2.45, 1.8, 0.9, 0.0, -1.1]

// A hill, or a hollow if its height in meters is negative.
data Hill { bearing: F64, distance: F64, width: F64, height: F64 }

data Site { owner: Text, bearing: F64, distance: F64, facing: F64 }

fn Isle.hills(self) -> List<Hill> {
  match self {
    :holm => [
      Hill { bearing: 0.0, distance: 0.0, width: 3.0, height: 0.9 },
      Hill { bearing: 290.0, distance: 6.0, width: 2.6, height: 0.9 },
      Hill { bearing: 140.0, distance: 7.5, width: 3.0, height: -0.7 },
    ]
    :ridge => [
      Hill { bearing: 0.0, distance: 0.0, width: 3.4, height: 2.0 },
      Hill { bearing: 20.0, distance: 5.0, width: 3.0, height: 2.4 },
      Hill { bearing: 200.0, distance: 5.5, width: 3.0, height: 3.0 },
    ]
    :cove => [
      Hill { bearing: 160.0, distance: 7.6, width: 2.5, height: -3.2 },
      Hill { bearing: 165.0, distance: 11.0, width: 2.8, height: -2.2 },
      Hill { bearing: 330.0, distance: 3.0, width: 3.5, height: 1.0 },
    ]
  }
}

// These run clockwise from north, which settles a tie for the lowest door. Every door faces
// somewhat south, where the player can see it.
fn Isle.sites(self) -> List<Site> {
  match self {
    :holm => [
      Site { owner: "Miller", bearing: 40.0, distance: 10.2, facing: 140.0 },
      Site { owner: "Baker", bearing: 105.0, distance: 10.2, facing: 145.0 },
      Site { owner: "Fisher", bearing: 170.0, distance: 11.6, facing: 200.0 },
      Site { owner: "Weaver", bearing: 245.0, distance: 10.2, facing: 215.0 },
      Site { owner: "Cooper", bearing: 315.0, distance: 10.2, facing: 220.0 },
    ]
    :ridge => [
      Site { owner: "Shepherd", bearing: 55.0, distance: 10.2, facing: 140.0 },
      Site { owner: "Mason", bearing: 125.0, distance: 10.2, facing: 150.0 },
      Site { owner: "Tinker", bearing: 235.0, distance: 10.4, facing: 210.0 },
      Site { owner: "Brewer", bearing: 305.0, distance: 10.4, facing: 220.0 },
    ]
    :cove => [
      Site { owner: "Chandler", bearing: 40.0, distance: 9.8, facing: 140.0 },
      Site { owner: "Salter", bearing: 85.0, distance: 10.2, facing: 145.0 },
      Site { owner: "Pilot", bearing: 128.0, distance: 10.2, facing: 160.0 },
      Site { owner: "Netter", bearing: 203.0, distance: 11.4, facing: 200.0 },
      Site { owner: "Potter", bearing: 262.0, distance: 10.2, facing: 215.0 },
      Site { owner: "Hermit", bearing: 315.0, distance: 9.6, facing: 220.0 },
    ]
  }
}

// How far out a point is, from 0 in the middle to 1 at the edge, which wanders in and out.
fn Isle.remoteness(self, point: Point) -> F64 {
  angle = point.bearing().to_radians()
  twist = 2.0 * F64(Int(self))
  wander = 0.05 * (3.0 * angle + twist).sin() + 0.035 * (5.0 * angle - twist - 1.5).sin()
  point.length() / (radius * (1.0 + wander))
}

fn Isle.ground(self, point: Point) -> Int {
  along = @remoteness(point) * F64(profile.size - 1)
  step = along.to_int_clamped(low: 0, high: profile.size - 2)
  var height = profile[step] + (profile[step + 1] - profile[step]) * (along - F64(step))

  // Past the beach, the island's side drops away like a hull, so that a tilt doesn't lift its rim
  // out.
  height -= 900.0 * max(0.0, @remoteness(point) - 0.94).powi(2)
  for hill in @hills() {
    away = point.distance_to(Point.at_bearing(hill.bearing, hill.distance)) / hill.width
    height += hill.height * (-away * away).exp()
  }

  (height * F64(meter)).to_int_clamped()
}

pub fn Isle.island(self) -> Island {
  spots = spots_within(19).filter(spot => @remoteness(spot.point()) <= 1.12)
  var island = Island(spots, spot => @ground(spot.point()))
  island.build_on(Point { x: 0.0, y: 0.0 }, keep_radius)
  for site in @sites() {
    island.add_cottage(site.owner, Point.at_bearing(site.bearing, site.distance), site.facing)
  }

  island
}
