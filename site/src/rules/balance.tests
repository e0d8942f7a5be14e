import ./grid { spots_within }
import ./island { Island, meter }

fn plot_at(column: Int, row: Int) -> Plot {
  Plot { spot: Spot { column, row }, ground: meter, neighbors: [] }
}

test "a heap in the east sinks the east shore and lifts the west" {
  pose = resting_pose([plot_at(10, 0)], [1000], [])
  expect pose.clearance(plot_at(20, 0)) == 550_000
  expect pose.clearance(plot_at(0, 10)) == 950_000
  expect pose.clearance(plot_at(-20, 0)) == 1_350_000
}

test "half the coins at twice the distance are a counterweight" {
  expect resting_pose([plot_at(3, 1), plot_at(-6, -2)], [1000, 500], []) == Pose { depth: 75_000 }
}

test "a balloon lifts as much as its coins would weigh on the doorstep" {
  balloon = Balloon {
    year: 2,
    cottage: Cottage { owner: "Baker", door: 0, facing: 180.0 },
    lift: 450,
  }

  expect resting_pose([plot_at(10, 4)], [450], [copy balloon]) == Pose {}

  pose = resting_pose([plot_at(10, 0)], [0], [copy balloon, balloon])
  expect pose.clearance(plot_at(20, 0)) == 1_405_000
  expect pose.clearance(plot_at(0, 10)) == 1_045_000
  expect pose.clearance(plot_at(-20, 0)) == 685_000
}

test "the island tilts as easily in every direction" {
  plots = Island(spots_within(1), _ => meter).plots.filter(plot => plot.is_on_rim())
  for plot in plots {
    expect resting_pose([copy plot], [1000], []).clearance(plot) == 942_000
  }
}

test "the island comes exactly to rest" (depth: u16, east: i16, south: i16) {
  rest = Pose { depth, east, south }
  var pose = Pose {}
  for _ in 0..200 { pose = pose.settled_toward(rest) }
  expect pose == rest
}
