// How each cottage's door stands with the sea. The tags, the news, the bell and the pictures all
// ask here.
import ./island { Cottage, centimeter }
import ./reign { Reign }

// This sets the color of a door's tag, whether its owner panics, and whether the bell tolls.
pub type Danger = safe | near | lapping | flooded

pub fn is_flooded(reign: Reign, cottage: Cottage) -> Bool { reign.margin(cottage) <= 0 }

// The cottages whose doors the sea has reached.
pub fn flooded(reign: Reign) -> List<Cottage> {
  reign.island.cottages.filter(cottage => is_flooded(reign, cottage))
}

pub fn centimeters_dry(reign: Reign, cottage: Cottage) -> Int {
  in_centimeters(reign.margin(cottage))
}

pub fn danger(reign: Reign, cottage: Cottage) -> Danger {
  danger_at(centimeters_dry(reign, cottage))
}

// This rounds up, so that a door is at 0 cm only once the sea has reached it.
fn in_centimeters(margin: Int) -> Int {
  claim (result == 0) == (margin <= 0)

  max(0, margin).ceil_div(centimeter)
}

table danger_at(centimeters: Int) -> Danger {
  0       => :flooded
  1..=40  => :lapping
  41..=90 => :near
  else    => :safe
}
