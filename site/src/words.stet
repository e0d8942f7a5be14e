// What the page says about a reign.
import ./rules/doors
import ./rules/grid { Point }
import ./rules/reign { Reign, deposit_for, ticks_per_second }

const directions = [
  "north", "north-east", "east", "south-east", "south", "south-west", "west", "north-west",
]

const taxes = [
  "hearths", "windows", "beards", "hats", "herring", "rain", "buckets", "stilts", "complaining",
  "dry socks", "swimming",
]

pub fn door_height(centimeters: Int) -> Text {
  if centimeters == 0 { "Flooded" } else { "{centimeters} cm" }
}

fn seconds_left(reign: Reign) -> Int { reign.ticks_left.ceil_div(ticks_per_second) }

pub fn time_left(reign: Reign) -> Text {
  match reign.phase {
    :waiting | :collecting => "{seconds_left(reign).with_noun("second", "seconds")} left"
    :overdue => "Overdue"
    :feasting => "The duke is feasting"
    :ended => "The reign is over"
  }
}

// Old coins that have been lost can make the debt larger than the year's own deposit.
pub fn still_owed(owed: Int, deposit: Int) -> Text {
  if owed > deposit { "owed, with losses" } else { "still owed of {deposit.with_commas()}" }
}

pub fn tax(year: Int) -> Text { "A tax on {taxes[(year - 1) % taxes.size]}" }

pub fn direction(point: Point) -> Str {
  directions[(point.bearing() / 45.0).round().to_int_clamped() % directions.size]
}

// Such as "the Fisher’s door", or several if the sea reached them together.
pub fn flooded_doors(reign: Reign) -> Text {
  doors.flooded(reign).map(cottage => "the {cottage.owner}’s door").join(" and ")
}

pub fn advice(reign: Reign) -> Text {
  lowest = reign.island.cottages.min_by(cottage => reign.margin(cottage)) else return ""
  opposite = direction(reign.island.point(lowest.door).times(-1.0))
  lift = if reign.phase == :ended { "would have lifted" } else { "will lift" }
  "The {lowest.owner}’s door is lowest. Gold in the {opposite} {lift} it."
}

fn is_running_out(reign: Reign) -> Bool { seconds_left(reign) <= 4 }

pub fn news(reign: Reign) -> Text {
  match reign.phase {
    :waiting => "Hold Space or press anywhere to pour. Keep every door dry."
    :collecting => if is_running_out(reign) {
      "Hurry! The duke is reaching for the lever."
    } else {
      ""
    }
    :overdue => "Too slow! The duke pours the rest himself."
    :feasting => "Paid! Next year the duke wants {deposit_for(reign.year + 1).with_commas()}."
    :ended => "The sea is at {flooded_doors(reign)}!"
  }
}

// The news just after a pour is taken back. Other news is cut short to share its line.
pub fn came_back(reign: Reign) -> Text {
  coins = "{reign.taken_back.with_commas()} {if reign.taken_back == 1 { "coin" } else { "coins" }}"
  match reign.phase {
    :collecting => "{coins} came back.{if is_running_out(reign) { " Hurry!" } else { "" }}"
    :overdue => "{coins} came back. Too slow!"
    :feasting => "{coins} came back. Paid!"
    :waiting | :ended => news(reign)
  }
}

// This is apart from the news, since a bargain often closes on a tick that has news of its own.
pub fn bargain_news(reign: Reign) -> Text {
  owner = reign.bargain?.cottage.owner else return ""
  if reign.has_won() {
    "The {owner} wins a balloon!"
  } else if reign.open_bargain() is none {
    "The {owner}’s bargain has lapsed."
  } else {
    "The {owner}’s bargain"
  }
}

pub fn map_caption(reign: Reign) -> Text {
  "as it lay in year {reign.year}, under {reign.hoard.fortune().with_commas()} coins"
}

pub fn total_lift(coins: Int) -> Text { "lift {coins.with_commas()}" }

pub table epithet(fortune: Int) -> Str {
  0..=7_499       => "Duke Osric the Damp"
  7_500..=13_499  => "Duke Osric the Lopsided"
  13_500..=21_999 => "Duke Osric the Solvent"
  22_000..=29_999 => "Duke Osric the Buoyant"
  30_000..=34_999 => "Duke Osric the Level-Headed"
  else            => "Duke Osric the Nearly Unsinkable"
}
