// How numbers and times are put on the screen.
import ./forecast { Minute }
import ./shortage { Walk }

pub fn distance(walk: Walk?) -> Text {
  meters = walk?.meters else return "nowhere"
  if meters < 1000 { "{meters} m" } else { "{(F64(meters) / 1000.0).to_fixed(1)} km" }
}

pub fn how_soon(minute: Minute) -> Text {
  if minute == 0 { "now" } else { "in {minute} min" }
}

pub fn bikes(count: Int) -> Text { count.with_noun("bike", "bikes") }

expect distance(Walk { station: 0, meters: 999 }) == "999 m"
expect distance(Walk { station: 0, meters: 1260 }) == "1.3 km"
