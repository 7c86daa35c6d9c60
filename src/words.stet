// How numbers and times are put on the screen.
import ./forecast { Minute }
import ./shortage { Walk }

pub fn distance(walk: Walk?) -> Text {
  meters = walk?.meters else return "nowhere"
  if meters < 1000 { "{meters} m" } else { "{(F64(meters) / 1000.0).to_fixed(1)} km" }
}

pub fn how_soon(minute: Minute) -> Text {
  if minute == 0 { "now" } else { "in {minute} min" }
}

pub fn hours_and_minutes(span: Duration) -> Text {
  minutes = span.seconds() / 60
  hours = (minutes / 60).with_noun("hour", "hours")
  if minutes % 60 == 0 { hours } else { "{hours} {minutes % 60} min" }
}

pub fn bikes(count: Int) -> Text { count.with_noun("bike", "bikes") }

// Follows a transfer's number.
pub fn for_van(van: Text?) -> Text {
  if van is some(name) { " for {name}" } else { "" }
}

expect distance(Walk { station: 0, meters: 999 }) == "999 m"
expect distance(Walk { station: 0, meters: 1260 }) == "1.3 km"
expect hours_and_minutes(61m) == "1 hour 1 min" and hours_and_minutes(3h + 59s) == "3 hours"
