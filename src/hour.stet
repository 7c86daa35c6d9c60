// The hours that demand is learned for. Weekends have their own, since nobody commutes then.
import time
import zone { Zone }

pub const hours_to_learn = 48

pub data Hour { of_day: time.Hour, is_weekend: Bool = false }

// Riders keep to the local clock, even when it changes for the summer.
pub fn Hour.at(moment: Moment, local: Zone) -> Hour {
  clock = local.to_local(moment)
  Hour { of_day: clock.time.hour, is_weekend: clock.date.weekday() >= 6 }
}

// The hour before this one, on the same kind of day.
pub fn Hour.previous(self) -> Hour { Hour { ..self, of_day: (@of_day + 23) % 24 } }

pub fn Hour.index(self) -> Size {
  claim result < hours_to_learn

  if @is_weekend { 24 + @of_day } else { @of_day }
}

test "the weekend is Saturday and Sunday by the local clock" {
  new_york = zone.parse_posix("EST5EDT,M3.2.0,M11.1.0") else panic("a valid zone")
  saturday = time.parse("2027-01-09T05:00:00Z") else panic("a valid time")
  expect Hour.at(saturday - 1s, new_york) == Hour { of_day: 23 }
  expect Hour.at(saturday, new_york) == Hour { of_day: 0, is_weekend: true }
  expect Hour.at(saturday + 47h, new_york) == Hour { of_day: 23, is_weekend: true }
  expect Hour.at(saturday + 48h, new_york) == Hour { of_day: 0 }
}

expect Hour { of_day: 0 }.previous() == Hour { of_day: 23 }
