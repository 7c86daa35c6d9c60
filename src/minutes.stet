// A set of minutes in the coming hour. It's one word, since each shortage is compared with every
// station in the city.
import ./forecast { Forecast, Minute, horizon_minutes }
import ./station { Need }

pub type Minutes { bits: u64 }

// The minutes in which a rider would find what they came for.
pub fn Minutes.served(projected: Forecast, need: Need) -> Minutes {
  var bits: u64 = 0
  for minute in 0..=horizon_minutes {
    if projected.available(need, minute) > 0 { bits |= u64(1) << minute }
  }

  Minutes { bits }
}

pub fn Minutes.all() -> Minutes { Minutes { bits: (u64(1) << (horizon_minutes + 1)) - 1 } }

pub fn Minutes.without(self, other: Minutes) -> Minutes { Minutes { bits: @bits & ~other.bits } }

pub fn Minutes.overlaps(self, other: Minutes) -> Bool { (@bits & other.bits) != 0 }

pub fn Minutes.first(self) -> Minute? { Minute.of(@bits.trailing_zeros()) }
