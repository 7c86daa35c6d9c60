// A set of minutes in the coming hour. It's one word, since each shortage is compared with every
// station in the city.
import ./forecast { Forecast, Minute, horizon_minutes }
import ./station { Need }

pub type Minutes { bits: u64 }
  claim @bits < 1 << (horizon_minutes + 1)

pub spec fn Minutes.has(self, minute: Minute) -> Bool { ((@bits >> minute) & 1) == 1 }

// The minutes in which a rider would find what they came for.
pub fn Minutes.served(projected: Forecast, need: Need) -> Minutes {
  claim every minute: Minute {
    result.has(minute) == (projected.available(need, minute) > 0)
  }

  var served = Minutes { bits: 0 }
  for minute in 0..horizon_minutes + 1 {
    invariant every each: Minute {
      served.has(each) == (each < minute and projected.available(need, each) > 0)
    }

    if projected.available(need, minute) > 0 { served = served.including(minute) }
  }

  served
}

pub fn Minutes.all() -> Minutes {
  claim every minute: Minute { result.has(minute) }

  Minutes { bits: (u64(1) << (horizon_minutes + 1)) - 1 }
}

fn Minutes.including(self, added: Minute) -> Minutes {
  claim every minute: Minute { result.has(minute) == (@has(minute) or minute == added) }

  Minutes { bits: @bits | (u64(1) << added) }
}

pub fn Minutes.without(self, other: Minutes) -> Minutes {
  claim every minute: Minute {
    result.has(minute) == (@has(minute) and not other.has(minute))
  }

  Minutes { bits: @bits & ~other.bits }
}

pub fn Minutes.overlaps(self, other: Minutes) -> Bool {
  claim result == any minute in 0..=horizon_minutes { @has(minute) and other.has(minute) }

  (@bits & other.bits) != 0
}

pub fn Minutes.first(self) -> Minute? {
  claim if result is some(first) { @has(first) }
  claim every minute: Minute {
    if @has(minute) { result is some(first) and first <= minute }
  }

  Minute.of(@bits.trailing_zeros())
}
