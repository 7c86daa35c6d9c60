// Projects one station an hour ahead, a minute at a time.
import ./demand { Rates }
import ./station { Counts, Need, max_count }

part proofs/forecast

pub const horizon_minutes = 60

// Minutes from now.
pub type Minute = Int where 0 <= it <= horizon_minutes

// The rates for this hour of the clock, and for the next, which begins at `next_from`.
pub data Traffic { current: Rates, next: Rates, next_from: Minute }

// How many bikes a van leaves. It's negative if the van collects them.
pub type BikesLeft = Int where -max_count <= it <= max_count

pub data VanCall { minute: Minute, bikes: BikesLeft }

pub type Forecast {
  pub readonly counts: Counts,
  // The working bikes that stand there at each minute, whether or not they can be rented.
  pub readonly bikes: [Size; horizon_minutes + 1],
  riders_without_bike: F64,
  riders_without_dock: F64,
}
  // It starts from the counts, and never has more bikes than there are working docks for.
  claim @bikes[0] == @counts.bikes
  claim every count in @bikes { count <= @counts.bikes + @counts.docks }

// Just after its call, the van's whole load is there, or the docks that it cleared are, as far as
// the station has working docks.
pub spec fn Forecast.shows(self, call: VanCall) -> Bool {
  usable = @counts.bikes + @counts.docks
  after = @bikes[max(call.minute, 1)]
  after >= min(call.bikes, usable) and usable - after >= min(-call.bikes, usable)
}

// The bikes that are expected at a minute: those of the minute before, then riders, then the van.
spec fn level_at(counts: Counts, traffic: Traffic, van: VanCall?, minute: Int) -> F64 {
  if minute <= 0 { return F64(counts.bikes) }
  usable = F64(counts.bikes + counts.docks)
  rates = if minute <= traffic.next_from { traffic.current } else { traffic.next }
  before = level_at(counts, traffic, van, minute - 1)
  by_riders = (before + net_returns_per_hour(counts, rates) / 60.0).clamp(0.0, usable)
  if van is some(call) and minute == max(call.minute, 1) {
    (by_riders + F64(call.bikes)).clamp(0.0, usable)
  } else {
    by_riders
  }
}

pub fn project(counts: Counts, traffic: Traffic, van: VanCall?) -> Forecast {
  claim result.counts == counts
  claim every minute in 1..=horizon_minutes {
    result.bikes[minute]
      == level_at(counts, traffic, van, minute).round().to_int_clamped(0, counts.usable_docks())
  }

  // No traffic can hide the van.
  claim if van is some(call) and traffic.current.are_sound() and traffic.next.are_sound() {
    result.shows(call)
  } by {
    if van is some(call) { load_is_there(counts, traffic, call) }
  }

  usable = counts.usable_docks()
  var bikes: [Size; horizon_minutes + 1] = [counts.bikes; horizon_minutes + 1]
  var level = F64(counts.bikes), riders_without_bike = 0.0, riders_without_dock = 0.0
  for minute in 1..=horizon_minutes {
    invariant identical(level, level_at(counts, traffic, van, minute - 1))
    invariant every done in 1..minute {
      bikes[done] == level_at(counts, traffic, van, done).round().to_int_clamped(0, usable)
    }

    rates = if minute <= traffic.next_from { traffic.current } else { traffic.next }
    level += net_returns_per_hour(counts, rates) / 60.0

    // Riders who can't be served go elsewhere. They don't queue for the next bike.
    riders_without_bike += max(-level, 0.0)
    riders_without_dock += max(level - F64(usable), 0.0)
    level = level.clamp(0.0, F64(usable))

    // Minute 0 is what was counted, so a van that's due now comes in the next one.
    if van is some(call) and minute == max(call.minute, 1) {
      level = (level + F64(call.bikes)).clamp(0.0, F64(usable))
    }

    bikes[minute] = level.round().to_int_clamped(0, usable)
  }

  Forecast { counts, bikes, riders_without_bike, riders_without_dock }
}

// If either rate is unknown, the station is held level. Taking unknown pickups for none would have
// an empty station fill up by itself.
fn net_returns_per_hour(counts: Counts, rates: Rates) -> F64 {
  returns = if counts.is_returning { rates.returns else return 0.0 } else { 0.0 }
  pickups = if counts.is_renting { rates.pickups else return 0.0 } else { 0.0 }
  returns - pickups
}

// The working bikes, or free working docks, that riders will find.
pub fn Forecast.available(self, need: Need, minute: Minute) -> Size {
  claim result <= @counts.bikes + @counts.docks
  claim if minute == 0 { result == @counts.available(need) }
  claim if not @counts.is_open_for(need) { result == 0 }
  claim if need is :bike and @counts.is_renting { result == @bikes[minute] }
  claim if need is :dock and @counts.is_returning {
    result + @bikes[minute] == @counts.bikes + @counts.docks
  }

  if not @counts.is_open_for(need) { return 0 }
  match need {
    :bike => @bikes[minute]
    :dock => @counts.usable_docks() - @bikes[minute]
  }
}

// A working dock holds a bike or is free, and never both. So what's broken can't be offered later.
pub proof fn shares_the_working_docks(projected: Forecast, minute: Minute) {
  spec offered = projected.available(:bike, minute) + projected.available(:dock, minute)
  spec working = projected.counts.bikes + projected.counts.docks
  claim offered <= working
  claim if projected.counts.is_renting and projected.counts.is_returning { offered == working }
}

// However many bikes and docks are broken, the forecast offers the same.
pub proof fn ignores_what_is_broken(
  counts: Counts,
  traffic: Traffic,
  van: VanCall?,
  need: Need,
  minute: Minute,
) {
  spec working = Counts { ..counts, broken_bikes: 0, broken_docks: 0 }
  claim project(counts, traffic, van).available(need, minute)
    == project(working, traffic, van).available(need, minute)
}

// The least that's available from this minute to the end of the hour.
pub fn Forecast.lowest(self, need: Need, from: Minute) -> Size {
  claim every minute in from..=horizon_minutes { result <= @available(need, minute) }
  claim any minute in from..=horizon_minutes { result == @available(need, minute) }

  var lowest = @available(need, from)
  for minute in from..horizon_minutes + 1 { lowest = min(lowest, @available(need, minute)) }

  lowest
}

// Whether it's empty, or full, at this minute or a later one. Being closed is neither, since no van
// could help.
pub fn Forecast.runs_out(self, need: Need, from: Minute) -> Bool {
  @counts.is_open_for(need) and @lowest(need, from) == 0
}

// How many riders will be turned away in the hour, to the nearest one.
pub fn Forecast.stranded(self, need: Need) -> Size {
  riders = match need {
    :bike => @riders_without_bike
    :dock => @riders_without_dock
  }

  riders.round().to_int_clamped(0, Size.largest())
}
