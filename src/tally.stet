// The evidence about one need at one station in one hour of the day.
import bytes { Bytes }
import ./station { Counts, Need, net_used }

// Trips are counted in parts, so that halving a few of them loses nothing that matters.
const parts_per_trip = 1000

// Past this, about two weeks of one weekday hour, the evidence is halved to follow the seasons.
const max_watched_seconds = 10 * 3600

// Across a longer gap, too many trips cancel out, and the station may have run out unseen.
pub const max_gap_seconds = 600

pub type GapSeconds = Int where 0 <= it <= max_gap_seconds

// `watched_seconds` is the time in which a rider who came would have been seen.
pub type Tally { pub readonly trip_parts: Size = 0, pub readonly watched_seconds: Size = 0 }

pub Tally is Bytes

pub fn Tally.new() -> Tally { Tally {} }

pub fn Tally.trips(self) -> F64 { F64(@trip_parts) / F64(parts_per_trip) }

pub spec fn Tally.is_sum_of(self, a: Tally, b: Tally) -> Bool {
  @trip_parts == a.trip_parts + b.trip_parts
    and @watched_seconds == a.watched_seconds + b.watched_seconds
}

pub fn Tally.plus(self, other: Tally) -> Tally {
  Tally {
    trip_parts: @trip_parts + other.trip_parts,
    watched_seconds: @watched_seconds + other.watched_seconds,
  }
}

// What two readings in a row may do to the evidence, which was `had`.
pub spec fn Tally.follows(
  self,
  had: Tally,
  need: Need,
  before: Counts,
  after: Counts,
  seconds: Int,
) -> Bool {
  if before.available(need) == 0 or not after.is_open_for(need) { return self == had }
  trip_parts = had.trip_parts + max(net_used(need, before, after), 0) * parts_per_trip
  if after.available(need) == 0 {
    return @trip_parts == trip_parts and @watched_seconds == had.watched_seconds
  }

  watched_seconds = had.watched_seconds + seconds
  fading = if watched_seconds > 10 * 3600 { 2 } else { 1 }
  @trip_parts == trip_parts / fading and @watched_seconds == watched_seconds / fading
}

// Learns from two readings in a row.
pub fn Tally.record(edit self, need: Need, before: Counts, after: Counts, seconds: GapSeconds) {
  claim @follows(old self, need, before, after, seconds)

  // Time without a bike, or without a dock, can't lower the trips per hour.
  claim if before.available(need) == 0 or after.available(need) == 0 {
    @watched_seconds == old @watched_seconds and @trip_parts >= old @trip_parts
  }

  if before.available(need) == 0 or not after.is_open_for(need) { return }
  @trip_parts += max(net_used(need, before, after), 0) * parts_per_trip

  // The last one went at some unknown point between the readings. Its rider counts, but none of the
  // time does, since some of it was spent with nothing to offer.
  if after.available(need) == 0 { return }
  @watched_seconds += seconds
  if @watched_seconds > max_watched_seconds {
    @watched_seconds /= 2
    @trip_parts /= 2
  }
}
