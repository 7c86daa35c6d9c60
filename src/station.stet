// Stations, and what their counts mean for a rider.
import ./place { Place }

// What a rider comes to a station for.
pub table Need | noun: Str   | when_out: Str {
  bike         | "bike"      | "empty"
  dock         | "free dock" | "full"
}

pub table Need.opposite(self) -> Need {
  :bike => :dock
  :dock => :bike
}

// No station comes near this limit, so a larger number is a fault in the feed.
pub const max_count = 1_000_000

pub type Count = Int where 0 <= it <= max_count

// From a station's last report. The feed can't tell a quiet one from one that has lost its
// connection.
const silent_after = 60m

// `bikes` are the ones that work, and `docks` are the ones that work and are free.
pub data Counts {
  bikes: Count,
  docks: Count,
  broken_bikes: Count = 0,
  broken_docks: Count = 0,
  is_renting: Bool = true,
  is_returning: Bool = true,
}

// `reported_at` is the station's own last report, if the feed gives a usable time for it.
pub data Station { id: Text, name: Text, place: Place, counts: Counts, reported_at: Moment? = none }

// The whole system at one moment. No two of its stations have the same id. `left_out` counts the
// stations that shared one, and the other installed ones whose entries couldn't be used.
pub data Snapshot { at: Moment, stations: List<Station>, left_out: Size = 0 }

pub spec fn Station.is_silent(self, counted_at: Moment) -> Bool {
  @reported_at is some(last) and counted_at - last > 60m
}

// How long the station has been silent in a reading of this date, or none if it isn't silent.
pub fn Station.silence(self, counted_at: Moment) -> Duration? {
  claim (result is not none) == @is_silent(counted_at)

  age = counted_at - try @reported_at
  if age > silent_after { age } else { none }
}

pub fn Counts.is_open_for(self, need: Need) -> Bool {
  match need {
    :bike => @is_renting
    :dock => @is_returning
  }
}

// How many riders could have what they came for.
pub fn Counts.available(self, need: Need) -> Count {
  claim if need is :bike {
    result == if @is_renting { @bikes } else { 0 }
  }

  claim if need is :dock {
    result == if @is_returning { @docks } else { 0 }
  }

  if not @is_open_for(need) { return 0 }
  match need {
    :bike => @bikes
    :dock => @docks
  }
}

// The most working bikes that the station can hold. A dock that's broken, or that holds a broken
// bike, can't take one.
pub fn Counts.usable_docks(self) -> Size { @bikes + @docks }

// A station that has shut down has no working bike and no free dock. That doesn't say where its
// bikes are, since any that had left would have freed their docks.
pub fn Counts.is_shut_down(self) -> Bool { @usable_docks() == 0 }

// How many more working bikes came than went between two readings. A bike that's marked as broken,
// or is repaired where it stands, hasn't gone anywhere.
pub fn net_arrivals(before: Counts, after: Counts) -> Int {
  claim if after.bikes + after.broken_bikes == before.bikes + before.broken_bikes { result == 0 }
  claim if after.broken_bikes == before.broken_bikes { result == after.bikes - before.bikes }

  working = after.bikes - before.bikes
  broken = after.broken_bikes - before.broken_bikes
  if working < 0 and broken > 0 { return min(working + broken, 0) }
  if working > 0 and broken < 0 { return max(working + broken, 0) }
  working
}

// How many bikes, or free docks, were used up between two readings. It's negative if the station
// gained some.
pub fn net_used(need: Need, before: Counts, after: Counts) -> Int {
  claim if after.broken_bikes == before.broken_bikes {
    result == if need is :bike { before.bikes - after.bikes } else { after.bikes - before.bikes }
  }

  match need {
    :bike => -net_arrivals(before, after)
    :dock => net_arrivals(before, after)
  }
}
