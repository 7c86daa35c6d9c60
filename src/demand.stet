// Learns each station's pickups and returns by the hour.
import bytes { Bytes }
import ./hour { Hour, hours_to_learn }
import ./station { Counts, Need }
import ./tally { GapSeconds, Tally }

// A station's own hour is trusted alone once it has been watched for this long.
const enough_seconds = 1800.0

// With less than this, even after borrowing, a couple of trips would look like a stampede.
const least_seconds = 600.0

pub type Profile { pickups: [Tally; hours_to_learn], returns: [Tally; hours_to_learn] }

// A station keeps its profile while it's missing from the feed, as many are in winter.
pub type Demand { profiles: Map<Text, Profile> }

pub Profile is Bytes
pub Demand is Bytes

// Riders per hour. A rate is none if there's too little evidence, which isn't the same as no
// riders.
pub data Rates { pickups: F64?, returns: F64? }

// No rate is negative, infinite or NaN. The limit is only there to leave sums room.
pub spec fn Rates.are_sound(self) -> Bool {
  (if @pickups is some(rate) { 0.0 <= rate <= 1e40 })
    and (if @returns is some(rate) { 0.0 <= rate <= 1e40 })
}

pub fn Rates.of(self, need: Need) -> F64? {
  match need {
    :bike => @pickups
    :dock => @returns
  }
}

// Fills in whichever rates are unknown.
pub fn Rates.or_else(self, fallback: Rates) -> Rates {
  Rates { pickups: @pickups else fallback.pickups, returns: @returns else fallback.returns }
}

fn Profile.new() -> Profile {
  Profile { pickups: [Tally.new(); hours_to_learn], returns: [Tally.new(); hours_to_learn] }
}

fn Profile.tally(self, need: Need, at: Hour) -> Tally {
  match need {
    :bike => @pickups[at.index()]
    :dock => @returns[at.index()]
  }
}

fn Profile.add(edit self, other: Profile) {
  claim every index in 0..hours_to_learn {
    @pickups[index].is_sum_of(old @pickups[index], other.pickups[index])
      and @returns[index].is_sum_of(old @returns[index], other.returns[index])
  }

  for index in 0..hours_to_learn {
    @pickups[index] = @pickups[index].plus(other.pickups[index])
    @returns[index] = @returns[index].plus(other.returns[index])
  }
}

pub fn Demand.new() -> Demand { Demand { profiles: Map() } }

// Learns from two readings in a row of one station.
pub fn Demand.record(
  edit self,
  id: Str,
  at: Hour,
  before: Counts,
  after: Counts,
  seconds: GapSeconds,
) {
  claim every need: Need {
    @evidence(id, need, at).follows((old self).evidence(id, need, at), need, before, after, seconds)
  }

  claim every other: Text, need: Need, when: Hour {
    if other != id or when != at {
      @evidence(other, need, when) == (old self).evidence(other, need, when)
    }
  }

  // Time that begins with no bike changes no rate of pickups, even one that's borrowed by another
  // station or hour. The same goes for docks and returns.
  claim if (old self).city_profile() returns old_city and @city_profile() returns city {
    every other: Text, need: Need, when: Hour {
      if before.available(need) == 0 {
        identical(@rate(city, other, need, when), (old self).rate(old_city, other, need, when))
      }
    }
  }

  edit profile = @profiles.get_or_insert_by(id, () => Profile.new())
  profile.pickups[at.index()].record(:bike, before, after, seconds)
  profile.returns[at.index()].record(:dock, before, after, seconds)
  prove every need: Need, when: Hour {
    if before.available(need) == 0 {
      all_trip_parts(@profiles.entry_list(), need, when)
          == all_trip_parts((old @profiles).entry_list(), need, when)
        and all_watched_seconds(@profiles.entry_list(), need, when)
          == all_watched_seconds((old @profiles).entry_list(), need, when)
    }
  }
}

// What has been seen of this very station and hour.
pub fn Demand.evidence(self, id: Str, need: Need, at: Hour) -> Tally {
  if @profiles.get(id) is some(profile) { profile.tally(need, at) } else { Tally.new() }
}

spec fn all_trip_parts(profiles: [MapEntry<Text, Profile>], need: Need, at: Hour) -> Int {
  profiles.sum(each => each.value.tally(need, at).trip_parts)
}

spec fn all_watched_seconds(profiles: [MapEntry<Text, Profile>], need: Need, at: Hour) -> Int {
  profiles.sum(each => each.value.tally(need, at).watched_seconds)
}

// The evidence from all stations together, for `rates`.
pub fn Demand.city_profile(self) -> Profile {
  spec all = @profiles.entry_list()
  claim every need: Need, at: Hour {
    result.tally(need, at).trip_parts == all_trip_parts(all, need, at)
      and result.tally(need, at).watched_seconds == all_watched_seconds(all, need, at)
  }

  var city = Profile.new()
  for _, profile in @profiles {
    invariant every need: Need, at: Hour {
      city.tally(need, at).trip_parts + all_trip_parts(_rest.entry_list(), need, at)
          == all_trip_parts(all, need, at)
        and city.tally(need, at).watched_seconds + all_watched_seconds(_rest.entry_list(), need, at)
          == all_watched_seconds(all, need, at)
    }

    city.add(profile)
  }

  city
}

pub fn Demand.rates(self, city: Profile, id: Str, at: Hour) -> Rates {
  claim result.are_sound()
  claim identical(result.pickups, @rate(city, id, :bike, at))
  claim identical(result.returns, @rate(city, id, :dock, at))

  Rates { pickups: @rate(city, id, :bike, at), returns: @rate(city, id, :dock, at) }
}

// A station that's always empty at eight has no evidence about eight. So what's missing is borrowed
// from the hour before, and then from the rest of the city.
fn Demand.rate(self, city: Profile, id: Str, need: Need, at: Hour) -> F64? {
  spec own = @evidence(id, need, at)
  claim if own.watched_seconds >= 1800 {
    trips = F64(own.trip_parts) / 1000.0
    result is some(rate) and identical(rate, trips * 3600.0 / F64(own.watched_seconds))
  }

  earlier = at.previous()
  lenders = [@evidence(id, need, earlier), city.tally(need, at), city.tally(need, earlier)]
  trips_per_hour(@evidence(id, need, at), lenders)
}

fn trips_per_hour(own: Tally, lenders: [Tally; 3]) -> F64? {
  claim if result is some(rate) { 0.0 <= rate <= 1e40 }

  // Once an hour has been watched enough, its rate is its trips over its watched time alone.
  claim if own.watched_seconds >= 1800 {
    result is some(rate) and identical(rate, own.trips() * 3600.0 / F64(own.watched_seconds))
  }

  // With no watched time to go on, it's unknown, and not zero.
  claim if own.watched_seconds == 0 and lenders.all(each => each.watched_seconds == 0) {
    result is none
  }

  var trips = own.trips(), seconds = F64(own.watched_seconds)
  for asked, lender in lenders {
    invariant 0.0 <= trips <= F64(asked + 1) * 1e20 and 0.0 <= seconds <= 1e20

    if seconds >= enough_seconds { break }

    // Bikes that were always gone by the next reading leave trips with no time, and those count
    // too.
    if lender.watched_seconds == 0 {
      trips += lender.trips()
      continue
    }

    borrowed = min(F64(lender.watched_seconds), enough_seconds - seconds)
    trips += lender.trips() * borrowed / F64(lender.watched_seconds)
    seconds += borrowed
  }

  if seconds >= least_seconds { trips * 3600.0 / seconds } else { none }
}
