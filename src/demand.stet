// Learns each station's pickups and returns by the hour.
import bytes { Bytes }
import ./hour { Hour, hours_to_learn }
import ./station { Counts, Need }
import ./tally { GapSeconds, Tally }

// A station's own hour is trusted alone once it has been watched for this long.
const enough_seconds = 1800.0

// With less than this, even after borrowing, a couple of trips would look like a stampede.
const least_seconds = 600.0

pub type Profile { pickups: [Tally; hours_to_learn], returns: [Tally; hours_to_learn] }

// A station keeps its profile while it's missing from the feed, as many are in winter.
pub type Demand { profiles: Map<Text, Profile> }

pub Profile is Bytes
pub Demand is Bytes

// Riders per hour. A rate is none if there's too little evidence, which isn't the same as no
// riders.
pub data Rates { pickups: F64?, returns: F64? }

// No rate is negative, infinite or NaN. The limit is only there to leave sums room.
pub spec fn Rates.are_sound(self) -> Bool {
  (if @pickups is some(rate) { 0.0 <= rate <= 1e40 })
    and (if @returns is some(rate) { 0.0 <= rate <= 1e40 })
}

pub fn Rates.of(self, need: Need) -> F64? {
  match need {
    :bike => @pickups
    :dock => @returns
  }
}

// Fills in whichever rates are unknown.
pub fn Rates.or_else(self, fallback: Rates) -> Rates {
  Rates { pickups: @pickups else fallback.pickups, returns: @returns else fallback.returns }
}

fn Profile.new() -> Profile {
  Profile { pickups: [Tally.new(); hours_to_learn], returns: [Tally.new(); hours_to_learn] }
}

fn Profile.tally(self, need: Need, at: Hour) -> Tally {
  match need {
    :bike => @pickups[at.index()]
    :dock => @returns[at.index()]
  }
}

pub fn Demand.new() -> Demand { Demand { profiles: Map() } }

// Learns from two readings in a row of one station.
pub fn Demand.record(
  edit self,
  id: Str,
  at: Hour,
  before: Counts,
  after: Counts,
  seconds: GapSeconds,
) {
  claim every need: Need {
    @evidence(id, need, at).follows((old self).evidence(id, need, at), need, before, after, seconds)
  }

  claim every other: Text, need: Need, when: Hour {
    if other != id or when != at {
      @evidence(other, need, when) == (old self).evidence(other, need, when)
    }
  }

  edit profile = @profiles.get_or_insert_by(id, () => Profile.new())
  profile.pickups[at.index()].record(:bike, before, after, seconds)
  profile.returns[at.index()].record(:dock, before, after, seconds)
}

// What has been seen of this very station and hour.
pub fn Demand.evidence(self, id: Str, need: Need, at: Hour) -> Tally {
  if @profiles.get(id) is some(profile) { profile.tally(need, at) } else { Tally.new() }
}

// The evidence from all stations together, for `rates`.
pub fn Demand.city_profile(self) -> Profile {
  var city = Profile.new()
  for _, profile in @profiles {
    for index in 0..hours_to_learn {
      city.pickups[index] = city.pickups[index].plus(profile.pickups[index])
      city.returns[index] = city.returns[index].plus(profile.returns[index])
    }
  }

  city
}

pub fn Demand.rates(self, city: Profile, id: Str, at: Hour) -> Rates {
  claim result.are_sound()

  Rates { pickups: @rate(city, id, :bike, at), returns: @rate(city, id, :dock, at) }
}

// A station that's always empty at eight has no evidence about eight. So what's missing is borrowed
// from the hour before, and then from the rest of the city.
fn Demand.rate(self, city: Profile, id: Str, need: Need, at: Hour) -> F64? {
  claim if result is some(rate) { 0.0 <= rate <= 1e40 }

  own = @evidence(id, need, at)
  var trips = own.trips(), seconds = F64(own.watched_seconds)
  earlier = at.previous()
  lenders = [@evidence(id, need, earlier), city.tally(need, at), city.tally(need, earlier)]
  for asked, lender in lenders {
    invariant 0.0 <= trips <= F64(asked + 1) * 1e20 and 0.0 <= seconds <= 1e20

    if seconds >= enough_seconds { break }
    if lender.watched_seconds == 0 { continue }
    borrowed = min(F64(lender.watched_seconds), enough_seconds - seconds)
    trips += lender.trips() * borrowed / F64(lender.watched_seconds)
    seconds += borrowed
  }

  if seconds >= least_seconds { trips * 3600.0 / seconds } else { none }
}
