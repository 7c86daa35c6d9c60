// Finds the stations that will be empty or full, and ranks them by how far their riders would walk.
import ./forecast { Forecast, Minute }
import ./minutes { Minutes }
import ./place { Meters, Place, max_meters }
import ./station { Need, Station }

part proofs/shortage

// About five minutes on foot.
pub const nearby_meters = 400

pub data Projection { station: Station, forecast: Forecast }

// Here and in a Shortage, `station` is a position in the list of projections.
pub data Walk { station: Size, meters: Meters }

pub data Shortage {
  station: Size,
  need: Need,
  from: Minute,
  stranded: Size,
  // The longest walk in the hour. It's none if, at some point, the whole city has run out.
  walk: Walk?,
  // The first minute in which no station nearby has what's needed either.
  cut_off_from: Minute?,
}

// Where and when one need can be met.
data Supply { place: Place, minutes: Minutes }

spec fn serves(at: Projection, need: Need, minute: Minute) -> Bool {
  at.forecast.available(need, minute) > 0
}

// At some minute it has nothing for a rider, whether it has run out or is closed.
spec fn fails_to_serve(at: Projection, need: Need) -> Bool {
  any minute: Minute { not serves(at, need, minute) }
}

// Whether a rider who's here at that minute can be served within this distance.
spec fn is_within(
  city: [Projection],
  here: Projection,
  need: Need,
  minute: Minute,
  meters: Int,
) -> Bool {
  any other in city {
    serves(other, need, minute) and here.station.place.distance_to(other.station.place) <= meters
  }
}

// At some minute a rider is stranded here, and this walk is to the nearest station that serves
// them.
spec fn is_walked(walk: Walk, city: [Projection], here: Projection, need: Need) -> Bool {
  there = city.get(walk.station) else return false
  walk.meters == here.station.place.distance_to(there.station.place) and any minute: Minute {
    not serves(here, need, minute)
      and serves(there, need, minute)
      and not is_within(city, here, need, minute, walk.meters - 1)
  }
}

// The station first runs out when the shortage says, and its walk is the longest that a rider
// takes.
spec fn is_accurate(found: Shortage, city: [Projection]) -> Bool {
  here = city.get(found.station) else return false
  need = found.need
  if serves(here, need, found.from) { return false }
  if any minute in 0..found.from { not serves(here, need, minute) } { return false }
  if found.walk is some(walk) {
    is_walked(walk, city, here, need) and every minute: Minute {
      serves(here, need, minute) or is_within(city, here, need, minute, walk.meters)
    }
  } else {
    any minute: Minute {
      every other in city { not serves(other, need, minute) }
    }
  }
}

// Every open station that will run out is listed.
spec fn misses_none(shortages: [Shortage], city: [Projection], need: Need) -> Bool {
  every at, each in city {
    if each.station.counts.is_open_for(need) and fails_to_serve(each, need) {
      any found in shortages { found.station == at and found.need == need }
    }
  }
}

// Returns a shortage for each need that an open station won't meet, with the longest walk first.
pub fn ranked(city: [Projection]) -> List<Shortage> {
  claim every i in 0..result.size {
    every j in i..result.size { result[i].walk_length() >= result[j].walk_length() }
  }

  claim every found in result { is_accurate(found, city) }
  claim every need: Need { misses_none(result, city, need) }

  shortages = shortages_of(city, :bike) + shortages_of(city, :dock)
  shortages.sorted_by(each => (-each.walk_length(), -each.stranded, each.from))
}

fn shortages_of(city: [Projection], need: Need) -> List<Shortage> {
  claim every found in result { is_accurate(found, city) }
  claim misses_none(result, city, need)

  supplies = city.map(each => Supply {
    place: each.station.place,
    minutes: Minutes.served(each.forecast, need),
  })

  var shortages = List<Shortage>()
  for at, each in city {
    if not each.station.counts.is_open_for(need) { continue }
    if shortage_at(city, supplies, at, need) is some(found) { shortages.push(found) }
  }

  shortages
}

// Having nowhere to go is worse than any walk.
fn Shortage.walk_length(self) -> Int {
  claim if @walk is some(walk) { result == walk.meters } else { result > max_meters }

  @walk?.meters else max_meters + 1
}

// Works outward from the station, until every minute that it's out is covered by another.
fn shortage_at(city: [Projection], supplies: [Supply], at: Size, need: Need) -> Shortage? {
  proved require are_supplies_of(city, need, supplies)
  claim (result is not none) == fails_to_serve(city[at], need)
  claim if result is some(found) {
    found.station == at and found.need == need and is_accurate(found, city)
  }

  var uncovered = Minutes.all().without(supplies[at].minutes)
  from = try uncovered.first()
  var walk: Walk? = none, cut_off_from: Minute? = none
  while uncovered.first() is some(minute) {
    invariant if walk is some(last) {
      is_walked(last, city, city[at], need)
    } else {
      uncovered.has(from)
    }

    // The walk so far is long enough for the minutes that are covered, and the rest need no less.
    invariant every each: Minute {
      if uncovered.has(each) {
        not serves(city[at], need, each)
          and if walk is some(last) { not is_within(city, city[at], need, each, last.meters - 1) }
      } else {
        serves(city[at], need, each)
          or (walk is some(last) and is_within(city, city[at], need, each, last.meters))
      }
    }

    spec previous = walk
    walk = nearest(supplies, supplies[at].place, uncovered)
    proof nothing_is_nearer(city, supplies, at, need, uncovered)
    is_nearby = walk is some(found) and found.meters <= nearby_meters
    if not is_nearby and cut_off_from is none { cut_off_from = minute }
    next = walk else break
    prove any each: Minute {
      uncovered.has(each) and serves(city[next.station], need, each)
    }

    prove if previous is some(last) { last.meters <= next.meters }
    uncovered = uncovered.without(supplies[next.station].minutes)
  }

  stranded = city[at].forecast.stranded(need)
  Shortage { station: at, need, from, stranded, walk, cut_off_from }
}

// The closest station that can help in any of these minutes.
fn nearest(supplies: [Supply], start: Place, wanted: Minutes) -> Walk? {
  claim if result is some(walk) {
    walk.station < supplies.size
      and supplies[walk.station].minutes.overlaps(wanted)
      and walk.meters == start.distance_to(supplies[walk.station].place)
  }

  claim every other in supplies {
    if other.minutes.overlaps(wanted) {
      result is some(walk) and walk.meters <= start.distance_to(other.place)
    }
  }

  var best: Walk? = none
  for at, supply in supplies {
    if not supply.minutes.overlaps(wanted) { continue }
    meters = start.distance_to(supply.place)
    if best is some(closest) and closest.meters <= meters { continue }
    best = Walk { station: at, meters }
  }

  best
}
