// Finds the stations that will be empty or full, and ranks them by how far their riders would walk.
import ./forecast { Forecast, Minute }
import ./minutes { Minutes }
import ./place { Meters, Place, max_meters }
import ./station { Need, Station }

// About five minutes on foot.
pub const nearby_meters = 400

pub data Projection { station: Station, forecast: Forecast }

// Here and in a Shortage, `station` is a position in the list of projections.
pub data Walk { station: Size, meters: Meters }

pub data Shortage {
  station: Size,
  need: Need,
  from: Minute,
  stranded: Size,
  // The longest walk in the hour. It's none if, at some point, the whole city has run out.
  walk: Walk?,
  // The first minute in which no station nearby has what's needed either.
  cut_off_from: Minute?,
}

// Where and when one need can be met.
data Supply { place: Place, minutes: Minutes }

// Returns a shortage for each need that an open station won't meet, with the longest walk first.
pub fn ranked(city: [Projection]) -> List<Shortage> {
  claim every i in 0..result.size {
    every j in i..result.size { result[i].walk_length() >= result[j].walk_length() }
  }

  var shortages = List<Shortage>()
  for need in Need.all {
    supplies = city.map(each => Supply {
      place: each.station.place,
      minutes: Minutes.served(each.forecast, need),
    })

    for at, each in city {
      if not each.station.counts.is_open_for(need) { continue }
      if shortage_at(supplies, at, need, each.forecast) is some(found) { shortages.push(found) }
    }
  }

  shortages.sorted_by(each => (-each.walk_length(), -each.stranded, each.from))
}

// Having nowhere to go is worse than any walk.
fn Shortage.walk_length(self) -> Int {
  claim if @walk is some(walk) { result == walk.meters } else { result > max_meters }

  @walk?.meters else max_meters + 1
}

// Works outward from the station, until every minute that it's out is covered by another.
fn shortage_at(supplies: [Supply], at: Size, need: Need, projected: Forecast) -> Shortage? {
  var uncovered = Minutes.all().without(supplies[at].minutes)
  from = try uncovered.first()
  var walk: Walk? = none, cut_off_from: Minute? = none
  while uncovered.first() is some(minute) {
    walk = nearest(supplies, supplies[at].place, uncovered)
    is_nearby = walk is some(found) and found.meters <= nearby_meters
    if not is_nearby and cut_off_from is none { cut_off_from = minute }
    next = walk else break
    uncovered = uncovered.without(supplies[next.station].minutes)
  }

  Shortage { station: at, need, from, stranded: projected.stranded(need), walk, cut_off_from }
}

// The closest station that can help in any of these minutes.
fn nearest(supplies: [Supply], start: Place, wanted: Minutes) -> Walk? {
  claim if result is some(walk) {
    walk.station < supplies.size and supplies[walk.station].minutes.overlaps(wanted)
  }

  claim every other in supplies {
    if other.minutes.overlaps(wanted) {
      result is some(walk) and walk.meters <= start.distance_to(other.place)
    }
  }

  var best: Walk? = none
  for at, supply in supplies {
    if not supply.minutes.overlaps(wanted) { continue }
    meters = start.distance_to(supply.place)
    if best is some(closest) and closest.meters <= meters { continue }
    best = Walk { station: at, meters }
  }

  best
}
