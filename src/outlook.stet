// The coming hour, for the whole system.
import zone { Zone }
import ./demand { Rates }
import ./forecast { Traffic }
import ./hour { Hour }
import ./ledger { Ledger }
import ./monitor { Monitor }
import ./neighborhood { Neighborhood }
import ./planner { VanSize }
import ./shortage { Projection, Shortage }
import ./station { Need }
import ./transfer { Plan }

// Older counts than this can't say what a van would find.
pub const max_count_age = 10m

// `rates` has this hour's for each station in `city`.
pub data Outlook {
  city: List<Projection> = [],
  rates: List<Rates> = [],
  shortages: List<Shortage> = [],
  neighborhoods: List<Neighborhood> = [],
  is_stale: Bool = false,
}

// `under_way` holds a transfer's number.
pub type Advice = send(Plan) | under_way(Size) | nothing_fits | counts_too_old

pub fn Outlook.of(watch: Monitor, now: Moment, local: Zone) -> Outlook {
  snapshot = watch.latest else return Outlook {}
  next_from = 60 - local.to_local(now).time.minute
  (this_hour, next_hour) = (Hour.at(now, local), Hour.at(now + 1m * next_from, local))
  profile = watch.demand.city_profile()
  var city = List<Projection>(), rates = List<Rates>()
  for each in snapshot.stations {
    current = watch.demand.rates(profile, each.id, this_hour)
    next = watch.demand.rates(profile, each.id, next_hour).or_else(current)
    traffic = Traffic { current, next, next_from }
    van = watch.ledger.call_at(each.id, now)
    city.push(Projection { station: each, forecast: forecast.project(each.counts, traffic, van) })
    rates.push(current)
  }

  shortages = shortage.ranked(city)
  neighborhoods = neighborhood.find(city, shortages)
  Outlook { city, rates, shortages, neighborhoods, is_stale: now - snapshot.at > max_count_age }
}

// What to do about a shortage that a van could ease at any of `targets`, which are positions in
// `city`. The earlier ones are preferred.
pub fn Outlook.advice(self, book: Ledger, targets: [Size], need: Need, van: VanSize) -> Advice {
  claim if @is_stale { result is not :send(_) }

  ids = targets.map(target => @city[target].station.id)
  if book.open.first_where(job => ids.any(id => job.will_ease(id, need))) is some(coming) {
    return :under_way(coming.number)
  }

  if @is_stale { return :counts_too_old }
  for target in targets {
    if planner.suggest(@city, book, target, need, van) is some(plan) { return :send(plan) }
  }

  if book.open.first_where(job => ids.any(id => job.stops_at(id))) is some(holder) {
    return :under_way(holder.number)
  }

  :nothing_fits
}
