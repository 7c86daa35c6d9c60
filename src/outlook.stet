// The coming hour, for the whole system.
import zone { Zone }
import ./demand { Demand, Rates }
import ./driving { free_vans }
import ./fleet { Fleet }
import ./forecast { Traffic, project }
import ./hour { Hour }
import ./ledger { Ledger }
import ./monitor { Monitor }
import ./neighborhood { Neighborhood }
import ./planner
import ./shortage { Projection, Shortage }
import ./station { Need, Snapshot }
import ./transfer { Plan, Stop, Transfer }

// Older counts than this can't say what a van would find.
pub const max_count_age = 10m

// `rates` has this hour's for each station in `city`.
pub data Outlook {
  city: List<Projection> = [],
  rates: List<Rates> = [],
  shortages: List<Shortage> = [],
  neighborhoods: List<Neighborhood> = [],
  counted_at: Moment = Moment.epoch(),
  is_stale: Bool = false,
}

// `under_way` holds a transfer's number.
pub type Advice =
  | send(Plan)
  | under_way(Size)
  | van_just_called
  | no_free_van
  | nothing_fits
  | counts_too_old

// What has been learned of a station's riders, for this hour of the local clock and the next.
spec fn traffic_at(learned: Demand, id: Str, now: Moment, local: Zone) -> Traffic {
  next_from = 60 - local.to_local(now).time.minute
  current = learned.rates(learned.city_profile(), id, Hour.at(now, local))
  next = learned.rates(learned.city_profile(), id, Hour.at(now + 1m * next_from, local))
  Traffic { current, next: next.or_else(current), next_from }
}

// It has these stations, with these counts, and no others.
pub spec fn Outlook.has_stations_of(self, latest: Snapshot?) -> Bool {
  counted = latest else return @city.is_empty()
  @counted_at == counted.at
    and @city.size == counted.stations.size
    and every i, each in @city { identical(each.station, counted.stations[i]) }
}

pub fn Outlook.of(watch: Monitor, now: Moment, local: Zone) -> Outlook {
  claim result.has_stations_of(watch.latest)
  claim result.shortages == shortage.ranked(result.city)
  claim if watch.latest is some(counted) { result.is_stale == (now - counted.at > 10m) }

  // Each is projected from its own counts and riders, and the van that's still awaited there.
  claim every each in result.city {
    id = each.station.id
    traffic = traffic_at(watch.demand, id, now, local)
    identical(each.forecast, project(each.station.counts, traffic, watch.ledger.call_at(id, now)))
  }

  // So no open transfer's bikes are missing from a forecast.
  claim every each in result.city {
    every job in watch.ledger.open {
      if job.call_at(each.station.id, now) is some(call) { each.forecast.shows(call) }
    }
  }

  snapshot = watch.latest else return Outlook {}
  next_from = 60 - local.to_local(now).time.minute
  (this_hour, next_hour) = (Hour.at(now, local), Hour.at(now + 1m * next_from, local))
  profile = watch.demand.city_profile()
  var city = List<Projection>(), rates = List<Rates>()
  for each in snapshot.stations {
    current = watch.demand.rates(profile, each.id, this_hour)
    next = watch.demand.rates(profile, each.id, next_hour).or_else(current)
    traffic = Traffic { current, next, next_from }
    van = watch.ledger.call_at(each.id, now)
    city.push(Projection { station: each, forecast: project(each.counts, traffic, van) })
    rates.push(current)
  }

  shortages = shortage.ranked(city)
  neighborhoods = neighborhood.find(city, shortages)
  is_stale = now - snapshot.at > max_count_age
  Outlook { city, rates, shortages, neighborhoods, counted_at: snapshot.at, is_stale }
}

// What to do about the station at position `target` in `city`. A van serves it until its stop there
// is done.
pub fn Outlook.station_advice(self, book: Ledger, target: Size, need: Need, vans: Fleet) -> Advice {
  claim result is :under_way(_) or identical(result, @ask_for_van(book, [target], need, vans))

  id = @city[target].station.id
  if book.open.first_where(job => job.will_ease(id, need)) is some(coming) {
    return :under_way(coming.number)
  }

  @ask_for_van(book, [target], need, vans)
}

// The transfer's stop that brings the neighborhood what it lacks, if it has one.
spec fn Outlook.relief(self, area: Neighborhood, job: Transfer) -> Stop? {
  stop = if area.center.need is :bike { job.delivery } else { job.pickup }
  is_inside = any member in area.members { @city.get(member)?.station.id == stop.station_id }
  if is_inside { stop } else { none }
}

// A neighborhood shows the open transfer that eases it, and waits for 5 minutes after that stop.
pub spec fn Outlook.keeps_to_one_van(
  self,
  area: Neighborhood,
  book: Ledger,
  given: Advice,
) -> Bool {
  if any job in book.open { @relief(area, job) is not none } {
    return any job in book.open {
      @relief(area, job) is not none and given == :under_way(job.number)
    }
  }

  every over in book.ended {
    if @relief(area, over.transfer)?.confirmed_at is some(seen) and @counted_at < seen + 5m {
      if @is_stale { given is :counts_too_old } else { given is :van_just_called }
    }
  }
}

// What to do about a neighborhood. A van that eases any of its stations serves them all, until its
// transfer has ended and the wait after that stop is over.
pub fn Outlook.neighborhood_advice(self, book: Ledger, area: Neighborhood, vans: Fleet) -> Advice {
  claim @keeps_to_one_van(area, book, result)

  need = area.center.need
  ids = area.members.map(member => @city[member].station.id)
  if book.open.first_where(job => ids.has(job.stop_easing(need).station_id)) is some(serving) {
    return :under_way(serving.number)
  }

  for over in book.ended {
    if ids.any(id => over.transfer.stop_easing(need).van_just_called(id, @counted_at)) {
      return if @is_stale { :counts_too_old } else { :van_just_called }
    }
  }

  var targets: List<Size> = [area.center.station]
  for member in area.members { targets.push_unique(member) }
  @ask_for_van(book, targets, need, vans)
}

// Asks the planner about a shortage that no van serves. A van could ease it at any of `targets`,
// which are positions in `city`, and the earlier ones are preferred.
fn Outlook.ask_for_van(self, book: Ledger, targets: [Size], need: Need, vans: Fleet) -> Advice {
  claim if @is_stale { result is not :send(_) }
  claim if result is :send(plan) { planner.is_sound(plan, @city, @counted_at, book, vans) }
  claim if result is :send(plan) { not planner.partner_of(plan, need).is_silent(@counted_at) }

  // It only gives up if the planner has nothing for any of them.
  claim if result is :nothing_fits | :no_free_van | :van_just_called {
    every target in targets {
      planner.suggest(@city, @counted_at, book, target, need, vans) is none
    }
  }

  // It blames the vans if none is free, and only then.
  spec all_busy = vans is :listed(listed) and every van in listed { not book.is_free(van.name) }
  claim if result is :no_free_van { all_busy }
  claim if result is :nothing_fits { not all_busy }

  if @is_stale { return :counts_too_old }
  for target in targets {
    if planner.suggest(@city, @counted_at, book, target, need, vans) is some(plan) {
      return :send(plan)
    }
  }

  @reason_for_no_plan(book, targets, vans)
}

// Only explains why the planner had nothing, and holds no van back. The planner passes over a
// station that any transfer holds, even one that does nothing for this shortage.
fn Outlook.reason_for_no_plan(self, book: Ledger, targets: [Size], vans: Fleet) -> Advice {
  ids = targets.map(target => @city[target].station.id)
  if book.open.first_where(job => ids.any(id => job.stops_at(id))) is some(holder) {
    return :under_way(holder.number)
  }

  if ids.any(id => book.van_just_called(id, @counted_at)) { return :van_just_called }
  if free_vans(vans, book).is_empty() { :no_free_van } else { :nothing_fits }
}
