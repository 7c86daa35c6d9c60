// Suggests a van transfer for a station that will be empty or full.
import ./driving { FreeVan, Route, Times, free_vans }
import ./fleet { Fleet }
import ./forecast { Minute, horizon_minutes }
import ./ledger { Ledger }
import ./shortage { Projection }
import ./station { Count, Need, Station }
import ./transfer { Plan }

part planner/shortcuts

// This leaves a late van a quarter of an hour before its transfer expires.
const latest_delivery = 45

// The bikes that a source keeps, and the docks that a destination keeps free.
const reserve = 2

// The plan names a free van of the fleet that holds its load, and collects when that van would.
pub spec fn suits_van(plan: Plan, vans: Fleet, book: Ledger) -> Bool {
  match vans {
    :assumed(size) => plan.van is none and plan.bikes <= size and plan.pickup == 10
    :listed(listed) => any van in listed {
      start = if book.van(van.name).last_stop is some(stop) { stop.pin.place() } else { van.depot }
      plan.van == van.name
        and book.is_free(van.name)
        and plan.bikes <= van.size
        and plan.pickup == 2 + start.distance_to(plan.source.place).ceil_div(250)
    }
  }
}

// It delivers once it has loaded and driven on, and within 45 minutes.
spec fn delivers_in_time(plan: Plan) -> Bool {
  drive = plan.source.place.distance_to(plan.destination.place).ceil_div(250)
  plan.delivery == plan.pickup + 5 + drive and plan.delivery <= 45
}

// The load fits the source's working bikes and the destination's free working docks.
spec fn fits(plan: Plan) -> Bool {
  1 <= plan.bikes
    and plan.source.counts.is_renting
    and plan.bikes <= plan.source.counts.bikes
    and plan.destination.counts.is_returning
    and plan.bikes <= plan.destination.counts.docks
}

// From the van's call to the end of the hour, the forecast has more than the load to spare.
spec fn can_spare(at: Projection, need: Need, from: Minute, bikes: Count) -> Bool {
  every minute in from..=horizon_minutes { bikes + 2 <= at.forecast.available(need, minute) }
}

// The plan fits its van and two different stations of the city, and no other van is due or at work
// at either.
pub spec fn is_sound(
  plan: Plan,
  city: [Projection],
  counted_at: Moment,
  book: Ledger,
  vans: Fleet,
) -> Bool {
  fits(plan)
    and suits_van(plan, vans, book)
    and delivers_in_time(plan)
    and plan.source.id != plan.destination.id
    and not book.is_engaged(plan.source.id)
    and not book.is_engaged(plan.destination.id)
    and not book.van_just_called(plan.source.id, counted_at)
    and not book.van_just_called(plan.destination.id, counted_at)
    and any each in city {
      identical(each.station, plan.source) and can_spare(each, :bike, plan.pickup, plan.bikes)
    }
    and any each in city {
      identical(each.station, plan.destination)
        and can_spare(each, :dock, plan.delivery, plan.bikes)
    }
}

// Riders may use the station, and without the van they'd find nothing there after its call.
spec fn is_needed(plan: Plan, at: Projection, need: Need) -> Bool {
  call = if need is :bike { plan.delivery } else { plan.pickup }
  at.forecast.counts.is_open_for(need)
    and any minute in call..=horizon_minutes { at.forecast.available(need, minute) == 0 }
}

// The station at the other end from the one that has this need.
pub spec fn partner_of(plan: Plan, need: Need) -> Station {
  if need is :bike { plan.source } else { plan.destination }
}

// Returns the best transfer for the station at position `target`, or none if none would help. Of
// the plans between it and each partner, with each free van, that's the one with the most merit.
pub fn suggest(
  city: [Projection],
  counted_at: Moment,
  book: Ledger,
  target: Size,
  need: Need,
  vans: Fleet,
) -> Plan? {
  claim if result is some(plan) { is_sound(plan, city, counted_at, book, vans) }
  claim if result is some(plan) { is_needed(plan, city[target], need) }
  claim if result is some(plan) { not partner_of(plan, need).is_silent(counted_at) }

  // It brings bikes to a station that lacks them, or takes them from one that lacks docks.
  claim if result is some(plan) {
    city[target].station.id == if need is :bike { plan.destination.id } else { plan.source.id }
  }

  needy = city[target]
  if is_held(book, needy.station.id, counted_at) { return none }
  last_out = try last_minute_out(needy, need)
  partners = prospects(city, counted_at, book, needy, need)

  // The vans come first, so that a tie goes to the earlier van, whatever its partner.
  var best: Plan? = none, best_merit = 0.0
  for van in free_vans(vans, book) {
    invariant if best is some(chosen) {
      is_sound(chosen, city, counted_at, book, vans)
        and not partner_of(chosen, need).is_silent(counted_at)
    }

    if is_too_far(van, needy, last_out) { continue }
    for each in partners {
      invariant if best is some(chosen) {
        is_sound(chosen, city, counted_at, book, vans)
          and not partner_of(chosen, need).is_silent(counted_at)
      }

      times = van.times_on(each.route)
      if not each.could_win(van, times, need, last_out, best_merit) { continue }
      partner = city[each.at]
      possible = match need {
        :bike => plan_between(partner, needy, need, van, times)
        :dock => plan_between(needy, partner, need, van, times)
      }

      plan = possible else continue
      prove suits_van(plan, vans, book)
      prove is_sound(plan, city, counted_at, book, vans)
      if merit(plan, partner, need) > best_merit {
        best_merit = merit(plan, partner, need)
        best = plan
      }
    }
  }

  best
}

// A silent station's counts may be frozen. The needy one is let off, since an empty or a full
// station has little to report.
fn may_partner(partner: Projection, needy: Projection, counted_at: Moment, book: Ledger) -> Bool {
  partner.station.id != needy.station.id
    and partner.station.silence(counted_at) is none
    and not is_held(book, partner.station.id, counted_at)
}

// An open transfer holds both its stations, and so does the wait after a van's call.
fn is_held(book: Ledger, id: Str, counted_at: Moment) -> Bool {
  book.is_engaged(id) or book.van_just_called(id, counted_at)
}

// The largest useful load between two stations. `need` is the destination's if it's for a bike, and
// the source's if it's for a dock.
fn plan_between(
  source: Projection,
  destination: Projection,
  need: Need,
  van: FreeVan,
  times: Times,
) -> Plan? {
  proved require times
    == van.times_on(Route.between(source.station.place, destination.station.place))
  claim if result is some(plan) {
    fits(plan)
      and plan.van == van.name
      and plan.bikes <= van.size
      and plan.pickup == van.minutes_to(source.station.place)
      and delivers_in_time(plan)
      and identical(plan.source, source.station)
      and identical(plan.destination, destination.station)
      and can_spare(source, :bike, plan.pickup, plan.bikes)
      and can_spare(destination, :dock, plan.delivery, plan.bikes)
      and is_needed(plan, if need is :bike { destination } else { source }, need)
  }

  Times { pickup, delivery } = times

  // Bikes that are left at a station that isn't renting are lost to riders.
  if delivery > latest_delivery or not destination.station.counts.is_renting { return none }
  wanted = match need {
    :bike => shortfall(destination, :bike, delivery)
    :dock => shortfall(source, :dock, pickup)
  }

  supply = spare(source, :bike, pickup)
  room = spare(destination, :dock, delivery)
  bikes = min(min(wanted, van.size), min(supply, room))
  if bikes < 1 { return none }
  Plan {
    source: source.station,
    destination: destination.station,
    bikes,
    pickup,
    delivery,
    van: van.name,
  }
}

// What a van may use up at this minute. It has to be there now, and not be missed later.
fn spare(at: Projection, need: Need, from: Minute) -> Int {
  min(at.station.counts.available(need), at.forecast.lowest(need, from)) - reserve
}

// Enough for the riders who would be stranded, and to end the hour half full. It's nothing if the
// shortage will be over before the van comes.
fn shortfall(at: Projection, need: Need, arrival: Minute) -> Int {
  if not at.forecast.runs_out(need, arrival) { return 0 }
  at.forecast.stranded(need) + at.station.counts.usable_docks().ceil_div(2)
}

// One trip mends two stations if the partner is heading for the opposite trouble.
fn merit(plan: Plan, partner: Projection, need: Need) -> F64 {
  merit_of(plan.bikes, plan.delivery, partner.forecast.runs_out(need.opposite(), plan.pickup))
}

// Bikes moved for each minute of the van's time. They count twice if they mend both stations.
fn merit_of(bikes: Int, minutes: Int, mends_both: Bool) -> F64 {
  F64(bikes) / F64(minutes) * if mends_both { 2.0 } else { 1.0 }
}
