// A large fleet and city make too many pairs to read the forecasts for each. So `suggest` passes
// over the vans and partners that would get no plan from `plan_between`, or none that could win.
part of planner

// A possible partner, at this position in the city, and what's the same for every van.
data Prospect { at: Size, route: Route, most_bikes: Int }

// The stations that `may_partner` allows, less those that can spare nothing. None can spare more
// than at the end of the hour.
fn prospects(
  city: [Projection],
  counted_at: Moment,
  book: Ledger,
  needy: Projection,
  need: Need,
) -> List<Prospect> {
  claim every each in result {
    each.at < city.size
      and may_partner(city[each.at], needy, counted_at, book)
      and identical(each.route, route_for(needy, city[each.at], need))
  }

  most_wanted = min(shortfall(needy, need, 0), spare(needy, need.opposite(), horizon_minutes))
  var found = List<Prospect>()
  for at, partner in city {
    most_bikes = min(most_wanted, spare(partner, need, horizon_minutes))
    if most_bikes < 1 or not may_partner(partner, needy, counted_at, book) { continue }
    if need is :dock and not partner.station.counts.is_renting { continue }
    found.push(Prospect { at, route: route_for(needy, partner, need), most_bikes })
  }

  found
}

fn route_for(needy: Projection, partner: Projection, need: Need) -> Route {
  match need {
    :bike => Route.between(partner.station.place, needy.station.place)
    :dock => Route.between(needy.station.place, partner.station.place)
  }
}

// A van that calls after this minute is no help.
fn last_minute_out(at: Projection, need: Need) -> Minute? {
  for minute in reverse 0..horizon_minutes + 1 {
    if at.forecast.available(need, minute) == 0 { return minute }
  }

  none
}

// Whether the van would be too late even if it drove straight there.
fn is_too_far(van: FreeVan, needy: Projection, last_out: Minute) -> Bool {
  van.minutes_to(needy.station.place) > min(last_out, latest_delivery)
}

// Whether this van would be in time, and could beat `best_merit` if all went its way.
fn Prospect.could_win(
  self,
  van: FreeVan,
  times: Times,
  need: Need,
  last_out: Minute,
  best_merit: F64,
) -> Bool {
  Times { pickup, delivery } = times
  call = if need is :bike { delivery } else { pickup }
  if delivery > latest_delivery or call > last_out { return false }
  merit_of(min(van.size, @most_bikes), delivery, mends_both: true) > best_merit
}
