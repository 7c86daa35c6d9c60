// Ties the supplies, which the search reads, to the forecasts that the claims are about.
part of shortage

spec fn are_supplies_of(city: [Projection], need: Need, supplies: [Supply]) -> Bool {
  supplies.size == city.size and every at, each in city {
    identical(supplies[at].place, each.station.place) and every minute: Minute {
      supplies[at].minutes.has(minute) == serves(each, need, minute)
    }
  }
}

// What `nearest` claims of the supplies, said of the city's forecasts.
proof fn nothing_is_nearer(
  city: [Projection],
  supplies: [Supply],
  at: Size,
  need: Need,
  wanted: Minutes,
) {
  require at < city.size, are_supplies_of(city, need, supplies)
  claim if nearest(supplies, supplies[at].place, wanted) returns found {
    every minute: Minute {
      if wanted.has(minute) {
        if found is some(walk) {
          not is_within(city, city[at], need, minute, walk.meters - 1)
        } else {
          every other in city { not serves(other, need, minute) }
        }
      }
    }
  }
}
