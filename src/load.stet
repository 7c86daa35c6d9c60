// The most that the dispatcher may change a suggested load to.
import ./fleet { Fleet, VanSize }
import ./forecast { Minute }
import ./shortage { Projection }
import ./station { Need, Station }
import ./transfer { Plan }

// The forecast has this many bikes, or free docks, at the station when the van calls.
spec fn will_have(city: [Projection], site: Station, need: Need, call: Minute, count: Int) -> Bool {
  any each in city {
    each.station.id == site.id and count <= each.forecast.available(need, call)
  }
}

// This many bikes fit the plan's van, and both its stations, as counted and when the van calls.
pub spec fn could_move(plan: Plan, bikes: Int, city: [Projection], vans: Fleet) -> Bool {
  fits_van = match vans {
    :assumed(size) => bikes <= size
    :listed(listed) => any van in listed { plan.van == van.name and bikes <= van.size }
  }

  fits_van
    and bikes <= plan.source.counts.available(:bike)
    and bikes <= plan.destination.counts.available(:dock)
    and will_have(city, plan.source, :bike, plan.pickup, bikes)
    and will_have(city, plan.destination, :dock, plan.delivery, bikes)
}

// No two stations have the same id, and no two vans the same name.
spec fn are_distinct(city: [Projection], vans: Fleet) -> Bool {
  (every a in city {
    every b in city {
      if a.station.id == b.station.id { identical(a, b) }
    }
  })
    and every a in vans.named() {
      every b in vans.named() {
        if a.name == b.name { identical(a, b) }
      }
    }
}

// The most bikes that a suggested van could move between its stations at its times. Unlike the
// planner's own loads, this leaves no reserve, and nothing for later riders.
pub fn largest_load(plan: Plan, city: [Projection], vans: Fleet) -> VanSize {
  claim could_move(plan, result, city, vans)
  claim if are_distinct(city, vans) { not could_move(plan, result + 1, city, vans) }

  supply = available_at(city, plan.source, :bike, plan.pickup)
  room = available_at(city, plan.destination, :dock, plan.delivery)
  min(van_size(plan, vans), min(supply, room))
}

// It has to be there now, and at the van's call.
fn available_at(city: [Projection], site: Station, need: Need, call: Minute) -> Int {
  at = city.first_where(each => each.station.id == site.id) else panic("a plan is made in its city")
  min(site.counts.available(need), at.forecast.available(need, call))
}

fn van_size(plan: Plan, vans: Fleet) -> VanSize {
  match vans {
    :assumed(size) => size
    :listed(listed) =>
      listed.first_where(van => van.name == plan.van)?.size else panic("a plan names its van")
  }
}
