// Which vans can be sent, and when one would call at a transfer's two stations.
import ./fleet { Fleet, VanSize }
import ./ledger { Ledger }
import ./place { Place }

// Vans aren't tracked, so these stand in for how they drive, and for where an assumed one is.
const assumed_minutes_to_source = 10
const minutes_to_set_out = 2
const minutes_to_load = 5
const meters_per_minute = 250

// A van that could be sent now. An assumed one has no name, and is nowhere in particular.
pub data FreeVan { name: Text?, size: VanSize, place: Place? }

// The part of a trip that's the same for every van.
pub data Route { source: Place, minutes_after_pickup: Size }

// Both are in minutes from now.
pub data Times { pickup: Int, delivery: Int }

// In the file's order.
pub fn free_vans(vans: Fleet, book: Ledger) -> List<FreeVan> {
  match vans {
    :assumed(size) => [FreeVan { name: none, size, place: none }]
    :listed(listed) => listed.filter(van => book.is_free(van.name)).map(van => FreeVan {
      name: van.name,
      size: van.size,
      place: book.van(van.name).last_stop?.pin.place() else van.depot,
    })
  }
}

pub fn Route.between(source: Place, destination: Place) -> Route {
  Route { source, minutes_after_pickup: minutes_to_load + driving_minutes(source, destination) }
}

pub fn FreeVan.times_on(self, route: Route) -> Times {
  pickup = @minutes_to(route.source)
  Times { pickup, delivery: pickup + route.minutes_after_pickup }
}

pub fn FreeVan.minutes_to(self, source: Place) -> Size {
  start = @place else return assumed_minutes_to_source
  minutes_to_set_out + driving_minutes(start, source)
}

fn driving_minutes(from: Place, to: Place) -> Size {
  from.distance_to(to).ceil_div(meters_per_minute)
}
