// Small cities for the other tests. Their stations stand along one street.
import zone { Zone }
import ../demand { Rates }
import ../desk { Desk }
import ../fleet { Fleet, Van }
import ../forecast { Traffic, project }
import ../monitor { Monitor }
import ../place { Place }
import ../shortage { Projection }
import ../station { Counts, Need, Snapshot, Station }

pub fn station_at(name: Str, east: Int, bikes: Int, docks: Int) -> Station {
  Station { id: name, name, place: Place.on_grid(east, 0), counts: Counts { bikes, docks } }
}

pub fn van_at(name: Str, east: Int, size: Int) -> Van {
  Van { name, size, depot: Place.on_grid(east, 0) }
}

pub fn blue() -> Van { van_at("Blue", 3900, 20) }

// `gain` is the bikes that riders bring in an hour, less the ones that they take.
pub fn gaining(site: Station, gain: Int) -> Projection {
  rates = Rates { pickups: F64(max(-gain, 0)), returns: F64(max(gain, 0)) }
  traffic = Traffic { current: rates, next: rates, next_from: 60 }
  Projection { station: site, forecast: project(site.counts, traffic, none) }
}

pub fn projected(name: Str, east: Int, bikes: Int, docks: Int, gain: Int = 0) -> Projection {
  gaining(station_at(name, east, bikes, docks), gain)
}

pub fn draining() -> Projection { projected("a", 0, 0, 20, gain: -4) }

pub fn empty_hill() -> List<Projection> {
  [projected("Hill", 0, 0, 20), projected("Quay", 1000, 18, 2)]
}

// The numbers are small, so that generated stations often run out and are often neighbors.
pub type Few = Int where 0 <= it <= 12
pub type Gain = Int where -15 <= it <= 15
pub type Service = full_service | no_rentals | no_returns
pub data Sketch { block: Few, bikes: Few, docks: Few, broken: Few, gain: Gain, service: Service }

pub fn city_of(sketches: [Sketch]) -> List<Projection> {
  List.filled_by(min(sketches.size, 12), at => {
    sketch = sketches[at]
    counts = Counts {
      bikes: sketch.bikes,
      docks: sketch.docks,
      broken_bikes: sketch.broken,
      broken_docks: sketch.broken,
      is_renting: sketch.service is not :no_rentals,
      is_returning: sketch.service is not :no_returns,
    }

    gaining(Station { ..station_at("s{at}", 200 * sketch.block, 0, 0), counts }, sketch.gain)
  })
}

// A Friday, in UTC.
pub const eight_am = Moment.from_seconds(1_800_000_000)

// A station with 20 working docks: its name, its meters along the street from Hill, and its bikes.
pub type Spot = (Str, Int, Int)

pub fn hill_and_quay(hill: Int = 0, quay: Int = 18) -> List<Spot> {
  [("Hill", 0, hill), ("Quay", 1000, quay)]
}

// Mill is around the corner from Quay.
pub fn three_stations(hill: Int, mill: Int, quay: Int) -> List<Spot> {
  hill_and_quay(hill, quay) + [("Mill", 1100, mill)]
}

// Hill and Park are empty, unless it says otherwise, and each has a source of its own.
pub fn two_pairs(hill: Int = 0, quay: Int = 18, park: Int = 0, mill: Int = 18) -> List<Spot> {
  hill_and_quay(hill, quay) + [("Park", -1900, park), ("Mill", -2600, mill)]
}

// For docks, it swaps each station's bikes and free docks, so that one test covers both needs.
pub fn short_of(need: Need, street: [Spot]) -> List<Spot> {
  street.map(((name, east, count)) => (name, east, if need is :bike { count } else { 20 - count }))
}

pub fn snapshot_of(at: Moment, street: [Spot]) -> Snapshot {
  stations = street.map(((name, east, bikes)) => station_at(name, east, bikes, 20 - bikes))
  Snapshot { at, stations }
}

pub fn feed_monitor(edit watch: Monitor, now: Moment, street: [Spot]) {
  watch.observe(snapshot_of(now, street), now, Zone.new_utc())
}

pub fn feed_desk(edit state: Desk, now: Moment, street: [Spot]) {
  state.observe(snapshot_of(now, street), now)
}

// It's eight, and nothing has been read or learned yet.
pub fn empty_desk(vans: Fleet = :assumed(20)) -> Desk {
  Desk.new(Monitor.new(), vans, Zone.new_utc(), eight_am)
}

pub fn desk_at_eight(street: [Spot], vans: Fleet = :assumed(20)) -> Desk {
  var made = empty_desk(vans)
  feed_desk(edit made, eight_am, street)
  made
}

// Hill and Mill are empty, Quay is full, and the van holds 12.
pub fn three_shortages() -> Desk { desk_at_eight(three_stations(0, 0, 20), :assumed(12)) }
