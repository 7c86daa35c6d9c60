// Small cities for the other tests. Their stations stand along one street.
import zone { Zone }
import ./demand { Rates }
import ./desk { Desk }
import ./fleet { Van }
import ./forecast { Traffic, project }
import ./monitor { Monitor }
import ./place { Place }
import ./shortage { Projection }
import ./station { Counts, Snapshot, Station }

pub fn station_at(name: Str, east: Int, bikes: Int, docks: Int) -> Station {
  Station { id: name, name, place: Place.on_grid(east, 0), counts: Counts { bikes, docks } }
}

pub fn van_at(name: Str, east: Int, size: Int) -> Van {
  Van { name, size, depot: Place.on_grid(east, 0) }
}

// `gain` is the bikes that riders bring in an hour, less the ones that they take.
pub fn gaining(site: Station, gain: Int) -> Projection {
  rates = Rates { pickups: F64(max(-gain, 0)), returns: F64(max(gain, 0)) }
  traffic = Traffic { current: rates, next: rates, next_from: 60 }
  Projection { station: site, forecast: project(site.counts, traffic, none) }
}

pub fn projected(name: Str, east: Int, bikes: Int, docks: Int, gain: Int = 0) -> Projection {
  gaining(station_at(name, east, bikes, docks), gain)
}

// The numbers are small, so that generated stations often run out and are often neighbors.
pub type Few = Int where 0 <= it <= 12
pub type Gain = Int where -15 <= it <= 15
pub type Service = full_service | no_rentals | no_returns
pub data Sketch { block: Few, bikes: Few, docks: Few, broken: Few, gain: Gain, service: Service }

pub fn city_of(sketches: [Sketch]) -> List<Projection> {
  List.filled_by(min(sketches.size, 12), at => {
    sketch = sketches[at]
    counts = Counts {
      bikes: sketch.bikes,
      docks: sketch.docks,
      broken_bikes: sketch.broken,
      broken_docks: sketch.broken,
      is_renting: sketch.service is not :no_rentals,
      is_returning: sketch.service is not :no_returns,
    }

    gaining(Station { ..station_at("s{at}", 200 * sketch.block, 0, 0), counts }, sketch.gain)
  })
}

// A Friday, in UTC.
pub const eight_am = Moment.from_seconds(1_800_000_000)

// Two stations with 20 docks, a kilometer apart.
pub fn hill_and_quay(at: Moment, hill: Int, quay: Int) -> Snapshot {
  Snapshot {
    at,
    stations: [station_at("Hill", 0, hill, 20 - hill), station_at("Quay", 1000, quay, 20 - quay)],
  }
}

// Nothing has been learned yet. Hill and Mill are empty, and Quay is full.
pub fn desk_at_eight() -> Desk {
  var made = Desk.new(Monitor.new(), :assumed(12), Zone.new_utc(), eight_am)
  made.observe(three_stations(eight_am, 0, 0, 20), eight_am)
  made
}

// Hill is a kilometer from Quay, and Mill is around the corner from it.
pub fn three_stations(at: Moment, hill: Int, mill: Int, quay: Int) -> Snapshot {
  var snapshot = hill_and_quay(at, hill, quay)
  snapshot.stations.push(station_at("Mill", 1100, mill, 20 - mill))
  snapshot
}
