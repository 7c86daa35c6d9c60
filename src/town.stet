// A made-up town with riders and a van, for trying the program without a feed.
import random { Rng }
import time
import zone { Zone }
import ./ledger { Ledger }
import ./monitor { Monitor }
import ./place { Place }
import ./station { Counts, Snapshot, Station }

// A Monday. The town keeps UTC.
const founded = Moment.from_seconds(1_799_020_800)

// The demo opens on Thursday morning, as the rush is building.
const history = 3 * 24h + 7h + 40m

type District = homes | offices | shops

// The position is in meters east and north.
const layout: [(Str, District, Int, Int, Int); 22] = [
  ("Orchard Hill", :homes, 200, 2500, 18),
  ("Alder Road", :homes, 480, 2380, 14),
  ("Water Tower", :homes, 300, 2200, 16),
  ("North Gate", :homes, 1500, 2700, 20),
  ("Canal Cottages", :homes, 2900, 2300, 16),
  ("Lock Bridge", :shops, 2750, 2050, 18),
  ("Allotments", :homes, 3600, 1300, 12),
  ("West Terrace", :homes, 100, 1100, 20),
  ("Baker's Row", :shops, 350, 950, 16),
  ("Library", :shops, 1150, 1750, 20),
  ("Town Hall", :offices, 1650, 1450, 26),
  ("Exchange", :offices, 1900, 1300, 30),
  ("Bank Street", :offices, 1700, 1150, 22),
  ("Market Square", :shops, 1250, 1100, 24),
  ("Central Station", :homes, 2350, 1000, 40),
  ("Station South", :shops, 2400, 820, 18),
  ("Hospital", :offices, 2200, 1900, 24),
  ("College", :offices, 800, 350, 28),
  ("Sports Hall", :shops, 600, 150, 14),
  ("Ferry Pier", :shops, 1750, 100, 20),
  ("Shipyard", :offices, 3100, 250, 20),
  ("Rope Works", :offices, 3350, 400, 16),
]

// The true pickups and returns in an hour, for a station with 20 docks.
table District.traffic(self, hour: time.Hour) -> (F64, F64) {
  _        | 0..=5 or 23 => (0.3, 0.3)
  :homes   | 7..=9       => (11.0, 2.0)
  :offices | 7..=9       => (2.0, 11.0)
  :homes   | 16..=18     => (3.0, 9.0)
  :offices | 16..=18     => (9.0, 3.0)
  _        | _           => (4.0, 4.0)
}

// `loads` has the bikes on board for each transfer whose pickup has been made.
pub type Town { pub readonly counted: Snapshot, rng: Rng, loads: Map<Size, Size> = Map() }

pub fn Town.new(seed: Int) -> Town {
  stations = List.filled_by(layout.size, at => {
    (name, _, east, north, docks) = layout[at]
    (broken_bikes, broken_docks) =
      (if at % 3 == 0 { 1 } else { 0 }, if at % 5 == 1 { 2 } else { 0 })
    usable = docks - broken_bikes - broken_docks
    counts = Counts { bikes: usable / 2, docks: usable - usable / 2, broken_bikes, broken_docks }
    Station { id: name, name, place: Place.on_grid(east, north), counts }
  })

  Town { counted: Snapshot { at: founded, stations }, rng: random.new(seed) }
}

// Runs the town up to the demo's opening, and returns a monitor that has watched all of that.
pub fn Town.make_history(edit self) -> Monitor {
  var watch = Monitor.new()
  utc = Zone.new_utc()
  while @counted.at < founded + history {
    @pass_minute(watch.ledger)
    watch.observe(@counted, @counted.at, utc) catch _ { panic("the town's clock is the only one") }
  }

  watch
}

// Riders come and go, and the van keeps to the transfers in `orders`.
pub fn Town.pass_minute(edit self, orders: Ledger) {
  hour = time.time_of_day(@counted.at).hour
  for at, (_, district, _, _, docks) in layout {
    (pickups, returns) = district.traffic(hour)
    scale = F64(docks) / 20.0 / 60.0
    edit counts = @counted.stations[at].counts
    if @rng.chance(pickups * scale) { _ = move_bikes(edit counts, -1) }
    if @rng.chance(returns * scale) { _ = move_bikes(edit counts, 1) }
  }

  @counted.at += 1m
  for job in orders.open {
    if @counted.at >= job.pickup.due and not @loads.has(job.number) {
      @loads[job.number] = -@call_at(job.pickup.station_id, -job.bikes)
    }

    if @counted.at >= job.delivery.due {
      load = @loads[job.number]
      @loads[job.number] = load - @call_at(job.delivery.station_id, load)
    }
  }
}

fn Town.call_at(edit self, id: Str, bikes: Int) -> Int {
  at = @counted.stations.find_where(each => each.id == id) else panic("orders name these stations")
  move_bikes(edit @counted.stations[at].counts, bikes)
}

// Docks as many of these bikes as fit, or takes as many as there are, and returns the change.
fn move_bikes(edit counts: Counts, bikes: Int) -> Int {
  moved = bikes.clamp(-counts.bikes, counts.docks)
  counts.bikes += moved
  counts.docks -= moved
  moved
}
