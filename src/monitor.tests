import ./samples { Few, Service, eight_am, hill_and_quay, station_at }
import ./station { Station }

fn Monitor.read(edit self, minute: Int, hill: Int, quay: Int) {
  now = eight_am + 1m * minute
  @observe(hill_and_quay(now, hill, quay), now, Zone.new_utc())
}

// The trips that have been seen from eight to nine, and the minutes that were watched.
fn Monitor.seen(self, id: Str, need: Need) -> (F64, Int) {
  evidence = @demand.evidence(id, need, Hour { of_day: 8 })
  (evidence.trips(), evidence.watched_seconds / 60)
}

test "each reading is compared with the one before" {
  var watch = Monitor.new()
  for (minute, hill, quay) in [(0, 9, 3), (5, 7, 4), (10, 6, 4)] { watch.read(minute, hill, quay) }
  expect watch.seen("Hill", :bike) == (3.0, 10) and watch.seen("Quay", :dock) == (1.0, 10)
}

test "a reading that's repeated or out of order is ignored" {
  var watch = Monitor.new()
  for (minute, hill) in [(0, 9), (5, 7), (5, 2), (3, 8)] { watch.read(minute, hill, 3) }
  expect watch.seen("Hill", :bike) == (2.0, 5)
  expect watch.latest == hill_and_quay(eight_am + 5m, 7, 3)
}

test "nothing is learned across an outage, or while a station is missing" {
  var watch = Monitor.new()
  watch.read(0, 9, 3)
  watch.read(11, 2, 3)
  watch.observe(Snapshot { at: eight_am + 12m, stations: [] }, eight_am + 12m, Zone.new_utc())
  watch.read(13, 1, 3)
  expect watch.seen("Hill", :bike) == (0.0, 0)
}

test "neither a feed from the future nor a clock that's set back blocks later readings" {
  var watch = Monitor.new()
  expect watch.observe(
    hill_and_quay(eight_am + 6m, 1, 1),
    eight_am,
    Zone.new_utc(),
  ) fails FromTheFuture {}
  watch.read(120, 9, 3)
  watch.read(0, 5, 5)
  expect watch.latest == hill_and_quay(eight_am, 5, 5) and watch.seen("Hill", :bike) == (0.0, 0)
}

test "the van's bikes confirm its transfer, and aren't learned as riders" {
  var watch = Monitor.new()
  watch.read(0, 1, 18)
  [destination, source] = hill_and_quay(eight_am, 1, 18).stations else panic("two stations")
  _ = watch.accept(Plan { source, destination, bikes: 9, pickup: 10, delivery: 19 }, eight_am)
  for (minute, hill, quay) in [(9, 1, 12), (10, 1, 9), (19, 8, 9), (20, 10, 9)] {
    watch.read(minute, hill, quay)
  }

  expect watch.ledger.open.is_empty() and watch.ledger.ended[0].outcome is :confirmed
  expect watch.seen("Quay", :bike) == (0.0, 1) and watch.seen("Hill", :dock) == (0.0, 0)
}

// Ten bikes are to go from Quay, which has 18, to Hill, which has none.
fn with_transfer(learned: Demand = Demand.new()) -> Monitor {
  var watch = Monitor.new(learned)
  watch.read(0, 0, 18)
  [destination, source] = hill_and_quay(eight_am, 0, 18).stations else panic("two stations")
  _ = watch.accept(Plan { source, destination, bikes: 10, pickup: 10, delivery: 19 }, eight_am)
  watch
}

test "one reading confirms both ends of an early van, whichever station is listed first" {
  var watch = with_transfer(), snapshot = hill_and_quay(eight_am + 5m, 10, 8)
  if each(false, true) { snapshot.stations.reverse() }
  watch.observe(snapshot, snapshot.at, Zone.new_utc())
  expect watch.ledger.open.is_empty() and watch.ledger.ended[0].outcome is :confirmed
}

test "an early delivery is confirmed once its source is back in the feed" {
  var watch = with_transfer()
  for minute in 5..30 {
    var snapshot = hill_and_quay(eight_am + 1m * minute, 10, 8)
    snapshot.stations.truncate(1)
    watch.observe(snapshot, snapshot.at, Zone.new_utc())
  }

  watch.read(30, 4, 8)
  expect watch.ledger.open.is_empty() and watch.ledger.ended[0].outcome is :confirmed
}

test "bikes that came while the load was still at its source aren't the delivery" {
  var watch = with_transfer()
  for (minute, hill, quay) in [(2, 8, 18), (4, 8, 8), (6, 8, 8), (11, 8, 8)] {
    watch.read(minute, hill, quay)
  }

  expect watch.ledger.call_at("Hill", eight_am + 11m)?.bikes == 10
  watch.read(12, 18, 8)
  expect watch.ledger.open.is_empty()
}

// When a station says that it last reported, as of the reading's date.
table Report   | age: Duration? {
  undated      | none
  just_now     | 0s
  ahead        | -3h
  an_hour_ago  | 60m
  over_an_hour | 60m + 1s
}

// A station with three docks, which is often empty or full.
type Stock = Int where 0 <= it <= 3
data Entry { bikes: Stock, service: Service, report: Report }
data Poll { minutes_later: Few, entries: [Entry?; 2], is_reversed: Bool }

const ids = ["a", "b"]

fn Poll.snapshot(self, at: Moment) -> Snapshot {
  var stations = List<Station>()
  for index, id in ids {
    entry = @entries[index] else continue
    var site = station_at(id, 0, entry.bikes, 3 - entry.bikes)
    site.counts.is_renting = entry.service is not :no_rentals
    site.counts.is_returning = entry.service is not :no_returns
    site.reported_at = entry.report.age.map(age => at - age)
    stations.push(site)
  }

  if @is_reversed { stations.reverse() }
  Snapshot { at, stations }
}

// What `seen` should say of one station, worked out from NOTES.md.
fn plainly_seen(polls: [Poll], index: Size, need: Need) -> (F64, Int) {
  var minute = -10, had = 0, trips = 0, watched = 0
  for poll in polls {
    gap = poll.minutes_later + 1
    left: Int? = match (poll.entries[index], need) {
      (some(entry), _) if entry.report is :over_an_hour => none
      (some(entry), :bike) if entry.service is not :no_rentals => entry.bikes
      (some(entry), :dock) if entry.service is not :no_returns => 3 - entry.bikes
      else => none
    }

    if 0 <= minute < 60 and gap <= 10 and had > 0 and left is some(has) {
      trips += max(had - has, 0)
      if has > 0 { watched += gap }
    }

    minute += gap
    had = left else 0
  }

  (F64(trips), watched)
}

test "any feed teaches each station what a plain count of its trips and minutes does" (
  polls: List<Poll>,
  need: Need,
) {
  var watch = Monitor.new(), now = eight_am - 10m
  for poll in polls {
    now += 1m * (poll.minutes_later + 1)
    watch.observe(poll.snapshot(now), now, Zone.new_utc())
  }

  for index, id in ids {
    expect watch.seen(id, need) == plainly_seen(polls, index, need)
  }
}

test "a van is judged against its own station's riders" {
  var watch = Monitor.new()

  // Quay loses a bike a minute, and is refilled during outages. Hill has no riders.
  for day in 1..=3 {
    start = -24 * 60 * (4 - day)
    watch.read(start, 5, 18)
    watch.read(start + 10, 5, 8)
  }

  watch = with_transfer(watch.demand)
  watch.read(8, 0, 10)
  expect watch.ledger.open[0].pickup.confirmed_at is none
  watch.read(18, 7, 0)
  expect watch.ledger.open[0].delivery.confirmed_at is not none
}

test "the rest of a load isn't learned as riders if its transfer is canceled or expires meanwhile" {
  var watch = with_transfer()
  start = each(5, 58)
  watch.read(start, 0, 18)
  watch.read(start + 1, 0, 11)
  if start == 5 { watch.cancel(1, eight_am + 6m) } else { watch.settle(eight_am + 1h) }
  watch.read(start + 2, 0, 8)
  expect watch.ledger.open.is_empty() and watch.seen("Quay", :bike) == (0.0, 0)
}

test "a van isn't learned as riders if its transfer ends before the reading that shows it" {
  var watch = with_transfer()
  watch.read(55, 0, 18)
  if each(true, false) { watch.cancel(1, eight_am + 59m) } else { watch.settle(eight_am + 1h) }
  watch.observe(hill_and_quay(eight_am + 58m, 0, 8), eight_am + 61m, Zone.new_utc())
  expect watch.seen("Quay", :bike) == (0.0, 0)
}

test "a source that shuts down, and reports no bikes and no docks, hasn't been collected from" {
  var watch = with_transfer(), snapshot = hill_and_quay(eight_am + 1m, 0, 18)
  snapshot.stations[1].counts = Counts {
    bikes: 0,
    docks: 0,
    is_renting: false,
    is_returning: false,
  }

  watch.observe(snapshot, snapshot.at, Zone.new_utc())
  watch.read(2, 0, 18)
  expect watch.ledger.call_at("Quay", eight_am + 2m)?.bikes == -10
}

// What may happen to a station's entry while every bike stays where it is.
type Mishap = bikes_break(Few) | docks_break(Few) | shuts_down
data Lull { mishap: Mishap, service: Service }

fn Lull.applied_to(self, usual: Counts) -> Counts {
  counts = match @mishap {
    :bikes_break(count) => Counts { ..usual, bikes: usual.bikes - count, broken_bikes: count }
    :docks_break(count) => Counts { ..usual, docks: usual.docks - count, broken_docks: count }
    :shuts_down => Counts { bikes: 0, docks: 0 }
  }

  Counts {
    ..counts,
    is_renting: @service is not :no_rentals,
    is_returning: @service is not :no_returns,
  }
}

test "while no bike moves, no trip is learned and no van is seen, but the real van still is" (
  lulls: List<Lull>,
  has_transfer: Bool,
) {
  (source, destination) = (station_at("Quay", 1000, 18, 18), station_at("Hill", 0, 18, 18))
  var watch = Monitor.new(), counted = Snapshot { at: eight_am, stations: [source, destination] }
  watch.observe(counted, eight_am, Zone.new_utc())
  if has_transfer {
    _ = watch.accept(Plan { source, destination, bikes: 6, pickup: 10, delivery: 19 }, eight_am)
  }

  var left = source.counts
  for lull in lulls.first_items(14) {
    if lull.mishap is not :shuts_down { left = lull.applied_to(source.counts) }
    for edit each in counted.stations { each.counts = lull.applied_to(source.counts) }
    counted.at += 4m
    watch.observe(counted, counted.at, Zone.new_utc())
    for id in ["Quay", "Hill"] {
      expect watch.seen(id, :bike).0 == 0.0 and watch.seen(id, :dock).0 == 0.0
      expect (watch.ledger.call_at(id, counted.at) is not none) == has_transfer
    }
  }

  counted.at = eight_am + 59m
  counted.stations[0].counts = Counts { ..left, bikes: left.bikes - 6, docks: left.docks + 6 }
  counted.stations[1].counts = Counts { ..left, bikes: left.bikes + 6, docks: left.docks - 6 }
  watch.observe(counted, counted.at, Zone.new_utc())
  expect watch.ledger.open.is_empty()
}

test "a transfer goes on while its stations are silent, and is confirmed once they report" {
  var watch = with_transfer(), snapshot = hill_and_quay(eight_am + 15m, 0, 18)
  for edit each in snapshot.stations { each.reported_at = eight_am - 50m }
  watch.observe(snapshot, snapshot.at, Zone.new_utc())
  expect ["Quay", "Hill"].map(id => watch.ledger.call_at(id, snapshot.at)?.bikes) == [-10, 10]
  watch.read(20, 10, 8)
  expect watch.ledger.ended.map(each => each.outcome) == [:confirmed]
}
