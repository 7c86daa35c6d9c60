import ./station { Station }
import ./testing/samples {
  Few, Service, eight_am, feed_monitor, hill_and_quay, snapshot_of, station_at,
}

// The trips that have been seen from eight to nine, and the minutes that were watched.
fn Monitor.seen(self, id: Str, need: Need) -> (F64, Int) {
  evidence = @demand.evidence(id, need, Hour { of_day: 8 })
  (evidence.trips(), evidence.watched_seconds / 60)
}

test "each reading is compared with the one before" {
  var watch = Monitor.new()
  for (minute, hill, quay) in [(0, 9, 3), (5, 7, 4), (10, 6, 4)] {
    feed_monitor(edit watch, eight_am + 1m * minute, hill_and_quay(hill, quay))
  }

  expect watch.seen("Hill", :bike) == (3.0, 10) and watch.seen("Quay", :dock) == (1.0, 10)
}

test "a reading that's repeated or out of order is ignored" {
  var watch = Monitor.new()
  for (minute, hill) in [(0, 9), (5, 7), (5, 2), (3, 8)] {
    feed_monitor(edit watch, eight_am + 1m * minute, hill_and_quay(hill, 3))
  }

  expect watch.seen("Hill", :bike) == (2.0, 5)
  expect watch.latest == snapshot_of(eight_am + 5m, hill_and_quay(7, 3))
}

test "nothing is learned across an outage, or while a station is missing" {
  var watch = Monitor.new()
  feed_monitor(edit watch, eight_am, hill_and_quay(9, 3))
  feed_monitor(edit watch, eight_am + 11m, hill_and_quay(2, 3))
  feed_monitor(edit watch, eight_am + 12m, [])
  feed_monitor(edit watch, eight_am + 13m, hill_and_quay(1, 3))
  expect watch.seen("Hill", :bike) == (0.0, 0)
}

test "neither a feed from the future nor a clock that's set back blocks later readings" {
  var watch = Monitor.new()
  expect watch.observe(
    snapshot_of(eight_am + 6m, hill_and_quay(1, 1)),
    eight_am,
    Zone.new_utc(),
  ) fails FromTheFuture {}
  feed_monitor(edit watch, eight_am + 120m, hill_and_quay(9, 3))
  feed_monitor(edit watch, eight_am, hill_and_quay(5, 5))
  expect watch.latest == snapshot_of(eight_am, hill_and_quay(5, 5))
    and watch.seen("Hill", :bike) == (0.0, 0)
}

test "the van's bikes confirm its transfer, and aren't learned as riders" {
  var watch = Monitor.new()
  feed_monitor(edit watch, eight_am, hill_and_quay(1, 18))
  [destination, source] =
    snapshot_of(eight_am, hill_and_quay(1, 18)).stations else panic("two stations")
  _ = watch.accept(Plan { source, destination, bikes: 9, pickup: 10, delivery: 19 }, eight_am)
  for (minute, hill, quay) in [(9, 1, 12), (10, 1, 9), (19, 8, 9), (20, 10, 9)] {
    feed_monitor(edit watch, eight_am + 1m * minute, hill_and_quay(hill, quay))
  }

  expect watch.ledger.open.is_empty() and watch.ledger.ended[0].outcome is :confirmed
  expect watch.seen("Quay", :bike) == (0.0, 1) and watch.seen("Hill", :dock) == (0.0, 0)
}

// Ten bikes are to go from Quay, which has 18, to Hill, which has none.
fn with_transfer(learned: Demand = Demand.new()) -> Monitor {
  var watch = Monitor.new(learned)
  feed_monitor(edit watch, eight_am, hill_and_quay(0, 18))
  [destination, source] =
    snapshot_of(eight_am, hill_and_quay(0, 18)).stations else panic("two stations")
  _ = watch.accept(Plan { source, destination, bikes: 10, pickup: 10, delivery: 19 }, eight_am)
  watch
}

test "one reading confirms both ends of an early van, whichever station is listed first" {
  var watch = with_transfer(), street = hill_and_quay(10, 8)
  if each(false, true) { street.reverse() }
  feed_monitor(edit watch, eight_am + 5m, street)
  expect watch.ledger.open.is_empty() and watch.ledger.ended[0].outcome is :confirmed
}

test "an early delivery is confirmed once its source is back in the feed" {
  var watch = with_transfer()
  for minute in 5..30 {
    feed_monitor(edit watch, eight_am + 1m * minute, [("Hill", 0, 10)])
  }

  feed_monitor(edit watch, eight_am + 30m, hill_and_quay(4, 8))
  expect watch.ledger.open.is_empty() and watch.ledger.ended[0].outcome is :confirmed
}

test "bikes that came while the load was still at its source aren't the delivery" {
  var watch = with_transfer()
  for (minute, hill, quay) in [(2, 8, 18), (4, 8, 8), (6, 8, 8), (11, 8, 8)] {
    feed_monitor(edit watch, eight_am + 1m * minute, hill_and_quay(hill, quay))
  }

  expect watch.ledger.call_at("Hill", eight_am + 11m)?.bikes == 10
  feed_monitor(edit watch, eight_am + 12m, hill_and_quay(18, 8))
  expect watch.ledger.open.is_empty()
}

// When a station says that it last reported, as of the reading's date.
table Report   | age: Duration? {
  undated      | none
  just_now     | 0s
  ahead        | -3h
  an_hour_ago  | 60m
  over_an_hour | 60m + 1s
}

// A station with three docks, which is often empty or full.
type Stock = Int where 0 <= it <= 3
data Entry { bikes: Stock, service: Service, report: Report }
data Poll { minutes_later: Few, entries: [Entry?; 2], is_reversed: Bool }

const ids = ["a", "b"]

fn Poll.snapshot(self, at: Moment) -> Snapshot {
  var stations = List<Station>()
  for index, id in ids {
    entry = @entries[index] else continue
    var site = station_at(id, 0, entry.bikes, 3 - entry.bikes)
    site.counts.is_renting = entry.service is not :no_rentals
    site.counts.is_returning = entry.service is not :no_returns
    site.reported_at = entry.report.age.map(age => at - age)
    stations.push(site)
  }

  if @is_reversed { stations.reverse() }
  Snapshot { at, stations }
}

// What `seen` should say of one station, worked out from NOTES.md.
fn plainly_seen(polls: [Poll], index: Size, need: Need) -> (F64, Int) {
  var minute = -10, had = 0, trips = 0, watched = 0
  for poll in polls {
    gap = poll.minutes_later + 1
    left: Int? = match (poll.entries[index], need) {
      (some(entry), _) if entry.report is :over_an_hour => none
      (some(entry), :bike) if entry.service is not :no_rentals => entry.bikes
      (some(entry), :dock) if entry.service is not :no_returns => 3 - entry.bikes
      else => none
    }

    if 0 <= minute < 60 and gap <= 10 and had > 0 and left is some(has) {
      trips += max(had - has, 0)
      if has > 0 { watched += gap }
    }

    minute += gap
    had = left else 0
  }

  (F64(trips), watched)
}

test "any feed teaches each station what a plain count of its trips and minutes does" (
  polls: List<Poll>,
  need: Need,
) {
  var watch = Monitor.new(), now = eight_am - 10m
  for poll in polls {
    now += 1m * (poll.minutes_later + 1)
    watch.observe(poll.snapshot(now), now, Zone.new_utc())
  }

  for index, id in ids {
    expect watch.seen(id, need) == plainly_seen(polls, index, need)
  }
}

test "a van is judged against its own station's riders" {
  var watch = Monitor.new()

  // Quay loses a bike a minute, and is refilled during outages. Hill has no riders.
  for day in 1..=3 {
    start = eight_am - 24h * (4 - day)
    feed_monitor(edit watch, start, hill_and_quay(5, 18))
    feed_monitor(edit watch, start + 10m, hill_and_quay(5, 8))
  }

  watch = with_transfer(watch.demand)
  feed_monitor(edit watch, eight_am + 8m, hill_and_quay(0, 10))
  expect watch.ledger.open[0].pickup.confirmed_at is none
  feed_monitor(edit watch, eight_am + 18m, hill_and_quay(7, 0))
  expect watch.ledger.open[0].delivery.confirmed_at is not none
}

test "the rest of a load isn't learned as riders if its transfer is canceled or expires meanwhile" {
  var watch = with_transfer()
  start = eight_am + each(5m, 58m)
  feed_monitor(edit watch, start, hill_and_quay(0, 18))
  feed_monitor(edit watch, start + 1m, hill_and_quay(0, 11))
  if start == eight_am + 5m { watch.cancel(1, eight_am + 6m) } else { watch.advance(eight_am + 1h) }
  feed_monitor(edit watch, start + 2m, hill_and_quay(0, 8))
  expect watch.ledger.open.is_empty() and watch.seen("Quay", :bike) == (0.0, 0)
}

test "a van isn't learned as riders if its transfer ends before the reading that shows it" {
  var watch = with_transfer()
  feed_monitor(edit watch, eight_am + 55m, hill_and_quay(0, 18))
  if each(true, false) { watch.cancel(1, eight_am + 59m) } else { watch.advance(eight_am + 1h) }
  watch.observe(snapshot_of(eight_am + 58m, hill_and_quay(0, 8)), eight_am + 61m, Zone.new_utc())
  expect watch.seen("Quay", :bike) == (0.0, 0)
}

test "a source that shuts down, and reports no bikes and no docks, hasn't been collected from" {
  var watch = with_transfer(), snapshot = snapshot_of(eight_am + 1m, hill_and_quay(0, 18))
  snapshot.stations[1].counts = Counts {
    bikes: 0,
    docks: 0,
    is_renting: false,
    is_returning: false,
  }

  watch.observe(snapshot, snapshot.at, Zone.new_utc())
  feed_monitor(edit watch, eight_am + 2m, hill_and_quay(0, 18))
  expect watch.ledger.call_at("Quay", eight_am + 2m)?.bikes == -10
}

// What may happen to a station's entry while every bike stays where it is.
type Mishap = bikes_break(Few) | docks_break(Few) | shuts_down
data Lull { mishap: Mishap, service: Service }

fn Lull.applied_to(self, usual: Counts) -> Counts {
  counts = match @mishap {
    :bikes_break(count) => Counts { ..usual, bikes: usual.bikes - count, broken_bikes: count }
    :docks_break(count) => Counts { ..usual, docks: usual.docks - count, broken_docks: count }
    :shuts_down => Counts { bikes: 0, docks: 0 }
  }

  Counts {
    ..counts,
    is_renting: @service is not :no_rentals,
    is_returning: @service is not :no_returns,
  }
}

test "while no bike moves, no trip is learned and no van is seen, but the real van still is" (
  lulls: List<Lull>,
  has_transfer: Bool,
) {
  (source, destination) = (station_at("Quay", 1000, 18, 18), station_at("Hill", 0, 18, 18))
  var watch = Monitor.new(), counted = Snapshot { at: eight_am, stations: [source, destination] }
  watch.observe(counted, eight_am, Zone.new_utc())
  if has_transfer {
    _ = watch.accept(Plan { source, destination, bikes: 6, pickup: 10, delivery: 19 }, eight_am)
  }

  var left = source.counts
  for lull in lulls.first_items(14) {
    if lull.mishap is not :shuts_down { left = lull.applied_to(source.counts) }
    for edit each in counted.stations { each.counts = lull.applied_to(source.counts) }
    counted.at += 4m
    watch.observe(counted, counted.at, Zone.new_utc())
    for id in ["Quay", "Hill"] {
      expect watch.seen(id, :bike).0 == 0.0 and watch.seen(id, :dock).0 == 0.0
      expect (watch.ledger.call_at(id, counted.at) is not none) == has_transfer
    }
  }

  counted.at = eight_am + 59m
  counted.stations[0].counts = Counts { ..left, bikes: left.bikes - 6, docks: left.docks + 6 }
  counted.stations[1].counts = Counts { ..left, bikes: left.bikes + 6, docks: left.docks - 6 }
  watch.observe(counted, counted.at, Zone.new_utc())
  expect watch.ledger.open.is_empty()
}

test "a transfer goes on while its stations are silent, and is confirmed once they report" {
  var watch = with_transfer(), snapshot = snapshot_of(eight_am + 15m, hill_and_quay(0, 18))
  for edit each in snapshot.stations { each.reported_at = eight_am - 50m }
  watch.observe(snapshot, snapshot.at, Zone.new_utc())
  expect ["Quay", "Hill"].map(id => watch.ledger.call_at(id, snapshot.at)?.bikes) == [-10, 10]
  feed_monitor(edit watch, eight_am + 20m, hill_and_quay(10, 8))
  expect watch.ledger.ended.map(each => each.outcome) == [:confirmed]
}
