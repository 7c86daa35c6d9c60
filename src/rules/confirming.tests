// Confirming a stop from the counts. Drawn vans do their job while a drawn feed watches. The tests
// know where the bikes really are, and look only at what the dispatcher is told.
import bytes
import zone { Zone }
import ../demand { Rates }
import ../desk { Desk }
import ../ledger { Ledger }
import ../monitor { Monitor }
import ../outlook { Outlook }
import ../station { Counts, Snapshot }
import ../transfer { Plan, Reading }
import ../testing/samples {
  Spot, eight_am, feed_desk, feed_monitor, hill_and_quay, snapshot_of, station_at,
}

// In half minutes, which is how often the feed is read.
type Ticks = Int where 0 <= it <= 119
type Wait = Int where 0 <= it <= 38
type Work = Int where 1 <= it <= 20
const tick = 30s

type Load = Int where 1 <= it <= 16

// The van takes its load from Quay to Hill, a bike at a time, and is done within the hour.
data Trip { load: Load, to_source: Wait, loading: Work, driving: Wait, unloading: Work }

fn Trip.collected(self, at: Ticks) -> Int {
  @load * (at - @to_source).clamp(0, @loading) / @loading
}

fn Trip.delivered(self, at: Ticks) -> Int {
  @load * (at - @to_source - @loading - @driving).clamp(0, @unloading) / @unloading
}

type Listing = both | quay_first | only_hill | only_quay
data Poll { wait: Wait, listing: Listing, is_after_restart: Bool }

fn Trip.street(self, at: Ticks, listing: Listing) -> List<Spot> {
  both = hill_and_quay(@delivered(at), 18 - @collected(at))
  match listing {
    :both => both
    :quay_first => both.reversed()
    :only_hill => [both[0]]
    :only_quay => [both[1]]
  }
}

fn accepted(trip: Trip) -> Monitor {
  var watch = Monitor.new()
  feed_monitor(edit watch, eight_am, trip.street(0, :both))
  [destination, source] =
    snapshot_of(eight_am, trip.street(0, :both)).stations else panic("two stations")
  plan = Plan { source, destination, bikes: trip.load, pickup: 10, delivery: 19 }
  _ = watch.accept(plan, eight_am)
  watch
}

fn Monitor.restarted(self) -> Monitor {
  Monitor.new(@demand, bytes.try_decode<Ledger>(bytes.encode(@ledger)) else panic("it reads back"))
}

// The bikes that the van adds to a station's forecast.
fn Monitor.awaited(self, id: Str, at: Ticks) -> Int {
  @ledger.call_at(id, eight_am + tick * at)?.bikes else 0
}

// The bikes that Hill and Quay are forecast to have.
fn Monitor.in_an_hour(self, at: Ticks) -> List<Int> {
  ahead = Outlook.of(self, eight_am + tick * at, Zone.new_utc())
  ahead.city.map(each => Int(each.forecast.available(:bike, 60)))
}

fn follow(trip: Trip, polls: [Poll]) {
  var watch = accepted(trip), at = 0, seen_collected = 0
  for poll in polls {
    at += 1 + poll.wait
    if at >= 119 { break }
    if poll.is_after_restart { watch = watch.restarted() }
    feed_monitor(edit watch, eight_am + tick * at, trip.street(at, poll.listing))

    // The counts say nothing of a small load, so both its ends are awaited.
    if trip.load < 5 {
      expect watch.awaited("Quay", at) == -trip.load and watch.awaited("Hill", at) == trip.load
      continue
    }

    // Each end is awaited in full until most of its bikes have moved.
    if 3 * trip.collected(at) < 2 * trip.load { expect watch.awaited("Quay", at) == -trip.load }
    if 3 * trip.delivered(at) < 2 * trip.load { expect watch.awaited("Hill", at) == trip.load }

    // Unless the van is at work, the forecast has its load exactly once, and no riders from it.
    is_at_work = 0 < trip.collected(at) < trip.load or 0 < trip.delivered(at) < trip.load
    if not is_at_work and poll.listing is :both {
      expect watch.in_an_hour(at) == [trip.load, 18 - trip.load]
    }

    // It's never awaited once the counts have shown that they all did.
    if poll.listing is not :only_hill { seen_collected = trip.collected(at) }
    if seen_collected < trip.load { continue }
    expect watch.awaited("Quay", at) == 0
    if poll.listing is not :only_quay and trip.delivered(at) == trip.load {
      expect watch.awaited("Hill", at) == 0
    }
  }

  feed_monitor(edit watch, eight_am + tick * 119, trip.street(119, :both))
  if trip.load < 5 {
    now = eight_am + tick * 119
    expect watch.mark(1, now) == :pickup("Quay")
    expect watch.mark(1, now) == :delivery("Hill")
    watch.advance(now)
  }

  expect watch.ledger.ended.map(each => each.outcome) == [:confirmed]
  expect watch.in_an_hour(119) == [trip.load, 18 - trip.load]
}

test "a van that does its job is confirmed, whenever it comes and however the readings fall" (
  trip: Trip,
  polls: List<Poll>,
) {
  follow(trip, polls)
}

test "a van is confirmed on a steady feed of any pace" (trip: Trip, wait: Wait) {
  follow(trip, List.filled(119, Poll { wait, listing: :both, is_after_restart: false }))
}

// The loads that the desk suggests, reading by reading, for a full station that only Hill is within
// a van's reach of.
fn second_loads(trip: Trip) -> List<Int> {
  var state = Desk.new(accepted(trip), :assumed(20), Zone.new_utc(), eight_am), loads = List<Int>()
  for at in 1..=119 {
    feed_desk(edit state, eight_am + tick * at, trip.street(at, :both) + [("Mill", -7000, 20)])
    state.select(0)
    if state.advice is some(:send(plan)) { loads.push(plan.bikes) }
  }

  loads
}

test "the docks that a van is still filling aren't offered to a second one" {
  loads = second_loads(Trip { load: 16, to_source: 20, loading: 10, driving: 8, unloading: 10 })
  expect loads.max() == 2
}

test "a second load fits beside the first, however that one is unloaded" (trip: Trip) {
  expect second_loads(trip).all(load => trip.load + load <= 20)
}

// Nine bikes stand out from these riders even over 20 minutes: the slowest loading, with the
// longest of these gaps on each side. README.md allows a smaller load to be lost among more riders.
type Gain = Int where -9 <= it <= 9
type Gap = Int where 1 <= it <= 10
type LargeLoad = Int where 9 <= it <= 16

// Reads a station that began with 30 bikes, and to which riders bring `gain` more in an hour.
fn Ledger.read(edit self, id: Str, at: Ticks, gain: Gain, by_van: Int) {
  bikes = 30 + gain * at / 120 + by_van
  reading = Reading { at: eight_am + tick * at, counts: Counts { bikes, docks: 60 - bikes } }
  @observe(id, reading, Rates { pickups: F64(max(-gain, 0)), returns: F64(max(gain, 0)) })
}

test "a van is told from steady riders, whichever way they go" (
  times: Trip,
  load: LargeLoad,
  gap: Gap,
  quay_gain: Gain,
  hill_gain: Gain,
) {
  trip = Trip { ..times, load }
  (source, destination) = (station_at("Quay", 1000, 30, 30), station_at("Hill", 0, 30, 30))
  var book = Ledger.new()
  _ = book.accept(
    Plan { source, destination, bikes: load, pickup: 10, delivery: 19 },
    eight_am,
    eight_am,
  )
  for at in 1..=119 {
    if at % gap != 0 and at < 119 { continue }
    book.read("Quay", at, quay_gain, -trip.collected(at))
    book.read("Hill", at, hill_gain, trip.delivered(at))
    job = book.open[0]
    for (stop, moved) in [(job.pickup, trip.collected(at)), (job.delivery, trip.delivered(at))] {
      if moved == 0 { expect stop.confirmed_at is none }
      if moved == load { expect stop.confirmed_at is not none }
    }
  }
}
