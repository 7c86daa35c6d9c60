// Drawn vans do their job while a drawn feed watches. The tests know where the bikes really are,
// and look only at what the dispatcher is told.
import bytes
import zone { Zone }
import ./ledger { Ledger }
import ./monitor { Monitor }
import ./samples { eight_am, hill_and_quay }
import ./station { Snapshot }
import ./transfer { Plan }

// In half minutes, which is how often the feed is read.
type Ticks = Int where 0 <= it <= 119
type Wait = Int where 0 <= it <= 38
type Work = Int where 1 <= it <= 20
const tick = 30s

type Load = Int where 1 <= it <= 16

// The van takes its load from Quay to Hill, a bike at a time, and is done within the hour.
data Trip { load: Load, to_source: Wait, loading: Work, driving: Wait, unloading: Work }

fn Trip.collected(self, at: Ticks) -> Int {
  @load * (at - @to_source).clamp(0, @loading) / @loading
}

fn Trip.delivered(self, at: Ticks) -> Int {
  @load * (at - @to_source - @loading - @driving).clamp(0, @unloading) / @unloading
}

type Listing = both | quay_first | only_hill | only_quay
data Poll { wait: Wait, listing: Listing, is_after_restart: Bool }

fn Trip.snapshot(self, at: Ticks, listing: Listing) -> Snapshot {
  var counted = hill_and_quay(eight_am + tick * at, @delivered(at), 18 - @collected(at))
  match listing {
    :both => {}
    :quay_first => counted.stations.reverse()
    :only_hill => counted.stations.retain(each => each.id == "Hill")
    :only_quay => counted.stations.retain(each => each.id == "Quay")
  }

  counted
}

fn Monitor.read(edit self, counted: Snapshot) { @observe(counted, counted.at, Zone.new_utc()) }

fn accepted(trip: Trip) -> Monitor {
  var watch = Monitor.new()
  watch.read(trip.snapshot(0, :both))
  [destination, source] = trip.snapshot(0, :both).stations else panic("two stations")
  plan = Plan { source, destination, bikes: trip.load, pickup: 10, delivery: 19 }
  _ = watch.accept(plan, eight_am)
  watch
}

fn Monitor.restarted(self) -> Monitor {
  Monitor.new(@demand, bytes.try_decode<Ledger>(bytes.encode(@ledger)) else panic("it reads back"))
}

// The bikes that the van adds to a station's forecast.
fn Monitor.awaited(self, id: Str, at: Ticks) -> Int {
  @ledger.call_at(id, eight_am + tick * at)?.bikes else 0
}

fn follow(trip: Trip, polls: [Poll]) {
  var watch = accepted(trip), at = 0, seen_collected = 0
  for poll in polls {
    at += 1 + poll.wait
    if at >= 119 { break }
    if poll.is_after_restart { watch = watch.restarted() }
    watch.read(trip.snapshot(at, poll.listing))

    // Each end is awaited in full until most of its bikes have moved.
    if 3 * trip.collected(at) < 2 * trip.load { expect watch.awaited("Quay", at) == -trip.load }
    if 3 * trip.delivered(at) < 2 * trip.load { expect watch.awaited("Hill", at) == trip.load }

    // It's never awaited once the counts have shown that they all did.
    if poll.listing is not :only_hill { seen_collected = trip.collected(at) }
    if seen_collected < trip.load { continue }
    expect watch.awaited("Quay", at) == 0
    if poll.listing is not :only_quay and trip.delivered(at) == trip.load {
      expect watch.awaited("Hill", at) == 0
    }
  }

  watch.read(trip.snapshot(119, :both))
  expect watch.ledger.ended.map(each => each.outcome) == [:confirmed]
}

test "a van that does its job is confirmed, whenever it comes and however the readings fall" (
  trip: Trip,
  polls: List<Poll>,
) {
  follow(trip, polls)
}

test "a van is confirmed on a steady feed of any pace" (trip: Trip, wait: Wait) {
  follow(trip, List.filled(119, Poll { wait, listing: :both, is_after_restart: false }))
}
