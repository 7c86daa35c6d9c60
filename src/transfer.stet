// A van transfer, and how the counts or the dispatcher confirm it.
import ./demand { Rates }
import ./forecast { Minute, VanCall, horizon_minutes }
import ./place { Pin }
import ./station { Count, Counts, Need, Station, net_used }

// From when it's accepted.
pub const lifetime = 1h

// How long a van may take over loading, and still be told from riders.
const loading_window = 10m

// A stop is confirmed before the whole load has moved, so the van is still there for a while.
const wait_after_call = 5m

// A smaller load can't be told from a few riders.
const least_countable_load = 5

// A transfer that the dispatcher hasn't accepted yet.
pub data Plan {
  source: Station,
  destination: Station,
  bikes: Count,
  pickup: Minute,
  delivery: Minute,
  // The van's name, if there's a fleet.
  van: Text? = none,
}

pub data Reading { at: Moment, counts: Counts }

// One end of a transfer.
pub data Stop {
  station_id: Text,
  name: Text,
  due: Moment,
  // The readings that a new one is compared with. The one that confirms the stop isn't added.
  recent: List<Reading>,
  confirmed_at: Moment? = none,
  // When the counts first showed their latest move that looks like the van's.
  moved_at: Moment? = none,
  // Whether it was the dispatcher who confirmed it, and not the counts.
  is_marked: Bool = false,
}

// The stop that the dispatcher has just marked, with its station's name.
pub type Marked = pickup(Text) | delivery(Text)

// The van that a transfer was given to, and where its stops are. The stations may have left the
// feed by the time that it ends.
pub data Run { van: Text, from: Pin, to: Pin }

pub data Transfer {
  number: Size,
  bikes: Count,
  accepted_at: Moment,
  pickup: Stop,
  delivery: Stop,
  // It's none if there was no fleet when the transfer was accepted.
  run: Run? = none,
}

// Whether this is the plan's transfer, as it stands when it's accepted.
pub spec fn begins(job: Transfer, plan: Plan, now: Moment) -> Bool {
  job.bikes == plan.bikes
    and job.accepted_at == now
    and begins_stop(job.pickup, plan.source, now + 1m * plan.pickup)
    and begins_stop(job.delivery, plan.destination, now + 1m * plan.delivery)
    and job.run?.van == plan.van
    and if job.run is some(run) {
      run.from == plan.source.place.pin() and run.to == plan.destination.place.pin()
    }
}

spec fn begins_stop(stop: Stop, at: Station, due: Moment) -> Bool {
  stop.station_id == at.id
    and stop.due == due
    and stop.moved_at is none
    and stop.confirmed_at is none
    and not stop.is_marked
}

// `counted_at` is when the counts in the plan were taken.
pub fn Transfer.new(number: Size, plan: Plan, counted_at: Moment, now: Moment) -> Transfer {
  Transfer {
    number,
    bikes: plan.bikes,
    accepted_at: now,
    pickup: Stop.new(plan.source, now + 1m * plan.pickup, counted_at),
    delivery: Stop.new(plan.destination, now + 1m * plan.delivery, counted_at),
    run: plan.van.map(van => Run {
      van,
      from: plan.source.place.pin(),
      to: plan.destination.place.pin(),
    }),
  }
}

fn Stop.new(at: Station, due: Moment, counted_at: Moment) -> Stop {
  Stop {
    station_id: at.id,
    name: at.name,
    due,
    recent: [Reading { at: counted_at, counts: at.counts }],
  }
}

pub fn Transfer.stops_at(self, id: Str) -> Bool {
  @pickup.station_id == id or @delivery.station_id == id
}

pub fn Transfer.uses(self, van: Str) -> Bool { @run is some(run) and run.van == van }

pub fn Transfer.expires_at(self) -> Moment { @accepted_at + lifetime }

pub fn Transfer.is_confirmed(self) -> Bool {
  @pickup.confirmed_at is not none and @delivery.confirmed_at is not none
}

pub fn Transfer.must_be_marked(self) -> Bool { @bikes < least_countable_load }

// What this transfer adds to a station's forecast.
pub fn Transfer.call_at(self, id: Str, now: Moment) -> VanCall? {
  spec is_live = now < @accepted_at + 1h
  spec awaits_pickup = @pickup.station_id == id and @pickup.confirmed_at is none
  spec awaits_delivery = @delivery.station_id == id and @delivery.confirmed_at is none
  claim (result is not none) == (is_live and (awaits_pickup or awaits_delivery))
  claim if result is some(call) {
    call.bikes == if awaits_pickup { -@bikes } else { @bikes }
  }

  // It comes in the minute that it's due, or at once if it's late.
  spec wait = (if awaits_pickup { @pickup.due } else { @delivery.due }) - now
  claim if result is some(call) and wait <= 1h {
    if wait.ms() <= 0 { call.minute == 0 } else { 0 <= call.minute * 60_000 - wait.ms() < 60_000 }
  }

  if now >= @expires_at() { return none }
  if @pickup.is_awaited_at(id) { return @pickup.call(-@bikes, now) }
  if @delivery.is_awaited_at(id) { return @delivery.call(@bikes, now) }
  none
}

// The stop that gives its station more of this.
pub fn Transfer.stop_easing(self, need: Need) -> read Stop {
  match need {
    :bike => @delivery
    :dock => @pickup
  }
}

// Whether the van has yet to bring this station what it needs.
pub fn Transfer.will_ease(self, id: Str, need: Need) -> Bool {
  @stop_easing(need).is_awaited_at(id)
}

fn Stop.is_awaited_at(self, id: Str) -> Bool { @station_id == id and @confirmed_at is none }

// A van that's late is expected at any moment.
fn Stop.call(self, bikes: Int, now: Moment) -> VanCall {
  VanCall { minute: (@due - now).ms().ceil_div(60_000).clamp(0, horizon_minutes), bikes }
}

// Whether a change in the station's counts from this time on could be the van's doing.
pub fn Transfer.may_disturb(self, id: Str, at: Moment) -> Bool {
  is_awaited = @pickup.is_awaited_at(id) or @delivery.is_awaited_at(id)
  (is_awaited and at < @expires_at()) or @van_just_called(id, at)
}

// Whether the van has been seen at the station, and may not have finished there by this time.
pub fn Transfer.van_just_called(self, id: Str, at: Moment) -> Bool {
  @pickup.van_just_called(id, at) or @delivery.van_just_called(id, at)
}

pub fn Stop.van_just_called(self, id: Str, at: Moment) -> Bool {
  @station_id == id and @confirmed_at is some(seen) and at < seen + wait_after_call
}

// Whether `after` is the same stop, whatever counts it has seen since. A confirmation is final.
spec fn continues_stop(before: Stop, after: Stop) -> Bool {
  after.station_id == before.station_id
    and after.name == before.name
    and after.due == before.due
    and after.is_marked == before.is_marked
    and (before.confirmed_at is none or after == before)
}

// Whether `after` is the same transfer, with the same van, load and expiry, whatever counts it has
// seen since. They never confirm a load of under 5 bikes.
pub spec fn continues(before: Transfer, after: Transfer) -> Bool {
  after.number == before.number
    and after.bikes == before.bikes
    and after.accepted_at == before.accepted_at
    and after.run == before.run
    and continues_stop(before.pickup, after.pickup)
    and continues_stop(before.delivery, after.delivery)
    and if before.bikes < 5 {
      after.pickup.confirmed_at == before.pickup.confirmed_at
        and after.delivery.confirmed_at == before.delivery.confirmed_at
    }
}

// Whether `after` is the same transfer, but with its first unconfirmed stop marked at this time.
pub spec fn marks_one_stop(before: Transfer, after: Transfer, now: Moment) -> Bool {
  after
    == if before.pickup.confirmed_at is none {
      Transfer { ..before, pickup: Stop { ..before.pickup, confirmed_at: now, is_marked: true } }
    } else {
      Transfer {
        ..before,
        delivery: Stop { ..before.delivery, confirmed_at: now, is_marked: true },
      }
    }
}

// Takes the dispatcher's word that the van's next stop is done.
pub fn Transfer.mark(edit self, now: Moment) -> Marked {
  proved require not @is_confirmed()
  claim marks_one_stop(old self, self, now)

  if @pickup.confirmed_at is none {
    @pickup.mark(now)
    :pickup(@pickup.name)
  } else {
    @delivery.mark(now)
    :delivery(@delivery.name)
  }
}

fn Stop.mark(edit self, now: Moment) {
  @confirmed_at = now
  @is_marked = true
}

// Whether two thirds of the load have been used up since one of the stop's recent readings.
spec fn has_moved(stop: Stop, reading: Reading, need: Need, load: Count) -> Bool {
  any earlier in stop.recent {
    earlier.at < reading.at and 3 * net_used(need, earlier.counts, reading.counts) >= 2 * load
  }
}

// Takes in a station's new counts. `riders` is the traffic that's expected there.
pub fn Transfer.observe(edit self, id: Str, reading: Reading, riders: Rates) {
  claim continues(old self, self)

  // Only a station's own counts can confirm it, and only within the hour.
  claim if id != @pickup.station_id { @pickup == old @pickup }
  claim if id != @delivery.station_id { @delivery == old @delivery }
  claim if reading.at >= @accepted_at + 1h { self == old self }

  // They have to have moved the van's way, by two thirds of the load.
  claim if @pickup.confirmed_at != old @pickup.confirmed_at { @pickup.moved_at is not none }
  claim if @delivery.confirmed_at != old @delivery.confirmed_at { @delivery.moved_at is not none }
  claim if @pickup.moved_at != old @pickup.moved_at {
    has_moved(old @pickup, reading, :bike, @bikes)
  }

  claim if @delivery.moved_at != old @delivery.moved_at {
    has_moved(old @delivery, reading, :dock, @bikes)
  }

  if reading.at >= @expires_at() or @must_be_marked() { return }
  if @pickup.is_awaited_at(id) {
    @pickup.observe(reading, @accepted_at, :bike, @bikes, riders)
  }

  if @delivery.is_awaited_at(id) {
    @delivery.observe(reading, @earliest_loading(), :dock, @bikes, riders)
  }
}

// The van can't deliver before it has loaded, which may have been just after the last reading that
// didn't show it. But riders may have hidden the loading, so nothing waits for that once it's due.
fn Transfer.earliest_loading(self) -> Moment {
  seen = @pickup.confirmed_at else return @pickup.due
  loading = min(@pickup.recent.last()?.at else seen, @pickup.due)

  // A pickup can be marked while readings from before the acceptance are still to come.
  if @pickup.is_marked { max(loading, @accepted_at) } else { loading }
}

// The van uses up `need` here, and can't have come by `earliest`. A move that seems too early is
// remembered, since the other end may yet show that the van was early too.
fn Stop.observe(
  edit self,
  reading: Reading,
  earliest: Moment,
  need: Need,
  load: Count,
  riders: Rates,
) {
  // A feed may go back after a restart, or when the clock is set back.
  @recent.retain(earlier => earlier.at < reading.at)
  start = @recent.find_last_where(earlier => shows_van(earlier, reading, need, load, riders))
  if start is some(at) { @moved_at = @recent.get(at + 1)?.at else reading.at }
  if @moved_at is some(moved) and moved > earliest {
    @confirmed_at = reading.at
  } else {
    @remember(reading)
  }
}

// Keeps the readings in the loading window, and the last one before it. The first in the window may
// have caught the van with only part of its load moved.
fn Stop.remember(edit self, reading: Reading) {
  before_window = @recent.find_last_where(earlier => reading.at - earlier.at >= loading_window)
  @recent.remove_range(0, before_window else 0)
  @recent.push(reading)
}

fn shows_van(earlier: Reading, later: Reading, need: Need, load: Count, riders: Rates) -> Bool {
  claim if result { 3 * net_used(need, earlier.counts, later.counts) >= 2 * load }

  hours = max(later.at - earlier.at, 0s).float_seconds() / 3600.0
  along = (riders.of(need) else 0.0) * hours
  against = (riders.of(need.opposite()) else 0.0) * hours

  // A drift the van's way is put down to riders. One the other way isn't added to the van's share,
  // since at an empty or a full station those riders were never served.
  by_riders = (along - against).round().to_int_clamped(0, Size.largest())
  by_van = net_used(need, earlier.counts, later.counts) - by_riders

  // Riders hide part of a load, and a van may find fewer bikes than planned, so two thirds will do.
  // But it has to be three standard deviations beyond what riders do by chance.
  by_van * 3 >= load * 2 and F64(by_van) >= 3.0 * (along + against).sqrt()
}
