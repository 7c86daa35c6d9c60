// The transfers that have been accepted, and how they've left the vans.
import bytes { Bytes }
import ./demand { Rates }
import ./forecast { VanCall }
import ./transfer { Marked, Plan, Reading, Transfer, begins, continues, marks_one_stop }
import ./van_state { VanState, is_left_by }

// How long a transfer stays on the screen after it ends.
const history_time = 2h

pub type Outcome = confirmed | expired | canceled
pub data Ended { transfer: Transfer, outcome: Outcome, at: Moment }

// Both lists have the oldest first.
pub type Ledger {
  pub readonly open: List<Transfer>,
  pub readonly ended: List<Ended>,
  last_number: Size,
  // By name, with those that aren't in this run's fleet. One that's missing is as it started.
  vans: Map<Text, VanState> = Map(),
}
  // No station is in two open transfers. So its bikes and docks are promised only once, and one
  // jump in its counts can't confirm two.
  // allow(slow-guard): each open transfer is a key that the dispatcher pressed in the last hour.
  claim every i in 0..@open.size {
    every j in 0..i {
      not @open[j].stops_at(@open[i].pickup.station_id)
        and not @open[j].stops_at(@open[i].delivery.station_id)
    }
  }
  // No two have the same number, so canceling one can't take another.
  // allow(slow-guard): they're few, as above.
  claim every i in 0..@open.size {
    @open[i].number <= @last_number and every j in 0..i { @open[j].number != @open[i].number }
  }
  // No van is in two open transfers, and one that's in any set out empty.
  // allow(slow-guard): they're few, as above.
  claim every i in 0..@open.size {
    if @open[i].run is some(run) {
      (@vans.get(run.van)?.on_board else 0) == 0 and every j in 0..i { not @open[j].uses(run.van) }
    }
  }
  // Bikes that were left on board stay there, and so does their van, until it's sent home.
  claim every method except [send_home] { @keeps_loads(old self) }

pub Ledger is Bytes

pub fn Ledger.new() -> Ledger { Ledger { open: [], ended: [], last_number: 0 } }

pub fn Ledger.is_engaged(self, id: Str) -> Bool { @open.any(each => each.stops_at(id)) }

pub fn Ledger.transfer_at(self, id: Str) -> read Transfer? {
  @open.first_where(each => each.stops_at(id))
}

pub fn Ledger.van(self, name: Str) -> VanState { @vans.get(name) else VanState {} }

pub fn Ledger.transfer_of(self, van: Str) -> read Transfer? {
  @open.first_where(each => each.uses(van))
}

pub fn Ledger.is_free(self, van: Str) -> Bool {
  spec is_busy = any job in @open { job.run is some(run) and run.van == van }
  claim result == (@van(van).is_on_duty and @van(van).on_board == 0 and not is_busy)

  @van(van).is_on_duty and @van(van).on_board == 0 and @transfer_of(van) is none
}

pub spec fn Ledger.keeps_loads(self, had: Ledger) -> Bool {
  every name: Text {
    (before, after) = (had.van(name), @van(name))
    before.on_board == 0
      or (after.on_board == before.on_board and after.last_stop == before.last_stop)
  }
}

// Each van whose transfer is no longer open is as that transfer left it.
spec fn Ledger.follows_vans(self, had: Ledger) -> Bool {
  every job in had.open {
    if job.run is some(run) and not @open.has(job) {
      is_left_by(job, run, had.van(run.van), @van(run.van))
    }
  }
}

pub fn Ledger.call_at(self, id: Str, now: Moment) -> VanCall? {
  // No open transfer is hidden by another, and nothing else reaches the forecast.
  claim every each in @open {
    if each.stops_at(id) { result == each.call_at(id, now) }
  }

  claim if not @is_engaged(id) { result is none }

  (try @transfer_at(id)).call_at(id, now)
}

pub spec fn was_just_seen(job: Transfer, id: Str, at: Moment) -> Bool {
  any stop in [job.pickup, job.delivery] {
    stop.station_id == id and stop.confirmed_at is some(seen) and at < seen + 5m
  }
}

// A transfer ends before its whole load has moved. This says whether the van of one that has ended
// may have been at work at the station when these counts were taken.
pub fn Ledger.van_just_called(self, id: Str, counted_at: Moment) -> Bool {
  claim result == any over in @ended { was_just_seen(over.transfer, id, counted_at) }

  @ended.any(each => each.transfer.van_just_called(id, counted_at))
}

pub fn Ledger.may_disturb(self, id: Str, at: Moment) -> Bool {
  // It's true while a van is awaited, and for 5 minutes after it's seen, however its transfer ends.
  claim if @call_at(id, at) is not none { result }
  claim every job in @open {
    if was_just_seen(job, id, at) { result }
  }

  claim every over in @ended {
    if was_just_seen(over.transfer, id, at) { result }
  }

  // Ending a transfer changes nothing about the time before that.
  claim every over in @ended {
    if at < over.at and over.transfer.call_at(id, at) is not none { result }
  }

  @open.any(each => each.may_disturb(id, at))
    or @ended.any(each => at < each.at and each.transfer.may_disturb(id, at))
    or @van_just_called(id, at)
}

// Returns the new transfer's number.
pub fn Ledger.accept(edit self, plan: Plan, counted_at: Moment, now: Moment) -> Size {
  require not @is_engaged(plan.source.id), not @is_engaged(plan.destination.id)
  require if plan.van is some(van) { @is_free(van) }
  claim @open.size == old @open.size + 1 and @open[..old @open.size] == old @open
  claim @open.last() is some(added) and added.number == result and begins(added, plan, now)

  @last_number += 1
  @open.push(Transfer.new(@last_number, plan, counted_at, now))
  @last_number
}

pub fn Ledger.observe(edit self, id: Str, reading: Reading, riders: Rates) {
  // A reading changes no transfer's terms, and nothing at all at another station.
  claim @open.size == old @open.size and @ended == old @ended
  claim every i, before in old @open {
    continues(before, @open[i])
      and (id == before.pickup.station_id or @open[i].pickup == before.pickup)
      and (id == before.delivery.station_id or @open[i].delivery == before.delivery)
  }

  at = @open.find_where(each => each.stops_at(id)) else return
  @open[at].observe(id, reading, riders)
}

pub fn Ledger.cancel(edit self, number: Size, now: Moment) {
  // That transfer ends, and the others go on as they were.
  claim every each in @open { each.number != number and (old @open).has(each) }
  claim every each in old @open { each.number == number or @open.has(each) }
  claim @follows_vans(old self)

  at = @open.find_where(each => each.number == number) else return
  job = @open.remove(at)
  release_van(edit @vans, job)
  @ended.push(Ended { transfer: job, outcome: :canceled, at: now })
}

fn release_van(edit vans: Map<Text, VanState>, job: Transfer) {
  run = job.run else return
  vans[run.van] = (vans.get(run.van) else VanState {}).after(job, run)
}

// Marks the transfer's next stop as done. Returns none if it's no longer under way.
pub fn Ledger.mark(edit self, number: Size, now: Moment) -> Marked? {
  claim @open.size == old @open.size and @ended == old @ended
  claim every i, before in old @open {
    if before.number == number and is_under_way(before, now) {
      marks_one_stop(before, @open[i], now)
    } else {
      @open[i] == before
    }
  }

  at = try @open.find_where(each => each.number == number)
  if ending(@open[at], now) is not none { return none }
  @open[at].mark(now)
}

// What readings and the passing of time may do to the ledger, which was `had`. They start no
// transfer, and change none's terms. They end one only if it's confirmed, or its hour is up.
pub spec fn Ledger.carries_on(self, had: Ledger, now: Moment) -> Bool {
  starts_none = every after in @open {
    any before in had.open { continues(before, after) }
  }

  loses_none = every before in had.open {
    now >= before.accepted_at + 1h
      or (any after in @open { continues(before, after) })
      or any over in @ended {
        continues(before, over.transfer) and over.transfer.is_confirmed() and over.at == now
      }
  }

  starts_none and loses_none
}

pub spec fn is_under_way(job: Transfer, now: Moment) -> Bool {
  now < job.accepted_at + 1h
    and (job.pickup.confirmed_at is none or job.delivery.confirmed_at is none)
}

// Ends the transfers that have been confirmed or have expired.
pub fn Ledger.end_finished(edit self, now: Moment) {
  claim @follows_vans(old self)
  claim every each in @open { is_under_way(each, now) and (old @open).has(each) }
  claim every each in old @open {
    if is_under_way(each, now) { @open.has(each) }
  }

  claim every each in old @open {
    if each.is_confirmed() {
      @ended.has(Ended { transfer: each, outcome: :confirmed, at: now })
    }
  }

  claim every over in old @ended {
    if now - over.at < 2h { @ended.has(over) }
  }

  release_vans(edit @vans, @open, now)
  for each in @open {
    if ending(each, now) is some((outcome, at)) {
      @ended.push(Ended { transfer: each, outcome, at })
    }
  }

  @open.retain(each => ending(each, now) is none)
  @ended.retain(each => now - each.at < history_time)
}

spec fn state_in(vans: Map<Text, VanState>, name: Str) -> VanState {
  vans.get(name) else VanState {}
}

// Releases the vans of the transfers that end now.
fn release_vans(edit vans: Map<Text, VanState>, open: [Transfer], now: Moment) {
  proved require every i in 0..open.size {
    if open[i].run is some(run) {
      every j in 0..i { not open[j].uses(run.van) }
    }
  }

  claim has_released(open, old vans, vans, now)

  for at, job in open {
    invariant has_released(open[..at], old vans, vans, now)

    if ending(job, now) is not none { release_van(edit vans, job) }
  }
}

// The vans of the jobs that end are as those left them, and no other van has changed.
spec fn has_released(
  jobs: [Transfer],
  had: Map<Text, VanState>,
  has: Map<Text, VanState>,
  now: Moment,
) -> Bool {
  released = every job in jobs {
    if job.run is some(run) and not is_under_way(job, now) {
      is_left_by(job, run, state_in(had, run.van), state_in(has, run.van))
    }
  }

  released and every name: Text {
    has.get(name) == had.get(name)
      or any job in jobs { job.uses(name) and not is_under_way(job, now) }
  }
}

fn ending(job: Transfer, now: Moment) -> (Outcome, Moment)? {
  if job.is_confirmed() { return (:confirmed, now) }
  if now >= job.expires_at() { (:expired, job.expires_at()) } else { none }
}

// The transfers and the other vans are as they were.
spec fn Ledger.changes_only(self, van: Str, had: Ledger) -> Bool {
  @open == had.open and every other: Text { other == van or @van(other) == had.van(other) }
}

// Takes the van off duty, or puts it back on.
pub fn Ledger.switch_duty(edit self, van: Str) {
  spec before = (old self).van(van)
  claim @van(van) == VanState { ..before, is_on_duty: not before.is_on_duty }
  claim @changes_only(van, old self)

  had = @van(van)
  @vans[van] = VanState { ..had, is_on_duty: not had.is_on_duty }
}

// Takes the dispatcher's word that the van is empty and at its depot, unless it has a transfer.
pub fn Ledger.send_home(edit self, van: Str) {
  spec before = (old self).van(van)
  claim if any job in @open { job.uses(van) } {
    @van(van) == before
  } else {
    @van(van) == VanState { last_stop: none, on_board: 0, is_on_duty: before.is_on_duty }
  }

  claim @changes_only(van, old self)

  if @transfer_of(van) is not none { return }
  @vans[van] = VanState { is_on_duty: @van(van).is_on_duty }
}
