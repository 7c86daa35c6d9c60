// All that's known about the system, and what a new reading does to it.
import zone { Zone }
import ./demand { Demand }
import ./hour { Hour }
import ./ledger { Ledger, is_under_way }
import ./station { Counts, Need, Snapshot }
import ./tally { GapSeconds }
import ./transfer { Marked, Plan, Reading, continues }

// How far the feed's clock may be ahead of this computer's.
const max_clock_lead = 5m

pub type Monitor {
  pub readonly demand: Demand,
  pub readonly ledger: Ledger,
  pub readonly latest: Snapshot?,
}
  claim every method except [send_home] { @ledger.keeps_loads(old @ledger) }

pub data FromTheFuture {}

pub fn Monitor.new(
  take demand: Demand = Demand.new(),
  take ledger: Ledger = Ledger.new(),
) -> Monitor {
  Monitor { demand, ledger, latest: none }
}

// Whether a rider would have found what they came for at this station.
spec fn serves(counted: Snapshot, id: Str, need: Need) -> Bool {
  any each in counted.stations { each.id == id and each.counts.available(need) > 0 }
}

// Unless both readings had something to offer, no time is added to a station's evidence, and no
// trip is taken away. So nothing makes it look less wanted.
spec fn ignores_time_out(had: Demand, has: Demand, last: Snapshot?, next: Snapshot) -> Bool {
  every id: Text, need: Need, at: Hour {
    (before, after) = (had.evidence(id, need, at), has.evidence(id, need, at))
    (last is some(counted) and serves(counted, id, need) and serves(next, id, need))
      or (after.watched_seconds == before.watched_seconds and after.trip_parts >= before.trip_parts)
  }
}

spec fn hears_from(counted: Snapshot, id: Str) -> Bool {
  any each in counted.stations { each.id == id and not each.is_silent(counted.at) }
}

// A station's evidence changes only if it's in both readings, and is silent in neither.
spec fn ignores_silence(had: Demand, has: Demand, last: Snapshot?, next: Snapshot) -> Bool {
  every id: Text, need: Need, at: Hour {
    (last is some(counted) and hears_from(counted, id) and hears_from(next, id))
      or has.evidence(id, need, at) == had.evidence(id, need, at)
  }
}

// Takes in the feed's counts, unless they're no newer than the last ones. Counts that are dated
// ahead of the clock are refused, since every true reading would then look old.
pub fn Monitor.observe(edit self, take snapshot: Snapshot, now: Moment, local: Zone) {
  claim ignores_time_out(old @demand, @demand, old @latest, snapshot)
  claim ignores_silence(old @demand, @demand, old @latest, snapshot)
  claim @ledger.carries_on(old @ledger, now)

  if snapshot.at > now + max_clock_lead { fail FromTheFuture {} }

  // If the last reading is in the future, the clock has been set back, and it's no use as a guide.
  if @latest is some(last) and snapshot.at <= last.at <= now + max_clock_lead { return }
  @learn(snapshot, local)
  @look_for_vans(snapshot, local)
  @latest = snapshot
  @advance(now)
}

fn Monitor.learn(edit self, snapshot: Snapshot, local: Zone) {
  claim ignores_time_out(old @demand, @demand, @latest, snapshot)
  claim ignores_silence(old @demand, @demand, @latest, snapshot)

  // What a van may have moved is never taken for riders.
  claim every id: Text, need: Need, at: Hour {
    if @latest is some(last) and @ledger.may_disturb(id, last.at) {
      @demand.evidence(id, need, at) == (old @demand).evidence(id, need, at)
    }
  }

  last = @latest else return
  seconds = GapSeconds.of((snapshot.at - last.at).seconds()) else return
  at = Hour.at(last.at, local)
  heard = last.stations.filter(each => each.silence(last.at) is none)
  earlier: Map<Text, Counts> = Map.of(heard, each => (each.id, each.counts))
  for each in snapshot.stations {
    if each.counts.is_shut_down() or each.silence(snapshot.at) is not none { continue }
    if earlier.get(each.id) is some(before) and not @ledger.may_disturb(each.id, last.at) {
      @demand.record(each.id, at, before, each.counts, seconds)
    }
  }
}

fn Monitor.look_for_vans(edit self, snapshot: Snapshot, local: Zone) {
  claim @ledger.open.size == old @ledger.open.size
  claim every i, before in old @ledger.open { continues(before, @ledger.open[i]) }

  if @ledger.open.is_empty() { return }
  (city, at) = (@demand.city_profile(), Hour.at(snapshot.at, local))

  // A pickup comes before its delivery, which depends on it, since one reading may show both.
  stops = @ledger.open.map(job => job.pickup.station_id)
    + @ledger.open.map(job => job.delivery.station_id)
  for id in stops {
    site = snapshot.stations.first_where(each => each.id == id) else continue
    if site.counts.is_shut_down() { continue }
    @ledger.observe(
      id,
      Reading { at: snapshot.at, counts: site.counts },
      @demand.rates(city, id, at),
    )
  }
}

// Transfers expire by the clock, even while the feed is down.
pub fn Monitor.advance(edit self, now: Moment) {
  @ledger.end_finished(now)

  // Once the clock has been set back past the counts, there's no telling how old they are.
  if @latest is some(last) and last.at > now + max_clock_lead { @latest = none }
}

// Returns the transfer's number.
pub fn Monitor.accept(edit self, plan: Plan, now: Moment) -> Size {
  proved require not @ledger.is_engaged(plan.source.id), not @ledger.is_engaged(plan.destination.id)
  proved require if plan.van is some(van) { @ledger.is_free(van) }

  counted_at = @latest?.at else panic("a plan is made from a reading")

  // allow(slow-guard): this runs once for a key press, over the few open transfers.
  @ledger.accept(plan, counted_at, now)
}

pub fn Monitor.cancel(edit self, number: Size, now: Moment) { @ledger.cancel(number, now) }

pub fn Monitor.mark(edit self, number: Size, now: Moment) -> Marked? { @ledger.mark(number, now) }

pub fn Monitor.switch_duty(edit self, van: Str) { @ledger.switch_duty(van) }

pub fn Monitor.send_home(edit self, van: Str) { @ledger.send_home(van) }
