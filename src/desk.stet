// The dispatcher's desk: all that's on the screen, kept up to date with the counts and the clock.
import zone { Zone }
import ./fleet { Fleet, VanSize }
import ./ledger { Outcome, is_under_way, was_just_seen }
import ./load { could_move, largest_load }
import ./monitor { Monitor }
import ./notice { Notice }
import ./outlook { Advice, Outlook, max_count_age }
import ./planner
import ./selection { RowKey, Selection, Tab }
import ./shortage { Shortage }
import ./station { Need, Snapshot }
import ./transfer { Marked, Plan, Transfer, begins, marks_one_stop }

part desk/rows, desk/choice, desk/actions

// The large parts are Frozen, since the whole state is copied for every key.
pub type Desk {
  pub readonly watch: Frozen<Monitor>,
  pub readonly ahead: Frozen<Outlook>,
  pub readonly local: Frozen<Zone>,
  pub readonly vans: Fleet,
  // When the outlook was worked out.
  pub readonly now: Moment,
  pub readonly selection: Selection = Selection.new(:stations, 0),
  // For the selected row, if that's a station or a neighborhood. It has the program's own load.
  pub readonly advice: Advice? = none,
  choice: Choice? = none,
  // What the last key did.
  pub notice: Notice? = none,
  // How often a key has restarted the view's idle timer, which is named by this number.
  pub idle_restarts: Size = 0,
  pub feed_problem: Text? = none,
  pub save_problem: Text? = none,
}
  // No counts are kept that could look younger than they are, as the clock catches up with them.
  claim if @watch.latest is some(counted) { counted.at <= @now + 5m }
  // The outlook is never behind the counts or the transfers.
  claim identical(@ahead.value, Outlook.of(@watch.value, @now, @local.value))
  claim @ahead.value.has_stations_of(@watch.latest)
  // Nor is the suggestion on the screen.
  claim if @advice is some(:send(plan)) {
    not @ahead.is_stale
      and planner.is_sound(plan, @ahead.city, @ahead.counted_at, @watch.ledger, @vans)
  }
  // It doesn't rely on counts that a van may have been in the middle of changing.
  claim if @advice is some(:send(plan)) and @watch.latest is some(counted) {
    every over in @watch.ledger.ended {
      not was_just_seen(over.transfer, plan.source.id, counted.at)
        and not was_just_seen(over.transfer, plan.destination.id, counted.at)
    }
  }
  // No reading, wait or key forgets the bikes on board a van, other than the key that sends it
  // home.
  claim every method except [send_home, update] { @watch.ledger.keeps_loads(old @watch.ledger) }
  // Once the selection has strayed, no one key changes a transfer or a van, or chooses a load.
  claim every method except [observe, advance, update] {
    if old @selection.has_strayed {
      identical(@watch, old @watch) and (@choice is none or @choice == old @choice)
    }
  }

pub fn Desk.new(take watch: Monitor, take vans: Fleet, take local: Zone, now: Moment) -> Desk {
  claim result.watch.ledger.keeps_loads(old watch.ledger)

  watch.advance(now)
  ahead = Frozen.of(Outlook.of(watch, now, local))
  var made = Desk { watch: Frozen.of(watch), ahead, local: Frozen.of(local), vans, now }
  made.refresh_advice()
  made
}

pub fn Desk.observe(edit self, snapshot: Snapshot, now: Moment) {
  claim @follows_row(old self)
  claim @follows_choice(old @choice)
  claim @watch.ledger.carries_on(old @watch.ledger, now)

  local = @local
  var problem: Text? = none
  @update(now, watch => watch.observe(snapshot, now, local.value) catch _ {
    problem = "its counts are dated {snapshot.at}, so check this computer's clock"
  })

  @feed_problem = problem
}

// Moves the outlook on at each new minute, whether or not the feed has anything new.
pub fn Desk.advance(edit self, now: Moment) {
  claim @follows_row(old self)
  claim identical(self, old self) or @follows_choice(old @choice)
  claim @watch.ledger.carries_on(old @watch.ledger, now)

  if now.round_down(1m) != @now.round_down(1m) {
    @update(now, _ => {})
  }
}

// Every change to the monitor comes through here, so that the outlook and the advice are never left
// behind, and the selection stays on its row.
inline fn Desk.update(edit self, now: Moment, change: nonblocking fn(edit Monitor)) {
  followed = @selected_key()
  @watch.edit_value(watch => {
    change(edit watch)
    watch.advance(now)
  })

  @now = now
  @ahead = Frozen.of(Outlook.of(@watch.value, now, @local.value))
  @advice = none
  @selection.follow(followed, @row_keys())
  @refresh_advice()
}

// The van of the fleet whose delivery is due first, and when.
pub fn Desk.next_delivery(self) -> (Text, Moment)? {
  var first: (Text, Moment)? = none
  for van in @vans.named() {
    stop = @watch.ledger.transfer_of(van.name)?.delivery else continue
    if stop.confirmed_at is not none { continue }
    if not (first is some((_, due)) and due <= stop.due) { first = (van.name, stop.due) }
  }

  first
}

// The local time of day.
pub fn Desk.clock(self, at: Moment) -> Text { @local.value.format("%H:%M", at) }

// Works out the selected row's advice, and forgets a number that was chosen for another suggestion.
fn Desk.refresh_advice(edit self) {
  claim @follows_choice(old @choice)

  @advice = @advice_for_selection()
  if @choice is some(made) and @suggestion_key() != made.key { @choice = none }
}

fn Desk.advice_for_selection(self) -> Advice? {
  claim if result is some(:send(plan)) {
    not @ahead.is_stale
      and planner.is_sound(plan, @ahead.city, @ahead.counted_at, @watch.ledger, @vans)
  }

  claim if result is some(:send(plan)) {
    @selected_shortage() is some(own)
      and @watch.latest is some(counted)
      and not planner.partner_of(plan, own.need).is_silent(counted.at)
  }

  claim if @selection.tab is :neighborhoods
      and @ahead.neighborhoods.get(@selection.row) is some(area) {
    result is some(given) and @ahead.value.keeps_to_one_van(area, @watch.ledger, given)
  }

  at = try @selected_shortage()
  if @selection.tab is :neighborhoods {
    return @ahead.neighborhood_advice(@watch.ledger, @ahead.neighborhoods[@selection.row], @vans)
  }

  @ahead.station_advice(@watch.ledger, at.station, at.need, @vans)
}
