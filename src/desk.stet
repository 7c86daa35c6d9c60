// The dispatcher's desk: what is on the screen and selected, and what can be done about it.
import zone { Zone }
import ./fleet { Fleet, VanSize }
import ./ledger { Outcome, is_under_way, was_just_seen }
import ./load { could_move, largest_load }
import ./monitor { Monitor }
import ./notice { Notice }
import ./outlook { Advice, Outlook, max_count_age }
import ./planner
import ./selection { RowKey, Selection, Tab }
import ./shortage { Shortage }
import ./station { Need, Snapshot }
import ./transfer { Marked, Plan, Transfer, begins, marks_one_stop }

// What makes a suggestion the same one, while its load and its times change. The stations are ids.
data SuggestionKey { tab: Tab, row: RowKey, van: Text?, source: Text, destination: Text }

// The dispatcher's number of bikes for one suggestion.
data Choice { key: SuggestionKey, bikes: VanSize }

// The large parts are Frozen, since the whole state is copied for every key.
pub type Desk {
  pub readonly watch: Frozen<Monitor>,
  pub readonly ahead: Frozen<Outlook>,
  pub readonly local: Frozen<Zone>,
  pub readonly vans: Fleet,
  // When the outlook was worked out.
  pub readonly now: Moment,
  pub readonly selection: Selection = Selection.new(:stations, 0),
  // For the selected row, if that's a station or a neighborhood. It has the program's own load.
  pub readonly advice: Advice? = none,
  choice: Choice? = none,
  // What the last key did.
  pub notice: Notice? = none,
  // How often a key has restarted the view's idle timer, which is named by this number.
  pub idle_restarts: Size = 0,
  pub feed_problem: Text? = none,
  pub save_problem: Text? = none,
}
  // No counts are kept that could look younger than they are, as the clock catches up with them.
  claim if @watch.latest is some(counted) { counted.at <= @now + 5m }
  // The outlook is never behind the counts or the transfers.
  claim identical(@ahead.value, Outlook.of(@watch.value, @now, @local.value))
  claim @ahead.value.has_stations_of(@watch.latest)
  // Nor is the suggestion on the screen.
  claim if @advice is some(:send(plan)) {
    not @ahead.is_stale
      and planner.is_sound(plan, @ahead.city, @ahead.counted_at, @watch.ledger, @vans)
  }
  // It doesn't rely on counts that a van may have been in the middle of changing.
  claim if @advice is some(:send(plan)) and @watch.latest is some(counted) {
    every over in @watch.ledger.ended {
      not was_just_seen(over.transfer, plan.source.id, counted.at)
        and not was_just_seen(over.transfer, plan.destination.id, counted.at)
    }
  }
  // No reading, wait or key forgets the bikes on board a van, other than the key that sends it
  // home.
  claim every method except [send_home, update] { @watch.ledger.keeps_loads(old @watch.ledger) }
  // Once the selection has strayed, no one key changes a transfer or a van, or chooses a load.
  claim every method except [observe, advance, update] {
    if old @selection.has_strayed {
      identical(@watch, old @watch) and (@choice is none or @choice == old @choice)
    }
  }

pub fn Desk.new(take watch: Monitor, take vans: Fleet, take local: Zone, now: Moment) -> Desk {
  claim result.watch.ledger.keeps_loads(old watch.ledger)

  watch.advance(now)
  ahead = Frozen.of(Outlook.of(watch, now, local))
  var made = Desk { watch: Frozen.of(watch), ahead, local: Frozen.of(local), vans, now }
  made.refresh_advice()
  made
}

// The dispatcher's number, which was `had`, has stayed if its suggestion has, and is otherwise
// gone.
spec fn Desk.follows_choice(self, had: Choice?) -> Bool {
  if had is some(made) and @suggestion_key() == made.key { @choice == had } else { @choice is none }
}

// The selection is marked as having strayed if it already was, or if it has left its row.
spec fn Desk.follows_row(self, had: Desk) -> Bool {
  has_left = had.selected_key() is some(key) and @selected_key() != key
  if had.selection.has_strayed or has_left { @selection.has_strayed }
}

pub fn Desk.observe(edit self, snapshot: Snapshot, now: Moment) {
  claim @follows_row(old self)
  claim @follows_choice(old @choice)
  claim @watch.ledger.carries_on(old @watch.ledger, now)

  local = @local
  var problem: Text? = none
  @update(now, watch => watch.observe(snapshot, now, local.value) catch _ {
    problem = "its counts are dated {snapshot.at}, so check this computer's clock"
  })

  @feed_problem = problem
}

// Moves the outlook on at each new minute, whether or not the feed has anything new.
pub fn Desk.advance(edit self, now: Moment) {
  claim @follows_row(old self)
  claim identical(self, old self) or @follows_choice(old @choice)
  claim @watch.ledger.carries_on(old @watch.ledger, now)

  if now.round_down(1m) != @now.round_down(1m) {
    @update(now, _ => {})
  }
}

// Every change to the monitor comes through here, so that the outlook and the advice are never left
// behind, and the selection stays on its row.
inline fn Desk.update(edit self, now: Moment, change: nonblocking fn(edit Monitor)) {
  followed = @selected_key()
  @watch.edit_value(watch => {
    change(edit watch)
    watch.advance(now)
  })

  @now = now
  @ahead = Frozen.of(Outlook.of(@watch.value, now, @local.value))
  @advice = none
  @selection.follow(followed, @row_keys())
  @refresh_advice()
}

fn Desk.selected_key(self) -> RowKey? { try @row_keys().get(@selection.row) }

fn Desk.row_keys(self) -> List<RowKey> {
  match @selection.tab {
    :stations => @ahead.shortages.map(each => @key_of(each))
    :neighborhoods => @ahead.neighborhoods.map(each => @key_of(each.center))
    :transfers => @transfer_rows().map(each => RowKey.transfer(each.transfer.number))
    :vans => @vans.named().map(each => RowKey.van(each.name))
  }
}

fn Desk.key_of(self, at: Shortage) -> RowKey {
  :shortage(@ahead.city[at.station].station.id, at.need)
}

// It has no outcome while the transfer is open.
pub data TransferRow { transfer: Transfer, outcome: Outcome? }

// The open transfers, and then the ones that have ended, each with the newest first.
pub fn Desk.transfer_rows(self) -> List<TransferRow> {
  var rows = List<TransferRow>()
  for _, job in reverse @watch.ledger.open {
    rows.push(TransferRow { transfer: job, outcome: none })
  }

  for _, over in reverse @watch.ledger.ended {
    rows.push(TransferRow { transfer: over.transfer, outcome: over.outcome })
  }

  rows
}

// The van of the fleet whose delivery is due first, and when.
pub fn Desk.next_delivery(self) -> (Text, Moment)? {
  var first: (Text, Moment)? = none
  for van in @vans.named() {
    stop = @watch.ledger.transfer_of(van.name)?.delivery else continue
    if stop.confirmed_at is not none { continue }
    if not (first is some((_, due)) and due <= stop.due) { first = (van.name, stop.due) }
  }

  first
}

// The local time of day.
pub fn Desk.clock(self, at: Moment) -> Text { @local.value.format("%H:%M", at) }

// Only a fleet has a list of vans.
pub fn Desk.tabs(self) -> List<Tab> {
  Tab.all.filter(tab => tab is not :vans or @vans is :listed(_))
}

pub fn Desk.show_tab(edit self, tab: Tab) {
  claim @follows_choice(old @choice)

  @selection = Selection.new(tab, 0)
  @refresh_advice()
}

pub fn Desk.select(edit self, row: Size) {
  claim @follows_choice(old @choice)

  @selection = Selection.new(@selection.tab, row)
  @refresh_advice()
}

// For a key that selects the row that's selected already.
pub fn Desk.acknowledge_selection(edit self) { @selection.acknowledge() }

// Works out the selected row's advice, and forgets a number that was chosen for another suggestion.
fn Desk.refresh_advice(edit self) {
  claim @follows_choice(old @choice)

  @advice = @advice_for_selection()
  if @choice is some(made) and @suggestion_key() != made.key { @choice = none }
}

// The selection follows its row, which on a screen that's left alone would scroll the worst
// shortages out of sight. But the dispatcher may be on the radio about a load, a transfer or a van.
pub fn Desk.go_idle(edit self) {
  claim @follows_row(old self)
  claim if old @choice is not none or old @selection.tab is :transfers | :vans {
    identical(self, old self)
  } else {
    @selection.row == 0
  }

  if @choice is none and @selection.tab is :stations | :neighborhoods {
    @selection.return_to_top(@row_keys())
    @refresh_advice()
  }
}

// What the dispatcher can do to the selected row's suggestion or transfer.
pub type Action = accept | add_bike | remove_bike | cancel | mark

// The one way to take an action, so that the first after the selection has strayed is held back.
pub fn Desk.act(edit self, action: Action, now: Moment) {
  claim if old @selection.has_strayed { @only_reports(old self) } else { @follows_row(old self) }

  // Otherwise it takes that action, and no other.
  claim Desk.accept.calls.size
      + Desk.change_load.calls.size
      + Desk.cancel.calls.size
      + Desk.mark.calls.size
    <= 1
  claim if not old @selection.has_strayed {
    match action {
      :accept => Desk.accept(_, now) called
      :add_bike => Desk.change_load(_, 1) called
      :remove_bike => Desk.change_load(_, -1) called
      :cancel => Desk.cancel(_, now) called
      :mark => Desk.mark(_, now) called
    }
  }

  if @selection.has_strayed { return @report_stray() }
  match action {
    :accept => @accept(now)
    :add_bike => @change_load(1)
    :remove_bike => @change_load(-1)
    :cancel => @cancel(now)
    :mark => @mark(now)
  }
}

// Answers a key that may have been meant for the row that the selection has left.
fn Desk.report_stray(edit self) {
  claim @only_reports(old self)

  @selection.acknowledge()
  @notice = if @selected_shortage() is some(at) {
    :moved_to_station(@ahead.city[at.station].station.name)
  } else if @selected_key() is some(:transfer(number)) {
    :moved_to_transfer(number)
  } else {
    :moved_to_nothing
  }
}

// Nothing has changed but the notice, and the next key will work as usual.
spec fn Desk.only_reports(self, had: Desk) -> Bool {
  selection = Selection.new(had.selection.tab, had.selection.row)
  identical(self, Desk { ..had, selection, notice: @notice })
}

fn Desk.suggestion_key(self) -> SuggestionKey? {
  some(:send(plan)) = @advice else return none
  SuggestionKey {
    tab: @selection.tab,
    row: @key_of(try @selected_shortage()),
    van: plan.van,
    source: plan.source.id,
    destination: plan.destination.id,
  }
}

// The selected station's shortage, or the one at the center of the selected neighborhood.
pub fn Desk.selected_shortage(self) -> Shortage? {
  match @selection.tab {
    :stations => try @ahead.shortages.get(@selection.row)
    :neighborhoods => (try @ahead.neighborhoods.get(@selection.row)).center
    :transfers | :vans => none
  }
}

fn Desk.advice_for_selection(self) -> Advice? {
  claim if result is some(:send(plan)) {
    not @ahead.is_stale
      and planner.is_sound(plan, @ahead.city, @ahead.counted_at, @watch.ledger, @vans)
  }

  claim if result is some(:send(plan)) {
    @selected_shortage() is some(own)
      and @watch.latest is some(counted)
      and not planner.partner_of(plan, own.need).is_silent(counted.at)
  }

  claim if @selection.tab is :neighborhoods
      and @ahead.neighborhoods.get(@selection.row) is some(area) {
    result is some(given) and @ahead.value.keeps_to_one_van(area, @watch.ledger, given)
  }

  at = try @selected_shortage()
  if @selection.tab is :neighborhoods {
    return @ahead.neighborhood_advice(@watch.ledger, @ahead.neighborhoods[@selection.row], @vans)
  }

  @ahead.station_advice(@watch.ledger, at.station, at.need, @vans)
}

// The suggestion on the screen. It has the dispatcher's number of bikes, or as many of them as fit.
pub fn Desk.offer(self) -> Plan? {
  claim (result is not none) == (@advice is some(:send(_)))

  // Only its load can differ from the program's own, and only by the dispatcher's choice.
  claim if result is some(shown) and @advice is some(:send(own)) {
    identical(shown, Plan { ..own, bikes: shown.bikes })
      and shown.bikes
        == if @choice is some(made) {
          min(made.bikes, largest_load(own, @ahead.city, @vans))
        } else {
          own.bikes
        }
  }

  // No driver is sent for bikes that won't be there, or with more than the van or the docks take.
  claim if result is some(shown) {
    1 <= shown.bikes and could_move(shown, shown.bikes, @ahead.city, @vans)
  }

  some(:send(plan)) = @advice else return none
  made = @choice else return plan
  Plan { ..plan, bikes: min(made.bikes, largest_load(plan, @ahead.city, @vans)) }
}

// The warning for while the dispatcher's number doesn't fit, which the driver may have been told.
pub fn Desk.load_problem(self) -> Notice? {
  (wanted, shown) = (try @choice?.bikes, try @offer()?.bikes)
  if shown < wanted { :load_cut(shown, wanted) } else { none }
}

// Adds this many bikes to the load on the screen, or takes them off if it's negative.
fn Desk.change_load(edit self, step: Int) {
  proved require not @selection.has_strayed

  // It changes no transfer or forecast, and nothing of the suggestion but its load.
  claim identical(self, Desk { ..old self, choice: @choice, notice: @notice })
  claim if old @advice is not some(:send(_)) { identical(self, old self) }
  claim if (old self).offer() is some(before) and @advice is some(:send(own)) {
    asked = before.bikes + step
    is_possible = 1 <= asked <= largest_load(own, @ahead.city, @vans)
    @offer() is some(after) and after.bikes == if is_possible { asked } else { before.bikes }
  }

  some(:send(own)) = @advice else return
  (some(shown), some(key)) = (@offer(), @suggestion_key()) else panic("advice is for a row")
  bikes = shown.bikes + step
  if bikes > largest_load(own, @ahead.city, @vans) {
    @notice = :no_more_fit
  } else if bikes >= 1 {
    @choice = Choice { key, bikes }
  }
}

// The counts have the working bikes and the free docks for the load.
spec fn can_be_done(plan: Plan, counted: Snapshot) -> Bool {
  1 <= plan.bikes
    and any each in counted.stations {
      each.id == plan.source.id and plan.bikes <= each.counts.bikes
    }
    and any each in counted.stations {
      each.id == plan.destination.id and plan.bikes <= each.counts.docks
    }
}

// Accepts the transfer that's on the screen.
fn Desk.accept(edit self, now: Moment) {
  proved require not @selection.has_strayed
  claim if old @advice is not some(:send(_)) { identical(self, old self) } else { @choice is none }
  claim every job in old @watch.ledger.open {
    if is_under_way(job, now) { @watch.ledger.open.has(job) }
  }

  // The last condition only leaves out the last moment that a clock can hold.
  claim if (old self).offer() is some(plan)
      and now - old @ahead.counted_at <= 10m
      and now < now + 1h {
    any job in @watch.ledger.open { begins(job, plan, now) }
  }

  claim if old @advice is some(:send(plan)) {
    old @watch.latest is some(counted)
      and can_be_done(plan, counted)
      and planner.suits_van(plan, @vans, old @watch.ledger)
  }

  // The load still fits if the dispatcher has changed it.
  claim if (old self).offer() is some(plan) {
    old @watch.latest is some(counted)
      and can_be_done(plan, counted)
      and could_move(plan, plan.bikes, old @ahead.city, @vans)
  }

  // Nothing is accepted from counts that are over 10 minutes old at this very moment.
  claim if old @watch.latest is some(counted) and now - counted.at > 10m {
    every job in @watch.ledger.open { (old @watch.ledger.open).has(job) }
  }

  plan = @offer() else return
  @choice = none
  if now - @ahead.counted_at > max_count_age {
    @update(now, _ => {})
    @notice = :too_old_to_accept
    return
  }

  var number = 0
  @update(now, watch => number = watch.accept(plan, now))
  @notice = :accepted(number, plan)
}

// The open transfer that's selected, or that serves the selected row.
pub fn Desk.selected_open_transfer(self) -> Size? {
  if @advice is some(:under_way(number)) { return number }
  if @selection.tab is not :transfers { return none }
  row = try @transfer_rows().get(@selection.row)
  if row.outcome is none { row.transfer.number } else { none }
}

fn Desk.cancel(edit self, now: Moment) {
  proved require not @selection.has_strayed

  // It ends the selected transfer, and no other that's still under way.
  claim every job in @watch.ledger.open { (old self).selected_open_transfer() != job.number }
  claim every job in old @watch.ledger.open {
    if (old self).selected_open_transfer() != job.number and is_under_way(job, now) {
      @watch.ledger.open.has(job)
    }
  }

  number = @selected_open_transfer() else return
  @update(now, watch => watch.cancel(number, now))
  @notice = :canceled(number)
}

// Marks one stop as done, in the selected transfer.
fn Desk.mark(edit self, now: Moment) {
  proved require not @selection.has_strayed
  spec had = old @watch.ledger
  spec chosen = (old self).selected_open_transfer()
  claim if chosen is none { identical(self, old self) }

  // That transfer gains one mark, and ends only if both stops are then done. The others go on.
  claim every job in had.open {
    if is_under_way(job, now) and chosen == job.number {
      (any after in @watch.ledger.open { marks_one_stop(job, after, now) })
        or any over in @watch.ledger.ended {
          marks_one_stop(job, over.transfer, now)
            and over.transfer.is_confirmed()
            and over.outcome is :confirmed
        }
    }
  }

  claim every job in had.open {
    if is_under_way(job, now) and chosen != job.number { @watch.ledger.open.has(job) }
  }

  number = @selected_open_transfer() else return
  var marked: Marked? = none
  @update(now, watch => marked = watch.mark(number, now))
  @notice = if marked is some(stop) { :marked(number, stop) } else { :too_late_to_mark(number) }
}

// The name of the van that's selected in the list of vans.
pub fn Desk.selected_van(self) -> Text? {
  if @selection.tab is :vans { (try @vans.named().get(@selection.row)).name } else { none }
}

// Takes the selected van off duty, or puts it back on.
pub fn Desk.switch_duty(edit self, now: Moment) {
  van = @selected_van() else return
  @update(now, watch => watch.switch_duty(van))
  @notice = if @watch.ledger.van(van).is_on_duty { :on_duty(van) } else { :off_duty(van) }
}

// The selected van, unless it has an open transfer.
pub fn Desk.van_to_send_home(self) -> Text? {
  van = try @selected_van()
  if @watch.ledger.transfer_of(van) is none { van } else { none }
}

// Takes the dispatcher's word that the selected van is empty and back at its depot.
pub fn Desk.send_home(edit self, now: Moment) {
  // No other van's bikes are forgotten.
  claim every name: Text {
    before = (old @watch.ledger).van(name).on_board
    (old self).selected_van() == name or before == 0 or @watch.ledger.van(name).on_board == before
  }

  van = @van_to_send_home() else return
  @update(now, watch => watch.send_home(van))
  @notice = :sent_home(van)
}
