// What the dispatcher's keys do to the transfers and the vans.
part of desk

// What the dispatcher can do to the selected row's suggestion or transfer.
pub type Action = accept | add_bike | remove_bike | cancel | mark

// The one way to take an action, so that the first after the selection has strayed is held back.
pub fn Desk.act(edit self, action: Action, now: Moment) {
  claim if old @selection.has_strayed { @only_reports(old self) } else { @follows_row(old self) }

  // Otherwise it takes that action, and no other.
  claim Desk.accept.calls.size
      + Desk.change_load.calls.size
      + Desk.cancel.calls.size
      + Desk.mark.calls.size
    <= 1
  claim if not old @selection.has_strayed {
    match action {
      :accept => Desk.accept(_, now) called
      :add_bike => Desk.change_load(_, 1) called
      :remove_bike => Desk.change_load(_, -1) called
      :cancel => Desk.cancel(_, now) called
      :mark => Desk.mark(_, now) called
    }
  }

  if @selection.has_strayed { return @report_stray() }
  match action {
    :accept => @accept(now)
    :add_bike => @change_load(1)
    :remove_bike => @change_load(-1)
    :cancel => @cancel(now)
    :mark => @mark(now)
  }
}

// Nothing has changed but the notice, and the next key will work as usual.
spec fn Desk.only_reports(self, had: Desk) -> Bool {
  selection = Selection.new(had.selection.tab, had.selection.row)
  identical(self, Desk { ..had, selection, notice: @notice })
}

// Answers a key that may have been meant for the row that the selection has left.
fn Desk.report_stray(edit self) {
  claim @only_reports(old self)

  @selection.acknowledge()
  @notice = if @selected_shortage() is some(at) {
    :moved_to_station(@ahead.city[at.station].station.name)
  } else if @selected_key() is some(:transfer(number)) {
    :moved_to_transfer(number)
  } else {
    :moved_to_nothing
  }
}

// The counts have the working bikes and the free docks for the load.
spec fn can_be_done(plan: Plan, counted: Snapshot) -> Bool {
  1 <= plan.bikes
    and any each in counted.stations {
      each.id == plan.source.id and plan.bikes <= each.counts.bikes
    }
    and any each in counted.stations {
      each.id == plan.destination.id and plan.bikes <= each.counts.docks
    }
}

// Accepts the transfer that's on the screen.
fn Desk.accept(edit self, now: Moment) {
  proved require not @selection.has_strayed
  claim if old @advice is not some(:send(_)) { identical(self, old self) } else { @choice is none }
  claim every job in old @watch.ledger.open {
    if is_under_way(job, now) { @watch.ledger.open.has(job) }
  }

  // The last condition only leaves out the last moment that a clock can hold.
  claim if (old self).offer() is some(plan)
      and now - old @ahead.counted_at <= 10m
      and now < now + 1h {
    any job in @watch.ledger.open { begins(job, plan, now) }
  }

  claim if old @advice is some(:send(plan)) {
    old @watch.latest is some(counted)
      and can_be_done(plan, counted)
      and planner.suits_van(plan, @vans, old @watch.ledger)
  }

  // The load still fits if the dispatcher has changed it.
  claim if (old self).offer() is some(plan) {
    old @watch.latest is some(counted)
      and can_be_done(plan, counted)
      and could_move(plan, plan.bikes, old @ahead.city, @vans)
  }

  // Nothing is accepted from counts that are over 10 minutes old at this very moment.
  claim if old @watch.latest is some(counted) and now - counted.at > 10m {
    every job in @watch.ledger.open { (old @watch.ledger.open).has(job) }
  }

  plan = @offer() else return
  @choice = none
  if now - @ahead.counted_at > max_count_age {
    @update(now, _ => {})
    @notice = :too_old_to_accept
    return
  }

  var number = 0
  @update(now, watch => number = watch.accept(plan, now))
  @notice = :accepted(number, plan)
}

fn Desk.cancel(edit self, now: Moment) {
  proved require not @selection.has_strayed

  // It ends the selected transfer, and no other that's still under way.
  claim every job in @watch.ledger.open { (old self).selected_open_transfer() != job.number }
  claim every job in old @watch.ledger.open {
    if (old self).selected_open_transfer() != job.number and is_under_way(job, now) {
      @watch.ledger.open.has(job)
    }
  }

  number = @selected_open_transfer() else return
  @update(now, watch => watch.cancel(number, now))
  @notice = :canceled(number)
}

// Marks one stop as done, in the selected transfer.
fn Desk.mark(edit self, now: Moment) {
  proved require not @selection.has_strayed
  spec had = old @watch.ledger
  spec chosen = (old self).selected_open_transfer()
  claim if chosen is none { identical(self, old self) }

  // That transfer gains one mark, and ends only if both stops are then done. The others go on.
  claim every job in had.open {
    if is_under_way(job, now) and chosen == job.number {
      (any after in @watch.ledger.open { marks_one_stop(job, after, now) })
        or any over in @watch.ledger.ended {
          marks_one_stop(job, over.transfer, now)
            and over.transfer.is_confirmed()
            and over.outcome is :confirmed
        }
    }
  }

  claim every job in had.open {
    if is_under_way(job, now) and chosen != job.number { @watch.ledger.open.has(job) }
  }

  number = @selected_open_transfer() else return
  var marked: Marked? = none
  @update(now, watch => marked = watch.mark(number, now))
  @notice = if marked is some(stop) { :marked(number, stop) } else { :too_late_to_mark(number) }
}

// Takes the selected van off duty, or puts it back on.
pub fn Desk.switch_duty(edit self, now: Moment) {
  van = @selected_van() else return
  @update(now, watch => watch.switch_duty(van))
  @notice = if @watch.ledger.van(van).is_on_duty { :on_duty(van) } else { :off_duty(van) }
}

// The selected van, unless it has an open transfer.
pub fn Desk.van_to_send_home(self) -> Text? {
  van = try @selected_van()
  if @watch.ledger.transfer_of(van) is none { van } else { none }
}

// Takes the dispatcher's word that the selected van is empty and back at its depot.
pub fn Desk.send_home(edit self, now: Moment) {
  // No other van's bikes are forgotten.
  claim every name: Text {
    before = (old @watch.ledger).van(name).on_board
    (old self).selected_van() == name or before == 0 or @watch.ledger.van(name).on_board == before
  }

  van = @van_to_send_home() else return
  @update(now, watch => watch.send_home(van))
  @notice = :sent_home(van)
}
