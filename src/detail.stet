// The panel that explains the selected row, and says what a van could do about it.
import extra/term_ui as ui
import extra/tui { Frame, Style }
import ./desk { Desk, TransferRow }
import ./forecast { Forecast, horizon_minutes }
import ./lists
import ./outlook { Advice }
import ./shortage { Shortage }
import ./station { Counts, Station }
import ./transfer { Plan, Stop, Transfer }
import ./words

const muted = Style { dim: true }
const caution = Style { color: :yellow, bold: true }
const suggested = Style { color: :green, bold: true }
const chart_rows = 2
const bars: [Str; 9] = [" ", "▁", "▂", "▃", "▄", "▅", "▆", "▇", "█"]

pub fn show(state: Desk) {
  if state.selected_shortage() is some(at) {
    shortage_panel(state, at)
  } else if state.selection.tab is :transfers
      and state.transfer_rows().get(state.selection.row) is some(row) {
    transfer_panel(state, row)
  }
}

fn transfer_panel(state: Desk, row: TransferRow) {
  job = row.transfer
  ui.panel("Transfer {title(job)}: {words.bikes(job.bikes)}", padding: (1, 0), () => {
    stop_line(state, "Collect from", job.pickup)
    stop_line(state, "Deliver to", job.delivery)
    if row.outcome is none { ui.label(until_expiry(state, job), style: muted) }
  })
}

fn title(job: Transfer) -> Text { "#{job.number}{words.for_van(job.run?.van)}" }

fn stop_line(state: Desk, action: Str, stop: Stop) {
  progress = if stop.confirmed_at is some(seen) {
    how = if stop.is_marked { "marked by hand" } else { "the counts confirmed it" }
    "{how} at {state.clock(seen)}"
  } else {
    "due {state.clock(stop.due)}, not confirmed"
  }

  ui.text("{action} {stop.name}: {progress}.")
}

fn until_expiry(state: Desk, job: Transfer) -> Text {
  expiry = state.clock(job.expires_at())
  if job.must_be_marked() {
    "A small load's stops must be marked by hand. It expires at {expiry}."
  } else {
    "It's in the forecast until it's confirmed, or expires at {expiry}."
  }
}

fn shortage_panel(state: Desk, at: Shortage) {
  here = state.ahead.city[at.station]
  rates = state.ahead.rates[at.station]
  ui.panel(here.station.name, padding: (1, 0), () => {
    ui.label(counts_line(here.station.counts))
    if silence(state, here.station) is some(note) {
      ui.label("It has been {note}, so these counts may be wrong.", style: caution)
    }

    ui.label(
      "This hour: {rate(rates.pickups)} pickups, {rate(rates.returns)} returns",
      style: muted,
    )
    ui.canvas(height: :fixed(chart_rows + 1), (edit frame) => chart(edit frame, here.forecast))
    ui.label(walk_line(state, at), style: lists.urgency(at))
    if state.advice is some(advice) { advice_lines(state, advice) }
  })
}

fn counts_line(counts: Counts) -> Text {
  var line = "Now: {words.bikes(counts.bikes)}, {counts.docks.with_noun("free dock", "free docks")}"
  if counts.broken_bikes > 0 {
    line.add(", {counts.broken_bikes.with_noun("broken bike", "broken bikes")}")
  }

  if counts.broken_docks > 0 {
    line.add(", {counts.broken_docks.with_noun("broken dock", "broken docks")}")
  }

  if not counts.is_renting { line.add(", not renting") }
  if not counts.is_returning { line.add(", not taking returns") }
  line
}

fn silence(state: Desk, site: Station) -> Text? {
  "silent for {words.hours_and_minutes(try site.silence(state.ahead.counted_at))}"
}

fn rate(per_hour: F64?) -> Text {
  if per_hour is some(known) { known.to_fixed(1) } else { "unknown" }
}

// Bikes by the minute, from none at the bottom to full at the top.
fn chart(edit frame: Frame, projected: Forecast) {
  left = 6
  frame.put(0, 0, " full", muted)
  frame.put(0, chart_rows - 1, "empty", muted)
  usable = projected.counts.usable_docks()
  for minute, bikes in projected.bikes {
    if bikes == 0 {
      frame.put(left + minute, chart_rows - 1, "·", Style { color: :red })
      continue
    }

    eighths = (bikes * chart_rows * 8).ceil_div(usable)
    style = Style { color: if bikes == usable { :red } else { :cyan } }
    for row in 0..chart_rows {
      frame.put(left + minute, chart_rows - 1 - row, bars[(eighths - 8 * row).clamp(0, 8)], style)
    }
  }

  for minute in 0..=horizon_minutes by 15 {
    frame.put(left + minute, chart_rows, if minute == 0 { "now" } else { "+{minute}" }, muted)
  }
}

fn walk_line(state: Desk, at: Shortage) -> Text {
  walk = at.walk else return "For a time, no station at all will have a {at.need.noun}."
  name = state.ahead.city[walk.station].station.name
  "Riders would walk up to {words.distance(walk)} for a {at.need.noun}, to {name}."
}

fn advice_lines(state: Desk, advice: Advice) {
  rows = if state.vans is :listed(_) { 3 } else { 2 }
  ui.column(height: :fixed(rows), () => match advice {
    :send(plan) => suggestion(state, plan)
    :under_way(number) => {
      job = state.watch.ledger.open.first_where(each => each.number == number)
        else panic("advice only names open transfers")
      ui.label(
        "Under way: {title(job)}, {words.bikes(job.bikes)} from {job.pickup.name} to {job.delivery.name}",
        style: Style { color: :cyan },
      )
      ui.label(until_expiry(state, job), style: muted)
    }
    :van_just_called => ui.text("A van has just called, so the counts may still be changing.")
    :no_free_van => ui.text("No van is free.{next_delivery(state) else ""}")
    :nothing_fits => ui.text("No transfer would fit and arrive in time to help.")
    :counts_too_old => ui.text("The counts are too old to suggest a transfer.")
  })
}

fn next_delivery(state: Desk) -> Text? {
  (van, due) = try state.next_delivery()
  " {van} {if state.now > due { "was" } else { "is" }} due to deliver at {state.clock(due)}."
}

// Each name has a line of its own, so that a long one can't hide another.
fn suggestion(state: Desk, own: Plan) {
  plan = state.offer() else panic("advice to send a van is on offer")
  var load = words.bikes(plan.bikes)
  if plan.bikes != own.bikes { load.add(" (was {own.bikes})") }
  if plan.van is some(van) {
    ui.label("Suggested: {van} takes {load}", style: suggested)
    pickup = state.clock(state.now + 1m * plan.pickup)
    suggested_stop(state, "           at {pickup} from", plan.source)
  } else {
    suggested_stop(state, "Suggested: {load} from", plan.source)
  }

  arrival = state.clock(state.now + 1m * plan.delivery)
  suggested_stop(state, "           by {arrival} to", plan.destination)
}

// A long name is cut short, and the warning isn't.
fn suggested_stop(state: Desk, lead: Str, site: Station) {
  ui.row(gap: 1, () => {
    ui.label("{lead} {site.name}", style: suggested, width: :fill)
    if silence(state, site) is some(note) { ui.label("({note})", style: caution) }
  })
}
