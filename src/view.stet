// What the screen shows, and what each key does.
import extra/term_ui as ui
import extra/tui { Style }
import ./desk { Desk }
import ./detail
import ./lists
import ./street_map

const warning = Style { color: :red, bold: true }
const idle_time = 2m
const least_columns_for_map = 120

// This runs again after every key or timer, so it changes the state only inside a handler.
pub fn show(edit state: Desk, now: Moment) {
  heading(state, now)
  warnings(state)
  tab_bar(edit state)
  ui.with_size((columns, _) => ui.row(height: :fill, gap: 1, () => {
    ui.column(width: :fill, () => {
      lists.show(edit state)
      detail.show(state)
    })

    if columns >= least_columns_for_map and state.selected_shortage() is some(at) {
      street_map.show(state, at)
    }
  }))

  if state.load_problem() is some(problem) {
    ui.label(problem.message(), style: warning)
  } else {
    ui.label(state.notice?.message() else "", style: Style { bold: true })
  }

  keys(edit state, now)
  ui.key_help()
}

fn keys(edit state: Desk, now: Moment) {
  // All that every key does is in this one handler, since each handler costs a pass of the view.
  ui.intercept_keys(event => {
    state.notice = none
    state.idle_restarts += 1

    // The list doesn't report a key that selects the row that's selected already.
    if event is :key(:up | :down | :page_up | :page_down | :home | :end, :plain) {
      state.acknowledge_selection()
    }

    false
  })

  has_offer = state.advice is some(:send(_))
  if hears_action('a', "accept", has_offer) { state.act(:accept, now) }
  if hears_action('+', "or = more bikes", has_offer) { state.act(:add_bike, now) }
  if ui.is_pressed(:char('=')) { state.act(:add_bike, now) }
  if hears_action('-', "fewer", has_offer) { state.act(:remove_bike, now) }
  has_transfer = state.selected_open_transfer() is not none
  if hears_action('x', "cancel the transfer", has_transfer) { state.act(:cancel, now) }
  if hears_action('d', "mark a stop done", has_transfer) { state.act(:mark, now) }

  if state.selected_van() is not none and ui.is_pressed(:char('o'), help: "off or on duty") {
    state.switch_duty(now)
  }

  if state.van_to_send_home() is not none and ui.is_pressed(:char('h'), help: "empty, at depot") {
    state.send_home(now)
  }

  if ui.is_pressed(:right, help: "next list") { move_tab(edit state, 1) }
  if ui.is_pressed(:left) { move_tab(edit state, -1) }
  if ui.is_pressed(:char('q'), help: "quit") { ui.quit() }

  // A timer can't be reset, but one with a new name starts afresh. So each key renames this one.
  if ui.every("idle {state.idle_restarts}", idle_time) {
    state.notice = none
    state.go_idle()
  }
}

// The help line lists the key only while it's offered. It's heard even when it isn't, in case it
// was meant for a row that has gone.
fn hears_action(key: Char, help: Str, is_offered: Bool) -> Bool {
  if is_offered { ui.is_pressed(:char(key), help: help) } else { ui.is_pressed(:char(key)) }
}

fn move_tab(edit state: Desk, step: Int) {
  tabs = state.tabs()
  state.show_tab(tabs[(Int(state.selection.tab) + step).floor_mod(tabs.size)])
}

fn heading(state: Desk, now: Moment) {
  ui.row(gap: 2, padding: (1, 0), style: Style { reverse: true }, () => {
    ui.label("Bike Dock Outlook", style: Style { bold: true })
    ui.label(state.local.value.format("%a %H:%M", now))
    ui.spacer()
    if state.watch.latest is some(counted) {
      size = counted.stations.size.with_noun("station", "stations")
      left_out = if counted.left_out > 0 { " ({counted.left_out} left out)" } else { "" }
      ui.label("{size}{left_out}, counted {state.clock(counted.at)}")
    }
  })
}

fn warnings(state: Desk) {
  if state.feed_problem is some(problem) {
    ui.text("Can't use the feed: {problem}", style: warning)
  }

  if state.save_problem is some(problem) { ui.text("Not saved: {problem}", style: warning) }
  if state.ahead.is_stale and state.watch.latest is some(counted) {
    age = (state.now - counted.at).seconds() / 60
    ui.text("The counts are {age} minutes old, so don't rely on this outlook.", style: warning)
  }
}

fn tab_bar(edit state: Desk) {
  ui.row(gap: 3, padding: (1, 0), () => {
    for at, tab in state.tabs() {
      count = match tab {
        :stations => state.ahead.shortages.size
        :neighborhoods => state.ahead.neighborhoods.size
        :transfers => state.watch.ledger.open.size
        :vans => state.vans.named().count(van => state.watch.ledger.is_free(van.name))
      }

      style = if tab == state.selection.tab {
        Style { color: :cyan, bold: true, underline: true }
      } else {
        Style {}
      }

      ui.label("{at + 1} {tab.title} ({count})", style: style)
      if ui.is_pressed(:char(Char("1234"[at]))) { state.show_tab(tab) }
    }
  })
}
