// A Session runs the view with no terminal.
import zone { Zone }
import ./fleet { Fleet, Van }
import ./monitor { Monitor }
import ./station { Need, Snapshot }
import ./testing/samples {
  Few, Sketch, Spot, city_of, desk_at_eight, eight_am, feed_desk, hill_and_quay, short_of,
  snapshot_of, station_at, three_shortages, three_stations, two_pairs, van_at,
}

// Returns the text on the screen after these keys are typed, with each run of spaces made one.
fn screen_after(edit state: Desk, keys: Str, size: (Int, Int) = (80, 24)) -> Text {
  var session = ui.Session.new(size)
  session.send_keys(keys)
  now = state.now
  frame = session.render((edit provider) => with ui.View = edit provider { show(edit state, now) })
  frame.text().lines().map(line => line.words().list().join(" ")).join("\n")
}

test "stations are listed with the longest walk first" {
  var state = three_shortages()
  screen = screen_after(edit state, "")
  expect screen.starts_with("Bike Dock Outlook Fri 08:00 3 stations, counted 08:00")
  expect screen.contains(
    "1.0 km Hill empty now 0 20 0\n100 m Mill empty now 0 20 0\n100 m Quay full now 20 0 0"
  )
}

test "a digit or an arrow chooses the tab" {
  var state = three_shortages()
  screen = screen_after(edit state, each("2", "\x1b[C", "\x1b[D\x1b[D"))
  expect screen.contains("1.0 km Hill no bike now 1 0") and not screen.contains("Mill empty")
}

test "an empty list only says that all is well if there are counts" {
  var state = Desk.new(Monitor.new(), :assumed(12), Zone.new_utc(), eight_am)
  expect screen_after(edit state, "").contains("There are no counts yet.")
  feed_desk(edit state, eight_am, three_stations(5, 5, 5))
  expect screen_after(edit state, "").contains("No station is expected to be empty or full.")
}

test "old counts are pointed out" {
  var state = three_shortages()
  state.advance(eight_am + 25m)
  expect screen_after(edit state, "").contains("The counts are 25 minutes old")
}

test "a transfer shows what it's waiting for" {
  var state = three_shortages()
  state.accept(eight_am)
  expect screen_after(edit state, "3").contains("#1 10 Quay Hill pickup due 08:10")
  state.advance(eight_am + 11m)
  expect screen_after(edit state, "").contains("pickup is late")
  feed_desk(edit state, eight_am + 12m, three_stations(0, 0, 10))
  expect screen_after(edit state, "").contains("delivery due 08:19")
  feed_desk(edit state, eight_am + 20m, three_stations(10, 0, 10))
  expect screen_after(edit state, "").contains("#1 10 Quay Hill confirmed")
}

test "the selected station is explained" {
  var state = three_shortages(), snapshot = snapshot_of(eight_am + 1m, three_stations(0, 0, 20))
  snapshot.stations[0].counts.broken_bikes = 1
  snapshot.stations[0].counts.broken_docks = 3
  state.observe(snapshot, eight_am + 1m)
  screen = screen_after(edit state, "")
  expect screen.contains("Now: 0 bikes, 20 free docks, 1 broken bike, 3 broken docks")
  expect screen.contains("This hour: unknown pickups")
  expect screen.contains("Riders would walk up to 1.0 km for a bike, to Quay.")
  expect screen.contains("Suggested: 10 bikes from Quay") and screen.contains("by 08:20 to Hill")
}

test "a accepts the selected row's suggestion, which shows in the chart, and x cancels it" {
  var state = three_shortages()
  screen = screen_after(edit state, "\x1b[Ba")
  expect screen.contains("Accepted #1: 10 bikes from Quay to Mill.")
  expect screen.contains("Under way: #1") and screen.contains("expires at 09:00")
  expect screen.contains("empty {"·".repeat(16)}{"█".repeat(45)}")
  expect screen_after(edit state, each("x", "3x")).contains("Canceled #1.")
  expect state.watch.ledger.open.is_empty()
}

test "a screen that's left alone goes back to the worst shortage" {
  var state = three_shortages(), session = ui.Session.new((80, 24))
  for (keys, wait, row) in [
    ("\x1b[B", 0s, 1),
    ("", 90s, 1),
    ("\x1b[B", 0s, 2),
    ("", 90s, 2),
    ("", 31s, 0),
  ] {
    session.send_keys(keys)
    session.advance(wait)
    _ = session.render((edit provider) => with ui.View = edit provider {
      show(edit state, eight_am)
    })

    expect state.selected == row
  }
}

test "no keys upset it, at any size" (choices: List<u8>, columns: u8, rows: u8) {
  var state = three_shortages(), session = ui.Session.new((columns, rows % 50))
  for choice in choices.first_items(20) {
    _ = session.render((edit provider) => with ui.View = edit provider {
      show(edit state, eight_am)
    })

    events = session.active_events()
    if session.has_quit() { break }
    session.send_event(events[choice % events.size])
  }

  expect state.watch.ledger.open.size <= 1
}

test "a wide screen has a map of the selected station's surroundings" {
  var state = three_shortages()
  expect not screen_after(edit state, "").contains("Map")

  // From west to east: Hill, the van's stop at Quay, and Mill.
  expect screen_after(edit state, "", (130, 30)).contains("│ ○ V○ │")
}

test "a full station that isn't renting is drawn full, and a closed neighbor isn't" {
  var state = three_shortages(), counted = snapshot_of(eight_am + 20m, three_stations(20, 5, 3))
  counted.stations[0].counts.is_renting = false
  counted.stations[1].counts.is_returning = false
  state.observe(counted, counted.at)
  screen = screen_after(edit state, "", (130, 30))
  expect screen.contains("Hill full now")
  expect screen.contains(each("full {"█".repeat(61)}", "│ ● ×• │"))
}

test "the chart and the map agree with the row, whatever state its station is in" (sketch: Sketch) {
  var site = city_of([sketch])[0].station, state = three_shortages()
  if each(false, true) { site.counts.bikes = 0 } else { site.counts.docks = 0 }
  state.observe(Snapshot { at: eight_am + 20m, stations: [site] }, eight_am + 20m)
  state.select(each(0, 1))
  at = state.selected_shortage() else return
  screen = screen_after(edit state, "", (130, 30))
  expect screen.contains(if at.need is :bike { "│ ○ │" } else { "│ ● │" })
  expect screen.contains(if site.counts.bikes == 0 { "empty ···" } else { "full ███" })
}

test "a station that a van has just called at says why it isn't offered another yet" {
  var state = three_shortages()
  state.accept(eight_am)
  for (minute, hill) in [(20, 10), (24, 0)] {
    now = eight_am + 1m * minute
    feed_desk(edit state, now, three_stations(hill, 10, 10))
  }

  expect screen_after(edit state, "").contains("A van has just called")
  feed_desk(edit state, eight_am + 25m, three_stations(0, 10, 10))
  expect screen_after(edit state, "").contains("Suggested: 8 bikes from Quay")
}

fn accepted_from(quay: Int) -> Desk {
  var state = desk_at_eight(hill_and_quay(0, quay))
  state.accept(eight_am)
  state
}

test "d is offered wherever x is, and says which stop it marked" {
  var state = accepted_from(18)
  expect screen_after(edit state, each("1", "2", "3"))
    .contains("x cancel the transfer d mark a stop done")
  expect screen_after(edit state, "d").contains("Marked as done: #1's pickup at Quay.")
  screen = screen_after(edit state, "d")
  expect screen.contains("Marked as done: #1's delivery to Hill.")
  expect not screen.contains("x cancel") and not screen.contains("d mark")
}

test "the counts confirm a delivery after a marked pickup, though the source's entry lags" {
  var state = accepted_from(18)
  _ = screen_after(edit state, "3d")
  feed_desk(edit state, eight_am + 1m, hill_and_quay(10, 18))
  screen = screen_after(edit state, "")
  expect screen.contains("#1 10 Quay Hill confirmed")
  expect screen.contains("Collect from Quay: marked by hand at 08:00.")
  expect screen.contains("Deliver to Hill: the counts confirmed it at 08:01.")
}

test "a marked delivery changes no count, and its station waits five minutes for another van" {
  var state = accepted_from(18)
  _ = screen_after(edit state, "3d")
  state.advance(eight_am + 2m)
  screen = screen_after(edit state, "d1")
  expect screen.contains("Hill empty now 0 20") and screen.contains("empty {"·".repeat(61)}")
  state.observe(snapshot_of(eight_am + 7m - 1s, hill_and_quay(0, 18)), eight_am + 7m)
  expect state.advice == :van_at_work
  feed_desk(edit state, eight_am + 7m, hill_and_quay(0, 18))
  expect screen_after(edit state, "").contains("Suggested: 10 bikes from Quay")
}

test "two riders at each end don't pass for a van of three, and nor do three" {
  var state = accepted_from(5)
  moved = each(2, 3)
  feed_desk(edit state, eight_am + 1m, hill_and_quay(0, 5 - moved))
  feed_desk(edit state, eight_am + 2m, hill_and_quay(moved, 5 - moved))
  screen = screen_after(edit state, "3")
  expect screen.contains("#1 3 Quay Hill pickup due") and screen.count("not confirmed") == 2
  expect screen.contains("stops must be marked by hand")
}

test "only a small load that's under way says that its stops must be marked" {
  load = each(4, 5)
  var state = accepted_from(load + 2)
  expect screen_after(edit state, each("1", "2", "3")).contains("must be marked") == (load == 4)
  expect not screen_after(edit state, each("x", "dd")).contains("must be marked")
}

test "the counts confirm a van of five" {
  var state = accepted_from(7)
  feed_desk(edit state, eight_am + 1m, hill_and_quay(0, 3))
  feed_desk(edit state, eight_am + 2m, hill_and_quay(4, 3))
  screen = screen_after(edit state, "3")
  expect screen.contains("#1 5 Quay Hill confirmed") and screen.count("the counts confirmed") == 2
}

test "a silent station gets a van for its own shortage, with a warning" {
  (hill, quay, listed, stop) = each(
    (0, 18, "Hill empty now", "10 bikes from Quay │\n│ by 08:20 to Hill"),
    (20, 2, "Hill full now", "10 bikes from Hill"),
  )
  var state = three_shortages(), counted = snapshot_of(eight_am + 1m, hill_and_quay(hill, quay))
  age = each(60m, 3h)
  counted.stations[0].reported_at = counted.at - age
  state.observe(counted, counted.at)
  screen = screen_after(edit state, "\x1b[H")
  expect screen.contains(listed) and screen.contains(stop)
  expect screen.contains("It has been silent for 3 hours") == (age == 3h)
  expect screen.contains("{stop} (silent for 3 hours)") == (age == 3h)
  expect screen.count("silent") == if age == 3h { 2 } else { 0 }
}

test "a neighborhood's suggestion warns of a silent station that isn't its center" {
  var state = three_shortages(), counted = snapshot_of(eight_am + 20m, hill_and_quay(0, 18))
  counted.stations[0].counts.docks = 2
  counted.stations.push(station_at("Lane", 100, 0, 20))
  counted.stations[2].reported_at = counted.at - 90m
  state.observe(counted, counted.at)
  screen = screen_after(edit state, "2")
  expect screen.contains("to Lane (silent for 1 hour 30 min)") and screen.count("silent") == 1
}

test "a silent station with a long name fits 80 by 24, beside other warnings" {
  var state = three_shortages(), counted = snapshot_of(eight_am + 1m, hill_and_quay(0, 18))
  counted.stations[0].name = "Hill ".repeat(30)
  counted.stations[0].reported_at = counted.at - 24h + 1m
  state.observe(counted, counted.at)
  state.feed_problem = "it's down ".repeat(12)
  state.save_problem = "the disk is full"
  screen = screen_after(edit state, "")
  expect screen.count("silent for 23 hours 59 min") == 2
  expect screen.contains(each("the disk is full", "empty now 0 20", "╰", "a accept", "q quit"))
}

fn blue() -> Van { van_at("Blue", 3900, 20) }

test "a suggestion names its van and both times, and so does the transfer once it's accepted" {
  var state = desk_at_eight(hill_and_quay(), :listed([blue(), van_at("Red", 1400, 5)]))
  expect screen_after(edit state, "")
    .contains("Suggested: Blue takes 10 bikes │\n│ at 08:14 from Quay │\n│ by 08:23 to Hill")
  screen = screen_after(edit state, "a")
  expect screen.contains("Accepted #1 for Blue: 10 bikes from Quay to Hill.")
  expect screen.contains("Under way: #1 for Blue, 10 bikes from Quay to Hill")
  expect screen.contains("empty {"·".repeat(23)}{"█".repeat(38)}")
  details = screen_after(edit state, "3")
  expect details.contains("Transfer #1 for Blue: 10 bikes")
  expect details.contains("Quay: due 08:14") and details.contains("Hill: due 08:23")
}

test "a van's suggestion fits 80 by 24, with long names and warnings" {
  name = "車".repeat(12)
  var state = desk_at_eight(hill_and_quay(), :listed([van_at(name, 0, 20)]))
  var counted = snapshot_of(eight_am + 1m, hill_and_quay(20, 2))
  counted.stations[0].name = "Hill ".repeat(30)
  counted.stations[0].reported_at = counted.at - 24h + 1m
  state.observe(counted, counted.at)
  state.feed_problem = "it's down ".repeat(12)
  state.save_problem = "the disk is full"
  screen = screen_after(edit state, "")
  expect screen.count("silent for 23 hours 59 min") == 2
  expect screen.contains(each("{name} takes 10", "at 08:03 from Hill", "by 08:12 to Quay"))
  expect screen.contains(each("the disk is full", "full now 20 0", "╰", "a accept", "q quit"))
}

test "with no van free, it names the one whose delivery is due first, if any" {
  var state = desk_at_eight(hill_and_quay(), :listed([blue(), van_at("Red", -2600, 20)]))
  third_pair: List<Spot> = [("Lane", 6000, 0), ("Yard", 6500, 18)]
  feed_desk(edit state, eight_am + 1s, two_pairs() + third_pair)
  expect screen_after(edit state, "\x1b[Ba").contains("#1 for Red: 10 bikes from Mill to Park")
  expect screen_after(edit state, "\x1b[Ha").contains("#2 for Blue: 10 bikes from Quay to Hill")
  screen = screen_after(edit state, "\x1b[F")
  expect screen.contains("No van is free. Red is due to deliver at 08:10.")
  expect not screen.contains("No transfer would fit") and not screen.contains("a accept")

  feed_desk(edit state, eight_am + 11m, two_pairs() + third_pair)
  expect screen_after(edit state, "").contains("No van is free. Red was due to deliver at 08:10.")

  // Red is left out of the next run.
  state = Desk.new(state.watch.value, :listed([blue()]), Zone.new_utc(), eight_am + 11m)
  expect screen_after(edit state, "\x1b[F").contains("free. Blue is due to deliver at 08:23.")

  // Blue's delivery is confirmed, and only its pickup is still awaited.
  feed_desk(edit state, eight_am + 23m, two_pairs(hill: 10) + third_pair)
  expect screen_after(edit state, "\x1b[F").contains("No van is free. │")
}

test "only a fleet has a fourth list, which a digit or an arrow chooses" {
  keys = each("4", "\x1b[D", "\x1b[C\x1b[C\x1b[C")
  var state = desk_at_eight(hill_and_quay(), :listed([van_at("Red", 1400, 6), blue()]))
  var plain = three_shortages()
  screen = screen_after(edit state, keys)
  expect screen.contains("4 Vans (2)")
  expect screen.contains("Red 6 its depot free\nBlue 20 its depot free")
  expect screen_after(edit state, "\x1b[C").contains("Hill empty now")
  expect not screen_after(edit plain, keys).contains("Vans") and plain.tab != :vans
}

test "the list says all that keeps a van from being free, and h is offered if it would work" {
  var state = desk_at_eight(hill_and_quay(), :listed([blue()]))
  busy = screen_after(edit state, "a4")
  expect busy.contains("Blue 20 its depot on transfer #1") and busy.contains("Vans (0)")
  expect busy.contains("o off or on duty") and not busy.contains("h empty")
  expect screen_after(edit state, "oh").contains("Blue 20 its depot off duty, on transfer #1")
  loaded = screen_after(edit state, "3dx4")
  expect loaded.contains("Blue 20 Quay off duty, 10 bikes on board") and loaded.contains("h empty")
  expect screen_after(edit state, "o").contains("Blue 20 Quay 10 bikes on board")
  expect screen_after(edit state, "h").contains("Blue 20 its depot free")
}

test "o and h act on the selected van with no counts at all, and on none from another list" {
  vans: List<Van> = [blue(), van_at("Red", 1400, 6)]
  var state = Desk.new(Monitor.new(), :listed(vans), Zone.new_utc(), eight_am)
  expect screen_after(edit state, "{each("1", "2", "3")}oh").contains("Vans (2)")
  screen = screen_after(edit state, "4\x1b[Bo")
  expect screen.contains("Blue 20 its depot free\nRed 6 its depot off duty")
  expect screen.contains("Vans (1)") and screen.contains("Red is off duty.")
  expect screen_after(edit state, "h").contains("Red is empty and at its depot.")
}

test "fifty vans with the longest names fit 80 by 24" {
  letters = each("W", "車").repeat(10)
  var state = desk_at_eight(
    hill_and_quay(),
    :listed(List.filled_by(50, at => van_at("{letters}{at + 10}", 0, 1_000_000))),
  )
  screen = screen_after(edit state, "a3dx4o")
  expect screen.contains("{letters}10 1000000 Quay off duty, 10 bikes on board")
  expect screen.contains("Vans (49)") and screen.contains("q quit")
  expect screen_after(edit state, "\x1b[F").contains("{letters}59 1000000 its depot free")
}

// Whether the station at this position is forecast to have `before` bikes, and `after` from a
// minute.
fn Desk.steps_at(self, station: Size, minute: Int, before: Int, after: Int) -> Bool {
  @ahead.city[station].forecast.bikes[..]
    == List.filled_by(61, at => Size(if at < minute { before } else { after }))[..]
}

test "+ and = add to the load, which is in no forecast until it's accepted" {
  var state = desk_at_eight(hill_and_quay())
  expect screen_after(edit state, "{each("1", "2")}++=")
    .contains("Suggested: 13 bikes (was 10) from Quay │\n│ by 08:19 to Hill")
  expect state.steps_at(0, 19, 0, 0) and state.steps_at(1, 10, 18, 18)
  screen = screen_after(edit state, "a")
  expect screen.contains("Accepted #1: 13 bikes from Quay to Hill.")
  expect screen.contains("Under way: #1, 13 bikes from Quay to Hill")
  expect state.steps_at(0, 19, 0, 13) and state.steps_at(1, 10, 18, 5)
}

test "- stops at one bike, and the program's own load is given only if it differs" {
  var state = desk_at_eight(hill_and_quay())
  expect screen_after(edit state, "-".repeat(12)).contains("Suggested: 1 bike (was 10) from Quay")
  expect screen_after(edit state, "+".repeat(9)).contains("Suggested: 10 bikes from Quay")
}

test "+ stops at the most that fits, says so, and doesn't store up the other presses" {
  var state = desk_at_eight(hill_and_quay())
  expect not screen_after(edit state, "+".repeat(8)).contains("No more")
  screen = screen_after(edit state, "+++")
  expect screen.contains("18 bikes (was 10)") and screen.contains("No more bikes would fit")
  feed_desk(edit state, eight_am + 30s, hill_and_quay(0, 19))
  expect screen_after(edit state, "").contains("18 bikes (was 10)")
  expect screen_after(edit state, "-").contains("17 bikes (was 10)")
}

test "an accepted load can't be changed, and it's the one that the counts have to confirm" {
  var state = desk_at_eight(hill_and_quay())
  _ = screen_after(edit state, "++a")
  before = screen_after(edit state, each("1", "3"))
  expect screen_after(edit state, each("+", "=", "-")) == before and not before.contains("fewer")
  quay = each(10, 11)
  feed_desk(edit state, eight_am + 2m, hill_and_quay(0, quay))
  [job] = state.watch.ledger.open else panic("one was accepted")
  expect job.bikes == 12 and (job.pickup.confirmed_at is not none) == (quay == 10)
}

test "a load that's lowered to under five has to be marked by hand" {
  var state = desk_at_eight(hill_and_quay())
  expect screen_after(edit state, "------a").contains("must be marked by hand")
  feed_desk(edit state, eight_am + 2m, hill_and_quay(4, 14))
  expect screen_after(edit state, "3").count("not confirmed") == 2
}

test "a changed load keeps its van and its times, though another van would now do better" {
  var state = desk_at_eight(hill_and_quay(), :listed([blue(), van_at("Red", 1400, 6)]))
  stops = "│\n│ at 08:04 from Quay │\n│ by 08:13 to Hill"
  expect screen_after(edit state, each("", "+")).contains("Red takes 6 bikes {stops}")
  expect screen_after(edit state, "-").contains("Red takes 5 bikes (was 6) {stops}")
  expect screen_after(edit state, "adx4").contains("Red 6 Quay 5 bikes on board")
}

test "my number stays through readings and minutes, even while it's the program's own" {
  var state = desk_at_eight(hill_and_quay())
  var larger = snapshot_of(eight_am + 30s, hill_and_quay(0, 17))
  larger.stations[0].counts.docks = 24
  _ = screen_after(edit state, "{each("1", "2")}++")
  state.observe(larger, larger.at)
  expect screen_after(edit state, "").contains("Suggested: 12 bikes from Quay")
  feed_desk(edit state, eight_am + 1m, hill_and_quay(0, 17))
  expect screen_after(edit state, "").contains("Suggested: 12 bikes (was 10) from Quay")
  state.advance(eight_am + 5m)
  expect screen_after(edit state, "").contains("12 bikes (was 10) from Quay │\n│ by 08:24 to Hill")
}

test "my number is forgotten when the selection moves to another row" {
  var state = desk_at_eight(hill_and_quay())
  feed_desk(edit state, eight_am + 1s, two_pairs())
  expect screen_after(edit state, "++\x1b[B").contains("Suggested: 10 bikes from Mill")
  expect screen_after(edit state, "\x1b[A").contains("Suggested: 10 bikes from Quay")
}

test "another row or list forgets my number, even if it has the same suggestion" {
  var state = desk_at_eight(hill_and_quay(0, 20))
  (away, back) = each(("\x1b[B", "\x1b[A"), ("2", "1"))
  expect screen_after(edit state, "++{away}").contains("Suggested: 10 bikes from Quay")
  expect screen_after(edit state, back).contains("Suggested: 10 bikes from Quay")
}

test "my number doesn't pass to the row that takes its row's place" {
  var state = desk_at_eight(hill_and_quay(0, 20))
  expect screen_after(edit state, "\x1b[B++").contains("12 bikes (was 10) from Quay")
  feed_desk(edit state, eight_am + 30s, hill_and_quay(0, 19))
  expect screen_after(edit state, "").contains("Suggested: 10 bikes from Quay")
}

test "my number follows its row down the ranking" {
  var state = desk_at_eight(hill_and_quay())
  var counted = snapshot_of(eight_am + 30s, hill_and_quay(0, 18))
  counted.stations.insert(0, station_at("Lane", 6000, 0, 20))
  _ = screen_after(edit state, "++")
  state.observe(counted, counted.at)
  expect state.selected == 1 and screen_after(edit state, "").contains("12 bikes (was 10)")
}

test "a key that doesn't move the selection leaves my number" {
  var state = desk_at_eight(hill_and_quay())
  keys = each("1", "\x1b[A", "\x1b[B", "\x1b[H", "xdoh4")
  expect screen_after(edit state, "++{keys}").contains("12 bikes (was 10)")
}

test "two idle minutes keep my number, on any row" {
  var state = desk_at_eight(hill_and_quay(0, 20)), session = ui.Session.new((80, 24))
  session.send_keys(each("++", "\x1b[B++"))
  for wait in [0s, 121s] {
    session.advance(wait)
    _ = session.render((edit provider) => with ui.View = edit provider {
      show(edit state, eight_am)
    })

    expect state.offer()?.bikes == 12
  }
}

test "another source forgets my number for good" {
  var state = desk_at_eight(hill_and_quay())
  mill: Spot = ("Mill", -2600, 18)
  feed_desk(edit state, eight_am + 1s, hill_and_quay() + [mill])
  expect screen_after(edit state, "--").contains("Suggested: 8 bikes (was 10) from Quay")
  feed_desk(edit state, eight_am + 31s, hill_and_quay(0, 2) + [mill])
  expect screen_after(edit state, "").contains("Suggested: 10 bikes from Mill")
  feed_desk(edit state, eight_am + 1m, hill_and_quay() + [mill])
  expect screen_after(edit state, "").contains("Suggested: 10 bikes from Quay")
}

test "another destination forgets my number" {
  var state = desk_at_eight(hill_and_quay())
  feed_desk(edit state, eight_am + 1s, three_stations(20, 2, 2))
  expect screen_after(edit state, "--").contains("(was 10) from Hill │\n│ by 08:19 to Quay")
  feed_desk(edit state, eight_am + 31s, three_stations(20, 2, 18))
  expect screen_after(edit state, "").contains("10 bikes from Hill │\n│ by 08:20 to Mill")
}

test "another van forgets my number" {
  var state = desk_at_eight(hill_and_quay(), :listed([blue(), van_at("Red", 1400, 5)]))
  expect screen_after(edit state, "------").contains("Blue takes 4 bikes (was 10)")
  feed_desk(edit state, eight_am + 30s, hill_and_quay(0, 7))
  expect screen_after(edit state, "").contains("Red takes 5 bikes │")
}

test "my number doesn't come back after a time with no suggestion, or after accepting" {
  var state = desk_at_eight(hill_and_quay())
  _ = screen_after(edit state, "++")
  match each("no supply", "old counts", "accepted") {
    "no supply" => feed_desk(edit state, eight_am + 30s, hill_and_quay(0, 2))
    "old counts" => state.advance(eight_am + 11m)
    else => _ = screen_after(edit state, "ax")
  }

  feed_desk(edit state, eight_am + 12m, hill_and_quay(0, 18))
  expect screen_after(edit state, "").contains("Suggested: 10 bikes from Quay")
}

test "a number that stops fitting is cut, with a warning, and the keys act on what's shown" {
  var state = desk_at_eight(hill_and_quay())
  var counted = snapshot_of(eight_am + 30s, hill_and_quay(0, 18))
  if each(false, true) {
    counted.stations[0].counts.docks = 13
    counted.stations[0].counts.broken_docks = 7
  } else {
    counted.stations[1].counts.bikes = 13
    counted.stations[1].counts.broken_bikes = 5
  }

  _ = screen_after(edit state, "++++++")
  state.observe(counted, counted.at)
  screen = screen_after(edit state, "")
  expect screen.contains("Suggested: 13 bikes (was ")
  expect screen.contains("Only 13 of the 16 that you chose would fit now.")
  (keys, load) = each(("a", 13), ("+a", 13), ("-a", 12))
  expect screen_after(edit state, keys).contains("Accepted #1: {load} bikes")
  expect state.watch.ledger.open[0].bikes == load
}

test "a number that was cut comes back when it fits, unless another has been chosen" {
  var state = desk_at_eight(hill_and_quay())
  _ = screen_after(edit state, "++++++")
  feed_desk(edit state, eight_am + 30s, hill_and_quay(0, 13))
  (keys, load) = each(("", 16), ("+", 16), ("-", 12))
  _ = screen_after(edit state, keys)
  feed_desk(edit state, eight_am + 1m, hill_and_quay(0, 18))
  screen = screen_after(edit state, "")
  expect screen.contains("{load} bikes (was 10)") and not screen.contains("Only")
}

test "a cut load fits 80 by 24, with long names and other warnings" {
  vans = each(Fleet.assumed(20), Fleet.listed([van_at("車".repeat(12), 0, 20)]))
  var state = desk_at_eight(hill_and_quay(20, 2), vans)
  _ = screen_after(edit state, "++++++")
  var counted = snapshot_of(eight_am + 1m, hill_and_quay(20, 7))
  counted.stations[0].name = "Hill ".repeat(30)
  counted.stations[0].reported_at = counted.at - 24h + 1m
  state.observe(counted, counted.at)
  state.feed_problem = "it's down ".repeat(12)
  state.save_problem = "the disk is full"
  screen = screen_after(edit state, "")
  expect screen.count("silent for 23 hours 59 min") == 2
  expect screen.contains(each("13 bikes (was 10)", "from Hill", "to Quay", "Only 13 of the 16"))
  expect screen.contains(each("the disk is full", "full now 20 0", "╰", "- fewer", "q quit"))
}

// The load that the screen suggests, read from its text.
fn load_in(screen: Str) -> Int? {
  rest = try screen.cut_text("Suggested: ").1
  rest.trim_prefix("Blue takes ").cut(' ').0.to_int()
}

type Move = more | fewer | reading | wait | accept

test "whatever is pressed or read, the load on the screen fits, and is the one that's accepted" (
  moves: [(Move, Few, Few); 20],
  has_fleet: Bool,
) {
  vans: Fleet = if has_fleet { :listed([van_at("Blue", 0, 12)]) } else { :assumed(12) }
  var state = Desk.new(Monitor.new(), vans, Zone.new_utc(), eight_am)
  var counted = snapshot_of(eight_am, hill_and_quay(0, 18))
  state.observe(counted, counted.at)
  for (move, number, broken) in moves {
    match move {
      :more => _ = screen_after(edit state, "+".repeat(number))
      :fewer => _ = screen_after(edit state, "-".repeat(number))
      :reading => {
        counted = snapshot_of(state.now + 30s, hill_and_quay(0, 18 - number))
        counted.stations[0].counts.docks -= broken
        counted.stations[0].counts.broken_docks = broken
        state.observe(counted, counted.at)
      }
      :wait => state.advance(state.now + 20s * number)
      :accept => {}
    }

    shown = load_in(screen_after(edit state, ""))
    expect (shown is none) == (state.advice is not some(:send(_)))
    load = shown else continue
    expect 1 <= load <= 12
    expect load <= counted.stations[0].counts.docks and load <= counted.stations[1].counts.bikes
    if move is :accept {
      _ = screen_after(edit state, "a")
      expect state.watch.ledger.open.map(job => job.bikes) == [load]
      state.cancel(state.now)
    }
  }
}

test "a station whose bikes, or docks, are all snapped up isn't forecast to recover by itself" {
  need = each(Need.all)
  var state = Desk.new(Monitor.new(), :assumed(20), Zone.new_utc(), eight_am)
  for step in 0..=12 {
    now = eight_am + 5m * step
    street = [
      ("Hill", 0, 3 * (step % 2)),
      ("Dale", 200, 16 - step),
      ("Quay", 2000, 18),
      ("Mill", 3000, 10),
    ]
    feed_desk(edit state, now, short_of(need, street))
  }

  rates = state.ahead.rates[0]
  expect rates.of(need.opposite()) == 18.0 and rates.of(need) is some(rate) and rate >= 18.0
  for minute in 0..=60 {
    expect state.ahead.city[0].forecast.available(need, minute) == 0
  }

  screen = screen_after(edit state, "\x1b[H")
  expect screen.contains("2.0 km Hill {need.when_out} now") and screen.contains("1.8 km Dale")
  expect state.offer() is some(plan)
    and (plan.source.name, plan.destination.name)
      == if need is :bike { ("Quay", "Hill") } else { ("Hill", "Quay") }
  expect screen_after(edit state, "2").contains("no {need.noun} in 18 min 2")
}
