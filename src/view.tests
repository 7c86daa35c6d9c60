// What the lists, the details and the map show.
import ./place { Place }
import ./station { Need, Snapshot }
import ./testing/keys { down, home, left, right }
import ./testing/samples {
  Sketch, city_of, eight_am, empty_desk, hill_and_quay, short_of, snapshot_of, three_shortages,
  three_stations,
}
import ./testing/screens { Screen, screen_at_eight }

test "stations are listed with the longest walk first" {
  var screen = Screen.new(three_shortages())
  shown = screen.text()
  expect shown.starts_with("Bike Dock Outlook Fri 08:00 3 stations, counted 08:00")
  expect shown.contains(
    "1.0 km Hill empty now 0 20 0\n100 m Mill empty now 0 20 0\n100 m Quay full now 20 0 0"
  )
}

test "a row is red if its riders would walk over 400 m" {
  var screen = screen_at_eight(hill_and_quay() + [("Glen", 599, 0), ("Dale", 1400, 0)])
  expect screen.text().contains(
    "1.0 km Hill empty now 0 20 0\n401 m Glen empty now 0 20 0\n400 m Dale empty now 0 20 0"
  )
  expect ["Hill", "Glen", "Dale"].map(name => screen.color_of(name)) == [:red, :red, :usual]
}

test "a row is yellow if it will be cut off, and with no bike anywhere its walk is to nowhere" {
  var screen = screen_at_eight(hill_and_quay())
  shown = screen.press("++++++++a")
  expect shown.contains("nowhere Hill empty now 0 20 0 #1\nnowhere Quay empty in 10 min")
  expect shown.contains("╭ Hill")
    and shown.contains("For a time, no station at all will have a bike.")
  expect screen.color_of("Hill") == :red and screen.color_of("Quay") == :yellow
}

test "a station that's closed one way says so, and is neither walked to nor sent a van for that" {
  var screen = Screen.new(empty_desk())
  var counted = snapshot_of(eight_am, hill_and_quay(0, 20) + [("Mill", 3000, 10)])
  counted.stations[0].counts.is_returning = false
  counted.stations[1].counts.is_renting = false
  screen.state.observe(counted, counted.at)
  (keys, details) = each(
    ("", "Now: 0 bikes, 20 free docks, not taking returns"),
    (down, "Now: 20 bikes, 0 free docks, not renting"),
  )
  shown = screen.press(keys)
  expect shown.contains("3.0 km Hill empty now") and shown.contains("2.0 km Quay full now")
  expect shown.contains(details)
  expect shown.contains("No transfer would fit and arrive in time to help.")
}

test "a long chain of cut-off stations is listed as two neighborhoods" {
  var screen = Screen.new(empty_desk())
  street = hill_and_quay() + [("Dale", 350, 0), ("Glen", 450, 0), ("Fell", 800, 0)]
  var counted = snapshot_of(eight_am, street)
  counted.stations[1].place = Place.on_grid(400, 1500)
  screen.state.observe(counted, counted.at)
  shown = screen.press("2")
  expect shown.contains("Neighborhoods (2)")
  expect shown.contains("1.6 km Hill no bike now 2 0\n1.6 km Fell no bike now 2 0")
}

test "a digit or an arrow chooses the tab" {
  var screen = Screen.new(three_shortages())
  shown = screen.press(each("2", right, "{left}{left}"))
  expect shown.contains("1.0 km Hill no bike now 1 0") and not shown.contains("Mill empty")
}

test "an empty list only says that all is well if there are counts" {
  var screen = Screen.new(empty_desk(:assumed(12)))
  expect screen.text().contains("There are no counts yet.")
  screen.read(eight_am, three_stations(5, 5, 5))
  expect screen.text().contains("No station is expected to be empty or full.")
}

test "old counts are pointed out" {
  var screen = Screen.new(three_shortages())
  screen.state.advance(eight_am + 25m)
  expect screen.text().contains("The counts are 25 minutes old")
}

test "old counts offer nothing to change or accept, in either list" {
  var screen = screen_at_eight(hill_and_quay())
  screen.wait(15m)
  shown = screen.press(each("1", "2"))
  expect shown.contains("╭ Hill")
    and shown.contains("The counts are too old to suggest a transfer.")
  expect not shown.contains("a accept")
  expect screen.press("+a").contains("Transfers (0)")
}

test "a transfer shows what it's waiting for" {
  var screen = Screen.new(three_shortages())
  screen.state.act(:accept, eight_am)
  expect screen.press("3").contains("#1 10 Quay Hill pickup due 08:10")
  screen.state.advance(eight_am + 11m)
  expect screen.text().contains("pickup is late")
  screen.read(eight_am + 12m, three_stations(0, 0, 10))
  expect screen.text().contains("delivery due 08:19")
  screen.read(eight_am + 20m, three_stations(10, 0, 10))
  expect screen.text().contains("#1 10 Quay Hill confirmed")
}

test "the selected station is explained" {
  var screen = Screen.new(three_shortages())
  var snapshot = snapshot_of(eight_am + 1m, three_stations(0, 0, 20))
  snapshot.stations[0].counts.broken_bikes = 1
  snapshot.stations[0].counts.broken_docks = 3
  screen.state.observe(snapshot, eight_am + 1m)
  shown = screen.text()
  expect shown.contains("Now: 0 bikes, 20 free docks, 1 broken bike, 3 broken docks")
  expect shown.contains("This hour: unknown pickups")
  expect shown.contains("Riders would walk up to 1.0 km for a bike, to Quay.")
  expect shown.contains("Suggested: 10 bikes from Quay") and shown.contains("by 08:20 to Hill")
}

test "a accepts the selected row's suggestion, which shows in the chart, and x cancels it" {
  var screen = Screen.new(three_shortages())
  shown = screen.press("{down}a")
  expect shown.contains("Accepted #1: 10 bikes from Quay to Mill.")
  expect shown.contains("Under way: #1") and shown.contains("expires at 09:00")
  expect shown.contains("empty {"·".repeat(16)}{"█".repeat(45)}")
  expect screen.press(each("x", "3x")).contains("Canceled #1.")
  expect screen.state.watch.ledger.open.is_empty()
}

test "no keys upset it, at any size" (choices: List<u8>, columns: u8, rows: u8) {
  var screen = Screen.new(three_shortages(), (columns, rows % 50))
  for choice in choices.first_items(20) {
    _ = screen.text()
    events = screen.session.active_events()
    if screen.session.has_quit() { break }
    screen.session.send_event(events[choice % events.size])
  }

  expect screen.state.watch.ledger.open.size <= 1
}

// Wide enough for the map.
const wide = (130, 30)

test "a wide screen has a map of the selected station's surroundings" {
  var screen = Screen.new(three_shortages())
  expect not screen.text().contains("Map")

  // From west to east: Hill, the van's stop at Quay, and Mill.
  screen.session.resize(wide)
  expect screen.text().contains("│ ○ V○ │")
}

test "a full station that isn't renting is drawn full, and a closed neighbor isn't" {
  var screen = Screen.new(three_shortages(), wide)
  var counted = snapshot_of(eight_am + 20m, three_stations(20, 5, 3))
  counted.stations[0].counts.is_renting = false
  counted.stations[1].counts.is_returning = false
  screen.state.observe(counted, counted.at)
  shown = screen.text()
  expect shown.contains("Hill full now")
  expect shown.contains(each("full {"█".repeat(61)}", "│ ● ×• │"))
}

test "the chart and the map agree with the row, whatever state its station is in" (sketch: Sketch) {
  var site = city_of([sketch])[0].station, screen = Screen.new(three_shortages(), wide)
  if each(false, true) { site.counts.bikes = 0 } else { site.counts.docks = 0 }
  screen.state.observe(Snapshot { at: eight_am + 20m, stations: [site] }, eight_am + 20m)
  screen.state.select(each(0, 1))
  at = screen.state.selected_shortage() else return
  shown = screen.text()
  expect shown.contains(if at.need is :bike { "│ ○ │" } else { "│ ● │" })
  expect shown.contains(if site.counts.bikes == 0 { "empty ···" } else { "full ███" })
}

test "a station whose bikes, or docks, are all snapped up isn't forecast to recover by itself" {
  need = each(Need.all)
  var screen = Screen.new(empty_desk())
  for step in 0..=12 {
    now = eight_am + 5m * step
    street = [
      ("Hill", 0, 3 * (step % 2)),
      ("Dale", 200, 16 - step),
      ("Quay", 2000, 18),
      ("Mill", 3000, 10),
    ]
    screen.read(now, short_of(need, street))
  }

  rates = screen.state.ahead.rates[0]
  expect rates.of(need.opposite()) == 18.0 and rates.of(need) is some(rate) and rate >= 18.0
  for minute in 0..=60 {
    expect screen.state.ahead.city[0].forecast.available(need, minute) == 0
  }

  shown = screen.press(home)
  expect shown.contains("2.0 km Hill {need.when_out} now") and shown.contains("1.8 km Dale")
  expect screen.state.offer() is some(plan)
    and (plan.source.name, plan.destination.name)
      == if need is :bike { ("Quay", "Hill") } else { ("Hill", "Quay") }
  expect screen.press("2").contains("no {need.noun} in 18 min 2")
}
