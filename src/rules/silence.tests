// Stations that haven't reported for over an hour.
import tasks
import server/scenarios
import ../testing/keys { home }
import ../testing/machine { clock_in, expect_shown, on_machine, publish, start, text_of }
import ../testing/samples { eight_am, hill_and_quay, snapshot_of, station_at, three_shortages }
import ../testing/screens { Screen }

test "no van is sent for the bikes of a station that's been silent for over an hour"
    with scenarios {
  on_machine(() => {
    age = each(60m, 61m, 20h)
    publish(hill_and_quay() + [("Park", -1900, 18)], ages: [0s, age, 0s])
    (source, trip) = if age == 60m { ("Quay", 19) } else { ("Park", 23) }
    arrival = clock_in(trip)
    app = start()
    expect_shown(app, "Suggested: 10 bikes from {source}")
    expect text_of(app).contains("by {arrival} to Hill")
    expect text_of(app).contains("walk up to 1.0 km for a bike, to Quay")
  })
}

test "nothing is suggested if the only partner is silent" with scenarios {
  on_machine(() => {
    (hill, quay) = each((0, 18), (20, 2))
    publish(hill_and_quay(hill, quay), ages: [0s, 61m])
    expect_shown(start(), "No transfer would fit")
  })
}

test "a silent station's frozen count isn't learned as no pickups" with scenarios {
  on_machine(() => {
    publish([("Quay", 1000, 20)], ages: [3h])
    (app, began) = (start(), Clock.now())
    for _ in 0..3 {
      _ = tasks.sleep(10m)
      publish([("Quay", 1000, 20)], ages: [Clock.now() - began + 3h])
    }

    _ = tasks.sleep(1m)
    expect_shown(app, "This hour: unknown pickups")
  })
}

test "a silent station gets a van for its own shortage, with a warning" {
  (hill, quay, listed, stop) = each(
    (0, 18, "Hill empty now", "10 bikes from Quay │\n│ by 08:20 to Hill"),
    (20, 2, "Hill full now", "10 bikes from Hill"),
  )
  var screen = Screen.new(three_shortages())
  var counted = snapshot_of(eight_am + 1m, hill_and_quay(hill, quay))
  age = each(60m, 3h)
  counted.stations[0].reported_at = counted.at - age
  screen.state.observe(counted, counted.at)
  shown = screen.press(home)
  expect shown.contains(listed) and shown.contains(stop)
  expect shown.contains("It has been silent for 3 hours") == (age == 3h)
  expect shown.contains("{stop} (silent for 3 hours)") == (age == 3h)
  expect shown.count("silent") == if age == 3h { 2 } else { 0 }
}

test "a neighborhood's suggestion warns of a silent station that isn't its center" {
  var screen = Screen.new(three_shortages())
  var counted = snapshot_of(eight_am + 20m, hill_and_quay(0, 18))
  counted.stations[0].counts.docks = 2
  counted.stations.push(station_at("Lane", 100, 0, 20))
  counted.stations[2].reported_at = counted.at - 90m
  screen.state.observe(counted, counted.at)
  shown = screen.press("2")
  expect shown.contains("to Lane (silent for 1 hour 30 min)") and shown.count("silent") == 1
}

test "a silent station with a long name fits 80 by 24, beside other warnings" {
  var screen = Screen.new(three_shortages())
  var counted = snapshot_of(eight_am + 1m, hill_and_quay(0, 18))
  counted.stations[0].name = "Hill ".repeat(30)
  counted.stations[0].reported_at = counted.at - 24h + 1m
  screen.state.observe(counted, counted.at)
  screen.state.feed_problem = "it's down ".repeat(12)
  screen.state.save_problem = "the disk is full"
  shown = screen.text()
  expect shown.count("silent for 23 hours 59 min") == 2
  expect shown.contains(each("the disk is full", "empty now 0 20", "╰", "a accept", "q quit"))
}
