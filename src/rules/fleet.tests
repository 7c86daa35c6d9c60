// A fleet: which van is offered, how a transfer leaves it, and the list of vans.
import tasks
import zone { Zone }
import server/scenarios { HostProcess }
import ../desk { Desk }
import ../fleet { Van }
import ../monitor { Monitor }
import ../testing/keys { down, end, home, left, right, up }
import ../testing/machine {
  blue_line, clock_in, expect_shown, on_machine, press, publish, red_line, start, start_fleet, stop,
  text_of, van_line,
}
import ../testing/samples {
  Spot, blue, eight_am, empty_desk, hill_and_quay, snapshot_of, three_shortages, two_pairs, van_at,
}
import ../testing/screens { Screen, screen_at_eight }

// Each stop has its station, and the minutes until the van calls.
fn expect_offer(app: HostProcess, load: Str, from: (Str, Int), to: (Str, Int)) {
  expect_shown(app, "Suggested: {load} bikes")
  expect text_of(app).contains("at {clock_in(from.1)} from {from.0}")
  expect text_of(app).contains("by {clock_in(to.1)} to {to.0}")
}

test "the best van of a fleet is offered, with its own times" with scenarios {
  on_machine(() => {
    (vans, load, pickup, delivery) = each(
      (blue_line + red_line, "Red takes 6", 4, 13),
      (blue_line + van_line("Red", 5, 1400), "Blue takes 10", 14, 23),
      (blue_line + van_line("Red", 20, 3900), "Blue takes 10", 14, 23),
      (van_line("Blue", 20, 9400), "Blue takes 10", 36, 45),
    )
    expect_offer(start_fleet(vans), load, ("Quay", pickup), ("Hill", delivery))
  })
}

test "a van that's too far away isn't offered" with scenarios {
  on_machine(() => {
    expect_shown(
      start_fleet(van_line("Blue", 20, 9600)),
      "No transfer would fit and arrive in time",
    )
  })
}

test "a van collects from a full station when it could get there" with scenarios {
  on_machine(() => {
    app = start_fleet(blue_line, [("Hill", 0, 20), ("Quay", 1000, 2)])
    expect_offer(app, "Blue takes 10", ("Hill", 18), ("Quay", 27))
  })
}

test "a suggestion names its van and both times, and so does the transfer once it's accepted" {
  var screen = screen_at_eight(hill_and_quay(), :listed([blue(), van_at("Red", 1400, 5)]))
  expect screen.text()
    .contains("Suggested: Blue takes 10 bikes │\n│ at 08:14 from Quay │\n│ by 08:23 to Hill")
  shown = screen.press("a")
  expect shown.contains("Accepted #1 for Blue: 10 bikes from Quay to Hill.")
  expect shown.contains("Under way: #1 for Blue, 10 bikes from Quay to Hill")
  expect shown.contains("empty {"·".repeat(23)}{"█".repeat(38)}")
  details = screen.press("3")
  expect details.contains("Transfer #1 for Blue: 10 bikes")
  expect details.contains("Quay: due 08:14") and details.contains("Hill: due 08:23")
}

test "a van's suggestion fits 80 by 24, with long names and warnings" {
  name = "車".repeat(12)
  var screen = screen_at_eight(hill_and_quay(), :listed([van_at(name, 0, 20)]))
  var counted = snapshot_of(eight_am + 1m, hill_and_quay(20, 2))
  counted.stations[0].name = "Hill ".repeat(30)
  counted.stations[0].reported_at = counted.at - 24h + 1m
  screen.state.observe(counted, counted.at)
  screen.state.feed_problem = "it's down ".repeat(12)
  screen.state.save_problem = "the disk is full"
  shown = screen.text()
  expect shown.count("silent for 23 hours 59 min") == 2
  expect shown.contains(each("{name} takes 10", "at 08:03 from Hill", "by 08:12 to Quay"))
  expect shown.contains(each("the disk is full", "full now 20 0", "╰", "a accept", "q quit"))
}

test "with no van free, it names the one whose delivery is due first, if any" {
  var screen = screen_at_eight(hill_and_quay(), :listed([blue(), van_at("Red", -2600, 20)]))
  third_pair: List<Spot> = [("Lane", 6000, 0), ("Yard", 6500, 18)]
  screen.read(eight_am + 1s, two_pairs() + third_pair)
  expect screen.press("{down}a").contains("#1 for Red: 10 bikes from Mill to Park")
  expect screen.press("{home}a").contains("#2 for Blue: 10 bikes from Quay to Hill")
  shown = screen.press(end)
  expect shown.contains("No van is free. Red is due to deliver at 08:10.")
  expect not shown.contains("No transfer would fit") and not shown.contains("a accept")

  screen.read(eight_am + 11m, two_pairs() + third_pair)
  expect screen.text().contains("No van is free. Red was due to deliver at 08:10.")

  // Red is left out of the next run.
  screen = Screen.new(
    Desk.new(screen.state.watch.value, :listed([blue()]), Zone.new_utc(), eight_am + 11m)
  )
  expect screen.press(end).contains("free. Blue is due to deliver at 08:23.")

  // Blue's delivery is confirmed, and only its pickup is still awaited.
  screen.read(eight_am + 23m, two_pairs(hill: 10) + third_pair)
  expect screen.press(end).contains("No van is free. │")
}

test "a van's next transfer starts from its last delivery, even after a restart" with scenarios {
  on_machine(() => {
    street = hill_and_quay() + [("Park", -1900, 0), ("Mill", -2600, 18)]
    first = start_fleet(blue_line, street)
    press(first, "a", "Accepted #1 for Blue: 10 bikes from Quay to Hill.")
    press(first, down, "No van is free. Blue is due to deliver at {clock_in(23)}.")
    press(first, "3dd4", "Blue 20 Hill free")
    first.type_text("1{down}")
    expect_offer(first, "Blue takes 10", ("Mill", 13), ("Park", 21))
    stop(first, is_killed: each(false, true))

    // It stays there even if Hill leaves the feed.
    second = start_fleet(blue_line, street[each(0, 1)..])
    press(second, "4", "Blue 20 Hill free")
    second.type_text("1{end}")
    expect_offer(second, "Blue takes 10", ("Mill", 13), ("Park", 21))
  })
}

type Interruption = canceled | expired | expired_while_stopped

test "bikes that are left on board hold their van until h is pressed" with scenarios {
  set_time_limit(120s)
  on_machine(() => {
    first = start_fleet(blue_line)
    press(first, "ad", "Marked as done: #1's pickup at Quay.")
    how = each(Interruption.all)
    if how is :canceled { press(first, "x", "No van is free.") }
    if how is :expired { _ = tasks.sleep(61m) }
    if how is not :expired_while_stopped { press(first, "4", "Blue 20 Quay 10 bikes on board") }
    stop(first, is_killed: true)
    _ = tasks.sleep(3h)

    second = start_fleet(blue_line)
    expect_shown(second, "No van is free.")
    press(second, "4", "Blue 20 Quay 10 bikes on board")
    press(second, "h", "Blue 20 its depot free")
    stop(second, is_killed: true)
    expect_offer(start_fleet(blue_line), "Blue takes 10", ("Quay", 14), ("Hill", 23))
  })
}

test "a van that's canceled before its pickup is free at once, at its depot" with scenarios {
  on_machine(() => {
    app = start_fleet(blue_line)
    press(app, "ax", "Canceled #1.")
    press(app, "4", "Blue 20 its depot free")
  })
}

test "a van that's off duty isn't offered, but its transfer goes on" with scenarios {
  on_machine(() => {
    first = start_fleet(blue_line + red_line)
    press(first, "4{down}o1", "Blue takes 10")
    press(first, "a4oh", "Blue 20 its depot off duty, on transfer #1")
    press(first, "3dd", "#1 10 Quay Hill confirmed")
    stop(first, is_killed: each(false, true))

    second = start_fleet(blue_line + red_line)
    press(second, "4", "Blue 20 Hill off duty Red 6 its depot off duty")
    expect text_of(second).contains("Vans (0)")
  })
}

test "a van that's left out of a run keeps its transfer, and what that leaves on board"
    with scenarios {
  on_machine(() => {
    first = start_fleet(blue_line)
    press(first, "ad", "Marked as done")
    stop(first)

    second = if each(false, true) { start_fleet(red_line) } else { start() }
    expect_shown(second, "Under way: #1 for Blue")
    press(second, "x", "Canceled #1.")
    stop(second)

    press(start_fleet(blue_line), "4", "Blue 20 Quay 10 bikes on board")
  })
}

test "a van is known by its name, and its size and depot come from the file" with scenarios {
  on_machine(() => {
    first = start_fleet(blue_line + red_line)
    press(first, "4{down}o", "Red is off duty.")
    press(first, "{up}h", "Blue is empty and at its depot.")
    stop(first)
    second = start_fleet(red_line + van_line("Blue", 7, 9400))
    expect_offer(second, "Blue takes 7", ("Quay", 36), ("Hill", 45))
  })
}

test "a transfer that was accepted without a fleet keeps no van busy" with scenarios {
  on_machine(() => {
    publish(hill_and_quay())
    first = start()
    expect_shown(first, "Suggested")
    press(first, "ad", "Marked as done")
    stop(first)

    second = start_fleet(blue_line)
    expect text_of(second).contains("Under way: #1, 10") and text_of(second).contains("Vans (1)")
    press(second, "d4", "Blue 20 its depot free")
  })
}

test "only a fleet has a fourth list, which a digit or an arrow chooses" {
  keys = each("4", left, "{right}{right}{right}")
  var screen = screen_at_eight(hill_and_quay(), :listed([van_at("Red", 1400, 6), blue()]))
  var plain = Screen.new(three_shortages())
  shown = screen.press(keys)
  expect shown.contains("4 Vans (2)")
  expect shown.contains("Red 6 its depot free\nBlue 20 its depot free")
  expect screen.press(right).contains("Hill empty now")
  expect not plain.press(keys).contains("Vans") and plain.state.selection.tab != :vans
}

test "the list says all that keeps a van from being free, and h is offered if it would work" {
  var screen = screen_at_eight(hill_and_quay(), :listed([blue()]))
  busy = screen.press("a4")
  expect busy.contains("Blue 20 its depot on transfer #1") and busy.contains("Vans (0)")
  expect busy.contains("o off or on duty") and not busy.contains("h empty")
  expect screen.press("oh").contains("Blue 20 its depot off duty, on transfer #1")
  loaded = screen.press("3dx4")
  expect loaded.contains("Blue 20 Quay off duty, 10 bikes on board") and loaded.contains("h empty")
  expect screen.press("o").contains("Blue 20 Quay 10 bikes on board")
  expect screen.press("h").contains("Blue 20 its depot free")
}

test "o and h act on the selected van with no counts at all, and on none from another list" {
  vans: List<Van> = [blue(), van_at("Red", 1400, 6)]
  var screen = Screen.new(empty_desk(:listed(vans)))
  expect screen.press("{each("1", "2", "3")}oh").contains("Vans (2)")
  shown = screen.press("4{down}o")
  expect shown.contains("Blue 20 its depot free\nRed 6 its depot off duty")
  expect shown.contains("Vans (1)") and shown.contains("Red is off duty.")
  expect screen.press("h").contains("Red is empty and at its depot.")
}

test "vans whose names differ only in case are two vans" with scenarios {
  on_machine(() => {
    app = start_fleet(van_line("Blue", 20, 1000) + van_line("blue", 20, 1000))
    expect_shown(app, "Blue takes 10 bikes")
    press(app, "4o", "Blue 20 its depot off duty blue 20 its depot free")
    press(app, "1", "blue takes 10 bikes")
  })
}

test "fifty vans with the longest names fit 80 by 24" {
  letters = each("W", "車").repeat(10)
  var screen = screen_at_eight(
    hill_and_quay(),
    :listed(List.filled_by(50, at => van_at("{letters}{at + 10}", 0, 1_000_000))),
  )
  shown = screen.press("a3dx4o")
  expect shown.contains("{letters}10 1000000 Quay off duty, 10 bikes on board")
  expect shown.contains("Vans (49)") and shown.contains("q quit")
  expect screen.press(end).contains("{letters}59 1000000 its depot free")
}
