// These tests run the real main on a simulated machine.
import server/scenarios {
  HostProcess, main_host, read_file, read_file_bytes, run_command, write_file,
}
import ./testing/keys { down, end, home, up }
import ./testing/machine {
  blue_line, clock_in, expect_shown, on_machine, press, publish, red_line, start, start_fleet,
  start_on, stop, text_of, van_line,
}
import ./testing/samples { hill_and_quay, two_pairs }

test "Ctrl-C isn't a success" with scenarios {
  on_machine(() => {
    app = start()
    expect_shown(app, "Hill")
    app.type_text("\x03")
    expect app.wait_for_exit(1s) == 130
  })
}

test "it says so if there's no terminal, or the van holds nothing" with scenarios {
  on_machine(() => {
    expect run_command("--folder feed").stderr.contains("can't use the terminal")
    expect run_command("--folder feed --van 0").exit_code == 2
  })
}

test "it needs exactly one feed" with scenarios {
  on_machine(() => {
    arguments = each(
      "",
      "--url ftp://bikes.example",
      "--url https://bikes.example --folder feed",
      "--demo --folder feed",
    )
    expect run_command(arguments).exit_code == 2
  })
}

test "the demo runs by itself, pauses, and saves nothing" with scenarios {
  on_machine(() => {
    app = start("--demo")
    expect_shown(app, "Thu 07:42")
    press(app, "a ", "resume")
    paused = text_of(app)
    _ = tasks.sleep(10s)
    expect text_of(app) == paused
    stop(app)
    expect read_file("data/outlook.bin") is none
  })
}

// Each stop has its station, and the minutes until the van calls.
fn expect_offer(app: HostProcess, load: Str, from: (Str, Int), to: (Str, Int)) {
  expect_shown(app, "Suggested: {load} bikes")
  expect text_of(app).contains("at {clock_in(from.1)} from {from.0}")
  expect text_of(app).contains("by {clock_in(to.1)} to {to.0}")
}

test "the best van of a fleet is offered, with its own times" with scenarios {
  on_machine(() => {
    (vans, load, pickup, delivery) = each(
      (blue_line + red_line, "Red takes 6", 4, 13),
      (blue_line + van_line("Red", 5, 1400), "Blue takes 10", 14, 23),
      (blue_line + van_line("Red", 20, 3900), "Blue takes 10", 14, 23),
      (van_line("Blue", 20, 9400), "Blue takes 10", 36, 45),
    )
    expect_offer(start_fleet(vans), load, ("Quay", pickup), ("Hill", delivery))
  })
}

test "a van that's too far away isn't offered" with scenarios {
  on_machine(() => {
    expect_shown(
      start_fleet(van_line("Blue", 20, 9600)),
      "No transfer would fit and arrive in time",
    )
  })
}

test "a van collects from a full station when it could get there" with scenarios {
  on_machine(() => {
    app = start_fleet(blue_line, [("Hill", 0, 20), ("Quay", 1000, 2)])
    expect_offer(app, "Blue takes 10", ("Hill", 18), ("Quay", 27))
  })
}

test "a bad line in the fleet stops the program before the screen opens" with scenarios {
  on_machine(() => {
    line = each("Blue, 8, 45.5, -73.6", "Red, 0, 45.5, -73.6", "Red, 6, 91, -73.6", "Red, 6, 45.5")
    write_file("vans.txt", "{blue_line}\n{line}\n")
    app = start("{each("--folder feed", "--demo")} --fleet vans.txt")
    expect app.wait_for_exit(1s) == 1 and text_of(app).contains(`"vans.txt", line 3: `)
    expect not app.terminal_output().contains("\x1b")
  })
}

test "so does a fleet that can't be read or has no van, and --van beside one" with scenarios {
  on_machine(() => {
    write_file("vans.txt", blue_line)
    write_file("blank.txt", "\n \n")
    (arguments, code, message) = each(
      ("--fleet missing.txt", 1, "can't read the fleet"),
      ("--fleet feed", 1, "can't read the fleet"),
      ("--fleet blank.txt", 1, `"blank.txt" has no vans`),
      ("--fleet vans.txt --van 20", 2, "--van can't be given with --fleet"),
    )
    ran = run_command("--folder feed {arguments}")
    expect ran.exit_code == code and ran.stderr.contains(message)
  })
}

test "--van sets the size of the assumed van" with scenarios {
  on_machine(() => expect_shown(start("--folder feed --van 7"), "Suggested: 7 bikes from Quay"))
}

// README.md gives this one.
const demo_fleet = """
  Blue, 20, 0.0090, 0.0211
  Red, 8, 0.0200, 0.0050
  Green, 12, 0.0030, 0.0080
  """

test "the demo's town has a fleet, whose vans carry out what's accepted" with scenarios {
  on_machine(() => {
    write_file("vans.txt", demo_fleet)
    app = start("--demo --fleet vans.txt")
    expect_shown(app, " takes ")
    press(app, "a3", "Transfer #1 for ")
    _ = tasks.sleep(demo_minute * 45)
    expect text_of(app).count("the counts confirmed it") == 2
  })
}

test "a van's next transfer starts from its last delivery, even after a restart" with scenarios {
  on_machine(() => {
    street = hill_and_quay() + [("Park", -1900, 0), ("Mill", -2600, 18)]
    first = start_fleet(blue_line, street)
    press(first, "a", "Accepted #1 for Blue: 10 bikes from Quay to Hill.")
    press(first, down, "No van is free. Blue is due to deliver at {clock_in(23)}.")
    press(first, "3dd4", "Blue 20 Hill free")
    first.type_text("1{down}")
    expect_offer(first, "Blue takes 10", ("Mill", 13), ("Park", 21))
    stop(first, is_killed: each(false, true))

    // It stays there even if Hill leaves the feed.
    second = start_fleet(blue_line, street[each(0, 1)..])
    press(second, "4", "Blue 20 Hill free")
    second.type_text("1{end}")
    expect_offer(second, "Blue takes 10", ("Mill", 13), ("Park", 21))
  })
}

type Interruption = canceled | expired | expired_while_stopped

test "bikes that are left on board hold their van until h is pressed" with scenarios {
  on_machine(() => {
    first = start_fleet(blue_line)
    press(first, "ad", "Marked as done: #1's pickup at Quay.")
    how = each(Interruption.all)
    if how is :canceled { press(first, "x", "No van is free.") }
    if how is :expired { _ = tasks.sleep(61m) }
    if how is not :expired_while_stopped { press(first, "4", "Blue 20 Quay 10 bikes on board") }
    stop(first, is_killed: true)
    _ = tasks.sleep(3h)

    second = start_fleet(blue_line)
    expect_shown(second, "No van is free.")
    press(second, "4", "Blue 20 Quay 10 bikes on board")
    press(second, "h", "Blue 20 its depot free")
    stop(second, is_killed: true)
    expect_offer(start_fleet(blue_line), "Blue takes 10", ("Quay", 14), ("Hill", 23))
  })
}

test "a van that's canceled before its pickup is free at once, at its depot" with scenarios {
  on_machine(() => {
    app = start_fleet(blue_line)
    press(app, "ax", "Canceled #1.")
    press(app, "4", "Blue 20 its depot free")
  })
}

test "a van that's off duty isn't offered, but its transfer goes on" with scenarios {
  on_machine(() => {
    first = start_fleet(blue_line + red_line)
    press(first, "4{down}o1", "Blue takes 10")
    press(first, "a4oh", "Blue 20 its depot off duty, on transfer #1")
    press(first, "3dd", "#1 10 Quay Hill confirmed")
    stop(first, is_killed: each(false, true))

    second = start_fleet(blue_line + red_line)
    press(second, "4", "Blue 20 Hill off duty Red 6 its depot off duty")
    expect text_of(second).contains("Vans (0)")
  })
}

test "a van that's left out of a run keeps its transfer, and what that leaves on board"
    with scenarios {
  on_machine(() => {
    first = start_fleet(blue_line)
    press(first, "ad", "Marked as done")
    stop(first)

    second = if each(false, true) { start_fleet(red_line) } else { start() }
    expect_shown(second, "Under way: #1 for Blue")
    press(second, "x", "Canceled #1.")
    stop(second)

    press(start_fleet(blue_line), "4", "Blue 20 Quay 10 bikes on board")
  })
}

test "a van is known by its name, and its size and depot come from the file" with scenarios {
  on_machine(() => {
    first = start_fleet(blue_line + red_line)
    press(first, "4{down}o", "Red is off duty.")
    press(first, "{up}h", "Blue is empty and at its depot.")
    stop(first)
    second = start_fleet(red_line + van_line("Blue", 7, 9400))
    expect_offer(second, "Blue takes 7", ("Quay", 36), ("Hill", 45))
  })
}

test "a transfer that was accepted without a fleet keeps no van busy" with scenarios {
  on_machine(() => {
    publish(hill_and_quay())
    first = start()
    expect_shown(first, "Suggested")
    press(first, "ad", "Marked as done")
    stop(first)

    second = start_fleet(blue_line)
    expect text_of(second).contains("Under way: #1, 10") and text_of(second).contains("Vans (1)")
    press(second, "d4", "Blue 20 its depot free")
  })
}

test "a changed load is saved once it's accepted, and not before" with scenarios {
  on_machine(() => {
    publish(hill_and_quay())
    first = start()
    expect_shown(first, "Suggested: 10 bikes from Quay")
    press(first, "{each("1", "2")}++=", "Suggested: 13 bikes (was 10) from Quay")
    (keys, after) = each(("", "Suggested: 10 bikes from"), ("a", "Under way: #1, 13 bikes from"))
    first.type_text(keys)
    stop(first, is_killed: each(false, true))
    expect_shown(start(), after)
  })
}

test "the demo's help line has the load's keys and its own, in 80 columns" with scenarios {
  on_machine(() => {
    app = start("--demo")
    expect_shown(app, "Suggested")
    press(app, " ", "a accept + or = more bikes - fewer right next list q quit space resume")
  })
}

test "my number holds the selection through a radio call" with scenarios {
  on_machine(() => {
    app = start_on(two_pairs())
    press(app, "{down}+++", "13 bikes (was 10) from Mill")
    _ = tasks.sleep(3m)
    expect text_of(app).contains("13 bikes (was 10) from Mill")
    press(app, "a", "Accepted #1: 13 bikes from Mill to Park.")
  })
}

test "after a radio call, h acts on the van that I selected" with scenarios {
  on_machine(() => {
    app = start_fleet(blue_line + van_line("Red", 5, 1400))
    press(app, "adx4{down}", "Blue 20 Quay 10 bikes on board")
    _ = tasks.sleep(3m)
    press(app, "h", "Red is empty and at its depot.")
    expect text_of(app).contains("Blue 20 Quay 10 bikes on board")
  })
}

test "after the return to the top, the first a only says where the selection is" with scenarios {
  on_machine(() => {
    app = start_on(two_pairs())
    was_on_park = each(true, false)
    if was_on_park { press(app, down, "10 bikes from Mill") }
    _ = tasks.sleep(each(3m, 5m))
    expect text_of(app).contains("10 bikes from Quay")
    if was_on_park { press(app, "a", "The selection has moved to Hill.") }
    expect text_of(app).contains("Transfers (0)")
    press(app, "a", "Accepted #1: 10 bikes from Quay to Hill.")
  })
}

test "once a reading takes my row away, a accepts nothing until I've pressed a key" with scenarios {
  on_machine(() => {
    app = start_on(two_pairs())
    _ = tasks.sleep(20s)
    publish(two_pairs(hill: 1))
    expect_shown(app, "10 bikes from Mill")
    (key, shown) = each(("a", "The selection has moved to Park."), (home, "from Mill"))
    press(app, key, shown)
    expect text_of(app).contains("Transfers (0)")
    press(app, "a", "Accepted #1: 10 bikes from Mill to Park.")
  })
}

test "a row that only changes rank takes the first a" with scenarios {
  on_machine(() => {
    app = start_on(two_pairs())
    _ = tasks.sleep(20s)
    publish(two_pairs(mill: 0))
    expect_shown(app, "Mill empty now 0 20 0 2.9 km Park empty now 0 20 0 1.0 km Hill empty now")
    press(app, "a", "Accepted #1: 10 bikes from Quay to Hill.")
  })
}

test "a second d or x doesn't reach another van's transfer" with scenarios {
  on_machine(() => {
    app = start_on(hill_and_quay() + [("Park", -1900, 0), ("Mill", -3400, 18)])
    press(app, "a", "Accepted #1: 10 bikes from Mill to Park.")
    press(app, "{down}++++++++a", "Accepted #2: 18 bikes from Quay to Hill.")
    press(app, home, "╭ Quay")
    (keys, second) = each(("dd", "delivery due"), ("xx", "canceled"))
    press(app, keys, "The selection has moved to Park.")
    press(app, "3", "#2 18 Quay Hill {second}")
    expect text_of(app).contains("#1 10 Mill Park pickup due")
  })
}
