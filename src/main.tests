// The options, the exit codes and the demo.
import server/scenarios { read_file, run_command, write_file }
import ./testing/machine { blue_line, expect_shown, on_machine, press, start, stop, text_of }

test "Ctrl-C isn't a success" with scenarios {
  on_machine(() => {
    app = start()
    expect_shown(app, "Hill")
    app.type_text("\x03")
    expect app.wait_for_exit(1s) == 130
  })
}

test "it says so if there's no terminal, or the van holds nothing" with scenarios {
  on_machine(() => {
    expect run_command("--folder feed").stderr.contains("can't use the terminal")
    expect run_command("--folder feed --van 0").exit_code == 2
  })
}

test "it needs exactly one feed" with scenarios {
  on_machine(() => {
    arguments = each(
      "",
      "--url ftp://bikes.example",
      "--url https://bikes.example --folder feed",
      "--demo --folder feed",
    )
    expect run_command(arguments).exit_code == 2
  })
}

test "the demo runs by itself, pauses, and saves nothing" with scenarios {
  on_machine(() => {
    app = start("--demo")
    expect_shown(app, "Thu 07:42")
    press(app, "a ", "resume")
    paused = text_of(app)
    _ = tasks.sleep(10s)
    expect text_of(app) == paused
    stop(app)
    expect read_file("data/outlook.bin") is none
  })
}

test "the demo opens as README.md shows it" with scenarios {
  on_machine(() => {
    app = start("--demo")
    press(app, " ", "Stranded Van 934 m Allotments empty in 16 min 2 7 4")
    expect_shown(app, "Riders would walk up to 934 m for a bike, to Rope Works.")
    expect_shown(app, "Suggested: 5 bikes from Shipyard │ │ by 08:00 to Allotments")
    press(app, "a", "Accepted #1: 5 bikes from Shipyard to Allotments.")
  })
}

test "README.md's first transfer is confirmed, even for a reader who's slow to pause"
    with scenarios {
  on_machine(() => {
    app = start("--demo")
    _ = tasks.sleep(each(1s, 11s, 41s))
    press(app, " a", "bikes from Shipyard to Allotments.")
    press(app, "3 ", "Shipyard Allotments pickup due")
    expect_shown(app, "Shipyard Allotments delivery due")
    expect_shown(app, "Shipyard Allotments confirmed")
    stop(app)
  })
}

test "a bad line in the fleet stops the program before the screen opens" with scenarios {
  on_machine(() => {
    line = each("Blue, 8, 45.5, -73.6", "Red, 0, 45.5, -73.6", "Red, 6, 91, -73.6", "Red, 6, 45.5")
    write_file("vans.txt", "{blue_line}\n{line}\n")
    app = start("{each("--folder feed", "--demo")} --fleet vans.txt")
    expect app.wait_for_exit(1s) == 1 and text_of(app).contains(`"vans.txt", line 3: `)
    expect not app.terminal_output().contains("\x1b")
  })
}

test "so does a fleet that can't be read or has no van, and --van beside one" with scenarios {
  on_machine(() => {
    write_file("vans.txt", blue_line)
    write_file("blank.txt", "\n \n")
    (arguments, code, message) = each(
      ("--fleet missing.txt", 1, "can't read the fleet"),
      ("--fleet feed", 1, "can't read the fleet"),
      ("--fleet blank.txt", 1, `"blank.txt" has no vans`),
      ("--fleet vans.txt --van 20", 2, "--van can't be given with --fleet"),
    )
    ran = run_command("--folder feed {arguments}")
    expect ran.exit_code == code and ran.stderr.contains(message)
  })
}

test "--van sets the size of the assumed van" with scenarios {
  on_machine(() => expect_shown(start("--folder feed --van 7"), "Suggested: 7 bikes from Quay"))
}

// README.md gives this one.
const demo_fleet = """
  Blue, 20, 0.0090, 0.0211
  Red, 8, 0.0200, 0.0050
  Green, 12, 0.0030, 0.0080
  """

test "the demo's town has a fleet, whose vans carry out what's accepted" with scenarios {
  on_machine(() => {
    write_file("vans.txt", demo_fleet)
    app = start("--demo --fleet vans.txt")
    expect_shown(app, " takes ")
    press(app, "a3", "Transfer #1 for ")
    _ = tasks.sleep(demo_minute * 45)
    expect text_of(app).count("the counts confirmed it") == 2
  })
}

test "the demo's help line has the load's keys and its own, in 80 columns" with scenarios {
  on_machine(() => {
    app = start("--demo")
    expect_shown(app, "Suggested")
    press(app, " ", "a accept + or = more bikes - fewer right next list q quit space resume")
  })
}
