// These tests run the real main on a simulated machine, where waiting takes no time.
import json
import extra/tui
import server/scenarios {
  HostProcess, main_host, read_file, read_file_bytes, run_command, start_command, write_file,
}

const sites = `
  {"data": {"stations": [
    {"station_id": "h", "name": "Hill", "lat": 60.00, "lon": 10},
    {"station_id": "q", "name": "Quay", "lat": 60.01, "lon": 10}]}}
  `

// Every station has 20 docks.
fn entry(id: Str, bikes: Int) -> json.Writer {
  json.object()
    .put("station_id", id)
    .put("num_bikes_available", bikes)
    .put("num_docks_available", 20 - bikes)
    .put("is_renting", true)
    .put("is_returning", true)
}

fn status(hill: Int, quay: Int) -> Text {
  status_of([entry("h", hill).finish(), entry("q", quay).finish()])
}

fn status_of(entries: [Text]) -> Text {
  "\{\"last_updated\": {Clock.now().seconds()}, \"data\": \{\"stations\": [{entries.join(",")}]}}"
}

fn publish(hill: Int, quay: Int) { write_file("feed/station_status.json", status(hill, quay)) }

fn on_machine(scene: fn()) {
  scenarios.run(main, autostart: false, files: [("feed/station_information.json", sites)], () => {
    publish(0, 18)
    scene()
  })
}

fn start(arguments: Str = "--folder feed") -> HostProcess {
  start_command(arguments, has_terminal: true)
}

// The screen's text, with each run of spaces made one.
fn screen(app: HostProcess) -> Text {
  var pane = tui.Pane.new(80, 24, 0)
  _ = pane.push(app.terminal_output().bytes)
  pane.frame(0).text().words().list().join(" ")
}

// Waits for the screen to show the text, for longer than the feed's interval.
fn expect_shown(app: HostProcess, text: Str) {
  for _ in 0..40 {
    if screen(app).contains(text) { break }
    _ = tasks.sleep(1s)
  }

  expect screen(app).contains(text)
}

test "it follows the feed, and q quits" with scenarios {
  on_machine(() => {
    app = start()
    expect_shown(app, "1.1 km Hill empty now 0 20")
    publish(5, 20)
    expect_shown(app, "1.1 km Quay full now 20 0")
    app.type_text("q")
    expect app.wait_for_exit(1s) == 0
  })
}

test "a damaged feed is reported, and the last counts stay until it's mended" with scenarios {
  on_machine(() => {
    app = start()
    expect_shown(app, "Hill empty now")
    write_file("feed/station_status.json", "\{")
    expect_shown(app, "Can't use the feed: station_status.json")
    expect screen(app).contains("Hill empty now")
    publish(5, 20)
    expect_shown(app, "Quay full now")
    expect not screen(app).contains("Can't use")
  })
}

test "whatever makes a reading useless, it's reported and the last one stays whole" with scenarios {
  on_machine(() => {
    app = start()
    expect_shown(app, "Hill empty now")
    _ = tasks.sleep(5s)
    (next, now) = (status(5, 20), Clock.now().seconds())
    useless = each(
      "\{\"last_updated\": {now}, \"data\": \{\"stations\": []}}",
      next.replace("stations", "bikes"),
      next.replace("station_id", "id"),
      next.replace("num_docks_available", "docks"),
      next.replace("{now}", "null"),
      next.replace("{now}", "{now + 3600}").replace(`"q"`, `"unlisted"`),
    )
    write_file("feed/station_status.json", useless)
    expect_shown(app, "Can't use the feed")
    expect screen(app).contains("2 stations, counted") and screen(app).contains("Hill empty now")
    write_file("feed/station_status.json", status(0, 20).replace(`"q"`, `"unlisted"`))
    expect_shown(app, "1 station (1 left out)")
  })
}

test "a damaged list of stations doesn't hold up the counts once there has been a good one"
    with scenarios {
  on_machine(() => {
    app = start()
    expect_shown(app, "Hill empty now")
    write_file("feed/station_information.json", "\{")
    _ = tasks.sleep(11m)
    publish(5, 20)
    expect_shown(app, "Quay full now")
  })
}

const no_stations = `{"last_updated": 0, "data": {"stations": []}}`

test "a list of stations that's empty for a moment doesn't blank the screen" with scenarios {
  on_machine(() => {
    app = start()
    expect_shown(app, "Hill empty now")
    write_file("feed/station_information.json", no_stations)
    _ = tasks.sleep(11m)
    write_file("feed/station_information.json", sites)
    publish(5, 20)
    expect_shown(app, "Quay full now")
  })
}

test "the list of stations is read again after ten minutes" with scenarios {
  on_machine(() => {
    app = start()
    expect_shown(app, "Hill empty now")
    write_file("feed/station_information.json", sites.replace("Hill", "Peak"))
    _ = tasks.sleep(10m)
    publish(0, 18)
    expect_shown(app, "Peak empty now")
  })
}

test "Ctrl-C isn't a success" with scenarios {
  on_machine(() => {
    app = start()
    expect_shown(app, "Hill")
    app.type_text("\x03")
    expect app.wait_for_exit(1s) == 130
  })
}

test "it says so if there's no terminal, or the van holds nothing" with scenarios {
  on_machine(() => {
    expect run_command("--folder feed").stderr.contains("can't use the terminal")
    expect run_command("--folder feed --van 0").exit_code == 2
  })
}

test "an accepted transfer survives a kill, and is confirmed in the next run" with scenarios {
  on_machine(() => {
    first = start()
    expect_shown(first, "Suggested: 10 bikes from Quay")
    first.type_text("a")
    _ = tasks.sleep(1s)
    first.signal(:kill)
    _ = tasks.sleep(20m)
    publish(10, 8)
    second = start()
    second.type_text("3")
    expect_shown(second, "#1 10 Quay Hill confirmed")
  })
}

test "a part load is marked by hand, a stop at a time, across a restart" with scenarios {
  on_machine(() => {
    first = start()
    expect_shown(first, "Suggested: 10 bikes from Quay")
    first.type_text("a3")
    _ = tasks.sleep(1m)
    publish(6, 12)
    _ = tasks.sleep(1m)
    expect screen(first).count("not confirmed") == 2
    first.type_text("d")
    expect_shown(first, "Collect from Quay: marked by hand")
    if each(true, false) { first.type_text("q") } else { first.signal(:kill) }
    _ = first.wait_for_exit(1s)

    second = start()
    second.type_text("3")
    expect_shown(second, "Collect from Quay: marked by hand")
    expect screen(second).contains("#1 10 Quay Hill delivery due")
    second.type_text("d")
    expect_shown(second, "#1 10 Quay Hill confirmed")
    expect screen(second).count("marked by hand") == 2

    saved = read_file_bytes("data/outlook.bin")
    second.type_text("dq")
    expect second.wait_for_exit(1s) == 0 and read_file_bytes("data/outlook.bin") == saved
  })
}

test "what's learned is kept however the program is stopped" with scenarios {
  on_machine(() => {
    first = start()
    for quay in [18, 17, 16, 15] {
      publish(0, quay)
      _ = tasks.sleep(5m)
    }

    // The periodic save has happened by now.
    _ = tasks.sleep(1m)
    first.signal(each(:term, :hup, :kill))
    _ = first.wait_for_exit(10s)
    publish(5, 2)
    expect_shown(start(), "This hour: 12.0 pickups, 0.0 returns")
  })
}

test "a transfer that's accepted just before quitting is saved" with scenarios {
  on_machine(() => {
    first = start()
    expect_shown(first, "Suggested")
    first.type_text("aq")
    expect first.wait_for_exit(1s) == 0
    expect_shown(start(), "Under way: #1")
  })
}

test "two dispatchers can't share a data folder" with scenarios {
  on_machine(() => {
    (first, second) = (start(), start())
    _ = tasks.sleep(2s)
    screens = [screen(first), screen(second)]
    expect screens.count(text => text.contains("another copy is using data")) == 1
    expect screens.count(text => text.contains("Hill empty now")) == 1
    expect_shown(start("--folder feed --data other"), "Hill empty now")
  })
}

test "damaged data is left alone" with scenarios {
  on_machine(() => {
    write_file("data/outlook.bin", "shopping list")
    app = start()
    expect app.wait_for_exit(1s) == 1 and screen(app).contains("is damaged")
    expect read_file("data/outlook.bin") == "shopping list"
  })
}

test "data that's damaged in one letter is left alone too" with scenarios {
  on_machine(() => {
    first = start()
    expect_shown(first, "Suggested")
    first.type_text("aq")
    expect first.wait_for_exit(1s) == 0
    var saved = read_file_bytes("data/outlook.bin") else panic("it saves on exit")
    saved[saved.find_bytes("Hill") else panic("the transfer names it")] = 'M'
    write_file("data/outlook.bin", saved)
    expect_shown(start(), "is damaged")
    expect read_file_bytes("data/outlook.bin") == saved
  })
}

test "a full disk is reported, and the save is tried again" with scenarios {
  on_machine(() => {
    app = start()
    expect_shown(app, "Suggested")
    main_host().edit_disk(disk => disk.free_bytes = 0)
    app.type_text("a")
    expect_shown(app, "Not saved")
    main_host().edit_disk(disk => disk.free_bytes = 1 << 30)
    _ = tasks.sleep(11s)
    expect not screen(app).contains("Not saved")
    app.signal(:kill)
    _ = app.wait_for_exit(1s)
    expect_shown(start(), "Under way: #1")
  })
}

test "it needs exactly one feed" with scenarios {
  on_machine(() => {
    arguments = each(
      "",
      "--url ftp://bikes.example",
      "--url https://bikes.example --folder feed",
      "--demo --folder feed",
    )
    expect run_command(arguments).exit_code == 2
  })
}

test "the demo runs by itself, pauses, and saves nothing" with scenarios {
  on_machine(() => {
    app = start("--demo")
    expect_shown(app, "Thu 07:42")
    app.type_text("a ")
    expect_shown(app, "resume")
    paused = screen(app)
    _ = tasks.sleep(10s)
    expect screen(app) == paused
    app.type_text("q")
    expect app.wait_for_exit(1s) == 0 and read_file("data/outlook.bin") is none
  })
}

// Quay is a kilometer north of Hill, and Park is 1.9 km south.
const three_sites = `
  {"data": {"stations": [
    {"station_id": "Hill", "name": "Hill", "lat": 60.00000, "lon": 10},
    {"station_id": "Quay", "name": "Quay", "lat": 60.00899, "lon": 10},
    {"station_id": "Park", "name": "Park", "lat": 59.98291, "lon": 10}]}}
  `

// Each report has one of those stations, its bikes, and how long ago it was made.
fn publish_reports(reports: [(Str, Int, Duration)]) {
  entries = reports.map(
    ((id, bikes, age)) => entry(id, bikes)
      .put("last_reported", (Clock.now() - age).seconds())
      .finish()
  )
  write_file("feed/station_information.json", three_sites)
  write_file("feed/station_status.json", status_of(entries))
}

test "no van is sent for the bikes of a station that's been silent for over an hour"
    with scenarios {
  on_machine(() => {
    age = each(60m, 61m, 20h)
    publish_reports([("Hill", 0, 0s), ("Quay", 18, age), ("Park", 18, 0s)])
    (source, trip) = if age == 60m { ("Quay", 19m) } else { ("Park", 23m) }
    arrival = zone.Zone.new_utc().format("%H:%M", Clock.now() + trip)
    app = start()
    expect_shown(app, "Suggested: 10 bikes from {source}")
    expect screen(app).contains("by {arrival} to Hill")
    expect screen(app).contains("walk up to 1.0 km for a bike, to Quay")
  })
}

test "nothing is suggested if the only partner is silent" with scenarios {
  on_machine(() => {
    (hill, quay) = each((0, 18), (20, 2))
    publish_reports([("Hill", hill, 0s), ("Quay", quay, 61m)])
    expect_shown(start(), "No transfer would fit")
  })
}

test "a silent station's frozen count isn't learned as no pickups" with scenarios {
  on_machine(() => {
    publish_reports([("Quay", 20, 3h)])
    (app, began) = (start(), Clock.now())
    for _ in 0..3 {
      _ = tasks.sleep(10m)
      publish_reports([("Quay", 20, Clock.now() - began + 3h)])
    }

    _ = tasks.sleep(1m)
    expect_shown(app, "This hour: unknown pickups")
  })
}
