// These tests run the real main on a simulated machine, where waiting takes no time.
import json
import extra/tui
import server/scenarios {
  HostProcess, main_host, read_file, read_file_bytes, run_command, start_command, write_file,
}
import ./testing/keys { down, end, home, up }

const sites = `
  {"data": {"stations": [
    {"station_id": "h", "name": "Hill", "lat": 60.00, "lon": 10},
    {"station_id": "q", "name": "Quay", "lat": 60.01, "lon": 10}]}}
  `

// Every station has 20 docks.
fn entry(id: Str, bikes: Int) -> json.Writer {
  json.object()
    .put("station_id", id)
    .put("num_bikes_available", bikes)
    .put("num_docks_available", 20 - bikes)
    .put("is_renting", true)
    .put("is_returning", true)
}

fn status(hill: Int, quay: Int) -> Text {
  status_of([entry("h", hill).finish(), entry("q", quay).finish()])
}

fn status_of(entries: [Text]) -> Text {
  "\{\"last_updated\": {Clock.now().seconds()}, \"data\": \{\"stations\": [{entries.join(",")}]}}"
}

fn publish(hill: Int, quay: Int) { write_file("feed/station_status.json", status(hill, quay)) }

fn on_machine(scene: fn()) {
  scenarios.run(main, autostart: false, files: [("feed/station_information.json", sites)], () => {
    publish(0, 18)
    scene()
  })
}

fn start(arguments: Str = "--folder feed") -> HostProcess {
  start_command(arguments, has_terminal: true)
}

// The screen's text, with each run of spaces made one.
fn screen(app: HostProcess) -> Text {
  var pane = tui.Pane.new(80, 24, 0)
  _ = pane.push(app.terminal_output().bytes)
  pane.frame(0).text().words().list().join(" ")
}

// Waits for the screen to show the text, for longer than the feed's interval.
fn expect_shown(app: HostProcess, text: Str) {
  for _ in 0..40 {
    if screen(app).contains(text) { break }
    _ = tasks.sleep(1s)
  }

  expect screen(app).contains(text)
}

test "it follows the feed, and q quits" with scenarios {
  on_machine(() => {
    app = start()
    expect_shown(app, "1.1 km Hill empty now 0 20")
    publish(5, 20)
    expect_shown(app, "1.1 km Quay full now 20 0")
    app.type_text("q")
    expect app.wait_for_exit(1s) == 0
  })
}

test "a damaged feed is reported, and the last counts stay until it's mended" with scenarios {
  on_machine(() => {
    app = start()
    expect_shown(app, "Hill empty now")
    write_file("feed/station_status.json", "\{")
    expect_shown(app, "Can't use the feed: station_status.json")
    expect screen(app).contains("Hill empty now")
    publish(5, 20)
    expect_shown(app, "Quay full now")
    expect not screen(app).contains("Can't use")
  })
}

test "whatever makes a reading useless, it's reported and the last one stays whole" with scenarios {
  on_machine(() => {
    app = start()
    expect_shown(app, "Hill empty now")
    _ = tasks.sleep(5s)
    (next, now) = (status(5, 20), Clock.now().seconds())
    useless = each(
      "\{\"last_updated\": {now}, \"data\": \{\"stations\": []}}",
      next.replace("stations", "bikes"),
      next.replace("station_id", "id"),
      next.replace("num_docks_available", "docks"),
      next.replace("{now}", "null"),
      next.replace("{now}", "{now + 3600}").replace(`"q"`, `"unlisted"`),
    )
    write_file("feed/station_status.json", useless)
    expect_shown(app, "Can't use the feed")
    expect screen(app).contains("2 stations, counted") and screen(app).contains("Hill empty now")
    write_file("feed/station_status.json", status(0, 20).replace(`"q"`, `"unlisted"`))
    expect_shown(app, "1 station (1 left out)")
  })
}

test "a damaged list of stations doesn't hold up the counts once there has been a good one"
    with scenarios {
  on_machine(() => {
    app = start()
    expect_shown(app, "Hill empty now")
    write_file("feed/station_information.json", "\{")
    _ = tasks.sleep(11m)
    publish(5, 20)
    expect_shown(app, "Quay full now")
  })
}

const no_stations = `{"last_updated": 0, "data": {"stations": []}}`

test "a list of stations that's empty for a moment doesn't blank the screen" with scenarios {
  on_machine(() => {
    app = start()
    expect_shown(app, "Hill empty now")
    write_file("feed/station_information.json", no_stations)
    _ = tasks.sleep(11m)
    write_file("feed/station_information.json", sites)
    publish(5, 20)
    expect_shown(app, "Quay full now")
  })
}

test "the list of stations is read again after ten minutes" with scenarios {
  on_machine(() => {
    app = start()
    expect_shown(app, "Hill empty now")
    write_file("feed/station_information.json", sites.replace("Hill", "Peak"))
    _ = tasks.sleep(10m)
    publish(0, 18)
    expect_shown(app, "Peak empty now")
  })
}

test "Ctrl-C isn't a success" with scenarios {
  on_machine(() => {
    app = start()
    expect_shown(app, "Hill")
    app.type_text("\x03")
    expect app.wait_for_exit(1s) == 130
  })
}

test "it says so if there's no terminal, or the van holds nothing" with scenarios {
  on_machine(() => {
    expect run_command("--folder feed").stderr.contains("can't use the terminal")
    expect run_command("--folder feed --van 0").exit_code == 2
  })
}

test "an accepted transfer survives a kill, and is confirmed in the next run" with scenarios {
  on_machine(() => {
    first = start()
    expect_shown(first, "Suggested: 10 bikes from Quay")
    first.type_text("a")
    _ = tasks.sleep(1s)
    first.signal(:kill)
    _ = tasks.sleep(20m)
    publish(10, 8)
    second = start()
    second.type_text("3")
    expect_shown(second, "#1 10 Quay Hill confirmed")
  })
}

test "a part load is marked by hand, a stop at a time, across a restart" with scenarios {
  on_machine(() => {
    first = start()
    expect_shown(first, "Suggested: 10 bikes from Quay")
    first.type_text("a3")
    _ = tasks.sleep(1m)
    publish(6, 12)
    _ = tasks.sleep(1m)
    expect screen(first).count("not confirmed") == 2
    first.type_text("d")
    expect_shown(first, "Collect from Quay: marked by hand")
    if each(true, false) { first.type_text("q") } else { first.signal(:kill) }
    _ = first.wait_for_exit(1s)

    second = start()
    second.type_text("3")
    expect_shown(second, "Collect from Quay: marked by hand")
    expect screen(second).contains("#1 10 Quay Hill delivery due")
    second.type_text("d")
    expect_shown(second, "#1 10 Quay Hill confirmed")
    expect screen(second).count("marked by hand") == 2

    saved = read_file_bytes("data/outlook.bin")
    second.type_text("dq")
    expect second.wait_for_exit(1s) == 0 and read_file_bytes("data/outlook.bin") == saved
  })
}

test "what's learned is kept however the program is stopped" with scenarios {
  on_machine(() => {
    first = start()
    for quay in [18, 17, 16, 15] {
      publish(0, quay)
      _ = tasks.sleep(5m)
    }

    // The periodic save has happened by now.
    _ = tasks.sleep(1m)
    first.signal(each(:term, :hup, :kill))
    _ = first.wait_for_exit(10s)
    publish(5, 2)
    expect_shown(start(), "This hour: 12.0 pickups, 0.0 returns")
  })
}

test "a transfer that's accepted just before quitting is saved" with scenarios {
  on_machine(() => {
    first = start()
    expect_shown(first, "Suggested")
    first.type_text("aq")
    expect first.wait_for_exit(1s) == 0
    expect_shown(start(), "Under way: #1")
  })
}

test "two dispatchers can't share a data folder" with scenarios {
  on_machine(() => {
    (first, second) = (start(), start())
    _ = tasks.sleep(2s)
    screens = [screen(first), screen(second)]
    expect screens.count(text => text.contains("another copy is using data")) == 1
    expect screens.count(text => text.contains("Hill empty now")) == 1
    expect_shown(start("--folder feed --data other"), "Hill empty now")
  })
}

test "damaged data is left alone" with scenarios {
  on_machine(() => {
    write_file("data/outlook.bin", "shopping list")
    app = start()
    expect app.wait_for_exit(1s) == 1 and screen(app).contains("is damaged")
    expect read_file("data/outlook.bin") == "shopping list"
  })
}

test "data that's damaged in one letter is left alone too" with scenarios {
  on_machine(() => {
    first = start()
    expect_shown(first, "Suggested")
    first.type_text("aq")
    expect first.wait_for_exit(1s) == 0
    var saved = read_file_bytes("data/outlook.bin") else panic("it saves on exit")
    saved[saved.find_bytes("Hill") else panic("the transfer names it")] = 'M'
    write_file("data/outlook.bin", saved)
    expect_shown(start(), "is damaged")
    expect read_file_bytes("data/outlook.bin") == saved
  })
}

test "a full disk is reported, and the save is tried again" with scenarios {
  on_machine(() => {
    app = start()
    expect_shown(app, "Suggested")
    main_host().edit_disk(disk => disk.free_bytes = 0)
    app.type_text("a")
    expect_shown(app, "Not saved")
    main_host().edit_disk(disk => disk.free_bytes = 1 << 30)
    _ = tasks.sleep(11s)
    expect not screen(app).contains("Not saved")
    app.signal(:kill)
    _ = app.wait_for_exit(1s)
    expect_shown(start(), "Under way: #1")
  })
}

test "it needs exactly one feed" with scenarios {
  on_machine(() => {
    arguments = each(
      "",
      "--url ftp://bikes.example",
      "--url https://bikes.example --folder feed",
      "--demo --folder feed",
    )
    expect run_command(arguments).exit_code == 2
  })
}

test "the demo runs by itself, pauses, and saves nothing" with scenarios {
  on_machine(() => {
    app = start("--demo")
    expect_shown(app, "Thu 07:42")
    app.type_text("a ")
    expect_shown(app, "resume")
    paused = screen(app)
    _ = tasks.sleep(10s)
    expect screen(app) == paused
    app.type_text("q")
    expect app.wait_for_exit(1s) == 0 and read_file("data/outlook.bin") is none
  })
}

// Quay is a kilometer north of Hill, and Park is 1.9 km south.
const three_sites = `
  {"data": {"stations": [
    {"station_id": "Hill", "name": "Hill", "lat": 60.00000, "lon": 10},
    {"station_id": "Quay", "name": "Quay", "lat": 60.00899, "lon": 10},
    {"station_id": "Park", "name": "Park", "lat": 59.98291, "lon": 10}]}}
  `

// Each report has one of those stations, its bikes, and how long ago it was made.
fn publish_reports(reports: [(Str, Int, Duration)]) {
  entries = reports.map(
    ((id, bikes, age)) => entry(id, bikes)
      .put("last_reported", (Clock.now() - age).seconds())
      .finish()
  )
  write_file("feed/station_information.json", three_sites)
  write_file("feed/station_status.json", status_of(entries))
}

test "no van is sent for the bikes of a station that's been silent for over an hour"
    with scenarios {
  on_machine(() => {
    age = each(60m, 61m, 20h)
    publish_reports([("Hill", 0, 0s), ("Quay", 18, age), ("Park", 18, 0s)])
    (source, trip) = if age == 60m { ("Quay", 19m) } else { ("Park", 23m) }
    arrival = zone.Zone.new_utc().format("%H:%M", Clock.now() + trip)
    app = start()
    expect_shown(app, "Suggested: 10 bikes from {source}")
    expect screen(app).contains("by {arrival} to Hill")
    expect screen(app).contains("walk up to 1.0 km for a bike, to Quay")
  })
}

test "nothing is suggested if the only partner is silent" with scenarios {
  on_machine(() => {
    (hill, quay) = each((0, 18), (20, 2))
    publish_reports([("Hill", hill, 0s), ("Quay", quay, 61m)])
    expect_shown(start(), "No transfer would fit")
  })
}

test "a silent station's frozen count isn't learned as no pickups" with scenarios {
  on_machine(() => {
    publish_reports([("Quay", 20, 3h)])
    (app, began) = (start(), Clock.now())
    for _ in 0..3 {
      _ = tasks.sleep(10m)
      publish_reports([("Quay", 20, Clock.now() - began + 3h)])
    }

    _ = tasks.sleep(1m)
    expect_shown(app, "This hour: unknown pickups")
  })
}

// The latitude that's this many meters north of Hill.
fn latitude(north: Int) -> F64 { 60.0 + F64(north) / 111_195.0 }

fn van_line(name: Str, size: Int, north: Int) -> Text { "{name}, {size}, {latitude(north)}, 10\n" }

fn blue() -> Text { van_line("Blue", 20, 3900) }

fn red() -> Text { van_line("Red", 6, 1400) }

// Each station has its name, how far north of Hill it is, and its bikes.
type Street = [(Str, Int, Int)]

const hill_and_quay: Street = [("Hill", 0, 0), ("Quay", 1000, 18)]

fn publish_street(street: Street) {
  places = street.map(
    ((name, north, _)) => json.object()
      .put("station_id", name)
      .put("name", name)
      .put("lat", latitude(north))
      .put("lon", 10)
      .finish()
  )
  write_file("feed/station_information.json", "\{\"data\": \{\"stations\": [{places.join(",")}]}}")
  entries = street.map(((name, _, bikes)) => entry(name, bikes).finish())
  write_file("feed/station_status.json", status_of(entries))
}

fn start_fleet(vans: Str, street: Street = hill_and_quay) -> HostProcess {
  write_file("vans.txt", vans)
  publish_street(street)
  app = start("--folder feed --fleet vans.txt")
  expect_shown(app, "counted")
  app
}

fn clock_in(minutes: Int) -> Text {
  zone.Zone.new_utc().format("%H:%M", Clock.now() + 1m * minutes)
}

// Each stop has its station, and the minutes until the van calls.
fn expect_offer(app: HostProcess, load: Str, from: (Str, Int), to: (Str, Int)) {
  expect_shown(app, "Suggested: {load} bikes")
  expect screen(app).contains("at {clock_in(from.1)} from {from.0}")
  expect screen(app).contains("by {clock_in(to.1)} to {to.0}")
}

test "the best van of a fleet is offered, with its own times" with scenarios {
  on_machine(() => {
    (vans, load, pickup, delivery) = each(
      (blue() + red(), "Red takes 6", 4, 13),
      (blue() + van_line("Red", 5, 1400), "Blue takes 10", 14, 23),
      (blue() + van_line("Red", 20, 3900), "Blue takes 10", 14, 23),
      (van_line("Blue", 20, 9400), "Blue takes 10", 36, 45),
    )
    expect_offer(start_fleet(vans), load, ("Quay", pickup), ("Hill", delivery))
  })
}

test "a van that's too far away isn't offered" with scenarios {
  on_machine(() => {
    expect_shown(
      start_fleet(van_line("Blue", 20, 9600)),
      "No transfer would fit and arrive in time",
    )
  })
}

test "a van collects from a full station when it could get there" with scenarios {
  on_machine(() => {
    app = start_fleet(blue(), [("Hill", 0, 20), ("Quay", 1000, 2)])
    expect_offer(app, "Blue takes 10", ("Hill", 18), ("Quay", 27))
  })
}

test "a bad line in the fleet stops the program before the screen opens" with scenarios {
  on_machine(() => {
    line = each("Blue, 8, 45.5, -73.6", "Red, 0, 45.5, -73.6", "Red, 6, 91, -73.6", "Red, 6, 45.5")
    write_file("vans.txt", "{blue()}\n{line}\n")
    app = start("{each("--folder feed", "--demo")} --fleet vans.txt")
    expect app.wait_for_exit(1s) == 1 and screen(app).contains(`"vans.txt", line 3: `)
    expect not app.terminal_output().contains("\x1b")
  })
}

test "so does a fleet that can't be read or has no van, and --van beside one" with scenarios {
  on_machine(() => {
    write_file("vans.txt", blue())
    write_file("blank.txt", "\n \n")
    (arguments, code, message) = each(
      ("--fleet missing.txt", 1, "can't read the fleet"),
      ("--fleet feed", 1, "can't read the fleet"),
      ("--fleet blank.txt", 1, `"blank.txt" has no vans`),
      ("--fleet vans.txt --van 20", 2, "--van can't be given with --fleet"),
    )
    ran = run_command("--folder feed {arguments}")
    expect ran.exit_code == code and ran.stderr.contains(message)
  })
}

test "--van sets the size of the assumed van" with scenarios {
  on_machine(() => expect_shown(start("--folder feed --van 7"), "Suggested: 7 bikes from Quay"))
}

// README.md gives this one.
const demo_fleet = """
  Blue, 20, 0.0090, 0.0211
  Red, 8, 0.0200, 0.0050
  Green, 12, 0.0030, 0.0080
  """

test "the demo's town has a fleet, whose vans carry out what's accepted" with scenarios {
  on_machine(() => {
    write_file("vans.txt", demo_fleet)
    app = start("--demo --fleet vans.txt")
    expect_shown(app, " takes ")
    app.type_text("a3")
    expect_shown(app, "Transfer #1 for ")
    _ = tasks.sleep(demo_minute * 45)
    expect screen(app).count("the counts confirmed it") == 2
  })
}

// Stops the program by q, or by a kill a second later.
fn stop(app: HostProcess, is_killed: Bool = false) {
  if is_killed {
    _ = tasks.sleep(1s)
    app.signal(:kill)
  } else {
    app.type_text("q")
  }

  _ = app.wait_for_exit(1s)
}

fn press(app: HostProcess, keys: Str, shown: Str) {
  app.type_text(keys)
  expect_shown(app, shown)
}

test "a van's next transfer starts from its last delivery, even after a restart" with scenarios {
  on_machine(() => {
    street = hill_and_quay + [("Park", -1900, 0), ("Mill", -2600, 18)]
    first = start_fleet(blue(), street)
    press(first, "a", "Accepted #1 for Blue: 10 bikes from Quay to Hill.")
    press(first, down, "No van is free. Blue is due to deliver at {clock_in(23)}.")
    press(first, "3dd4", "Blue 20 Hill free")
    first.type_text("1{down}")
    expect_offer(first, "Blue takes 10", ("Mill", 13), ("Park", 21))
    stop(first, is_killed: each(false, true))

    // It stays there even if Hill leaves the feed.
    second = start_fleet(blue(), street[each(0, 1)..])
    press(second, "4", "Blue 20 Hill free")
    second.type_text("1{end}")
    expect_offer(second, "Blue takes 10", ("Mill", 13), ("Park", 21))
  })
}

type Interruption = canceled | expired | expired_while_stopped

test "bikes that are left on board hold their van until h is pressed" with scenarios {
  on_machine(() => {
    first = start_fleet(blue())
    press(first, "ad", "Marked as done: #1's pickup at Quay.")
    how = each(Interruption.all)
    if how is :canceled { press(first, "x", "No van is free.") }
    if how is :expired { _ = tasks.sleep(61m) }
    if how is not :expired_while_stopped { press(first, "4", "Blue 20 Quay 10 bikes on board") }
    stop(first, is_killed: true)
    _ = tasks.sleep(3h)

    second = start_fleet(blue())
    expect_shown(second, "No van is free.")
    press(second, "4", "Blue 20 Quay 10 bikes on board")
    press(second, "h", "Blue 20 its depot free")
    stop(second, is_killed: true)
    expect_offer(start_fleet(blue()), "Blue takes 10", ("Quay", 14), ("Hill", 23))
  })
}

test "a van that's canceled before its pickup is free at once, at its depot" with scenarios {
  on_machine(() => {
    app = start_fleet(blue())
    press(app, "ax", "Canceled #1.")
    press(app, "4", "Blue 20 its depot free")
  })
}

test "a van that's off duty isn't offered, but its transfer goes on" with scenarios {
  on_machine(() => {
    first = start_fleet(blue() + red())
    press(first, "4{down}o1", "Blue takes 10")
    press(first, "a4oh", "Blue 20 its depot off duty, on transfer #1")
    press(first, "3dd", "#1 10 Quay Hill confirmed")
    stop(first, is_killed: each(false, true))

    second = start_fleet(blue() + red())
    press(second, "4", "Blue 20 Hill off duty Red 6 its depot off duty")
    expect screen(second).contains("Vans (0)")
  })
}

test "a van that's left out of a run keeps its transfer, and what that leaves on board"
    with scenarios {
  on_machine(() => {
    first = start_fleet(blue())
    press(first, "ad", "Marked as done")
    stop(first)

    second = if each(false, true) { start_fleet(red()) } else { start() }
    expect_shown(second, "Under way: #1 for Blue")
    press(second, "x", "Canceled #1.")
    stop(second)

    press(start_fleet(blue()), "4", "Blue 20 Quay 10 bikes on board")
  })
}

test "a van is known by its name, and its size and depot come from the file" with scenarios {
  on_machine(() => {
    first = start_fleet(blue() + red())
    press(first, "4{down}o", "Red is off duty.")
    press(first, "{up}h", "Blue is empty and at its depot.")
    stop(first)
    second = start_fleet(red() + van_line("Blue", 7, 9400))
    expect_offer(second, "Blue takes 7", ("Quay", 36), ("Hill", 45))
  })
}

test "a transfer that was accepted without a fleet keeps no van busy" with scenarios {
  on_machine(() => {
    publish_street(hill_and_quay)
    first = start()
    expect_shown(first, "Suggested")
    press(first, "ad", "Marked as done")
    stop(first)

    second = start_fleet(blue())
    expect screen(second).contains("Under way: #1, 10") and screen(second).contains("Vans (1)")
    press(second, "d4", "Blue 20 its depot free")
  })
}

test "a changed load is saved once it's accepted, and not before" with scenarios {
  on_machine(() => {
    publish_street(hill_and_quay)
    first = start()
    expect_shown(first, "Suggested: 10 bikes from Quay")
    press(first, "{each("1", "2")}++=", "Suggested: 13 bikes (was 10) from Quay")
    (keys, after) = each(("", "Suggested: 10 bikes from"), ("a", "Under way: #1, 13 bikes from"))
    first.type_text(keys)
    stop(first, is_killed: each(false, true))
    expect_shown(start(), after)
  })
}

test "the demo's help line has the load's keys and its own, in 80 columns" with scenarios {
  on_machine(() => {
    app = start("--demo")
    expect_shown(app, "Suggested")
    press(app, " ", "a accept + or = more bikes - fewer right next list q quit space resume")
  })
}

// Hill and Park are empty, unless it says otherwise, and each has a source of its own.
fn two_pairs(hill: Int = 0, mill: Int = 18, mill_north: Int = -2600) -> List<(Str, Int, Int)> {
  [("Hill", 0, hill), ("Quay", 1000, 18), ("Park", -1900, 0), ("Mill", mill_north, mill)]
}

fn start_on(street: Street) -> HostProcess {
  publish_street(street)
  app = start()
  expect_shown(app, "counted")
  app
}

test "my number holds the selection through a radio call" with scenarios {
  on_machine(() => {
    app = start_on(two_pairs())
    press(app, "{down}+++", "13 bikes (was 10) from Mill")
    _ = tasks.sleep(3m)
    expect screen(app).contains("13 bikes (was 10) from Mill")
    press(app, "a", "Accepted #1: 13 bikes from Mill to Park.")
  })
}

test "after a radio call, h acts on the van that I selected" with scenarios {
  on_machine(() => {
    app = start_fleet(blue() + van_line("Red", 5, 1400))
    press(app, "adx4{down}", "Blue 20 Quay 10 bikes on board")
    _ = tasks.sleep(3m)
    press(app, "h", "Red is empty and at its depot.")
    expect screen(app).contains("Blue 20 Quay 10 bikes on board")
  })
}

test "after the return to the top, the first a only says where the selection is" with scenarios {
  on_machine(() => {
    app = start_on(two_pairs())
    was_on_park = each(true, false)
    if was_on_park { press(app, down, "10 bikes from Mill") }
    _ = tasks.sleep(each(3m, 5m))
    expect screen(app).contains("10 bikes from Quay")
    if was_on_park { press(app, "a", "The selection has moved to Hill.") }
    expect screen(app).contains("Transfers (0)")
    press(app, "a", "Accepted #1: 10 bikes from Quay to Hill.")
  })
}

test "once a reading takes my row away, a accepts nothing until I've pressed a key" with scenarios {
  on_machine(() => {
    app = start_on(two_pairs())
    _ = tasks.sleep(20s)
    publish_street(two_pairs(hill: 1))
    expect_shown(app, "10 bikes from Mill")
    (key, shown) = each(("a", "The selection has moved to Park."), (home, "from Mill"))
    press(app, key, shown)
    expect screen(app).contains("Transfers (0)")
    press(app, "a", "Accepted #1: 10 bikes from Mill to Park.")
  })
}

test "a row that only changes rank takes the first a" with scenarios {
  on_machine(() => {
    app = start_on(two_pairs())
    _ = tasks.sleep(20s)
    publish_street(two_pairs(mill: 0))
    expect_shown(app, "Mill empty now 0 20 0 2.9 km Park empty now 0 20 0 1.0 km Hill empty now")
    press(app, "a", "Accepted #1: 10 bikes from Quay to Hill.")
  })
}

test "a second d or x doesn't reach another van's transfer" with scenarios {
  on_machine(() => {
    app = start_on(two_pairs(mill_north: -3400))
    press(app, "a", "Accepted #1: 10 bikes from Mill to Park.")
    press(app, "{down}++++++++a", "Accepted #2: 18 bikes from Quay to Hill.")
    press(app, home, "╭ Quay")
    (keys, second) = each(("dd", "delivery due"), ("xx", "canceled"))
    press(app, keys, "The selection has moved to Park.")
    press(app, "3", "#2 18 Quay Hill {second}")
    expect screen(app).contains("#1 10 Mill Park pickup due")
  })
}

test "marking a stop doesn't get its neighborhood a second van" with scenarios {
  on_machine(() => {
    (near, far, last_stop) = each((0, 18, "Hill"), (20, 2, "Quay"))
    street = [("Hill", 0, near), ("Dale", 200, near), ("Quay", 1000, far), ("Mill", -1500, far)]
    app = start_on(street)
    press(app, "2ad", "Marked as done: #1's pickup")
    expect screen(app).contains("Under way: #1")
    press(app, "d", "Marked as done: #1's delivery to {last_stop}.")
    expect screen(app).contains("A van has just called")
    press(app, "a3", "#1 10 ")
    expect screen(app).contains("Transfers (0)")

    app.type_text("2")
    _ = tasks.sleep(6m)
    publish_street(street)
    expect_shown(app, "Suggested: 10 bikes")
  })
}

// Gives the station that was published under this name another id, in one of the feed's files.
fn change_id(file: Str, name: Str, id: Str) {
  contents = read_file("feed/station_{file}.json") else panic("it has been published")
  changed = contents.replace("\"station_id\":\"{name}\"", "\"station_id\":\"{id}\"")
  expect changed != contents
  write_file("feed/station_{file}.json", changed)
}

test "two stations with one id are both left out" with scenarios {
  on_machine(() => {
    publish_street(hill_and_quay + [("Mill", 2000, 18)])
    for file in ["information", "status"] {
      for (name, id) in [("Hill", "7"), ("Quay", "7"), ("Mill", "8")] { change_id(file, name, id) }
    }

    app = start()
    expect_shown(app, "1 station (2 left out)")
    expect screen(app).contains("No station is expected to be empty or full.")
  })
}

test "an entry that's repeated unchanged is one station" with scenarios {
  on_machine(() => {
    app = start_on(hill_and_quay + [("Mill", 2000, 18), ("Hill", 0, 0)])
    expect screen(app).contains("3 stations, counted") and screen(app).count("Hill empty now") == 1
    expect screen(app).contains("Suggested: 10 bikes from Quay")
  })
}

test "a new list in which every id is shared isn't passed over for the old one" with scenarios {
  on_machine(() => {
    app = start_on(hill_and_quay)
    change_id("information", "Quay", "Hill")
    _ = tasks.sleep(11m)
    write_file("feed/station_status.json", status_of([entry("Hill", 20).finish()]))
    _ = tasks.sleep(1m)
    expect screen(app).contains("Hill empty now") and screen(app).contains("Can't use the feed")
  })
}
