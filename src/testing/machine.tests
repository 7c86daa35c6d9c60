// Runs the real main on a simulated machine, where waiting takes no time, and writes its feed.
import json
import tasks
import zone { Zone }
import extra/tui
import server/scenarios { HostProcess, start_command, write_file }
import ../main
import ./samples { Spot, hill_and_quay }

pub const sites_path = "feed/station_information.json"
pub const status_path = "feed/station_status.json"

// The street runs north from Hill.
fn latitude(north: Int) -> F64 { 60.0 + F64(north) / 111_195.0 }

// A station's id is its name in lower case, so that a test notices if the two are mixed up.
pub fn sites_of(street: [Spot]) -> Text {
  entries = street.map(
    ((name, north, _)) => json.object()
      .put("station_id", name.lower_ascii())
      .put("name", name)
      .put("lat", latitude(north))
      .put("lon", 10)
      .finish()
  )
  "\{\"data\": \{\"stations\": [{entries.join(",")}]}}"
}

// `ages` says how long ago each station last reported. Without it, they give no time.
pub fn status_of(street: [Spot], ages: [Duration] = []) -> Text {
  var entries = List<Text>()
  for at, (name, _, bikes) in street {
    var entry = json.object()
      .put("station_id", name.lower_ascii())
      .put("num_bikes_available", bikes)
      .put("num_docks_available", 20 - bikes)
      .put("is_renting", true)
      .put("is_returning", true)
    if ages.get(at) is some(age) {
      entry = entry.put("last_reported", (Clock.now() - age).seconds())
    }

    entries.push(entry.finish())
  }

  "\{\"last_updated\": {Clock.now().seconds()}, \"data\": \{\"stations\": [{entries.join(",")}]}}"
}

pub fn publish(street: [Spot], ages: [Duration] = []) {
  write_file(sites_path, sites_of(street))
  write_file(status_path, status_of(street, ages))
}

// The feed begins with Hill empty, and 18 bikes at Quay.
pub fn on_machine(scene: fn()) {
  scenarios.run(main.main, autostart: false, () => {
    publish(hill_and_quay())
    scene()
  })
}

pub fn start(arguments: Str = "--folder feed") -> HostProcess {
  start_command(arguments, has_terminal: true)
}

// Starts the program on this street's feed, and waits for its first reading.
pub fn start_on(street: [Spot], arguments: Str = "--folder feed") -> HostProcess {
  publish(street)
  app = start(arguments)
  expect_shown(app, "counted")
  app
}

// A line of a fleet's file, for a van whose depot is on the street.
pub fn van_line(name: Str, size: Int, north: Int) -> Text {
  "{name}, {size}, {latitude(north)}, 10\n"
}

pub const blue_line = van_line("Blue", 20, 3900)
pub const red_line = van_line("Red", 6, 1400)

pub fn start_fleet(vans: Str, street: [Spot] = hill_and_quay()) -> HostProcess {
  write_file("vans.txt", vans)
  start_on(street, "--folder feed --fleet vans.txt")
}

// Stops the program by q, or by a kill a second later.
pub fn stop(app: HostProcess, is_killed: Bool = false) {
  if is_killed {
    _ = tasks.sleep(1s)
    app.signal(:kill)
    _ = app.wait_for_exit(1s)
  } else {
    app.type_text("q")
    expect app.wait_for_exit(1s) == 0
  }
}

// The text on the screen, with each run of spaces and line breaks made one space.
pub fn text_of(app: HostProcess) -> Text {
  var pane = tui.Pane.new(80, 24, 0)
  _ = pane.push(app.terminal_output().bytes)
  pane.frame(0).text().words().list().join(" ")
}

// Waits for the screen to show the text, for longer than the feed's interval.
pub fn expect_shown(app: HostProcess, text: Str) {
  for _ in 0..40 {
    if text_of(app).contains(text) { break }
    _ = tasks.sleep(1s)
  }

  expect text_of(app).contains(text)
}

pub fn press(app: HostProcess, keys: Str, shown: Str) {
  app.type_text(keys)
  expect_shown(app, shown)
}

// The time of day in this many minutes, as the screen gives it.
pub fn clock_in(minutes: Int) -> Text { Zone.new_utc().format("%H:%M", Clock.now() + 1m * minutes) }
