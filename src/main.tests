// These tests run the real main on a simulated machine, where waiting takes no time.
import json
import extra/tui
import server/scenarios { HostProcess, run_command, start_command, write_file }

const sites = `
  {"data": {"stations": [
    {"station_id": "h", "name": "Hill", "lat": 60.00, "lon": 10},
    {"station_id": "q", "name": "Quay", "lat": 60.01, "lon": 10}]}}
  `

// Both stations have 20 docks.
fn status(hill: Int, quay: Int) -> Text {
  entries = [("h", hill), ("q", quay)].map(
    ((id, bikes)) => json.object()
      .put("station_id", id)
      .put("num_bikes_available", bikes)
      .put("num_docks_available", 20 - bikes)
      .put("is_renting", true)
      .put("is_returning", true)
      .finish()
  )
  "\{\"last_updated\": {Clock.now().seconds()}, \"data\": \{\"stations\": [{entries.join(",")}]}}"
}

fn publish(hill: Int, quay: Int) { write_file("feed/station_status.json", status(hill, quay)) }

fn on_machine(scene: fn()) {
  scenarios.run(main, autostart: false, files: [("feed/station_information.json", sites)], () => {
    publish(0, 18)
    scene()
  })
}

fn start(arguments: Str = "--folder feed") -> HostProcess {
  start_command(arguments, has_terminal: true)
}

// The screen's text, with each run of spaces made one.
fn screen(app: HostProcess) -> Text {
  var pane = tui.Pane.new(80, 24, 0)
  _ = pane.push(app.terminal_output().bytes)
  pane.frame(0).text().words().list().join(" ")
}

// Waits for the screen to show the text, for longer than the feed's interval.
fn expect_shown(app: HostProcess, text: Str) {
  for _ in 0..40 {
    if screen(app).contains(text) { break }
    _ = tasks.sleep(1s)
  }

  expect screen(app).contains(text)
}

test "it follows the feed, and q quits" with scenarios {
  on_machine(() => {
    app = start()
    expect_shown(app, "1.1 km Hill empty now 0 20")
    publish(5, 20)
    expect_shown(app, "1.1 km Quay full now 20 0")
    app.type_text("q")
    expect app.wait_for_exit(1s) == 0
  })
}

test "a damaged feed is reported, and the last counts stay until it's mended" with scenarios {
  on_machine(() => {
    app = start()
    expect_shown(app, "Hill empty now")
    write_file("feed/station_status.json", "\{")
    expect_shown(app, "Can't use the feed: station_status.json")
    expect screen(app).contains("Hill empty now")
    publish(5, 20)
    expect_shown(app, "Quay full now")
    expect not screen(app).contains("Can't use")
  })
}

test "a damaged list of stations doesn't hold up the counts once there has been a good one"
    with scenarios {
  on_machine(() => {
    app = start()
    expect_shown(app, "Hill empty now")
    write_file("feed/station_information.json", "\{")
    _ = tasks.sleep(11m)
    publish(5, 20)
    expect_shown(app, "Quay full now")
  })
}

test "Ctrl-C isn't a success" with scenarios {
  on_machine(() => {
    app = start()
    expect_shown(app, "Hill")
    app.type_text("\x03")
    expect app.wait_for_exit(1s) == 130
  })
}

test "it says so if there's no terminal, or the van holds nothing" with scenarios {
  on_machine(() => {
    expect run_command("--folder feed").stderr.contains("can't use the terminal")
    expect run_command("--folder feed --van 0").exit_code == 2
  })
}
