// Following the feed, and what the dispatcher sees when it's faulty.
import tasks
import server/scenarios { read_file, write_file }
import ../testing/machine {
  expect_shown, on_machine, publish, sites_of, sites_path, start, start_on, status_of, status_path,
  stop, text_of,
}
import ../testing/samples { hill_and_quay }

test "it follows the feed, and q quits" with scenarios {
  on_machine(() => {
    app = start()
    expect_shown(app, "1.0 km Hill empty now 0 20")
    publish(hill_and_quay(5, 20))
    expect_shown(app, "1.0 km Quay full now 20 0")
    stop(app)
  })
}

test "a damaged feed is reported, and the last counts stay until it's mended" with scenarios {
  on_machine(() => {
    app = start()
    expect_shown(app, "Hill empty now")
    write_file(status_path, "\{")
    expect_shown(app, "Can't use the feed: station_status.json")
    expect text_of(app).contains("Hill empty now")
    publish(hill_and_quay(5, 20))
    expect_shown(app, "Quay full now")
    expect not text_of(app).contains("Can't use")
  })
}

test "whatever makes a reading useless, it's reported and the last one stays whole" with scenarios {
  on_machine(() => {
    app = start()
    expect_shown(app, "Hill empty now")
    _ = tasks.sleep(5s)
    (next, now) = (status_of(hill_and_quay(5, 20)), Clock.now().seconds())
    useless = each(
      "\{\"last_updated\": {now}, \"data\": \{\"stations\": []}}",
      next.replace("stations", "bikes"),
      next.replace("station_id", "id"),
      next.replace("num_docks_available", "docks"),
      next.replace("{now}", "null"),
      next.replace("{now}", "{now + 3600}").replace(`"quay"`, `"unlisted"`),
    )
    write_file(status_path, useless)
    expect_shown(app, "Can't use the feed")
    expect text_of(app).contains("2 stations, counted") and text_of(app).contains("Hill empty now")
    write_file(status_path, status_of(hill_and_quay(0, 20)).replace(`"quay"`, `"unlisted"`))
    expect_shown(app, "1 station (1 left out)")
  })
}

test "a damaged list of stations doesn't hold up the counts once there has been a good one"
    with scenarios {
  on_machine(() => {
    app = start()
    expect_shown(app, "Hill empty now")
    write_file(sites_path, "\{")
    _ = tasks.sleep(11m)
    write_file(status_path, status_of(hill_and_quay(5, 20)))
    expect_shown(app, "Quay full now")
  })
}

const no_stations = `{"last_updated": 0, "data": {"stations": []}}`

test "a list of stations that's empty for a moment doesn't blank the screen" with scenarios {
  on_machine(() => {
    app = start()
    expect_shown(app, "Hill empty now")
    write_file(sites_path, no_stations)
    _ = tasks.sleep(11m)
    publish(hill_and_quay(5, 20))
    expect_shown(app, "Quay full now")
  })
}

test "the list of stations is read again after ten minutes" with scenarios {
  on_machine(() => {
    app = start()
    expect_shown(app, "Hill empty now")
    write_file(sites_path, sites_of(hill_and_quay()).replace("Hill", "Peak"))
    _ = tasks.sleep(10m)
    write_file(status_path, status_of(hill_and_quay()))
    expect_shown(app, "Peak empty now")
  })
}

// Gives a station another id, in one of the feed's files.
fn change_id(file: Str, from: Str, to: Str) {
  contents = read_file(file) else panic("it has been published")
  changed = contents.replace("\"station_id\":\"{from}\"", "\"station_id\":\"{to}\"")
  expect changed != contents
  write_file(file, changed)
}

test "two stations with one id are both left out" with scenarios {
  on_machine(() => {
    publish(hill_and_quay() + [("Mill", 2000, 18)])
    for file in [sites_path, status_path] {
      for (from, to) in [("hill", "7"), ("quay", "7"), ("mill", "8")] { change_id(file, from, to) }
    }

    app = start()
    expect_shown(app, "1 station (2 left out)")
    expect text_of(app).contains("No station is expected to be empty or full.")
  })
}

test "an entry that's repeated unchanged is one station" with scenarios {
  on_machine(() => {
    app = start_on(hill_and_quay() + [("Mill", 2000, 18), ("Hill", 0, 0)])
    expect text_of(app).contains("3 stations, counted")
      and text_of(app).count("Hill empty now") == 1
    expect text_of(app).contains("Suggested: 10 bikes from Quay")
  })
}

test "a new list in which every id is shared isn't passed over for the old one" with scenarios {
  on_machine(() => {
    app = start_on(hill_and_quay())
    change_id(sites_path, "quay", "hill")
    _ = tasks.sleep(11m)
    write_file(status_path, status_of([("Hill", 0, 20)]))
    _ = tasks.sleep(1m)
    expect text_of(app).contains("Hill empty now") and text_of(app).contains("Can't use the feed")
  })
}
