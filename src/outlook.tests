import ./testing/samples { Few, eight_am, feed_monitor, hill_and_quay, projected, three_stations }

const half_past = eight_am + 30m

// Hill has been losing six bikes an hour, and has two left.
fn draining_hill() -> Monitor {
  var watch = Monitor.new()
  for step in 0..=3 {
    feed_monitor(edit watch, eight_am + 10m * step, hill_and_quay(5 - step, 18))
  }

  watch
}

fn Monitor.at(self, now: Moment) -> Outlook { Outlook.of(self, now, Zone.new_utc()) }

fn Monitor.advice_at(self, now: Moment) -> Advice {
  @at(now).station_advice(@ledger, 0, :bike, :assumed(12))
}

// The bikes that Hill and Quay will have in an hour.
fn Outlook.final_bikes(self) -> List<Size> { @city.map(each => each.forecast.available(:bike, 60)) }

fn with_transfer() -> Monitor {
  var watch = draining_hill()
  :send(plan) = watch.advice_at(half_past) else panic("Quay has bikes to spare")
  expect plan.bikes == 12 and plan.source.name == "Quay"
  _ = watch.accept(plan, half_past)
  watch
}

expect Monitor.new().at(eight_am).shortages.is_empty()

test "a trend carries on into an hour that hasn't been watched" {
  ahead = draining_hill().at(half_past)
  expect ahead.neighborhoods.size == 1 and 15 <= ahead.neighborhoods[0].from <= 16
  expect ahead.shortages[0].stranded == 4 and ahead.rates[0].pickups == 6.0
}

test "yesterday's rush is expected before it begins" {
  var watch = Monitor.new()
  for step in 0..=6 {
    feed_monitor(edit watch, eight_am - 25h + 10m * step, hill_and_quay(19, 10))
  }

  for step in 1..=3 {
    feed_monitor(edit watch, eight_am - 24h + 10m * step, hill_and_quay(19 - 4 * step, 10))
  }

  feed_monitor(edit watch, eight_am - 15m, hill_and_quay(19, 10))
  expect watch.at(eight_am - 15m).city[0].forecast.available(:bike, 15) == 19
  expect watch.at(eight_am - 15m).final_bikes() == [1, 10]
}

test "an accepted transfer is in the forecast, and isn't counted twice once it's confirmed" {
  var watch = with_transfer()
  expect watch.at(half_past).final_bikes() == [8, 6]
  expect watch.advice_at(half_past) == :under_way(1)
  feed_monitor(edit watch, half_past + 10m, hill_and_quay(1, 6))
  expect watch.at(half_past + 10m).final_bikes() == [7, 6]
  feed_monitor(edit watch, half_past + 20m, hill_and_quay(12, 6))
  expect watch.ledger.open.is_empty() and watch.at(half_past + 20m).final_bikes() == [6, 6]
}

test "a marked stop is forecast from its own counts, however many bikes the van moved" {
  var watch = Monitor.new()
  feed_monitor(edit watch, eight_am, hill_and_quay(0, 18))
  :send(plan) = watch.advice_at(eight_am) else panic("Quay has bikes to spare")
  (number, now) = (watch.accept(plan, eight_am), eight_am + 1m)
  feed_monitor(edit watch, now, hill_and_quay(6, 12))
  for expected in [[16, 2], [16, 12], [6, 12]] {
    expect watch.at(now).final_bikes() == expected
    _ = watch.mark(number, now)
  }
}

test "a transfer that never happens leaves the forecast when it expires" {
  var watch = with_transfer()
  feed_monitor(edit watch, half_past + 59m, hill_and_quay(0, 18))
  expect watch.at(half_past + 59m).final_bikes() == [6, 6]
  expect watch.at(half_past + 1h).final_bikes() == [0, 18]
}

test "no van is suggested from old counts" {
  expect draining_hill().advice_at(half_past + 10m) is :send(_)
  expect draining_hill().advice_at(half_past + 11m) is :counts_too_old
}

// The city's first two stations, around the first.
fn first_two(need: Need) -> Neighborhood {
  center = Shortage { station: 0, need, from: 0, stranded: 0, walk: none, cut_off_from: 0 }
  Neighborhood { center, from: 0, members: [0, 1] }
}

test "a neighborhood gets one van, at the first of its stations that has room" {
  ahead = Outlook {
    city: [
      projected("tiny", 0, 0, 2),
      projected("a", 100, 0, 20),
      projected("b", 2000, 15, 5),
      projected("c", 3000, 15, 5),
    ],
  }

  var book = Ledger.new()
  expect ahead.station_advice(book, 0, :bike, :assumed(20)) is :nothing_fits
  :send(plan) =
    ahead.neighborhood_advice(book, first_two(:bike), :assumed(20)) else panic("a has room")
  expect plan.destination.name == "a"
  _ = book.accept(plan, eight_am, eight_am)
  expect ahead.neighborhood_advice(book, first_two(:bike), :assumed(20)) == :under_way(1)
}

test "a full neighborhood gets one van too, and a station that's held says by which transfer" {
  ahead = Outlook {
    city: [
      projected("a", 0, 20, 0),
      projected("b", 100, 20, 0),
      projected("c", 2000, 5, 15),
      projected("d", 3000, 5, 15),
    ],
  }

  var book = Ledger.new()
  :send(plan) =
    ahead.neighborhood_advice(book, first_two(:dock), :assumed(20)) else panic("c has room")
  _ = book.accept(plan, eight_am, eight_am)
  expect ahead.neighborhood_advice(book, first_two(:dock), :assumed(20)) == :under_way(1)
  expect ahead.station_advice(book, 2, :dock, :assumed(20)) == :under_way(1)
}

// `stocks` has what Hill offers at each reading in the hour, which is often nothing.
test "a station that has lost all that an hour brought it is forecast to stay out" (
  stocks: [Few?; 11],
  quay: [Few; 13],
  need: Need,
) {
  is_snapped_up = each(false, true)
  var watch = Monitor.new()
  for step in 0..=12 {
    is_out = step == 0 or step == 12 or (is_snapped_up and step % 2 == 0)
    stock = if is_out { 0 } else { stocks[step - 1] else 0 }
    (now, hill) = (eight_am + 5m * step, if need is :bike { stock } else { 20 - stock })
    feed_monitor(edit watch, now, three_stations(hill, 10, quay[step]))
  }

  expect watch.at(eight_am + 1h).city[0].forecast.available(need, 60) == 0
}
