fn steady(pickups: F64?, returns: F64?) -> Traffic {
  rates = Rates { pickups, returns }
  Traffic { current: rates, next: rates, next_from: 60 }
}

// What's available now, and at each quarter of the hour.
fn Forecast.quarters(self, need: Need) -> List<Size> {
  [0, 15, 30, 45, 60].map(minute => @available(need, minute))
}

test "a station drains until it's empty, and then strands riders" {
  forecast = project(Counts { bikes: 6, docks: 4 }, steady(16.0, 4.0), none)
  expect forecast.quarters(:bike) == [6, 3, 0, 0, 0]
    and forecast.quarters(:dock) == [4, 7, 10, 10, 10]
  expect forecast.stranded(:bike) == 6 and forecast.stranded(:dock) == 0
}

test "a station is full when its working docks are" {
  counts = Counts { bikes: 6, docks: 2, broken_bikes: 3, broken_docks: 9 }
  forecast = project(counts, steady(0.0, 8.0), none)
  expect forecast.quarters(:bike) == [6, 8, 8, 8, 8] and forecast.stranded(:dock) == 6
}

test "the rates change on the hour, and stranded riders don't wait for that" {
  traffic = Traffic {
    ..steady(20.0, 0.0),
    next: Rates { pickups: 0.0, returns: 8.0 },
    next_from: 30,
  }

  forecast = project(Counts { bikes: 5, docks: 5 }, traffic, none)
  expect forecast.quarters(:bike) == [5, 0, 0, 2, 4]
  expect forecast.lowest(:bike, 0) == 0 and forecast.lowest(:bike, 45) == 2
}

test "an empty station whose pickups are unknown isn't expected to fill" {
  forecast = project(Counts { bikes: 0, docks: 9 }, steady(none, 8.0), none)
  expect forecast.quarters(:bike) == [0, 0, 0, 0, 0]
}

test "a station that isn't renting offers no bikes, and only fills" {
  forecast = project(Counts { bikes: 5, docks: 4, is_renting: false }, steady(30.0, 4.0), none)
  expect forecast.quarters(:bike) == [0, 0, 0, 0, 0] and forecast.quarters(:dock) == [4, 3, 2, 1, 0]
}

test "a van's bikes count from when it calls" {
  forecast =
    project(Counts { bikes: 0, docks: 20 }, steady(12.0, 0.0), VanCall { minute: 30, bikes: 9 })
  expect forecast.available(:bike, 29) == 0 and forecast.quarters(:bike) == [0, 0, 9, 6, 3]
  expect forecast.stranded(:bike) == 6
}

test "a van that's due now comes in a minute, and can only take what's there" {
  forecast =
    project(Counts { bikes: 4, docks: 6 }, steady(0.0, 0.0), VanCall { minute: 0, bikes: -9 })
  expect forecast.available(:bike, 0) == 4 and forecast.available(:bike, 1) == 0
  expect forecast.available(:dock, 1) == 10 and forecast.stranded(:bike) == 0
}

test "broken bikes and docks change no forecast" (
  counts: Counts,
  pickups: u8,
  returns: u8,
  need: Need,
) {
  traffic = steady(F64(pickups), F64(returns))
  repaired = Counts { ..counts, broken_bikes: 0, broken_docks: 0 }
  expect project(counts, traffic, none).quarters(need)
    == project(repaired, traffic, none).quarters(need)
}
