test "broken bikes and docks aren't available" {
  counts = Counts { bikes: 0, docks: 2, broken_bikes: 5, broken_docks: 3 }
  expect counts.available(:bike) == 0 and counts.available(:dock) == 2
  expect counts.usable_docks() == 2
}

test "a station that isn't renting has no bikes to offer, but may still take returns" {
  counts = Counts { bikes: 4, docks: 6, is_renting: false }
  expect counts.available(:bike) == 0 and counts.available(:dock) == 6
}

test "breaking, repairing and collecting a broken bike aren't trips" {
  before = Counts { bikes: 5, docks: 4, broken_bikes: 1 }
  expect net_arrivals(before, Counts { bikes: 4, docks: 4, broken_bikes: 2 }) == 0
  expect net_arrivals(before, Counts { bikes: 6, docks: 4, broken_bikes: 0 }) == 0
  expect net_arrivals(before, Counts { bikes: 5, docks: 5, broken_bikes: 0 }) == 0
}

test "two pickups are seen beside a bike that breaks" {
  (before, after) = (Counts { bikes: 5, docks: 4 }, Counts { bikes: 2, docks: 6, broken_bikes: 1 })
  expect net_used(:bike, before, after) == 2 and net_used(:dock, before, after) == -2
}
