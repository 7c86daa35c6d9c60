import ./ledger { Ledger }
import ./planner { suggest }
import ./testing/samples { blue, draining, empty_hill, gaining, projected, station_at, van_at }

// The most that the first station's suggestion could be changed to.
fn largest(city: [Projection], vans: Fleet = :assumed(50), need: Need = :bike) -> Int {
  plan = suggest(city, Moment.epoch(), Ledger.new(), 0, need, vans) else panic("a van would help")
  largest_load(plan, city, vans)
}

test "the largest load fills the van that's named" {
  expect largest(empty_hill(), :assumed(12)) == 12
  expect largest(empty_hill(), :listed([blue(), van_at("Red", 1400, 11)])) == 11
}

test "the largest load takes the last working bike or dock, and no broken one" {
  (supply, room) = each((14, 20), (20, 14))
  var quay = station_at("Quay", 1000, supply, 0), hill = station_at("Hill", 0, 0, room)
  (quay.counts.broken_bikes, hill.counts.broken_docks) = (5, 5)
  expect largest([gaining(hill, 0), gaining(quay, 0)]) == 14
  expect largest([gaining(quay, 0), gaining(hill, 0)], need: :dock) == 14
}

test "the largest load can't use what will have gone by the van's call, or hasn't come yet" {
  expect largest([draining(), projected("b", 1000, 15, 9, gain: -6)]) == 14
  expect largest([draining(), projected("b", 1000, 15, 9, gain: 6)]) == 15
  full = projected("a", 0, 20, 0)
  expect largest([full, projected("b", 1000, 9, 15, gain: 6)], need: :dock) == 13
  expect largest([full, projected("b", 1000, 9, 15, gain: -6)], need: :dock) == 15
}
