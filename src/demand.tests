const eight = Hour { of_day: 8 }

// Records a 20-dock station whose bikes are counted every ten minutes, unless it says otherwise.
fn Demand.watch(edit self, id: Str, bikes: [Int], at: Hour = eight, seconds: GapSeconds = 600) {
  readings = bikes.map(count => Counts { bikes: count, docks: 20 - count })
  for i in 1..readings.size { @record(id, at, readings[i - 1], readings[i], seconds) }
}

fn Demand.rates_at(self, id: Str, at: Hour = eight) -> Rates { @rates(@city_profile(), id, at) }

test "falls are pickups and rises are returns, in their own hour" {
  var demand = Demand.new()
  demand.watch("a", [10, 8, 9, 5, 5, 4, 5])
  demand.watch("a", [5, 5, 5, 5], Hour { of_day: 9 })
  expect demand.rates_at("a") == Rates { pickups: 7.0, returns: 2.0 }
  expect demand.rates_at("a", Hour { of_day: 9 }) == Rates { pickups: 0.0, returns: 0.0 }
  expect demand.rates_at("a", Hour { of_day: 8, is_weekend: true }).pickups is none
}

test "hours spent empty leave the pickups as they were" {
  var demand = Demand.new()
  demand.watch("a", [7, 5, 3, 1])
  expect demand.rates_at("a").pickups == 12.0
  demand.watch("a", List.filled(100, 0) + [4])
  expect demand.rates_at("a").pickups == 12.0
}

test "hours spent full leave the returns as they were" {
  var demand = Demand.new()
  demand.watch("a", [13, 15, 17, 19])
  demand.watch("a", List.filled(100, 20))
  expect demand.rates_at("a").returns == 12.0
}

test "the rider who takes the last bike counts" {
  var demand = Demand.new()
  demand.watch("a", [1, 1, 1, 1, 0])
  expect demand.rates_at("a").pickups == 2.0
}

test "a station with only broken bikes, or that isn't renting, teaches nothing about pickups" {
  counts = each(
    Counts { bikes: 0, docks: 5, broken_bikes: 9 },
    Counts { bikes: 9, docks: 5, is_renting: false },
  )
  var demand = Demand.new()
  demand.record("a", eight, counts, counts, 600)
  expect demand.rates_at("a") == Rates { pickups: none, returns: 0.0 }
}

test "a station that's always empty borrows its hour before, or else the city's" {
  var demand = Demand.new()
  demand.watch("a", [0, 0, 0, 0, 0])
  demand.watch("b", [9, 8, 7, 6])
  expect demand.rates_at("a").pickups == 6.0
  demand.watch("a", [10, 7, 4, 1], Hour { of_day: 7 })
  expect demand.rates_at("a").pickups == 18.0
}

test "a short burst is tempered by the rest of the city" {
  var demand = Demand.new()
  demand.watch("a", [9, 3])
  demand.watch("b", List.filled(12, 5))

  // Six trips in its own ten minutes, and one in the twenty that it borrows.
  expect demand.rates_at("a").pickups == 14.0
}

test "a few seconds aren't enough for a rate" {
  var demand = Demand.new()
  demand.record("a", eight, Counts { bikes: 9, docks: 9 }, Counts { bikes: 2, docks: 16 }, 1)
  expect demand.rates_at("a") == Rates { pickups: none, returns: none }
}

test "an old season fades" {
  var demand = Demand.new()
  for _ in 0..100 { demand.watch("a", [15, 13, 11, 9, 7, 5, 3]) }
  expect demand.rates_at("a").pickups is some(summer) and summer.round() == 12.0
  for _ in 0..30 { demand.watch("a", List.filled(7, 5)) }
  expect demand.rates_at("a").pickups is some(winter) and winter < 1.0
}

type Fill = Int where 0 <= it <= 20
data Reading { at_b: Bool, is_earlier: Bool, before: Fill, after: Fill }

test "time spent empty changes no station's pickups in any hour" (
  history: List<Reading>,
  spell: Reading,
) {
  var demand = Demand.new()
  for reading in history { demand.add(reading) }
  before = copy demand
  demand.add(Reading { ..spell, before: 0 })
  for id in ["a", "b", "new"] {
    for of_day in 7..=9 {
      expect demand.rates_at(id, Hour { of_day }).pickups
        == before.rates_at(id, Hour { of_day }).pickups
    }
  }
}

test "running empty between two readings lowers no station's pickups in any hour" (
  history: List<Reading>,
  spell: Reading,
) {
  var demand = Demand.new()
  for reading in history { demand.add(reading) }
  before = copy demand
  demand.add(Reading { ..spell, after: 0 })
  for id in ["a", "b", "new"] {
    for of_day in 7..=9 {
      earlier = before.rates_at(id, Hour { of_day }).pickups else continue
      expect demand.rates_at(id, Hour { of_day }).pickups is some(later) and later >= earlier
    }
  }
}

fn Demand.add(edit self, reading: Reading, seconds: GapSeconds = 600) {
  at = if reading.is_earlier { eight.previous() } else { eight }
  @watch(if reading.at_b { "b" } else { "a" }, [reading.before, reading.after], at, seconds)
}

test "the same trips in less time, or in none, lower no station's rate in any hour" (
  history: List<Reading>,
  need: Need,
) {
  (longer, shorter) = each((600, 30), (30, 1), (1, 0))
  var slow = Demand.new(), quick = Demand.new()
  for reading in history {
    slow.add(reading, longer)
    quick.add(reading, shorter)
  }

  // A quiet station gives one of the hours time to lend.
  at = Hour { of_day: each(7..=8) }
  slow.watch("quiet", [5, 5, 5], at)
  quick.watch("quiet", [5, 5, 5], at)
  for id in ["a", "b", "new"] {
    for of_day in 7..=9 {
      least = slow.rates_at(id, Hour { of_day }).of(need) else continue
      if quick.rates_at(id, Hour { of_day }).of(need) is some(rate) { expect rate >= least }
    }
  }
}
