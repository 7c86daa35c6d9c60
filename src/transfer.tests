import random
import ./testing/samples { station_at }

const quiet = Rates { pickups: 0.0, returns: 0.0 }
const rush = Rates { pickups: 100.0, returns: 0.0 }
const noon = Moment.from_seconds(1_800_014_400)

// Nine bikes from a, which has 18, to b, which has none.
fn accepted() -> Transfer {
  plan = Plan {
    source: station_at("a", 0, 18, 2),
    destination: station_at("b", 900, 0, 20),
    bikes: 9,
    pickup: 10,
    delivery: 20,
  }

  Transfer.new(1, plan, noon - 1m, noon)
}

// Shows the transfer these counts of bikes at one station, a step apart.
fn after_counts(id: Str, bikes: [Int], step: Duration = 1m, riders: Rates = quiet) -> Transfer {
  var job = accepted()
  for at, count in bikes {
    counts = Counts { bikes: count, docks: 20 - count }
    job.observe(id, Reading { at: noon + step * (at + 1), counts }, riders)
  }

  job
}

test "both ends are in the forecast, even when the van is late, until it expires" {
  job = accepted()
  expect job.call_at("a", noon + 30s) == VanCall { minute: 10, bikes: -9 }
  expect job.call_at("b", noon + 5m) == VanCall { minute: 15, bikes: 9 }
  expect job.call_at("b", noon + 59m) == VanCall { minute: 0, bikes: 9 }
  expect job.call_at("b", noon + 1h) is none and job.call_at("c", noon) is none
}

test "each end leaves the forecast when its own counts confirm it" {
  var job = after_counts("a", [18, 9])
  expect job.call_at("a", noon + 2m) is none and job.call_at("b", noon + 2m) is not none
  expect not job.is_confirmed()
  job.observe(
    "b",
    Reading { at: noon + 9m, counts: Counts { bikes: 8, docks: 12 } },
    Rates { pickups: 20.0, returns: 0.0 },
  )
  expect job.call_at("b", noon + 9m) is none and job.is_confirmed()
}

test "a load that's spread over several readings confirms at two thirds" {
  expect after_counts("a", [18, 16, 14, 13, 12, 9]).pickup.confirmed_at == noon + 5m
}

test "a load is confirmed though a slow feed reads it half way" {
  expect after_counts("a", [13, 9], step: 10m).pickup.confirmed_at == noon + 20m
}

test "bikes that go too slowly aren't the van, though the feed is quick" {
  expect after_counts("a", List.filled(10, 17) + [12]).pickup.confirmed_at == noon + 11m
  expect after_counts("a", List.filled(11, 17) + [12]).pickup.confirmed_at is none
}

test "a delivery doesn't wait for a pickup that's confirmed late" {
  var job = after_counts("a", [18, 9], step: 15m)
  for (minute, bikes) in [(14, 5), (30, 9)] {
    counts = Counts { bikes, docks: 20 - bikes }
    job.observe("b", Reading { at: noon + 1m * minute, counts }, quiet)
  }

  expect job.is_confirmed()
}

test "a reading that comes again after a restart isn't compared with later ones" {
  var job = after_counts("a", [13, 20])
  job.observe("a", Reading { at: noon + 1m, counts: Counts { bikes: 13, docks: 7 } }, quiet)
  expect job.pickup.confirmed_at is none
}

test "riders don't confirm it" {
  expect after_counts("a", [17, 16, 15, 14, 13, 12, 11, 10, 9], step: 3m).pickup.confirmed_at
    is none
  expect after_counts("a", [16, 14, 12, 10, 8], riders: rush).pickup.confirmed_at is none
  expect after_counts("b", [0, 0, 0], step: 9m, riders: rush).delivery.confirmed_at is none
}

test "a van is seen among busy riders, and after a gap in the feed" {
  expect after_counts("a", [16, 14, 3], riders: rush).pickup.confirmed_at == noon + 3m
  expect after_counts("b", [7], step: 40m).delivery.confirmed_at == noon + 40m
}

test "bikes that are marked as broken weren't collected" {
  var job = accepted()
  job.observe(
    "a",
    Reading { at: noon + 1m, counts: Counts { bikes: 9, docks: 2, broken_bikes: 9 } },
    quiet,
  )
  expect job.pickup.confirmed_at is none
}

test "a change from before it was accepted, or after it expired, confirms nothing" {
  var job = accepted()
  for at in [noon - 10s, noon + 20s] {
    job.observe("a", Reading { at, counts: Counts { bikes: 9, docks: 11 } }, quiet)
  }

  expect job.pickup.confirmed_at is none
  expect after_counts("b", [9], step: 1h).delivery.confirmed_at is none
}

test "the van may disturb a station until soon after it's seen there" {
  job = after_counts("a", [9])
  expect job.may_disturb("a", noon + 5m) and not job.may_disturb("a", noon + 6m)
  expect job.may_disturb("b", noon + 59m) and not job.may_disturb("b", noon + 1h)
  expect not job.may_disturb("c", noon)
}

test "a delivery isn't confirmed before the van could have loaded" {
  expect after_counts("b", List.filled(15, 9)).delivery.confirmed_at is none
  expect after_counts("b", List.filled(10, 0) + [9]).delivery.confirmed_at == noon + 11m
}

test "the chance swings of a very busy station seldom pass for the van" {
  var rng = random.new(1), mistakes = 0
  for _ in 0..100 {
    var bikes = 18, counts = List<Int>()
    for _ in 0..40 {
      for _ in 0..30 {
        if rng.chance(1.0 / 60.0) and bikes > 0 { bikes -= 1 }
        if rng.chance(1.0 / 60.0) and bikes < 20 { bikes += 1 }
      }

      counts.push(bikes)
    }

    job = after_counts("a", counts, step: 30s, riders: Rates { pickups: 60.0, returns: 60.0 })
    if job.pickup.confirmed_at is not none { mistakes += 1 }
  }

  expect mistakes <= 10
}

test "a marked pickup is final, whatever the counts show later" {
  var job = accepted()
  _ = job.mark(noon + 1m)
  job.observe("a", Reading { at: noon + 2m, counts: Counts { bikes: 9, docks: 11 } }, quiet)
  expect job.pickup.confirmed_at == noon + 1m and job.pickup.is_marked
}

test "once the pickup is marked, an early delivery counts, but not one from before the acceptance" {
  var job = accepted()
  _ = job.mark(noon)
  at = noon + each(-10s, 10s)
  job.observe("b", Reading { at, counts: Counts { bikes: 9, docks: 11 } }, quiet)
  expect job.is_confirmed() == (at > noon)
}
