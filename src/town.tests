// The town's true demand is known, so it can check the whole of the learning.
import ./desk { Desk, TransferRow }
import ./hour { Hour }

test "the rush is learned at about its true size, though the stations are empty for much of it" {
  var place = Town.new(1)
  watch = place.make_history()
  city = watch.demand.city_profile()
  nine = Hour { of_day: 9 }
  var learned = 0.0, truth = 0.0, watched_seconds = 0, hours = 0
  for (name, district, _, _, docks) in layout {
    if district is not :homes { continue }
    learned += watch.demand.rates(city, name, nine).pickups else panic("three days were watched")
    truth += district.traffic(9).0 * F64(docks) / 20.0
    watched_seconds += watch.demand.evidence(name, :bike, nine).watched_seconds
    hours += 3
  }

  expect watched_seconds < hours * 3600 / 2
  expect 0.75 * truth < learned < 1.25 * truth
}

test "the first suggestion is carried out, and confirmed when the van calls" {
  var place = Town.new(each(1..4))
  var state = Desk.new(place.make_history(), :assumed(20), Zone.new_utc(), place.counted.at)
  state.act(:accept, place.counted.at)
  for _ in 0..50 {
    place.pass_minute(state.watch.ledger)
    state.observe(place.counted, place.counted.at)
  }

  [TransferRow { transfer: job, outcome }] = state.transfer_rows() else panic("one was accepted")
  expect outcome == :confirmed
  expect job.pickup.confirmed_at == job.pickup.due and job.delivery.confirmed_at == job.delivery.due
}
