import ./demand { Rates }
import ./forecast { Traffic, VanCall, project }
import ./samples { Few, Sketch, city_of, gaining, projected, station_at }

// The suggestion for the first station.
fn describe(
  city: [Projection],
  need: Need = :bike,
  van: VanSize = 20,
  book: Ledger = Ledger.new(),
) -> Text {
  plan = suggest(city, Moment.epoch(), book, 0, need, van) else return "none"
  "{plan.bikes} from {plan.source.name} to {plan.destination.name} by {plan.delivery}"
}

fn draining() -> Projection { projected("a", 0, 0, 20, gain: -4) }

test "the load covers the stranded riders and leaves the station half full" {
  expect describe([draining(), projected("b", 1000, 30, 5)]) == "14 from b to a by 19"
}

test "the van, the supply and the free docks each limit the load" {
  expect describe([draining(), projected("b", 1000, 30, 5)], van: 6) == "6 from b to a by 19"
  expect describe([draining(), projected("b", 1000, 9, 5)]) == "7 from b to a by 19"
  expect describe([projected("a", 0, 0, 7, gain: -9), projected("b", 1000, 30, 5)])
    == "5 from b to a by 19"
}

test "a source keeps what its own riders will want, and can't give what hasn't arrived" {
  expect describe([draining(), projected("b", 1000, 12, 5, gain: -7)]) == "3 from b to a by 19"
  expect describe([draining(), projected("b", 1000, 2, 30, gain: 30)]) == "none"
}

test "broken bikes aren't supply, and broken docks aren't room" {
  var wrecks = station_at("b", 1000, 2, 5), jammed = station_at("a", 0, 0, 2)
  wrecks.counts.broken_bikes = 20
  jammed.counts.broken_docks = 20
  expect describe([draining(), gaining(wrecks, 0)]) == "none"
  expect describe([gaining(jammed, -4), projected("b", 1000, 30, 5)]) == "none"
}

test "a full station's bikes go to one that's renting and has room" {
  var closed = station_at("closed", 100, 0, 20)
  closed.counts.is_renting = false
  city = [projected("a", 0, 20, 0), gaining(closed, 0), projected("b", 500, 5, 15)]
  expect describe(city, need: :dock) == "10 from a to b by 17"
}

test "a near source beats a far one, unless that one is full" {
  near = projected("near", 500, 30, 5)
  expect describe([draining(), projected("far", 2000, 30, 5), near]) == "14 from near to a by 17"
  expect describe([draining(), near, projected("far", 2000, 30, 0)]) == "14 from far to a by 23"
}

test "a source that isn't taking returns isn't preferred as if it were full" {
  var far = station_at("far", 2000, 30, 5)
  far.counts.is_returning = false
  expect describe([draining(), projected("near", 500, 30, 5), gaining(far, 0)])
    == "14 from near to a by 17"
}

test "no van is sent if it would come too late" {
  expect describe([draining(), projected("b", 7500, 30, 5)]) == "14 from b to a by 45"
  expect describe([draining(), projected("b", 7501, 30, 5)]) == "none"
  expect describe([projected("a", 0, 0, 20, gain: 6), projected("b", 1000, 30, 5)]) == "none"
}

test "stations that are in a transfer aren't offered again" {
  city = [
    draining(),
    projected("b", 500, 30, 5),
    projected("c", 900, 0, 20),
    projected("d", 3000, 9, 5),
  ]
  var book = Ledger.new()
  plan = suggest(city, Moment.epoch(), book, 2, :bike, 20) else panic("b can supply c")
  _ = book.accept(plan, Moment.epoch(), Moment.epoch())
  expect describe(city, book: book) == "7 from d to a by 27"
  expect suggest(city, Moment.epoch(), book, 2, :bike, 20) is none
}

fn with_van(sketch: Sketch, site: station.Station, call: VanCall) -> forecast.Forecast {
  rates = Rates { pickups: F64(max(-sketch.gain, 0)), returns: F64(max(sketch.gain, 0)) }
  project(site.counts, Traffic { current: rates, next: rates, next_from: 60 }, call)
}

test "carrying out a suggestion never empties its source or fills its destination" (
  from: Sketch,
  to: Sketch,
  need: Need,
  van: Few,
) {
  plan = suggest(
    city_of([from, to]),
    Moment.epoch(),
    Ledger.new(),
    if need is :bike { 1 } else { 0 },
    need,
    van + 1,
  ) else return
  source = with_van(from, plan.source, VanCall { minute: plan.pickup, bikes: -plan.bikes })
  destination = with_van(to, plan.destination, VanCall { minute: plan.delivery, bikes: plan.bikes })
  expect source.lowest(:bike, plan.pickup) > 0 and destination.lowest(:dock, plan.delivery) > 0
}
