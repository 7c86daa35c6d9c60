import ./demand { Rates }
import ./fleet { Van }
import ./forecast { Traffic, VanCall, project }
import ./place { Place }
import ./testing/samples {
  Few, Sketch, blue, city_of, draining, empty_hill, gaining, projected, station_at, van_at,
}

// The suggestion for the first station.
fn describe(
  city: [Projection],
  need: Need = :bike,
  vans: Fleet = :assumed(20),
  book: Ledger = Ledger.new(),
) -> Text {
  plan = suggest(city, Moment.epoch(), book, 0, need, vans) else return "none"
  "{plan.bikes} from {plan.source.name} to {plan.destination.name} by {plan.delivery}"
}

test "the load covers the stranded riders and leaves the station half full" {
  expect describe([draining(), projected("b", 1000, 30, 5)]) == "14 from b to a by 19"
}

test "the van, the supply and the free docks each limit the load" {
  expect describe([draining(), projected("b", 1000, 30, 5)], vans: :assumed(6))
    == "6 from b to a by 19"
  expect describe([draining(), projected("b", 1000, 9, 5)]) == "7 from b to a by 19"
  expect describe([projected("a", 0, 0, 7, gain: -9), projected("b", 1000, 30, 5)])
    == "5 from b to a by 19"
}

test "a source keeps what its own riders will want, and can't give what hasn't arrived" {
  expect describe([draining(), projected("b", 1000, 12, 5, gain: -7)]) == "3 from b to a by 19"
  expect describe([draining(), projected("b", 1000, 2, 30, gain: 30)]) == "none"
}

test "broken bikes aren't supply, and broken docks aren't room" {
  var wrecks = station_at("b", 1000, 2, 5), jammed = station_at("a", 0, 0, 2)
  wrecks.counts.broken_bikes = 20
  jammed.counts.broken_docks = 20
  expect describe([draining(), gaining(wrecks, 0)]) == "none"
  expect describe([gaining(jammed, -4), projected("b", 1000, 30, 5)]) == "none"
}

test "a full station's bikes go to one that's renting and has room" {
  var closed = station_at("closed", 100, 0, 20)
  closed.counts.is_renting = false
  city = [projected("a", 0, 20, 0), gaining(closed, 0), projected("b", 500, 5, 15)]
  expect describe(city, need: :dock) == "10 from a to b by 17"
}

test "a near source beats a far one, unless that one is full" {
  near = projected("near", 500, 30, 5)
  expect describe([draining(), projected("far", 2000, 30, 5), near]) == "14 from near to a by 17"
  expect describe([draining(), near, projected("far", 2000, 30, 0)]) == "14 from far to a by 23"
}

test "a source that isn't taking returns isn't preferred as if it were full" {
  var far = station_at("far", 2000, 30, 5)
  far.counts.is_returning = false
  expect describe([draining(), projected("near", 500, 30, 5), gaining(far, 0)])
    == "14 from near to a by 17"
}

test "no van is sent if it would come too late" {
  expect describe([draining(), projected("b", 7500, 30, 5)]) == "14 from b to a by 45"
  expect describe([draining(), projected("b", 7501, 30, 5)]) == "none"
  expect describe([projected("a", 0, 0, 20, gain: 6), projected("b", 1000, 30, 5)]) == "none"
}

test "stations that are in a transfer aren't offered again" {
  city = [
    draining(),
    projected("b", 500, 30, 5),
    projected("c", 900, 0, 20),
    projected("d", 3000, 9, 5),
  ]
  var book = Ledger.new()
  plan = suggest(city, Moment.epoch(), book, 2, :bike, :assumed(20)) else panic("b can supply c")
  _ = book.accept(plan, Moment.epoch(), Moment.epoch())
  expect describe(city, book: book) == "7 from d to a by 27"
  expect suggest(city, Moment.epoch(), book, 2, :bike, :assumed(20)) is none
}

fn with_van(sketch: Sketch, site: station.Station, call: VanCall) -> forecast.Forecast {
  rates = Rates { pickups: F64(max(-sketch.gain, 0)), returns: F64(max(sketch.gain, 0)) }
  project(site.counts, Traffic { current: rates, next: rates, next_from: 60 }, call)
}

test "carrying out a suggestion never empties its source or fills its destination" (
  from: Sketch,
  to: Sketch,
  need: Need,
  van: Few,
) {
  plan = suggest(
    city_of([from, to]),
    Moment.epoch(),
    Ledger.new(),
    if need is :bike { 1 } else { 0 },
    need,
    :assumed(van + 1),
  ) else return
  source = with_van(from, plan.source, VanCall { minute: plan.pickup, bikes: -plan.bikes })
  destination = with_van(to, plan.destination, VanCall { minute: plan.delivery, bikes: plan.bikes })
  expect source.lowest(:bike, plan.pickup) > 0 and destination.lowest(:dock, plan.delivery) > 0
}

// The suggestion for the first station, with a fleet.
fn offer(city: [Projection], vans: [Van], need: Need = :bike, book: Ledger = Ledger.new()) -> Text {
  plan = suggest(city, Moment.epoch(), book, 0, need, :listed(vans)) else return "none"
  van = plan.van else panic("there's a fleet")
  "{van}: {plan.bikes} from {plan.source.name} in {plan.pickup}, by {plan.delivery}"
}

test "the van that moves the most bikes per minute is chosen" {
  expect offer(empty_hill(), [blue(), van_at("Red", 1400, 6)]) == "Red: 6 from Quay in 4, by 13"
  expect offer(empty_hill(), [blue(), van_at("Red", 1400, 5)]) == "Blue: 10 from Quay in 14, by 23"
}

test "a tie goes to the earlier van, even if its partner is later in the feed" {
  expect offer(empty_hill(), [blue(), van_at("Red", 3900, 20)]) == "Blue: 10 from Quay in 14, by 23"
  city = empty_hill() + [projected("Park", -1000, 18, 2)]
  expect offer(city, [van_at("Red", -3900, 20), blue()]) == "Red: 10 from Park in 14, by 23"
}

test "the drive to the source counts toward the 45 minutes" {
  expect offer(empty_hill(), [van_at("Blue", 9400, 20)]) == "Blue: 10 from Quay in 36, by 45"
  expect offer(empty_hill(), [van_at("Blue", each(9501, 9600, 5_000_000), 20)]) == "none"
}

test "a van drives to a full station first" {
  city = [projected("Hill", 0, 20, 0), projected("Quay", 1000, 2, 18)]
  expect offer(city, [blue()], :dock) == "Blue: 10 from Hill in 18, by 27"
}

test "a shortage that passes needs a van that comes before then" {
  city = [projected("Hill", 0, 20, 0, gain: -4), projected("Quay", 1000, 2, 18)]
  expect describe(city, need: :dock) == "none" and offer(city, [blue()], :dock) == "none"
  expect offer(city, [blue(), van_at("Red", 0, 6)], :dock) == "Red: 6 from Hill in 2, by 11"
}

// Riders take a bike a minute for a quarter of an hour, and then bring one a minute, or the
// reverse.
fn turning(site: station.Station, first_used: Need) -> Projection {
  (taking, bringing) =
    (Rates { pickups: 60.0, returns: 0.0 }, Rates { pickups: 0.0, returns: 60.0 })
  (current, next) = if first_used is :bike { (taking, bringing) } else { (bringing, taking) }
  forecast = project(site.counts, Traffic { current, next, next_from: 15 }, none)
  Projection { station: site, forecast }
}

test "a source's bikes are those that it can spare from that van's own call" {
  city = [projected("Hill", 0, 0, 20), turning(station_at("Quay", 1000, 16, 4), :bike)]
  expect offer(city, [van_at("Red", 1000, 20)]) == "none"
  expect offer(city, [van_at("Blue", 6750, 20)]) == "Blue: 9 from Quay in 25, by 34"
}

test "so are a destination's docks" {
  city = [turning(station_at("Hill", 0, 4, 16), :dock), projected("Quay", 1000, 18, 2)]
  expect offer(city, [van_at("Red", 1000, 20)]) == "none"
  expect offer(city, [van_at("Blue", 4500, 20)]) == "Blue: 9 from Quay in 16, by 25"
}

test "a partner counts double if it's still full when that van would collect" {
  city = [
    projected("Hill", 0, 0, 20),
    projected("near", 500, 30, 5),
    projected("far", 2000, 30, 0, gain: -4),
  ]
  expect offer(city, [van_at("Blue", 2000, 20)]) == "Blue: 10 from far in 2, by 15"
  expect offer(city, [van_at("Blue", 4000, 20)]) == "Blue: 10 from near in 16, by 23"
}

// A van of a drawn fleet. If it has been sent, its source was 400 m east of its depot, and its
// destination 800 m.
type History = unused | off_duty | sent | loaded | delivered
data Drawn { block: Few, size: Few, history: History }

fn Drawn.depot(self) -> Int { 700 * @block - 2000 }

fn Ledger.replay(edit self, name: Str, van: Drawn) {
  if van.history is :off_duty { @switch_duty(name) }
  if van.history is :unused | :off_duty { return }
  source = station_at("{name}'s source", van.depot() + 400, 9, 9)
  destination = station_at("{name}'s destination", van.depot() + 800, 9, 9)
  plan = Plan { source, destination, bikes: 1, pickup: 4, delivery: 11, van: name }
  number = @accept(plan, Moment.epoch(), Moment.epoch())
  if van.history is :sent { return }
  _ = @mark(number, Moment.epoch())
  if van.history is :delivered { _ = @mark(number, Moment.epoch()) }
  @cancel(number, Moment.epoch())
}

// What the forecast has at each minute, from this one on.
fn onward(at: Projection, need: Need, from: Int) -> List<Int> {
  List.filled_by(61 - from, later => at.forecast.available(need, from + later))
}

// The rules as README.md and NOTES.md give them, tried on every van, partner and load.
fn plain_offer(city: [Projection], vans: [Drawn], need: Need) -> Text {
  var best = "none", best_score = 0, best_minutes = 1
  for number, van in vans {
    if van.history is :off_duty | :sent | :loaded { continue }
    start = Place.on_grid(van.depot() + (if van.history is :delivered { 800 } else { 0 }), 0)
    for partner in city[1..] {
      (from, to) = if need is :bike { (partner, city[0]) } else { (city[0], partner) }
      pickup = 2 + (start.distance_to(from.station.place) + 249) / 250
      delivery = pickup + 5 + (from.station.place.distance_to(to.station.place) + 249) / 250
      (giver, taker) = (from.station.counts, to.station.counts)
      if delivery > 45 or not (giver.is_renting and taker.is_renting and taker.is_returning) {
        continue
      }

      call = if need is :bike { delivery } else { pickup }
      if not (city[0].station.counts.is_open_for(need) and onward(city[0], need, call).has(0)) {
        continue
      }

      wanted = city[0].forecast.stranded(need) + (city[0].station.counts.usable_docks() + 1) / 2
      margins =
        onward(from, :bike, pickup) + onward(to, :dock, delivery) + [giver.bikes, taker.docks]
      is_double = partner.station.counts.is_open_for(need.opposite())
        and onward(partner, need.opposite(), pickup).has(0)
      for bikes in 1..=van.size + 1 {
        score = if is_double { 2 * bikes } else { bikes }
        is_possible = bikes <= wanted and margins.all(left => left >= bikes + 2)
        if is_possible and score * best_minutes > best_score * delivery {
          best = "v{number}: {bikes} from {from.station.name} in {pickup}, by {delivery}"
          (best_score, best_minutes) = (score, delivery)
        }
      }
    }
  }

  best
}

test "the van and the partner are the ones that trying them all would choose" (
  own: Sketch,
  others: [Sketch; 5],
  drawn: [Drawn; 5],
) {
  need = each(Need.all)
  short = if need is :bike { Sketch { ..own, bikes: 0 } } else { Sketch { ..own, docks: 0 } }
  city = city_of([each(own, short)] + others)
  var book = Ledger.new(), vans = List<Van>()
  for number, van in drawn {
    vans.push(van_at("v{number}", van.depot(), van.size + 1))
    book.replay("v{number}", van)
  }

  expect offer(city, vans, need, book) == plain_offer(city, drawn, need)
}
