import ./samples { station_at }
import ./station { Counts }

const quiet = Rates { pickups: 0.0, returns: 0.0 }
const noon = Moment.from_seconds(1_800_014_400)

fn Ledger.send(edit self, from: Str, to: Str, now: Moment) -> Size {
  (source, destination) = (station_at(from, 0, 18, 2), station_at(to, 900, 0, 20))
  @accept(Plan { source, destination, bikes: 9, pickup: 10, delivery: 20 }, now, now)
}

fn Ledger.outcomes(self) -> List<(Size, Outcome)> {
  @ended.map(each => (each.transfer.number, each.outcome))
}

fn nine_bikes(at: Moment) -> Reading { Reading { at, counts: Counts { bikes: 9, docks: 11 } } }

test "a transfer holds its stations until both ends are confirmed" {
  var book = Ledger.new()
  expect book.send("a", "b", noon) == 1 and book.send("c", "d", noon) == 2
  book.observe("a", nine_bikes(noon + 9m), quiet)
  book.settle(noon + 9m)
  expect book.is_engaged("a") and book.call_at("a", noon + 9m) is none
  expect book.call_at("c", noon + 9m) == VanCall { minute: 1, bikes: -9 }

  book.observe("b", nine_bikes(noon + 20m), quiet)
  book.settle(noon + 20m)
  expect book.outcomes() == [(1, :confirmed)] and not book.is_engaged("a") and book.is_engaged("d")
  expect book.may_disturb("b", noon + 21m) and not book.may_disturb("b", noon + 25m)
}

test "a transfer expires after an hour, and is forgotten two hours later" {
  var book = Ledger.new()
  _ = book.send("a", "b", noon)
  book.settle(noon + 1h - 1s)
  expect book.is_engaged("b")
  book.settle(noon + 1h)
  expect book.outcomes() == [(1, :expired)] and not book.is_engaged("b")
  book.settle(noon + 3h - 1s)
  expect book.outcomes() == [(1, :expired)]
  book.settle(noon + 3h)
  expect book.ended.is_empty() and book.send("a", "b", noon + 3h) == 2
}

test "a canceled transfer leaves the forecast at once" {
  var book = Ledger.new()
  number = book.send("a", "b", noon)
  book.cancel(number, noon + 1m)
  book.cancel(number, noon + 2m)
  expect book.outcomes() == [(1, :canceled)] and book.call_at("b", noon + 1m) is none
  expect not book.may_disturb("b", noon + 1m)
}

test "marking takes one stop out of the forecast, and holds its station for five minutes" {
  var book = Ledger.new()
  expect book.send("a", "b", noon) == 1 and book.send("c", "d", noon) == 2
  expect book.mark(2, noon + 1m) == :pickup("c")
  expect ["a", "b", "c", "d"].map(id => book.call_at(id, noon + 1m)?.bikes) == [-9, 9, none, 9]
  expect book.may_disturb("c", noon + 6m - 1s) and not book.may_disturb("c", noon + 6m)

  expect book.mark(2, noon + 2m) == :delivery("d")
  expect book.mark(2, noon + 3m) is none
  book.settle(noon + 3m)
  expect book.outcomes() == [(2, :confirmed)] and book.call_at("d", noon + 3m) is none
  expect book.may_disturb("d", noon + 7m - 1s) and not book.may_disturb("d", noon + 7m)
}

test "a pickup that the counts missed is marked after they've confirmed the delivery" {
  var book = Ledger.new()
  number = book.send("a", "b", noon)
  book.observe("b", nine_bikes(noon + 20m), quiet)
  expect book.mark(number, noon + 21m) == :pickup("a")
  expect book.open[0].is_confirmed() and not book.open[0].delivery.is_marked
}
