import ./place { Place }
import ./station { Counts }
import ./testing/samples { station_at }

const quiet = Rates { pickups: 0.0, returns: 0.0 }
const noon = Moment.from_seconds(1_800_014_400)

fn Ledger.send(edit self, from: Str, to: Str, now: Moment, van: Text? = none) -> Size {
  (source, destination) = (station_at(from, 0, 18, 2), station_at(to, 900, 0, 20))
  @accept(Plan { source, destination, bikes: 9, pickup: 10, delivery: 20, van }, now, now)
}

fn Ledger.outcomes(self) -> List<(Size, Outcome)> {
  @ended.map(each => (each.transfer.number, each.outcome))
}

fn nine_bikes(at: Moment) -> Reading { Reading { at, counts: Counts { bikes: 9, docks: 11 } } }

test "a transfer holds its stations until both ends are confirmed" {
  var book = Ledger.new()
  expect book.send("a", "b", noon) == 1 and book.send("c", "d", noon) == 2
  book.observe("a", nine_bikes(noon + 9m), quiet)
  book.end_finished(noon + 9m)
  expect book.is_engaged("a") and book.call_at("a", noon + 9m) is none
  expect book.call_at("c", noon + 9m) == VanCall { minute: 1, bikes: -9 }

  book.observe("b", nine_bikes(noon + 20m), quiet)
  book.end_finished(noon + 20m)
  expect book.outcomes() == [(1, :confirmed)] and not book.is_engaged("a") and book.is_engaged("d")
  expect book.may_disturb("b", noon + 21m) and not book.may_disturb("b", noon + 25m)
}

test "a transfer expires after an hour, and is forgotten two hours later" {
  var book = Ledger.new()
  _ = book.send("a", "b", noon)
  book.end_finished(noon + 1h - 1s)
  expect book.is_engaged("b")
  book.end_finished(noon + 1h)
  expect book.outcomes() == [(1, :expired)] and not book.is_engaged("b")
  book.end_finished(noon + 3h - 1s)
  expect book.outcomes() == [(1, :expired)]
  book.end_finished(noon + 3h)
  expect book.ended.is_empty() and book.send("a", "b", noon + 3h) == 2
}

test "a canceled transfer leaves the forecast at once" {
  var book = Ledger.new()
  number = book.send("a", "b", noon)
  book.cancel(number, noon + 1m)
  book.cancel(number, noon + 2m)
  expect book.outcomes() == [(1, :canceled)] and book.call_at("b", noon + 1m) is none
  expect not book.may_disturb("b", noon + 1m)
}

test "marking takes one stop out of the forecast, and holds its station for five minutes" {
  var book = Ledger.new()
  expect book.send("a", "b", noon) == 1 and book.send("c", "d", noon) == 2
  expect book.mark(2, noon + 1m) == :pickup("c")
  expect ["a", "b", "c", "d"].map(id => book.call_at(id, noon + 1m)?.bikes) == [-9, 9, none, 9]
  expect book.may_disturb("c", noon + 6m - 1s) and not book.may_disturb("c", noon + 6m)

  expect book.mark(2, noon + 2m) == :delivery("d")
  expect book.mark(2, noon + 3m) is none
  book.end_finished(noon + 3m)
  expect book.outcomes() == [(2, :confirmed)] and book.call_at("d", noon + 3m) is none
  expect book.may_disturb("d", noon + 7m - 1s) and not book.may_disturb("d", noon + 7m)
}

test "a pickup that the counts missed is marked after they've confirmed the delivery" {
  var book = Ledger.new()
  number = book.send("a", "b", noon)
  book.observe("b", nine_bikes(noon + 20m), quiet)
  expect book.mark(number, noon + 21m) == :pickup("a")
  expect book.open[0].is_confirmed() and not book.open[0].delivery.is_marked
}

fn Ledger.describe(self, van: Str) -> Text {
  state = @van(van)
  "{state.last_stop?.name else "depot"} with {state.on_board}"
}

test "a van is busy from its transfer's acceptance, and then free at the destination" {
  var book = Ledger.new()
  number = book.send("a", "b", noon, "Blue")
  _ = book.send("c", "d", noon)
  expect not book.is_free("Blue") and book.is_free("Red")
  expect book.transfer_of("Blue")?.number == number
  for id in ["a", "b"] { book.observe(id, nine_bikes(noon + 20m), quiet) }
  book.end_finished(noon + 20m)
  expect book.is_free("Blue") and book.describe("Blue") == "b with 0"
  expect book.van("Blue").last_stop?.pin.place() == Place.on_grid(900, 0)
}

test "a transfer that's cut short leaves its van at the last confirmed stop, or where it was" {
  var book = Ledger.new()
  earlier = book.send("x", "y", noon, "Blue")
  for _ in 0..2 { _ = book.mark(earlier, noon) }
  book.end_finished(noon)

  number = book.send("a", "b", noon, "Blue")
  (seen, expected) = each(("neither", "y with 0"), ("a", "a with 9"), ("b", "b with 0"))
  book.observe(seen, nine_bikes(noon + 20m), quiet)
  expect book.describe("Blue") == "y with 0"

  // The last of these expires and is forgotten at once.
  if each(true, false) {
    book.cancel(number, noon + 21m)
  } else {
    book.end_finished(noon + each(1h, 9h))
  }

  expect book.describe("Blue") == expected and book.is_free("Blue") == (seen != "a")
}

test "bikes stay on board until the van is sent home, which leaves its duty as it was" {
  var book = Ledger.new()
  number = book.send("a", "b", noon, "Blue")
  _ = book.mark(number, noon)
  book.switch_duty("Blue")
  before = copy book
  book.send_home("Blue")
  expect book == before

  book.cancel(number, noon)
  book.end_finished(noon + 48h)
  book.send_home("Red")
  expect book.describe("Blue") == "a with 9"
  book.send_home("Blue")
  expect book.describe("Blue") == "depot with 0" and not book.is_free("Blue")
  book.switch_duty("Blue")
  expect book.is_free("Blue")
}
