import bytes
import ./fleet { Van }
import ./ledger { Ledger }
import ./testing/samples {
  Few, Spot, eight_am, empty_desk, feed_desk, short_of, snapshot_of, station_at, three_shortages,
  three_stations, van_at,
}

test "the selection stays on its station as the ranking changes" {
  var state = three_shortages()
  state.select(1)
  expect state.selected_key() == :shortage("Mill", :bike)
  feed_desk(edit state, eight_am + 20m, three_stations(5, 0, 20))
  expect state.selection.row == 0 and state.selected_key() == :shortage("Mill", :bike)
  feed_desk(edit state, eight_am + 40m, three_stations(5, 5, 5))
  expect state.selected_key() is none and state.advice is none
}

test "a suggestion is accepted once, and can be canceled" {
  var state = three_shortages()
  state.show_tab(:neighborhoods)
  state.act(:accept, eight_am)
  state.act(:accept, eight_am)
  expect state.notice?.message() == "Accepted #1: 10 bikes from Quay to Hill."
  expect state.watch.ledger.open.size == 1 and state.advice == :under_way(1)
  state.act(:cancel, eight_am)
  expect state.notice?.message() == "Canceled #1." and state.advice is some(:send(_))
}

test "a transfer that has ended can't be canceled" {
  var state = three_shortages()
  state.act(:accept, eight_am)
  state.show_tab(:transfers)
  expect state.selected_open_transfer() == 1
  state.advance(eight_am + 1h)
  expect state.selected_open_transfer() is none
}

test "a neighborhood's van goes next door if its center has no room" {
  var state = three_shortages(), counted = snapshot_of(eight_am + 20m, three_stations(0, 5, 18))
  counted.stations[0].counts.docks = 2
  counted.stations.push(station_at("Lane", 100, 0, 20))
  state.observe(counted, counted.at)
  expect state.selected_key() == :shortage("Hill", :bike) and state.advice == :nothing_fits
  state.show_tab(:neighborhoods)
  expect state.advice is some(:send(plan)) and plan.destination.name == "Lane"
}

test "a full neighborhood's van doesn't clear docks that take no returns" {
  var state = three_shortages(), shut = station_at("Shut", 100, 15, 5)
  shut.counts.is_returning = false
  stations: List<station.Station> = [
    station_at("Tiny", 0, 2, 0),
    shut,
    station_at("Lane", 200, 20, 0),
    station_at("Quay", 1000, 5, 15),
  ]
  state.observe(Snapshot { at: eight_am + 20m, stations }, eight_am + 20m)
  state.show_tab(:neighborhoods)
  expect state.advice is some(:send(plan)) and plan.source.name == "Lane"
}

test "with no feed, the counts grow old and the transfer expires" {
  var state = three_shortages()
  state.act(:accept, eight_am)
  state.advance(eight_am + 1h)
  expect state.transfer_rows().map(row => row.outcome) == [:expired]
    and state.advice == :counts_too_old
}

test "counts from the future are reported, until true ones come" {
  var state = three_shortages()
  state.observe(snapshot_of(eight_am + 1h, three_stations(5, 5, 5)), eight_am)
  expect state.feed_problem is some(problem) and problem.contains("clock")
  feed_desk(edit state, eight_am + 1m, three_stations(5, 5, 5))
  expect state.feed_problem is none
}

test "old counts don't pass for new ones when the clock is set back" {
  var state = three_shortages()
  state.advance(eight_am - 1h)
  state.advance(eight_am - each(30m, 0s))
  expect state.advice is not some(:send(_))
}

test "a suggestion can't be accepted once its counts are too old, though it's still shown" {
  var state = three_shortages()
  age = each(10m, 10m + 1s, 3h)
  state.act(:accept, eight_am + age)
  expect state.watch.ledger.open.size == if age == 10m { 1 } else { 0 }
}

test "a stop can be marked though the counts are old or missing, but not once the hour is up" {
  var state = three_shortages()
  state.act(:accept, eight_am)
  if each(false, true) {
    state =
      Desk.new(Monitor.new(ledger: state.watch.ledger), :assumed(12), Zone.new_utc(), eight_am)
  }

  state.show_tab(:transfers)
  age = each(1h - 1s, 1h)
  state.act(:mark, eight_am + age)
  [TransferRow { transfer: job, outcome }] = state.transfer_rows() else panic("one was accepted")
  if age < 1h {
    expect job.pickup.confirmed_at == eight_am + age and outcome is none
  } else {
    expect job.pickup.confirmed_at is none and outcome == :expired
    expect state.notice?.message() == "Not marked: #1 has expired."
  }
}

test "marking once too often doesn't reach the next transfer" {
  var state = three_shortages(), counted = snapshot_of(eight_am + 1m, three_stations(0, 0, 20))
  counted.stations.push(station_at("Lane", 2000, 15, 5))
  state.act(:accept, eight_am)
  state.observe(counted, counted.at)
  state.select(1)
  state.act(:accept, counted.at)
  state.show_tab(:transfers)
  first = state.watch.ledger.open[0]
  for _ in 0..3 { state.act(:mark, counted.at) }
  expect state.transfer_rows().map(row => row.outcome) == [none, :confirmed]
  expect state.watch.ledger.open == [first]
}

type Step = counts(Few, Few, Few) | wait(Few) | tab(Tab) | select(Few) | accept | cancel | mark

test "whatever happens, what's accepted fits the latest counts" (steps: List<Step>) {
  var state = three_shortages(), now = eight_am
  for step in steps.first_items(30) {
    now += 1m
    state.advance(now)
    match step {
      :counts(hill, mill, quay) => feed_desk(edit state, now, three_stations(hill, mill, 20 - quay))
      :wait(minutes) => now += 1m * minutes
      :tab(tab) => state.show_tab(tab)
      :select(row) => state.select(row % 3)
      :cancel => state.act(:cancel, now)
      :mark => state.act(:mark, now)
      :accept => {
        open = state.watch.ledger.open.size
        state.act(:accept, now)
        job = state.watch.ledger.open.get(open) else continue
        latest = state.watch.latest else panic("it began with a reading")
        expect job.bikes <= 12 and now - latest.at <= 10m
        for each in latest.stations {
          if each.id == job.pickup.station_id { expect job.bikes <= each.counts.bikes }
          if each.id == job.delivery.station_id { expect job.bikes <= each.counts.docks }
        }
      }
    }
  }
}

// Three empty stations, each with a source, so that there's work for more vans than there are.
const busy_street: [Spot] = [
  ("a", 0, 0),
  ("b", 600, 18),
  ("c", 1200, 0),
  ("d", 1800, 18),
  ("e", 2400, 0),
  ("f", 3000, 18),
]

// Where the dispatcher would say that a van is, from the keys that they've pressed.
data Expected {
  place: Text = "depot",
  on_board: Int = 0,
  is_on_duty: Bool = true,
  job: Transfer? = none,
  marks: Int = 0,
}

fn Expected.is_free(self) -> Bool { @is_on_duty and @on_board == 0 and @job is none }

fn Expected.end_job(edit self) {
  job = @job.take() else return
  if @marks == 1 { (@place, @on_board) = (job.pickup.name, job.bikes) }
  if @marks == 2 { @place = job.delivery.name }
  @marks = 0
}

type FleetStep = accept | mark | cancel | duty | home | wait | restart

test "whatever is pressed, only free vans are sent, and each is where it was left" (
  steps: [(FleetStep, Few); 40],
) {
  vans: List<Van> = [van_at("Blue", 0, 20), van_at("Red", 2000, 6)]
  var state = empty_desk(:listed(vans)), now = eight_am
  var expected = [Expected {}, Expected {}]
  for (action, number) in steps {
    now += if action is :wait { 11m * (number + 1) } else { 1m }
    if action is :restart {
      saved = bytes.try_decode<Ledger>(bytes.encode(state.watch.ledger)) else panic("it reads back")
      state = Desk.new(Monitor.new(ledger: saved), :listed(vans), Zone.new_utc(), now)
    }

    feed_desk(edit state, now, busy_street)
    for edit van in expected {
      if van.job is some(job) and now >= job.accepted_at + 1h { van.end_job() }
    }

    match action {
      :accept => {
        state.show_tab(:stations)
        state.select(number % 3)
        some(:send(plan)) = copy state.advice else continue
        at = vans.find_where(van => van.name == plan.van) else panic("it names a van")
        expect expected[at].is_free() and plan.bikes <= vans[at].size
        state.act(:accept, now)
        expected[at].job = state.transfer_rows()[0].transfer
      }
      :mark | :cancel => {
        edit van = expected[number % 2]
        job = van.job else continue
        state.show_tab(:transfers)
        row = state.transfer_rows().find_where(each => each.transfer.number == job.number)
        state.select(row else panic("it's listed"))
        if action is :mark {
          state.act(:mark, now)
          van.marks += 1
        } else {
          state.act(:cancel, now)
        }

        if action is :cancel or van.marks == 2 { van.end_job() }
      }
      :duty | :home => {
        edit van = expected[number % 2]
        state.show_tab(:vans)
        state.select(number % 2)
        if action is :duty {
          state.switch_duty(now)
          van.is_on_duty = not van.is_on_duty
        } else {
          state.send_home(now)
          if van.job is none { (van.place, van.on_board) = ("depot", 0) }
        }
      }
      :wait | :restart => {}
    }

    for at, van in expected {
      known = state.watch.ledger.van(vans[at].name)
      expect (known.last_stop?.name else "depot") == van.place and known.on_board == van.on_board
      expect state.watch.ledger.is_free(vans[at].name) == van.is_free()
    }
  }
}

// Three empty stations side by side, and more far partners than vans can tie up.
const cut_off_street: [Spot] = [
  ("a", 0, 0),
  ("b", 100, 0),
  ("c", 200, 0),
  ("d", 1300, 18),
  ("e", 1400, 18),
  ("f", 1500, 18),
  ("g", 1600, 18),
  ("h", 1700, 18),
  ("i", 1800, 18),
  ("j", 1900, 18),
  ("k", 2000, 18),
  ("l", 2100, 18),
]

type Order = accept | mark | cancel | wait

test "a neighborhood is offered a van just when none is at work there, and its stations still are" (
  steps: [(Order, Few); 30],
  need: Need,
) {
  var state = empty_desk(), now = eight_am
  for (order, number) in steps {
    now += if order is :wait { 1m * number * number } else { 1m }
    feed_desk(edit state, now, short_of(need, cut_off_street))
    state.show_tab(if number % 2 == 0 { :neighborhoods } else { :stations })
    if state.selection.tab is :stations { state.select(number % 3) }
    match order {
      :accept => state.act(:accept, now)
      :mark => state.act(:mark, now)
      :cancel => state.act(:cancel, now)
      :wait => {}
    }

    // Every transfer has one stop in the neighborhood.
    var busy = Set<Text>()
    for row in state.transfer_rows() {
      stop = if need is :bike { row.transfer.delivery } else { row.transfer.pickup }
      if row.outcome is none or (stop.confirmed_at is some(seen) and now - seen < 5m) {
        _ = busy.add(stop.name)
      }
    }

    state.show_tab(:neighborhoods)
    if state.watch.ledger.open.first() is some(oldest) {
      expect state.advice == :under_way(oldest.number)
        and state.selected_open_transfer() == oldest.number
    } else {
      expect if busy.is_empty() {
        state.offer() is not none
      } else {
        state.advice == :van_just_called
      }
    }

    state.show_tab(:stations)
    for row in 0..3 {
      state.select(row)
      some(:shortage(id, _)) = state.selected_key() else panic("all three are listed")
      expect (state.offer() is none) == busy.has(id)
    }
  }
}
