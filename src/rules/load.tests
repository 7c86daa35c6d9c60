// Changing a suggested load, and when the dispatcher's number is kept, cut or forgotten.
import zone { Zone }
import server/scenarios
import ../desk { Desk }
import ../fleet { Fleet }
import ../monitor { Monitor }
import ../testing/keys { down, home, up }
import ../testing/machine { expect_shown, on_machine, press, publish, start, stop }
import ../testing/samples {
  Few, Spot, blue, eight_am, empty_desk, hill_and_quay, snapshot_of, station_at, three_stations,
  two_pairs, van_at,
}
import ../testing/screens { Screen, screen_at_eight }

// Whether the station at this position is forecast to have `before` bikes, and `after` from a
// minute.
fn Desk.steps_at(self, station: Size, minute: Int, before: Int, after: Int) -> Bool {
  @ahead.city[station].forecast.bikes[..]
    == List.filled_by(61, at => Size(if at < minute { before } else { after }))[..]
}

test "+ and = add to the load, which is in no forecast until it's accepted" {
  var screen = screen_at_eight(hill_and_quay())
  expect screen.press("{each("1", "2")}++=")
    .contains("Suggested: 13 bikes (was 10) from Quay │\n│ by 08:19 to Hill")
  expect screen.state.steps_at(0, 19, 0, 0) and screen.state.steps_at(1, 10, 18, 18)
  shown = screen.press("a")
  expect shown.contains("Accepted #1: 13 bikes from Quay to Hill.")
  expect shown.contains("Under way: #1, 13 bikes from Quay to Hill")
  expect screen.state.steps_at(0, 19, 0, 13) and screen.state.steps_at(1, 10, 18, 5)
}

test "- stops at one bike, and the program's own load is given only if it differs" {
  var screen = screen_at_eight(hill_and_quay())
  expect screen.press("-".repeat(12)).contains("Suggested: 1 bike (was 10) from Quay")
  expect screen.press("+".repeat(9)).contains("Suggested: 10 bikes from Quay")
}

test "+ stops at the most that fits, says so, and doesn't store up the other presses" {
  var screen = screen_at_eight(hill_and_quay())
  expect not screen.press("+".repeat(8)).contains("No more")
  shown = screen.press("+++")
  expect shown.contains("18 bikes (was 10)") and shown.contains("No more bikes would fit")
  screen.read(eight_am + 30s, hill_and_quay(0, 19))
  expect screen.text().contains("18 bikes (was 10)")
  expect screen.press("-").contains("17 bikes (was 10)")
}

test "an accepted load can't be changed, and it's the one that the counts have to confirm" {
  var screen = screen_at_eight(hill_and_quay())
  _ = screen.press("++a")
  before = screen.press(each("1", "3"))
  expect screen.press(each("+", "=", "-")) == before and not before.contains("fewer")
  quay = each(10, 11)
  screen.read(eight_am + 2m, hill_and_quay(0, quay))
  [job] = screen.state.watch.ledger.open else panic("one was accepted")
  expect job.bikes == 12 and (job.pickup.confirmed_at is not none) == (quay == 10)
}

test "a load that's lowered to under five has to be marked by hand" {
  var screen = screen_at_eight(hill_and_quay())
  expect screen.press("------a").contains("must be marked by hand")
  screen.read(eight_am + 2m, hill_and_quay(4, 14))
  expect screen.press("3").count("not confirmed") == 2
}

test "a changed load keeps its van and its times, though another van would now do better" {
  var screen = screen_at_eight(hill_and_quay(), :listed([blue(), van_at("Red", 1400, 6)]))
  stops = "│\n│ at 08:04 from Quay │\n│ by 08:13 to Hill"
  expect screen.press(each("", "+")).contains("Red takes 6 bikes {stops}")
  expect screen.press("-").contains("Red takes 5 bikes (was 6) {stops}")
  expect screen.press("adx4").contains("Red 6 Quay 5 bikes on board")
}

test "a changed load is saved once it's accepted, and not before" with scenarios {
  on_machine(() => {
    publish(hill_and_quay())
    first = start()
    expect_shown(first, "Suggested: 10 bikes from Quay")
    press(first, "{each("1", "2")}++=", "Suggested: 13 bikes (was 10) from Quay")
    (keys, after) = each(("", "Suggested: 10 bikes from"), ("a", "Under way: #1, 13 bikes from"))
    first.type_text(keys)
    stop(first, is_killed: each(false, true))
    expect_shown(start(), after)
  })
}

test "my number stays through readings and minutes, even while it's the program's own" {
  var screen = screen_at_eight(hill_and_quay())
  var larger = snapshot_of(eight_am + 30s, hill_and_quay(0, 17))
  larger.stations[0].counts.docks = 24
  _ = screen.press("{each("1", "2")}++")
  screen.state.observe(larger, larger.at)
  expect screen.text().contains("Suggested: 12 bikes from Quay")
  screen.read(eight_am + 1m, hill_and_quay(0, 17))
  expect screen.text().contains("Suggested: 12 bikes (was 10) from Quay")
  screen.state.advance(eight_am + 5m)
  expect screen.text().contains("12 bikes (was 10) from Quay │\n│ by 08:24 to Hill")
}

test "my number is forgotten when the selection moves to another row" {
  var screen = screen_at_eight(hill_and_quay())
  screen.read(eight_am + 1s, two_pairs())
  expect screen.press("++{down}").contains("Suggested: 10 bikes from Mill")
  expect screen.press(up).contains("Suggested: 10 bikes from Quay")
}

test "another row or list forgets my number, even if it has the same suggestion" {
  var screen = screen_at_eight(hill_and_quay(0, 20))
  (away, back) = each((down, up), ("2", "1"))
  expect screen.press("++{away}").contains("Suggested: 10 bikes from Quay")
  expect screen.press(back).contains("Suggested: 10 bikes from Quay")
}

test "my number doesn't pass to the row that takes its row's place" {
  var screen = screen_at_eight(hill_and_quay(0, 20))
  expect screen.press("{down}++").contains("12 bikes (was 10) from Quay")
  screen.read(eight_am + 30s, hill_and_quay(0, 19))
  expect screen.text().contains("Suggested: 10 bikes from Quay")
}

test "my number follows its row down the ranking" {
  var screen = screen_at_eight(hill_and_quay())
  var counted = snapshot_of(eight_am + 30s, hill_and_quay(0, 18))
  counted.stations.insert(0, station_at("Lane", 6000, 0, 20))
  _ = screen.press("++")
  screen.state.observe(counted, counted.at)
  expect screen.state.selection.row == 1 and screen.text().contains("12 bikes (was 10)")
}

test "a key that doesn't move the selection leaves my number" {
  var screen = screen_at_eight(hill_and_quay())
  keys = each("1", up, down, home, "xdoh4")
  expect screen.press("++{keys}").contains("12 bikes (was 10)")
}

test "two idle minutes keep my number, on any row" {
  var screen = screen_at_eight(hill_and_quay(0, 20))
  _ = screen.press(each("++", "{down}++"))
  expect screen.state.offer()?.bikes == 12
  screen.wait(121s)
  expect screen.state.offer()?.bikes == 12
}

test "another source forgets my number for good" {
  var screen = screen_at_eight(hill_and_quay())
  mill: Spot = ("Mill", -2600, 18)
  screen.read(eight_am + 1s, hill_and_quay() + [mill])
  expect screen.press("--").contains("Suggested: 8 bikes (was 10) from Quay")
  screen.read(eight_am + 31s, hill_and_quay(0, 2) + [mill])
  expect screen.text().contains("Suggested: 10 bikes from Mill")
  screen.read(eight_am + 1m, hill_and_quay() + [mill])
  expect screen.text().contains("Suggested: 10 bikes from Quay")
}

test "another destination forgets my number" {
  var screen = screen_at_eight(hill_and_quay())
  screen.read(eight_am + 1s, three_stations(20, 2, 2))
  expect screen.press("--").contains("(was 10) from Hill │\n│ by 08:19 to Quay")
  screen.read(eight_am + 31s, three_stations(20, 2, 18))
  expect screen.text().contains("10 bikes from Hill │\n│ by 08:20 to Mill")
}

test "another van forgets my number" {
  var screen = screen_at_eight(hill_and_quay(), :listed([blue(), van_at("Red", 1400, 5)]))
  expect screen.press("------").contains("Blue takes 4 bikes (was 10)")
  screen.read(eight_am + 30s, hill_and_quay(0, 7))
  expect screen.text().contains("Red takes 5 bikes │")
}

test "my number doesn't come back after a time with no suggestion, or after accepting" {
  var screen = screen_at_eight(hill_and_quay())
  _ = screen.press("++")
  match each("no supply", "old counts", "accepted") {
    "no supply" => screen.read(eight_am + 30s, hill_and_quay(0, 2))
    "old counts" => screen.state.advance(eight_am + 11m)
    else => _ = screen.press("ax")
  }

  screen.read(eight_am + 12m, hill_and_quay(0, 18))
  expect screen.text().contains("Suggested: 10 bikes from Quay")
}

test "a number that stops fitting is cut, with a warning, and the keys act on what's shown" {
  var screen = screen_at_eight(hill_and_quay())
  var counted = snapshot_of(eight_am + 30s, hill_and_quay(0, 18))
  if each(false, true) {
    counted.stations[0].counts.docks = 13
    counted.stations[0].counts.broken_docks = 7
  } else {
    counted.stations[1].counts.bikes = 13
    counted.stations[1].counts.broken_bikes = 5
  }

  _ = screen.press("++++++")
  screen.state.observe(counted, counted.at)
  shown = screen.text()
  expect shown.contains("Suggested: 13 bikes (was ")
  expect shown.contains("Only 13 of the 16 that you chose would fit now.")
  (keys, load) = each(("a", 13), ("+a", 13), ("-a", 12))
  expect screen.press(keys).contains("Accepted #1: {load} bikes")
  expect screen.state.watch.ledger.open[0].bikes == load
}

test "a number that was cut comes back when it fits, unless another has been chosen" {
  var screen = screen_at_eight(hill_and_quay())
  _ = screen.press("++++++")
  screen.read(eight_am + 30s, hill_and_quay(0, 13))
  (keys, load) = each(("", 16), ("+", 16), ("-", 12))
  _ = screen.press(keys)
  screen.read(eight_am + 1m, hill_and_quay(0, 18))
  shown = screen.text()
  expect shown.contains("{load} bikes (was 10)") and not shown.contains("Only")
}

test "a cut load fits 80 by 24, with long names and other warnings" {
  vans = each(Fleet.assumed(20), Fleet.listed([van_at("車".repeat(12), 0, 20)]))
  var screen = screen_at_eight(hill_and_quay(20, 2), vans)
  _ = screen.press("++++++")
  var counted = snapshot_of(eight_am + 1m, hill_and_quay(20, 7))
  counted.stations[0].name = "Hill ".repeat(30)
  counted.stations[0].reported_at = counted.at - 24h + 1m
  screen.state.observe(counted, counted.at)
  screen.state.feed_problem = "it's down ".repeat(12)
  screen.state.save_problem = "the disk is full"
  shown = screen.text()
  expect shown.count("silent for 23 hours 59 min") == 2
  expect shown.contains(each("13 bikes (was 10)", "from Hill", "to Quay", "Only 13 of the 16"))
  expect shown.contains(each("the disk is full", "full now 20 0", "╰", "- fewer", "q quit"))
}

// The load that the screen suggests, read from its text.
fn load_in(screen: Str) -> Int? {
  rest = try screen.cut_text("Suggested: ").1
  rest.trim_prefix("Blue takes ").cut(' ').0.to_int()
}

type Move = more | fewer | reading | wait | accept

test "whatever is pressed or read, the load on the screen fits, and is the one that's accepted" (
  moves: [(Move, Few, Few); 20],
  has_fleet: Bool,
) {
  vans: Fleet = if has_fleet { :listed([van_at("Blue", 0, 12)]) } else { :assumed(12) }
  var screen = Screen.new(empty_desk(vans))
  var counted = snapshot_of(eight_am, hill_and_quay(0, 18))
  screen.state.observe(counted, counted.at)
  for (move, number, broken) in moves {
    match move {
      :more => _ = screen.press("+".repeat(number))
      :fewer => _ = screen.press("-".repeat(number))
      :reading => {
        counted = snapshot_of(screen.state.now + 30s, hill_and_quay(0, 18 - number))
        counted.stations[0].counts.docks -= broken
        counted.stations[0].counts.broken_docks = broken
        screen.state.observe(counted, counted.at)
      }
      :wait => screen.state.advance(screen.state.now + 20s * number)
      :accept => {}
    }

    offered = load_in(screen.text())
    expect (offered is none) == (screen.state.advice is not some(:send(_)))
    load = offered else continue
    expect 1 <= load <= 12
    expect load <= counted.stations[0].counts.docks and load <= counted.stations[1].counts.bikes
    if move is :accept {
      _ = screen.press("a")
      expect screen.state.watch.ledger.open.map(job => job.bikes) == [load]
      screen.state.act(:cancel, screen.state.now)
    }
  }
}
