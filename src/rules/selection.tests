// The return to the top, and the press that's held back once the selection has left its row.
import tasks
import server/scenarios
import ../desk { Desk }
import ../selection { Tab }
import ../station { Need }
import ../testing/keys { down, end, home, left, page_down, page_up, right, up }
import ../testing/machine {
  blue_line, expect_shown, on_machine, press, publish, start_fleet, start_on, text_of, van_line,
}
import ../testing/samples { Few, hill_and_quay, three_shortages, two_pairs, van_at }
import ../testing/screens { Screen, screen_at_eight }

test "a screen that's left alone goes back to the worst shortage" {
  var screen = Screen.new(three_shortages())
  for row in [1, 2] {
    _ = screen.press(down)
    expect screen.state.selection.row == row
    screen.wait(90s)
    expect screen.state.selection.row == row
  }

  screen.wait(31s)
  expect screen.state.selection.row == 0
}

test "my number holds the selection through a radio call" with scenarios {
  on_machine(() => {
    app = start_on(two_pairs())
    press(app, "{down}+++", "13 bikes (was 10) from Mill")
    _ = tasks.sleep(3m)
    expect text_of(app).contains("13 bikes (was 10) from Mill")
    press(app, "a", "Accepted #1: 13 bikes from Mill to Park.")
  })
}

test "after a radio call, h acts on the van that I selected" with scenarios {
  on_machine(() => {
    app = start_fleet(blue_line + van_line("Red", 5, 1400))
    press(app, "adx4{down}", "Blue 20 Quay 10 bikes on board")
    _ = tasks.sleep(3m)
    press(app, "h", "Red is empty and at its depot.")
    expect text_of(app).contains("Blue 20 Quay 10 bikes on board")
  })
}

test "after the return to the top, the first a only says where the selection is" with scenarios {
  on_machine(() => {
    app = start_on(two_pairs())
    was_on_park = each(true, false)
    if was_on_park { press(app, down, "10 bikes from Mill") }
    _ = tasks.sleep(each(3m, 5m))
    expect text_of(app).contains("10 bikes from Quay")
    if was_on_park { press(app, "a", "The selection has moved to Hill.") }
    expect text_of(app).contains("Transfers (0)")
    press(app, "a", "Accepted #1: 10 bikes from Quay to Hill.")
  })
}

test "once a reading takes my row away, a accepts nothing until I've pressed a key" with scenarios {
  on_machine(() => {
    app = start_on(two_pairs())
    _ = tasks.sleep(20s)
    publish(two_pairs(hill: 1))
    expect_shown(app, "10 bikes from Mill")
    (key, shown) = each(("a", "The selection has moved to Park."), (home, "from Mill"))
    press(app, key, shown)
    expect text_of(app).contains("Transfers (0)")
    press(app, "a", "Accepted #1: 10 bikes from Mill to Park.")
  })
}

test "a row that only changes rank takes the first a" with scenarios {
  on_machine(() => {
    app = start_on(two_pairs())
    _ = tasks.sleep(20s)
    publish(two_pairs(mill: 0))
    expect_shown(app, "Mill empty now 0 20 0 2.9 km Park empty now 0 20 0 1.0 km Hill empty now")
    press(app, "a", "Accepted #1: 10 bikes from Quay to Hill.")
  })
}

test "a second d or x doesn't reach another van's transfer" with scenarios {
  on_machine(() => {
    app = start_on(hill_and_quay() + [("Park", -1900, 0), ("Mill", -3400, 18)])
    press(app, "a", "Accepted #1: 10 bikes from Mill to Park.")
    press(app, "{down}++++++++a", "Accepted #2: 18 bikes from Quay to Hill.")
    press(app, home, "╭ Quay")
    (keys, second) = each(("dd", "delivery due"), ("xx", "canceled"))
    press(app, keys, "The selection has moved to Park.")
    press(app, "3", "#2 18 Quay Hill {second}")
    expect text_of(app).contains("#1 10 Mill Park pickup due")
  })
}

table Stock | bikes: Int {
  empty     | 0
  plenty    | 18
  full      | 20
}

const radio_call = 3m

fn two_vans() -> Screen {
  screen_at_eight(two_pairs(), :listed([van_at("Blue", 0, 20), van_at("Red", -2000, 20)]))
}

// Readings are dated too far apart to be learned from, so the rows follow from the counts alone.
fn Screen.restock(edit self, stocks: [Stock; 4]) {
  [hill, quay, park, mill] = stocks
  @read(@state.now + 11m, two_pairs(hill.bikes, quay.bikes, park.bikes, mill.bikes))
}

// The selected row's name, and what it lacks if it's a station or a neighborhood.
fn Screen.row(self) -> (Text, Need?)? {
  if @state.selected_shortage() is some(at) {
    return (@state.ahead.city[at.station].station.name, at.need)
  }

  if @state.selected_van() is some(van) { return (van, none) }
  if @state.selection.tab is not :transfers { return none }
  ("#{(try @state.transfer_rows().get(@state.selection.row)).transfer.number}", none)
}

test "a radio call only goes back to the top from a shortage whose load I haven't chosen" (
  stocks: [Stock; 4],
  tab: Tab,
  rows_down: Few,
  load_keys: [Bool?; 2],
) {
  var screen = two_vans()
  _ = screen.press("axaxax")
  screen.restock(stocks)
  changes = load_keys.filter_map(key => if try key { "+" } else { "-" }).join("")
  _ = screen.press("{Int(tab) + 1}{down.repeat(rows_down)}{changes}")
  (row, load) = (screen.row(), screen.state.offer()?.bikes)
  for _ in 0..3 {
    screen.wait(radio_call)
    if tab is :transfers | :vans or (load is not none and not changes.is_empty()) {
      expect screen.row() == row and screen.state.offer()?.bikes == load
    } else {
      expect screen.state.selection.row == 0
    }
  }
}

table Key       | bytes: Str {
  accept        | "a"
  mark          | "d"
  cancel        | "x"
  plus          | "+"
  equals        | "="
  minus         | "-"
  duty          | "o"
  depot         | "h"
  up            | up
  down          | down
  page_up       | page_up
  page_down     | page_down
  home          | home
  end           | end
  left          | left
  right         | right
  stations      | "1"
  neighborhoods | "2"
  transfers     | "3"
  vans          | "4"
}

type Event = press(Key) | reading([Stock; 4]) | call

test "once the selection leaves a row by itself, the next press only says so, and no other is lost" (
  events: [(Event, Key); 20],
) {
  var screen = two_vans(), has_moved = false
  _ = screen.press("a{down}ax")
  for event in events.flat_map(((first, key)) => [first, Event.press(key)]) {
    (before, row) = (copy screen.state, screen.row())
    match event {
      :reading(stocks) => screen.restock(stocks)
      :call => screen.wait(radio_call)
      :press(key) => {
        shown = screen.press(key.bytes)
        is_action = key is :accept | :mark | :cancel | :plus | :equals | :minus
        expect shown.contains("The selection has moved") == (has_moved and is_action)
        if has_moved { expect screen.state.watch.ledger == before.watch.ledger }
        if has_moved and is_action {
          expect shown.contains(if row is some((name, _)) { "moved to {name}." } else { "moved." })
          expect screen.state.offer()?.bikes == before.offer()?.bikes
        } else {
          expect works_as_usual(key, before, screen.state)
        }

        if key is :duty | :depot { continue }
        has_moved = false
        if not is_action { continue }
      }
    }

    if row is not none and screen.row() != row { has_moved = true }
  }
}

fn works_as_usual(key: Key, before: Desk, after: Desk) -> Bool {
  has_changed = after.watch.ledger != before.watch.ledger
  match (key, before.offer()?.bikes) {
    (:accept, load) => has_changed == (load is not none)
    (:mark | :cancel, _) => has_changed == (before.selected_open_transfer() is not none)
    (:minus, some(load)) => after.offer()?.bikes == max(load - 1, 1)
    (:plus | :equals, some(load)) =>
      after.offer()?.bikes == load + 1 or after.notice is some(:no_more_fit)
    else => true
  }
}

test "the message names no row in an empty list, and is still due when the row comes back" {
  var screen = two_vans()
  screen.restock([:plenty; 4])
  is_told = each(false, true)
  if is_told {
    expect screen.press("d").contains("The selection has moved. No row is selected.")
  }

  screen.restock([:empty, :plenty, :plenty, :plenty])
  expect screen.press("a").contains(if is_told { "Accepted #1" } else { "has moved to Hill." })
}

test "when an old transfer's row goes, x doesn't reach the open one" {
  var screen = two_vans()
  _ = screen.press("ax")
  for _ in 0..10 { screen.restock([:empty, :plenty, :empty, :plenty]) }
  expect screen.press("a3{down}").contains("Transfer #1")
  screen.restock([:empty, :plenty, :empty, :plenty])
  expect screen.press("x").contains("The selection has moved to #2.")
  expect screen.press("x").contains("Canceled #2.")
}

test "a neighborhood with two vans shows them in turn, so x twice cancels both" {
  var screen = screen_at_eight(hill_and_quay() + [("Dale", 200, 0), ("Mill", -1500, 18)])
  first = screen.press("a{down}a2")
  expect first.contains("Neighborhoods (1)")
  expect first.contains("Under way: #1, 10 bikes from Quay to Hill")
  second = screen.press("x")
  expect second.contains("Canceled #1.")
  expect second.contains("Under way: #2, 10 bikes from Mill to Dale")
  third = screen.press("x")
  expect third.contains("Canceled #2.") and third.contains("Suggested: 10 bikes from Quay")
}
