// Follows the selection through drawn keys, readings and radio calls, on one running screen.
import ./desk { Desk, Tab }
import ./station { Need }
import ./testing/keys { down, end, home, left, page_down, page_up, right, up }
import ./testing/samples { Few, two_pairs, van_at }
import ./testing/screens { Screen, screen_at_eight }

table Stock | bikes: Int {
  empty     | 0
  plenty    | 18
  full      | 20
}

const radio_call = 3m

fn two_vans() -> Screen {
  screen_at_eight(two_pairs(), :listed([van_at("Blue", 0, 20), van_at("Red", -2000, 20)]))
}

// Readings are dated too far apart to be learned from, so the rows follow from the counts alone.
fn Screen.restock(edit self, stocks: [Stock; 4]) {
  [hill, quay, park, mill] = stocks
  @read(@state.now + 11m, two_pairs(hill.bikes, quay.bikes, park.bikes, mill.bikes))
}

// The selected row's name, and what it lacks if it's a station or a neighborhood.
fn Screen.row(self) -> (Text, Need?)? {
  if @state.selected_shortage() is some(at) {
    return (@state.ahead.city[at.station].station.name, at.need)
  }

  if @state.selected_van() is some(van) { return (van, none) }
  if @state.tab is not :transfers { return none }
  ("#{(try @state.transfer_rows().get(@state.selected)).0.number}", none)
}

test "a radio call only goes back to the top from a shortage whose load I haven't chosen" (
  stocks: [Stock; 4],
  tab: Tab,
  rows_down: Few,
  load_keys: [Bool?; 2],
) {
  var screen = two_vans()
  _ = screen.press("axaxax")
  screen.restock(stocks)
  changes = load_keys.filter_map(key => if try key { "+" } else { "-" }).join("")
  _ = screen.press("{Int(tab) + 1}{down.repeat(rows_down)}{changes}")
  (row, load) = (screen.row(), screen.state.offer()?.bikes)
  for _ in 0..3 {
    screen.wait(radio_call)
    if tab is :transfers | :vans or (load is not none and not changes.is_empty()) {
      expect screen.row() == row and screen.state.offer()?.bikes == load
    } else {
      expect screen.state.selected == 0
    }
  }
}

table Key       | bytes: Str {
  accept        | "a"
  mark          | "d"
  cancel        | "x"
  plus          | "+"
  equals        | "="
  minus         | "-"
  duty          | "o"
  depot         | "h"
  up            | up
  down          | down
  page_up       | page_up
  page_down     | page_down
  home          | home
  end           | end
  left          | left
  right         | right
  stations      | "1"
  neighborhoods | "2"
  transfers     | "3"
  vans          | "4"
}

type Event = press(Key) | reading([Stock; 4]) | call

test "once the selection leaves a row by itself, the next press only says so, and no other is lost" (
  events: [(Event, Key); 20],
) {
  var screen = two_vans(), has_moved = false
  _ = screen.press("a{down}ax")
  for event in events.flat_map(((first, key)) => [first, Event.press(key)]) {
    (before, row) = (copy screen.state, screen.row())
    match event {
      :reading(stocks) => screen.restock(stocks)
      :call => screen.wait(radio_call)
      :press(key) => {
        shown = screen.press(key.bytes)
        is_action = key is :accept | :mark | :cancel | :plus | :equals | :minus
        expect shown.contains("The selection has moved") == (has_moved and is_action)
        if has_moved { expect screen.state.watch.ledger == before.watch.ledger }
        if has_moved and is_action {
          expect shown.contains(if row is some((name, _)) { "moved to {name}." } else { "moved." })
          expect screen.state.offer()?.bikes == before.offer()?.bikes
        } else {
          expect works_as_usual(key, before, screen.state)
        }

        if key is :duty | :depot { continue }
        has_moved = false
        if not is_action { continue }
      }
    }

    if row is not none and screen.row() != row { has_moved = true }
  }
}

fn works_as_usual(key: Key, before: Desk, after: Desk) -> Bool {
  has_changed = after.watch.ledger != before.watch.ledger
  match (key, before.offer()?.bikes) {
    (:accept, load) => has_changed == (load is not none)
    (:mark | :cancel, _) => has_changed == (before.cancelable() is not none)
    (:minus, some(load)) => after.offer()?.bikes == max(load - 1, 1)
    (:plus | :equals, some(load)) =>
      after.offer()?.bikes == load + 1 or after.notice.starts_with("No more bikes")
    else => true
  }
}

test "the message names no row in an empty list, and is still due when the row comes back" {
  var screen = two_vans()
  screen.restock([:plenty; 4])
  is_told = each(false, true)
  if is_told {
    expect screen.press("d").contains("The selection has moved. No row is selected.")
  }

  screen.restock([:empty, :plenty, :plenty, :plenty])
  expect screen.press("a").contains(if is_told { "Accepted #1" } else { "has moved to Hill." })
}

test "when an old transfer's row goes, x doesn't reach the open one" {
  var screen = two_vans()
  _ = screen.press("ax")
  for _ in 0..10 { screen.restock([:empty, :plenty, :empty, :plenty]) }
  expect screen.press("a3{down}").contains("Transfer #1")
  screen.restock([:empty, :plenty, :empty, :plenty])
  expect screen.press("x").contains("The selection has moved to #2.")
  expect screen.press("x").contains("Canceled #2.")
}
