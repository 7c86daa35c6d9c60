// Marking a stop by hand, which a small load always needs.
import tasks
import server/scenarios { read_file_bytes }
import ../testing/machine { expect_shown, on_machine, press, publish, start, stop, text_of }
import ../testing/samples { eight_am, hill_and_quay, snapshot_of }
import ../testing/screens { Screen, screen_at_eight }

// At eight, a transfer was accepted to Hill from Quay, which had this many bikes.
fn accepted_from(quay: Int) -> Screen {
  var screen = screen_at_eight(hill_and_quay(0, quay))
  _ = screen.press("a")
  screen
}

test "d is offered wherever x is, and says which stop it marked" {
  var screen = accepted_from(18)
  expect screen.press(each("1", "2", "3")).contains("x cancel the transfer d mark a stop done")
  expect screen.press("d").contains("Marked as done: #1's pickup at Quay.")
  shown = screen.press("d")
  expect shown.contains("Marked as done: #1's delivery to Hill.")
  expect not shown.contains("x cancel") and not shown.contains("d mark")
}

test "the counts confirm a delivery after a marked pickup, though the source's entry lags" {
  var screen = accepted_from(18)
  _ = screen.press("3d")
  screen.read(eight_am + 1m, hill_and_quay(10, 18))
  shown = screen.text()
  expect shown.contains("#1 10 Quay Hill confirmed")
  expect shown.contains("Collect from Quay: marked by hand at 08:00.")
  expect shown.contains("Deliver to Hill: the counts confirmed it at 08:01.")
}

test "a marked delivery changes no count, and its station waits five minutes for another van" {
  var screen = accepted_from(18)
  _ = screen.press("3d")
  screen.state.advance(eight_am + 2m)
  shown = screen.press("d1")
  expect shown.contains("Hill empty now 0 20") and shown.contains("empty {"·".repeat(61)}")
  screen.state.observe(snapshot_of(eight_am + 7m - 1s, hill_and_quay(0, 18)), eight_am + 7m)
  expect screen.state.advice == :van_just_called
  screen.read(eight_am + 7m, hill_and_quay(0, 18))
  expect screen.text().contains("Suggested: 10 bikes from Quay")
}

test "a part load is marked by hand, a stop at a time, across a restart" with scenarios {
  on_machine(() => {
    first = start()
    expect_shown(first, "Suggested: 10 bikes from Quay")
    first.type_text("a3")
    _ = tasks.sleep(1m)
    publish(hill_and_quay(6, 12))
    _ = tasks.sleep(1m)
    expect text_of(first).count("not confirmed") == 2
    press(first, "d", "Collect from Quay: marked by hand")
    stop(first, is_killed: each(false, true))

    second = start()
    press(second, "3", "Collect from Quay: marked by hand")
    expect text_of(second).contains("#1 10 Quay Hill delivery due")
    press(second, "d", "#1 10 Quay Hill confirmed")
    expect text_of(second).count("marked by hand") == 2

    saved = read_file_bytes("data/outlook.bin")
    second.type_text("d")
    stop(second)
    expect read_file_bytes("data/outlook.bin") == saved
  })
}

test "two riders at each end don't pass for a van of three, and nor do three" {
  var screen = accepted_from(5)
  moved = each(2, 3)
  screen.read(eight_am + 1m, hill_and_quay(0, 5 - moved))
  screen.read(eight_am + 2m, hill_and_quay(moved, 5 - moved))
  shown = screen.press("3")
  expect shown.contains("#1 3 Quay Hill pickup due") and shown.count("not confirmed") == 2
  expect shown.contains("stops must be marked by hand")
}

test "only a small load that's under way says that its stops must be marked" {
  load = each(4, 5)
  var screen = accepted_from(load + 2)
  expect screen.press(each("1", "2", "3")).contains("must be marked") == (load == 4)
  expect not screen.press(each("x", "dd")).contains("must be marked")
}

test "the counts confirm a van of five" {
  var screen = accepted_from(7)
  screen.read(eight_am + 1m, hill_and_quay(0, 3))
  screen.read(eight_am + 2m, hill_and_quay(4, 3))
  shown = screen.press("3")
  expect shown.contains("#1 5 Quay Hill confirmed") and shown.count("the counts confirmed") == 2
}
