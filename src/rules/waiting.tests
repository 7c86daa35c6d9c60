// A station or a neighborhood gets no second van while one is on its way, or has just called.
import tasks
import server/scenarios
import ../testing/machine { expect_shown, on_machine, press, publish, start_on, text_of }
import ../testing/samples { eight_am, three_shortages, three_stations }
import ../testing/screens { Screen }

test "a station that a van has just called at says why it isn't offered another yet" {
  var screen = Screen.new(three_shortages())
  screen.state.act(:accept, eight_am)
  for (minute, hill) in [(20, 10), (24, 0)] {
    now = eight_am + 1m * minute
    screen.read(now, three_stations(hill, 10, 10))
  }

  expect screen.text().contains("A van has just called")
  screen.read(eight_am + 25m, three_stations(0, 10, 10))
  expect screen.text().contains("Suggested: 8 bikes from Quay")
}

test "marking a stop doesn't get its neighborhood a second van" with scenarios {
  on_machine(() => {
    (near, far, last_stop) = each((0, 18, "Hill"), (20, 2, "Quay"))
    street = [("Hill", 0, near), ("Dale", 200, near), ("Quay", 1000, far), ("Mill", -1500, far)]
    app = start_on(street)
    press(app, "2ad", "Marked as done: #1's pickup")
    expect text_of(app).contains("Under way: #1")
    press(app, "d", "Marked as done: #1's delivery to {last_stop}.")
    expect text_of(app).contains("A van has just called")
    press(app, "a3", "#1 10 ")
    expect text_of(app).contains("Transfers (0)")

    app.type_text("2")
    _ = tasks.sleep(6m)
    publish(street)
    expect_shown(app, "Suggested: 10 bikes")
  })
}
