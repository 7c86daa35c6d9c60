// What survives from one run to the next, and what happens when the saved data is in trouble.
import tasks
import server/scenarios { main_host, read_file, read_file_bytes, write_file }
import ../testing/machine { expect_shown, on_machine, press, publish, start, stop, text_of }
import ../testing/samples { hill_and_quay }

test "an accepted transfer survives a kill, and is confirmed in the next run" with scenarios {
  on_machine(() => {
    first = start()
    expect_shown(first, "Suggested: 10 bikes from Quay")
    first.type_text("a")
    stop(first, is_killed: true)
    _ = tasks.sleep(20m)
    publish(hill_and_quay(10, 8))
    second = start()
    press(second, "3", "#1 10 Quay Hill confirmed")
  })
}

test "what's learned is kept however the program is stopped" with scenarios {
  on_machine(() => {
    first = start()
    for quay in [18, 17, 16, 15] {
      publish(hill_and_quay(0, quay))
      _ = tasks.sleep(5m)
    }

    // The periodic save has happened by now.
    _ = tasks.sleep(1m)
    first.signal(each(:term, :hup, :kill))
    _ = first.wait_for_exit(10s)
    publish(hill_and_quay(5, 2))
    expect_shown(start(), "This hour: 12.0 pickups, 0.0 returns")
  })
}

test "a transfer that's accepted just before quitting is saved" with scenarios {
  on_machine(() => {
    first = start()
    expect_shown(first, "Suggested")
    first.type_text("a")
    stop(first)
    expect_shown(start(), "Under way: #1")
  })
}

test "two dispatchers can't share a data folder" with scenarios {
  on_machine(() => {
    (first, second) = (start(), start())
    _ = tasks.sleep(2s)
    screens = [text_of(first), text_of(second)]
    expect screens.count(text => text.contains("another copy is using data")) == 1
    expect screens.count(text => text.contains("Hill empty now")) == 1
    expect_shown(start("--folder feed --data other"), "Hill empty now")
  })
}

test "damaged data is left alone" with scenarios {
  on_machine(() => {
    write_file("data/outlook.bin", "shopping list")
    app = start()
    expect app.wait_for_exit(1s) == 1 and text_of(app).contains("is damaged")
    expect read_file("data/outlook.bin") == "shopping list"
  })
}

test "data that's damaged in one letter is left alone too" with scenarios {
  on_machine(() => {
    first = start()
    expect_shown(first, "Suggested")
    first.type_text("a")
    stop(first)
    var saved = read_file_bytes("data/outlook.bin") else panic("it saves on exit")
    saved[saved.find_bytes("Hill") else panic("the transfer names it")] = 'M'
    write_file("data/outlook.bin", saved)
    expect_shown(start(), "is damaged")
    expect read_file_bytes("data/outlook.bin") == saved
  })
}

test "a full disk is reported, and the save is tried again" with scenarios {
  on_machine(() => {
    app = start()
    expect_shown(app, "Suggested")
    main_host().edit_disk(disk => disk.free_bytes = 0)
    press(app, "a", "Not saved")
    main_host().edit_disk(disk => disk.free_bytes = 1 << 30)
    _ = tasks.sleep(11s)
    expect not text_of(app).contains("Not saved")
    stop(app, is_killed: true)
    expect_shown(start(), "Under way: #1")
  })
}
