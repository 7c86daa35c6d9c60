// dock-outlook
//
// Follows a bike share's counts, and shows a dispatcher the hour ahead.
import cli
import io
import screen_io { ScreenIo }
import settings
import system
import tasks
import terminal
import web
import zone
import extra/term_ui as ui
import ./desk { Desk }
import ./feed { Inbox, Source }
import ./fleet { Fleet, VanSize }
import ./storage { Autosave }
import ./town { Town }
import ./view

// Forecasts empty and full bike stations, and suggests van transfers.
data Options {
  url: cli.Setting?,  // the address that a GBFS feed's station files are under
  folder: cli.File?,  // a folder that has those files, which something else keeps fresh
  demo: Bool,         // follow a made-up town instead, and save nothing
  data: cli.File?,    // where to keep what's learned, which is ./data by default
  van: VanSize?,      // how many bikes the van holds, which is 20 by default
  fleet: cli.File?,   // the real vans, one on each line: name, bikes, latitude, longitude
} where van is none or fleet is none, "--van can't be given with --fleet, which has the sizes"

Options is cli.Cli {
  url as "--url URL",
  folder as "--folder DIR",
  data as "--data DIR",
  van as "--van BIKES",
  fleet as "--fleet FILE"
}

const default_van_size = 20

// How long the program has to finish after a signal such as SIGTERM.
const time_to_stop = 5s

// How often the screen looks for news from the feed.
const tick = 250ms

// How long a minute lasts in the demo.
const demo_minute = 2s

type Failure { message: LogLine }
type NoFeed {}
type Live { desk: Desk, autosave: Autosave }
type Demo { desk: Desk, town: Town, is_paused: Bool = false }

// Takes over the terminal, runs the view until it ends, and then puts the terminal back.
fn run_on_screen<S: Copy + Owned>(
  edit state: S,
  show: concurrent fn(edit S, edit ui.ViewProvider),
) -> ui.Ending {
  (ending, received) = terminal.full_screen(time_to_stop, screen => with ScreenIo = screen.io() {
    ui.run(edit state, ui.Options { uses_mouse: false }, show)
  }) catch e {
    fail Failure { message: "can't use the terminal: {e}" }
  }

  // If a signal stopped the program, it exits by that signal once main has returned.
  if received is some(signal) { Signals.exit_with_signal(signal) }
  ending
}

fn catch_up(edit state: Desk, now: Moment) {
  match Inbox.collect() {
    some(:counts(snapshot)) => state.observe(snapshot, now)
    some(:problem(message)) => state.feed_problem = message
    none => {}
  }

  state.advance(now)
}

fn run_live(source: Source, data: Path, vans: Fleet) -> ui.Ending {
  local = zone.local(system.time_zone()) catch e {
    fail Failure { message: system.unquoted_line("{e}") }
  }

  _lock = storage.reserve(data) catch e {
    if e.reason is :busy {
      fail Failure { message: "another copy is using {data.display()}" }
    }

    fail Failure { message: "can't use the data folder: {e}" }
  }

  watch = storage.load(data) catch e {
    fail match e {
      io.Error(reason) => Failure { message: "can't read the saved data: {reason}" }
      storage.Damaged(_) => Failure { message: "the saved data in {data.display()} is damaged" }
    }
  }

  var live = Live { autosave: Autosave.new(watch), desk: Desk.new(watch, vans, local, Clock.now()) }
  ending = with Inbox = feed.Tray.new() {
    tasks.cancel_when(
      () => run_on_screen(edit live, (edit draft, edit provider) => with ui.View = edit provider {
        if ui.every("tick", tick) {
          catch_up(edit draft.desk, Clock.now())
          draft.autosave.run_if_due(data, draft.desk.watch.value)
          draft.desk.save_problem = draft.autosave.problem
        }

        view.show(edit draft.desk, Clock.now())
      }),
      () => feed.follow(source),
    )
  }

  storage.save(data, live.desk.watch.value) catch e { fail Failure { message: "can't save: {e}" } }
  ending
}

fn run_demo(vans: Fleet) -> ui.Ending {
  var made_up = Town.new(1)
  watch = made_up.make_history()
  var demo = Demo {
    desk: Desk.new(watch, vans, zone.Zone.new_utc(), made_up.counted.at),
    town: made_up,
  }

  run_on_screen(edit demo, (edit draft, edit provider) => with ui.View = edit provider {
    if not draft.is_paused and ui.every("minute", demo_minute) {
      draft.town.pass_minute(draft.desk.watch.ledger)
      draft.desk.observe(draft.town.counted, draft.town.counted.at)
    }

    view.show(edit draft.desk, draft.town.counted.at)
    if ui.is_pressed(:char(' '), help: if draft.is_paused { "resume" } else { "pause" }) {
      draft.is_paused = not draft.is_paused
    }
  })
}

fn source_of(options: Options) -> Source? {
  match (options.url, options.folder) {
    (some(url), none) =>
      :server(web.site(try settings.parse_url(url.setting())) catch _ { return none })
    (none, some(folder)) => :folder(folder.path())
    else => none
  }
}

fn fleet_of(options: Options) -> Fleet {
  file = options.fleet?.path() else return :assumed(options.van else default_van_size)
  contents = io.read_text(file) catch e { fail Failure { message: "can't read the fleet: {e}" } }
  listed = fleet.parse(contents) catch e {
    fail match e {
      :bad_line(number, fault) => Failure {
        message: "{file.display()}, line {number}: {fault.message}",
      }
      :no_vans => Failure { message: "{file.display()} has no vans" }
    }
  }

  :listed(listed)
}

fn run(options: Options) -> ui.Ending {
  if options.demo and options.url is none and options.folder is none {
    return run_demo(fleet_of(options))
  }

  if not options.demo and source_of(options) is some(source) {
    return run_live(source, options.data?.path() else "data", fleet_of(options))
  }

  fail NoFeed {}
}

fn main() -> u8 {
  options = cli.read<Options>("dock-outlook") catch e { return cli.report(e) }
  ending = run(options) catch e {
    return match e {
      Failure(failure) => io.report(1, "dock-outlook: {failure.message}")
      NoFeed(_) => cli.report(
        cli.invalid("dock-outlook", "give one of --url (http or https), --folder and --demo")
      )
    }
  }

  match ending {
    :quit => 0
    :interrupted => 130  // as a shell reports Ctrl-C
  }
}
