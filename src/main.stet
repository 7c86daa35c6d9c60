// dock-outlook
//
// Follows a bike share's counts, and shows a dispatcher the hour ahead.
import cli
import io
import screen_io { ScreenIo }
import system
import tasks
import terminal
import zone
import extra/term_ui as ui
import ./desk { Desk }
import ./feed { Inbox, Source }
import ./monitor { Monitor }
import ./planner { VanSize }
import ./view

// Forecasts empty and full bike stations, and suggests van transfers.
data Options {
  folder: cli.File,   // the folder with a GBFS feed's station files
  van: VanSize = 20,  // how many bikes the van holds
}

Options is cli.Cli { folder as "--folder DIR", van as "--van BIKES" }

// How long the program has to finish after a signal such as SIGTERM.
const time_to_stop = 5s

// How often the screen looks for news from the feed.
const tick = 250ms

type Failure { message: LogLine }

// Takes over the terminal, runs the view until it ends, and then puts the terminal back.
fn run_on_screen<S: Copy + Owned>(
  edit state: S,
  show: concurrent fn(edit S, edit ui.ViewProvider),
) -> ui.Ending {
  (ending, received) = terminal.full_screen(time_to_stop, screen => with ScreenIo = screen.io() {
    ui.run(edit state, ui.Options { uses_mouse: false }, show)
  }) catch e {
    fail Failure { message: "can't use the terminal: {e}" }
  }

  // If a signal stopped the program, it exits by that signal once main has returned.
  if received is some(signal) { Signals.exit_with_signal(signal) }
  ending
}

fn catch_up(edit state: Desk, now: Moment) {
  match Inbox.collect() {
    some(:counts(status)) => {
      state.observe(status.snapshot, now)
      state.left_out = status.left_out
    }
    some(:problem(message)) => state.feed_problem = message
    none => {}
  }

  state.advance(now)
}

fn run_live(source: Source, van: VanSize) -> ui.Ending {
  local = zone.local(system.time_zone()) catch e {
    fail Failure { message: "{system.unquoted_line("{e}")}" }
  }

  var state = Desk.new(Monitor.new(), van, local, Clock.now())
  with Inbox = feed.Tray.new() {
    tasks.cancel_when(
      () => run_on_screen(edit state, (edit draft, edit provider) => with ui.View = edit provider {
        if ui.every("tick", tick) { catch_up(edit draft, Clock.now()) }
        view.show(edit draft, Clock.now())
      }),
      () => feed.follow(source),
    )
  }
}

fn main() -> u8 {
  options = cli.read<Options>("dock-outlook") catch e { return cli.report(e) }
  ending = run_live(:folder(options.folder.path()), options.van) catch failure {
    return io.report(1, "dock-outlook: {failure.message}")
  }

  match ending {
    :quit => 0
    :interrupted => 130  // as a shell reports Ctrl-C
  }
}
