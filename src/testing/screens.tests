// Runs the view on a desk, with no terminal, feed or saved data.
import extra/term_ui as ui
import extra/tui { Color, Frame }
import ../desk { Desk }
import ../fleet { Fleet }
import ../view
import ./samples { Spot, desk_at_eight, feed_desk }

pub data Screen { state: Desk, session: ui.Session }

pub fn Screen.new(take state: Desk, size: (Int, Int) = (80, 24)) -> Screen {
  Screen { state, session: ui.Session.new(size) }
}

pub fn screen_at_eight(street: [Spot], vans: Fleet = :assumed(20)) -> Screen {
  Screen.new(desk_at_eight(street, vans))
}

fn Screen.render(edit self) -> Frame {
  now = @state.now
  @session.render((edit provider) => with ui.View = edit provider { view.show(edit @state, now) })
}

// The text on the screen, with each run of spaces made one.
pub fn Screen.text(edit self) -> Text {
  @render().text().lines().map(line => line.words().list().join(" ")).join("\n")
}

// The color of the text, where it first appears on the screen.
pub fn Screen.color_of(edit self, text: Str) -> Color? {
  for line in @render().runs() {
    if line.first_where(run => run.text.contains(text)) is some(run) { return run.style.color }
  }

  none
}

// Returns the text on the screen afterward.
pub fn Screen.press(edit self, keys: Str) -> Text {
  @session.send_keys(keys)
  @text()
}

pub fn Screen.read(edit self, now: Moment, street: [Spot]) {
  feed_desk(edit @state, now, street)
  _ = @render()
}

// Lets time pass with no key and no reading.
pub fn Screen.wait(edit self, time: Duration) {
  @state.advance(@state.now + time)
  @session.advance(time)
  _ = @render()
}
