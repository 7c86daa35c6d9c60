// The stations around the selected one, as they'll be when it runs out, or is cut off. North is up.
import extra/term_ui as ui
import extra/tui { Frame, Style }
import ./desk { Desk }
import ./forecast { Minute }
import ./place { Place }
import ./shortage { Projection, Shortage }
import ./words

const columns = 44

// A cell is about twice as tall as it's wide.
const meters_per_column = 60.0
const meters_per_row = 120.0

pub fn show(state: Desk, at: Shortage) {
  minute = at.cut_off_from else at.from
  ui.panel("Map, {words.how_soon(minute)}", width: :fixed(columns), padding: (1, 0), () => {
    ui.canvas((edit frame) => draw(edit frame, state, at, minute))
    ui.label("○ empty  ● full  • has both  × closed", style: Style { dim: true })
    ui.label("V the van's other stop   ├─────┤ 400 m", style: Style { dim: true })
  })
}

fn draw(edit frame: Frame, state: Desk, at: Shortage, minute: Minute) {
  center = state.ahead.city[at.station]
  for each in state.ahead.city {
    (mark, style) = mark_for(each, minute)
    plot(edit frame, center.station.place, each.station.place, mark, style)
  }

  // These go last, since stations may share a cell.
  if state.advice is some(:send(plan)) {
    partner = if at.need is :bike { plan.source } else { plan.destination }
    plot(edit frame, center.station.place, partner.place, "V", Style { color: :green, bold: true })
  }

  (mark, style) = mark_for(center, minute)
  frame.put(frame.columns / 2, frame.rows / 2, mark, Style { ..style, reverse: true })
}

fn plot(edit frame: Frame, center: Place, spot: Place, mark: Str, style: Style) {
  (east, north) = center.offset_to(spot)
  column = frame.columns / 2 + (east / meters_per_column).round().to_int_clamped(-9999, 9999)
  row = frame.rows / 2 - (north / meters_per_row).round().to_int_clamped(-9999, 9999)
  frame.put(column, row, mark, style)
}

fn mark_for(at: Projection, minute: Minute) -> (Str, Style) {
  counts = at.station.counts
  if not counts.is_renting and not counts.is_returning { return ("×", Style { dim: true }) }
  if at.forecast.available(:bike, minute) == 0 { return ("○", Style { color: :red, bold: true }) }
  if at.forecast.available(:dock, minute) == 0 { return ("●", Style { color: :magenta }) }
  ("•", Style { color: :cyan })
}
