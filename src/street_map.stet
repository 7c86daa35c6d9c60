// The stations around the selected one, as they'll be when it runs out, or is cut off. North is up.
import extra/term_ui as ui
import extra/tui { Frame, Style }
import ./desk { Desk }
import ./forecast { Minute }
import ./place { Place }
import ./shortage { Projection, Shortage }
import ./station { Need }
import ./words

const columns = 44

// A cell is about twice as tall as it's wide.
const meters_per_column = 60.0
const meters_per_row = 120.0

pub fn show(state: Desk, at: Shortage) {
  minute = at.cut_off_from else at.from
  ui.panel("Map, {words.how_soon(minute)}", width: :fixed(columns), padding: (1, 0), () => {
    ui.canvas((edit frame) => draw(edit frame, state, at, minute))
    ui.label("○ empty  ● full  • usable  × closed", style: Style { dim: true })
    ui.label("V the van's other stop   ├─────┤ 400 m", style: Style { dim: true })
  })
}

fn draw(edit frame: Frame, state: Desk, at: Shortage, minute: Minute) {
  center = state.ahead.city[at.station]
  for each in state.ahead.city {
    (mark, style) = mark_for(each, at.need, minute)
    plot(edit frame, center.station.place, each.station.place, mark, style)
  }

  // These go last, since stations may share a cell.
  if state.advice is some(:send(plan)) {
    partner = if at.need is :bike { plan.source } else { plan.destination }
    plot(edit frame, center.station.place, partner.place, "V", Style { color: :green, bold: true })
  }

  (mark, style) = mark_for(center, at.need, minute)
  frame.put(frame.columns / 2, frame.rows / 2, mark, Style { ..style, reverse: true })
}

fn plot(edit frame: Frame, center: Place, spot: Place, mark: Str, style: Style) {
  (east, north) = center.offset_to(spot)
  column = frame.columns / 2 + (east / meters_per_column).round().to_int_clamped(-9999, 9999)
  row = frame.rows / 2 - (north / meters_per_row).round().to_int_clamped(-9999, 9999)
  frame.put(column, row, mark, style)
}

// What a rider who has this need would find.
fn mark_for(at: Projection, need: Need, minute: Minute) -> (Str, Style) {
  counts = at.station.counts
  if not counts.is_open_for(need) { return ("×", Style { dim: true }) }
  for lacking in [need, need.opposite()] {
    if counts.is_open_for(lacking) and at.forecast.available(lacking, minute) == 0 {
      return mark_without(lacking)
    }
  }

  ("•", Style { color: :cyan })
}

fn mark_without(need: Need) -> (Str, Style) {
  match need {
    :bike => ("○", Style { color: :red, bold: true })
    :dock => ("●", Style { color: :magenta })
  }
}
