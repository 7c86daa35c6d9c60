// The table on each tab.
import extra/term_ui as ui { TableColumn }
import extra/tui { Style }
import ./desk { Desk }
import ./fleet { Van }
import ./ledger { Ledger, Outcome }
import ./shortage { Shortage }
import ./transfer { Transfer }
import ./words

const station_columns = [
  TableColumn { title: "Walk", width: :fixed(7), align: :right },
  TableColumn { title: "Station" },
  TableColumn { title: "Outlook", width: :fixed(15) },
  TableColumn { title: "Bikes", width: :fixed(5), align: :right },
  TableColumn { title: "Docks", width: :fixed(5), align: :right },
  TableColumn { title: "Stranded", width: :fixed(8), align: :right },
  TableColumn { title: "Van", width: :fixed(4) },
]

const neighborhood_columns = [
  TableColumn { title: "Walk", width: :fixed(7), align: :right },
  TableColumn { title: "Around" },
  TableColumn { title: "Outlook", width: :fixed(22) },
  TableColumn { title: "Stations", width: :fixed(8), align: :right },
  TableColumn { title: "Stranded", width: :fixed(8), align: :right },
]

const transfer_columns = [
  TableColumn { title: "No.", width: :fixed(5), align: :right },
  TableColumn { title: "Bikes", width: :fixed(5), align: :right },
  TableColumn { title: "From" },
  TableColumn { title: "To" },
  TableColumn { title: "Status", width: :fixed(18) },
]

const van_columns = [
  TableColumn { title: "Van", width: :fit },
  TableColumn { title: "Holds", width: :fit, align: :right },
  TableColumn { title: "Where" },
  TableColumn { title: "Status", width: :fixed(30) },
]

data Row { cells: List<Text>, style: Style }

pub fn show(edit state: Desk) {
  match state.tab {
    :stations => {
      count = state.ahead.shortages.size
      if count == 0 {
        return placeholder(state, "No station is expected to be empty or full.")
      }

      row = rows(state, station_columns, count, at => station_row(state, at))
      if row != state.selected { state.select(row) }
    }
    :neighborhoods => {
      count = state.ahead.neighborhoods.size
      if count == 0 {
        return placeholder(state, "No neighborhood is expected to run out.")
      }

      row = rows(state, neighborhood_columns, count, at => neighborhood_row(state, at))
      if row != state.selected { state.select(row) }
    }
    :transfers => {
      transfers = state.transfer_rows()
      if transfers.is_empty() {
        return placeholder(state, "No transfers. Press a on a suggestion.")
      }

      row = rows(state, transfer_columns, transfers.size, at => {
        transfer_row(state, transfers[at].0, transfers[at].1)
      })

      if row != state.selected { state.select(row) }
    }
    :vans => {
      vans = state.vans.named()
      row = rows(state, van_columns, vans.size, at => van_row(state.watch.ledger, vans[at]))
      if row != state.selected { state.select(row) }
    }
  }
}

// With no counts, an empty list isn't good news.
fn placeholder(state: Desk, message: Str) {
  ui.column(height: :fill, padding: (1, 1), () => {
    ui.text(if state.ahead.city.is_empty() { "There are no counts yet." } else { message })
  })
}

// Returns the selected row.
fn rows(state: Desk, columns: [TableColumn], count: Size, row_at: fn(Size) -> Row) -> Size {
  ui.table_list(state.tab.title, columns, count, state.selected, (at, column) => {
    row = row_at(at)
    ui.label(row.cells[column], style: row.style, align: columns[column].align)
  })
}

// Red if riders are cut off already, and yellow if they will be.
pub fn urgency(at: Shortage) -> Style {
  match at.cut_off_from {
    some(0) => Style { color: :red }
    some(_) => Style { color: :yellow }
    none => Style {}
  }
}

fn station_row(state: Desk, rank: Size) -> Row {
  at = state.ahead.shortages[rank]
  site = state.ahead.city[at.station].station
  cells: List<Text> = [
    words.distance(at.walk),
    site.name,
    "{at.need.when_out} {words.how_soon(at.from)}",
    "{site.counts.available(:bike)}",
    "{site.counts.available(:dock)}",
    "{at.stranded}",
    if state.watch.ledger.transfer_at(site.id) is some(job) { "#{job.number}" } else { "" },
  ]
  Row { cells, style: urgency(at) }
}

fn neighborhood_row(state: Desk, rank: Size) -> Row {
  area = state.ahead.neighborhoods[rank]
  cells: List<Text> = [
    words.distance(area.center.walk),
    state.ahead.city[area.center.station].station.name,
    "no {area.center.need.noun} {words.how_soon(area.from)}",
    "{area.members.size}",
    "{area.stranded(state.ahead.city)}",
  ]
  Row { cells, style: urgency(area.center) }
}

fn transfer_row(state: Desk, job: Transfer, outcome: Outcome?) -> Row {
  (status, style) = transfer_status(state, job, outcome)
  Row { cells: ["#{job.number}", "{job.bikes}", job.pickup.name, job.delivery.name, status], style }
}

fn transfer_status(state: Desk, job: Transfer, outcome: Outcome?) -> (Text, Style) {
  match outcome {
    some(:confirmed) => ("confirmed", Style { color: :green })
    some(:expired) => ("expired", Style { color: :red })
    some(:canceled) => ("canceled", Style { dim: true })
    none => {
      is_loaded = job.pickup.confirmed_at is not none
      (stage, due) = if is_loaded {
        ("delivery", job.delivery.due)
      } else {
        ("pickup", job.pickup.due)
      }

      if state.now > due { return ("{stage} is late", Style { color: :yellow }) }
      ("{stage} due {state.clock(due)}", Style {})
    }
  }
}

fn van_row(book: Ledger, van: Van) -> Row {
  place = book.van(van.name).last_stop?.name else "its depot"
  (status, style) = van_status(book, van.name)
  Row { cells: [van.name, "{van.size}", place, status], style }
}

// A van that's off duty may also be on a transfer, or have bikes on board.
fn van_status(book: Ledger, name: Str) -> (Text, Style) {
  if book.is_free(name) { return ("free", Style { color: :green }) }
  van = book.van(name)
  var reasons = List<Text>()
  if not van.is_on_duty { reasons.push("off duty") }
  if book.transfer_of(name) is some(job) { reasons.push("on transfer #{job.number}") }
  if van.on_board > 0 { reasons.push("{words.bikes(van.on_board)} on board") }
  (reasons.join(", "), if van.on_board > 0 { Style { color: :yellow } } else { Style {} })
}
