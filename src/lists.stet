// The table on each tab.
import extra/term_ui as ui { TableColumn }
import extra/tui { Style }
import ./desk { Desk, TransferRow }
import ./fleet { Van }
import ./ledger { Ledger, Outcome }
import ./neighborhood { Neighborhood }
import ./selection { Tab }
import ./shortage { Shortage }
import ./transfer { Transfer }
import ./words

const station_columns = [
  TableColumn { title: "Walk", width: :fixed(7), align: :right },
  TableColumn { title: "Station" },
  TableColumn { title: "Outlook", width: :fixed(15) },
  TableColumn { title: "Bikes", width: :fixed(5), align: :right },
  TableColumn { title: "Docks", width: :fixed(5), align: :right },
  TableColumn { title: "Stranded", width: :fixed(8), align: :right },
  TableColumn { title: "Van", width: :fixed(4) },
]

const neighborhood_columns = [
  TableColumn { title: "Walk", width: :fixed(7), align: :right },
  TableColumn { title: "Around" },
  TableColumn { title: "Outlook", width: :fixed(22) },
  TableColumn { title: "Stations", width: :fixed(8), align: :right },
  TableColumn { title: "Stranded", width: :fixed(8), align: :right },
]

const transfer_columns = [
  TableColumn { title: "No.", width: :fixed(5), align: :right },
  TableColumn { title: "Bikes", width: :fixed(5), align: :right },
  TableColumn { title: "From" },
  TableColumn { title: "To" },
  TableColumn { title: "Status", width: :fixed(18) },
]

const van_columns = [
  TableColumn { title: "Van", width: :fit },
  TableColumn { title: "Holds", width: :fit, align: :right },
  TableColumn { title: "Where" },
  TableColumn { title: "Status", width: :fixed(30) },
]

data Row { cells: List<Text>, style: Style }

pub fn show(edit state: Desk) {
  row = match state.selection.tab {
    :stations => list(state, station_columns, state.ahead.shortages, station_row)
    :neighborhoods => list(state, neighborhood_columns, state.ahead.neighborhoods, neighborhood_row)
    :transfers => list(state, transfer_columns, state.transfer_rows(), transfer_row)
    :vans => list(state, van_columns, state.vans.named(), van_row)
  }

  if row != state.selection.row { state.select(row) }
}

// Draws a row for each item, and returns the one that's selected after the last key.
fn list<T>(state: Desk, columns: [TableColumn], items: [T], row_of: fn(Desk, T) -> Row) -> Size {
  (tab, selected) = (state.selection.tab, state.selection.row)
  if items.is_empty() and when_empty(tab) is some(message) {
    placeholder(state, message)
    return selected
  }

  ui.table_list(tab.title, columns, items.size, selected, (at, column) => {
    row = row_of(state, items[at])
    ui.label(row.cells[column], style: row.style, align: columns[column].align)
  })
}

table when_empty(tab: Tab) -> Str? {
  :stations      => "No station is expected to be empty or full."
  :neighborhoods => "No neighborhood is expected to run out."
  :transfers     => "No transfers. Press a on a suggestion."
  :vans          => none  // A fleet always has a van.
}

// With no counts, an empty list isn't good news.
fn placeholder(state: Desk, message: Str) {
  ui.column(height: :fill, padding: (1, 1), () => {
    ui.text(if state.ahead.city.is_empty() { "There are no counts yet." } else { message })
  })
}

// Red if riders are cut off already, and yellow if they will be.
pub fn urgency(at: Shortage) -> Style {
  match at.cut_off_from {
    some(0) => Style { color: :red }
    some(_) => Style { color: :yellow }
    none => Style {}
  }
}

fn station_row(state: Desk, at: Shortage) -> Row {
  site = state.ahead.city[at.station].station
  cells: List<Text> = [
    words.distance(at.walk),
    site.name,
    "{at.need.when_out} {words.how_soon(at.from)}",
    "{site.counts.available(:bike)}",
    "{site.counts.available(:dock)}",
    "{at.stranded}",
    if state.watch.ledger.transfer_at(site.id) is some(job) { "#{job.number}" } else { "" },
  ]
  Row { cells, style: urgency(at) }
}

fn neighborhood_row(state: Desk, area: Neighborhood) -> Row {
  cells: List<Text> = [
    words.distance(area.center.walk),
    state.ahead.city[area.center.station].station.name,
    "no {area.center.need.noun} {words.how_soon(area.from)}",
    "{area.members.size}",
    "{area.stranded(state.ahead.city)}",
  ]
  Row { cells, style: urgency(area.center) }
}

fn transfer_row(state: Desk, listed: TransferRow) -> Row {
  job = listed.transfer
  (status, style) = transfer_status(state, job, listed.outcome)
  Row { cells: ["#{job.number}", "{job.bikes}", job.pickup.name, job.delivery.name, status], style }
}

fn transfer_status(state: Desk, job: Transfer, outcome: Outcome?) -> (Text, Style) {
  match outcome {
    some(:confirmed) => ("confirmed", Style { color: :green })
    some(:expired) => ("expired", Style { color: :red })
    some(:canceled) => ("canceled", Style { dim: true })
    none => {
      is_loaded = job.pickup.confirmed_at is not none
      (stage, due) = if is_loaded {
        ("delivery", job.delivery.due)
      } else {
        ("pickup", job.pickup.due)
      }

      if state.now > due { return ("{stage} is late", Style { color: :yellow }) }
      ("{stage} due {state.clock(due)}", Style {})
    }
  }
}

fn van_row(state: Desk, van: Van) -> Row {
  book = state.watch.ledger
  place = book.van(van.name).last_stop?.name else "its depot"
  (status, style) = van_status(book, van.name)
  Row { cells: [van.name, "{van.size}", place, status], style }
}

// A van that's off duty may also be on a transfer, or have bikes on board.
fn van_status(book: Ledger, name: Str) -> (Text, Style) {
  if book.is_free(name) { return ("free", Style { color: :green }) }
  van = book.van(name)
  var reasons = List<Text>()
  if not van.is_on_duty { reasons.push("off duty") }
  if book.transfer_of(name) is some(job) { reasons.push("on transfer #{job.number}") }
  if van.on_board > 0 { reasons.push("{words.bikes(van.on_board)} on board") }
  (reasons.join(", "), if van.on_board > 0 { Style { color: :yellow } } else { Style {} })
}
