// The rows of each list, what the selected one is about, and how the selection moves among them.
part of desk

// It has no outcome while the transfer is open.
pub data TransferRow { transfer: Transfer, outcome: Outcome? }

// Only a fleet has a list of vans.
pub fn Desk.tabs(self) -> List<Tab> {
  Tab.all.filter(tab => tab is not :vans or @vans is :listed(_))
}

// The open transfers, and then the ones that have ended, each with the newest first.
pub fn Desk.transfer_rows(self) -> List<TransferRow> {
  var rows = List<TransferRow>()
  for _, job in reverse @watch.ledger.open {
    rows.push(TransferRow { transfer: job, outcome: none })
  }

  for _, over in reverse @watch.ledger.ended {
    rows.push(TransferRow { transfer: over.transfer, outcome: over.outcome })
  }

  rows
}

fn Desk.row_keys(self) -> List<RowKey> {
  match @selection.tab {
    :stations => @ahead.shortages.map(each => @key_of(each))
    :neighborhoods => @ahead.neighborhoods.map(each => @key_of(each.center))
    :transfers => @transfer_rows().map(each => RowKey.transfer(each.transfer.number))
    :vans => @vans.named().map(each => RowKey.van(each.name))
  }
}

fn Desk.key_of(self, at: Shortage) -> RowKey {
  :shortage(@ahead.city[at.station].station.id, at.need)
}

fn Desk.selected_key(self) -> RowKey? { try @row_keys().get(@selection.row) }

// The selected station's shortage, or the one at the center of the selected neighborhood.
pub fn Desk.selected_shortage(self) -> Shortage? {
  match @selection.tab {
    :stations => try @ahead.shortages.get(@selection.row)
    :neighborhoods => (try @ahead.neighborhoods.get(@selection.row)).center
    :transfers | :vans => none
  }
}

// The open transfer that's selected, or that serves the selected row.
pub fn Desk.selected_open_transfer(self) -> Size? {
  if @advice is some(:under_way(number)) { return number }
  if @selection.tab is not :transfers { return none }
  row = try @transfer_rows().get(@selection.row)
  if row.outcome is none { row.transfer.number } else { none }
}

// The name of the van that's selected in the list of vans.
pub fn Desk.selected_van(self) -> Text? {
  if @selection.tab is :vans { (try @vans.named().get(@selection.row)).name } else { none }
}

// The selection is marked as having strayed if it already was, or if it has left its row.
spec fn Desk.follows_row(self, had: Desk) -> Bool {
  has_left = had.selected_key() is some(key) and @selected_key() != key
  if had.selection.has_strayed or has_left { @selection.has_strayed }
}

pub fn Desk.show_tab(edit self, tab: Tab) {
  claim @follows_choice(old @choice)

  @selection = Selection.new(tab, 0)
  @refresh_advice()
}

pub fn Desk.select(edit self, row: Size) {
  claim @follows_choice(old @choice)

  @selection = Selection.new(@selection.tab, row)
  @refresh_advice()
}

// For a key that selects the row that's selected already.
pub fn Desk.acknowledge_selection(edit self) { @selection.acknowledge() }

// The selection follows its row, which on a screen that's left alone would scroll the worst
// shortages out of sight. But the dispatcher may be on the radio about a load, a transfer or a van.
pub fn Desk.go_idle(edit self) {
  claim @follows_row(old self)
  claim if old @choice is not none or old @selection.tab is :transfers | :vans {
    identical(self, old self)
  } else {
    @selection.row == 0
  }

  if @choice is none and @selection.tab is :stations | :neighborhoods {
    @selection.return_to_top(@row_keys())
    @refresh_advice()
  }
}
