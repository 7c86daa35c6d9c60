// Which row is selected, and whether it got there without the dispatcher.
import ./station { Need }

pub table Tab   | title: Str {
  stations      | "Stations"
  neighborhoods | "Neighborhoods"
  transfers     | "Transfers"
  vans          | "Vans"
}

// What a row is about, which stays the same while the rows are reordered.
pub type RowKey = shortage(Text, Need) | transfer(Size) | van(Text)

pub type Selection {
  pub readonly tab: Tab,
  pub readonly row: Size,
  // It has left a row by itself, and the dispatcher may not know that yet.
  pub readonly has_strayed: Bool,
}
  // A van's row never goes, so o and h can't reach another van.
  claim if @has_strayed { @tab is not :vans }

// The dispatcher's own choice of a row.
pub fn Selection.new(tab: Tab, row: Size) -> Selection {
  Selection { tab, row, has_strayed: false }
}

// Takes it that the dispatcher knows which row is selected.
pub fn Selection.acknowledge(edit self) { @has_strayed = false }

// Keeps to the row `from` in a list that has changed, or to its place if that row has gone.
pub fn Selection.follow(edit self, from: RowKey?, rows: [RowKey]) {
  proved require if @tab is :vans and from is some(key) { rows.has(key) }

  moved_to = if from is some(key) { rows.find(key) } else { none }
  @move_by_itself(from, moved_to else min(@row, max(rows.size - 1, 0)), rows)
}

pub fn Selection.return_to_top(edit self, rows: [RowKey]) {
  proved require @tab is not :vans

  @move_by_itself(rows.get(@row), 0, rows)
}

fn Selection.move_by_itself(edit self, from: RowKey?, to: Size, rows: [RowKey]) {
  proved require if @tab is :vans and from is not none { rows.get(to) == from }

  @row = to
  if from is not none and rows.get(to) != from { @has_strayed = true }
}
