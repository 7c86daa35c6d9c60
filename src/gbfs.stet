// Reads the General Bikeshare Feed Specification, versions 1 to 3.
import json { Node }
import time
import ./place { Place }
import ./station { Count, Counts, Snapshot, Station }

pub const sites_file = "station_information.json"
pub const status_file = "station_status.json"

// From a station's last report. Some only report when a bike comes or goes, so a quiet night isn't
// a fault.
const left_out_after = 24h

// The part of a station that seldom changes.
pub data Site { name: Text, place: Place }

// Both are by id. `shared_ids` says how many stations have each id that isn't one station's own.
pub type Directory { sites: Map<Text, Site>, shared_ids: Map<Text, Size> }

pub fn Directory.new() -> Directory { Directory { sites: Map(), shared_ids: Map() } }

// A list whose ids are all shared isn't empty, since an older one would mix those stations up.
pub fn Directory.is_empty(self) -> Bool { @sites.is_empty() and @shared_ids.is_empty() }

// Reads station_information.json. An entry that can't be used is counted when its status is read.
pub fn parse_sites(contents: [u8]) -> Directory {
  document = json.parse(contents)
  entries = document.at("data").at("stations")
  var sites = Map<Text, Site>()
  for entry in entries.items() {
    if id_of(entry) is some(id) and site_of(entry) is some(site) { sites[id] = site }
  }

  Directory { sites, shared_ids: shared_ids_of(entries) }
}

// Reads station_status.json. One bad entry doesn't cost the dispatcher the rest of the city.
pub fn parse_status(contents: [u8], directory: Directory) -> Snapshot {
  document = json.parse(contents)
  updated = document.at("last_updated")
  at = moment_of(updated) else fail updated.error("must be a time")
  entries = document.at("data").at("stations")

  // If either file gives an id to several stations, there's no telling whose counts are whose.
  var shared_ids = shared_ids_of(entries)
  for id, count in directory.shared_ids { shared_ids[id] = max(count, shared_ids.get(id) else 0) }

  var stations = List<Station>(), seen = Set<Text>(), left_out = shared_ids.values().sum()
  for entry in entries.items() {
    if id_of(entry) is some(id) and (shared_ids.has(id) or not seen.add(id)) { continue }
    if flag_of(entry.at("is_installed")) == false { continue }
    if station_of(entry, directory.sites, at) is some(found) {
      stations.push(found)
    } else {
      left_out += 1
    }
  }

  Snapshot { at, stations, left_out }
}

// The ids that have differing entries, usable or not, and how many each has.
fn shared_ids_of(entries: Node) -> Map<Text, Size> {
  var times_listed = Map<Text, Int>()
  for entry in entries.items() {
    if id_of(entry) is some(id) { times_listed.increment(id) }
  }

  var versions = Map<Text, Set<Text>>()
  for entry in entries.items() {
    id = id_of(entry) else continue
    if times_listed.get(id) == 1 { continue }
    var written = ""
    entry.write_sorted_json(edit written)
    _ = versions.get_or_insert(id, Set()).add(written)
  }

  Map.of_pairs(versions.filter_map((id, found) => if found.size > 1 {
    (id, found.size)
  } else {
    none
  }))
}

fn site_of(entry: Node) -> Site? {
  // Version 3 gives the name in each of the feed's languages.
  name = try (entry.at("name").as_text() else entry.at("name").item(0).at("text").as_text())
  place = try Place.from_degrees(try entry.at("lat").as_float(), try entry.at("lon").as_float())
  Site { name, place }
}

fn station_of(entry: Node, sites: Map<Text, Site>, at: Moment) -> Station? {
  reported_at = moment_of(entry.at("last_reported"))
  if reported_at is some(last) and at - last > left_out_after { return none }
  id = try id_of(entry)
  site = try sites.get(id)
  Station { id, name: site.name, place: site.place, counts: try counts_of(entry), reported_at }
}

// The feed's "available" counts already leave out what's broken. A station's capacity doesn't, so
// it's never used.
fn counts_of(entry: Node) -> Counts? {
  kind = if entry.at("num_vehicles_available").has_value() { "vehicles" } else { "bikes" }
  Counts {
    bikes: try count_of(entry.at("num_{kind}_available")),
    docks: try count_of(entry.at("num_docks_available")),
    broken_bikes: try optional_count_of(entry.at("num_{kind}_disabled")),
    broken_docks: try optional_count_of(entry.at("num_docks_disabled")),
    is_renting: try flag_of(entry.at("is_renting")),
    is_returning: try flag_of(entry.at("is_returning")),
  }
}

fn count_of(value: Node) -> Count? { Count.of(try value.as_int()) }

fn optional_count_of(value: Node) -> Count? {
  if value.has_value() { count_of(value) } else { 0 }
}

// An id should be text, but some large systems send numbers.
fn id_of(entry: Node) -> Text? {
  if entry.at("station_id").as_int() is some(number) { return "{number}" }
  try entry.at("station_id").as_text()
}

// Version 1 writes 0 and 1.
fn flag_of(value: Node) -> Bool? {
  match value.as_int() {
    some(0) => false
    some(1) => true
    else => value.as_bool()
  }
}

// Versions 1 and 2 count seconds, and version 3 writes RFC 3339.
fn moment_of(value: Node) -> Moment? {
  if value.as_int() is some(seconds) { return Moment.checked_from_seconds(seconds) }
  time.parse(try value.as_text())
}
