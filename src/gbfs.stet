// Reads the General Bikeshare Feed Specification, versions 1 to 3.
import json { Node }
import time
import ./place { Place }
import ./station { Count, Counts, Snapshot, Station }

pub const sites_file = "station_information.json"
pub const status_file = "station_status.json"

// Some stations only report when a bike comes or goes, so a quiet night isn't a fault.
const max_silence = 24h

// The part of a station that seldom changes.
pub data Site { name: Text, place: Place }

// Reads station_information.json, and returns the sites by id. An entry that can't be used is
// skipped here, and counted when its status is read.
pub fn parse_sites(contents: [u8]) -> Map<Text, Site> {
  document = json.parse(contents)
  var sites = Map<Text, Site>()
  for entry in document.at("data").at("stations").items() {
    if id_of(entry) is some(id) and site_of(entry) is some(site) { sites[id] = site }
  }

  sites
}

// Reads station_status.json. One bad entry doesn't cost the dispatcher the rest of the city.
pub fn parse_status(contents: [u8], sites: Map<Text, Site>) -> Snapshot {
  document = json.parse(contents)
  updated = document.at("last_updated")
  at = moment_of(updated) else fail updated.error("must be a time")
  var stations = List<Station>(), seen = Set<Text>(), left_out = 0
  for entry in document.at("data").at("stations").items() {
    if flag_of(entry.at("is_installed")) == false { continue }
    if station_of(entry, sites, at) is some(found) and seen.add(found.id) {
      stations.push(found)
    } else {
      left_out += 1
    }
  }

  Snapshot { at, stations, left_out }
}

fn site_of(entry: Node) -> Site? {
  // Version 3 gives the name in each of the feed's languages.
  name = try (entry.at("name").as_text() else entry.at("name").item(0).at("text").as_text())
  place = try Place.from_degrees(try entry.at("lat").as_float(), try entry.at("lon").as_float())
  Site { name, place }
}

fn station_of(entry: Node, sites: Map<Text, Site>, at: Moment) -> Station? {
  reported_at = moment_of(entry.at("last_reported"))
  if reported_at is some(last) and at - last > max_silence { return none }
  id = try id_of(entry)
  site = try sites.get(id)
  Station { id, name: site.name, place: site.place, counts: try counts_of(entry), reported_at }
}

// The feed's "available" counts already leave out what's broken. A station's capacity doesn't, so
// it's never used.
fn counts_of(entry: Node) -> Counts? {
  kind = if entry.at("num_vehicles_available").has_value() { "vehicles" } else { "bikes" }
  Counts {
    bikes: try count_of(entry.at("num_{kind}_available")),
    docks: try count_of(entry.at("num_docks_available")),
    broken_bikes: try optional_count_of(entry.at("num_{kind}_disabled")),
    broken_docks: try optional_count_of(entry.at("num_docks_disabled")),
    is_renting: try flag_of(entry.at("is_renting")),
    is_returning: try flag_of(entry.at("is_returning")),
  }
}

fn count_of(value: Node) -> Count? { Count.of(try value.as_int()) }

fn optional_count_of(value: Node) -> Count? {
  if value.has_value() { count_of(value) } else { 0 }
}

// An id should be text, but some large systems send numbers.
fn id_of(entry: Node) -> Text? {
  if entry.at("station_id").as_int() is some(number) { return "{number}" }
  try entry.at("station_id").as_text()
}

// Version 1 writes 0 and 1.
fn flag_of(value: Node) -> Bool? {
  match value.as_int() {
    some(0) => false
    some(1) => true
    else => value.as_bool()
  }
}

// Versions 1 and 2 count seconds, and version 3 writes RFC 3339.
fn moment_of(value: Node) -> Moment? {
  if value.as_int() is some(seconds) { return Moment.checked_from_seconds(seconds) }
  time.parse(try value.as_text())
}
