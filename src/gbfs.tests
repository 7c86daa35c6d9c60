const two_sites = `
  {"data": {"stations": [
  {"station_id": "a", "name": "Quay", "lat": 60, "lon": 10.0, "capacity": 20},
  {"station_id": 7, "name": [{"text": "Mill", "language": "en"}], "lat": 60.01, "lon": 10.0},
  {"station_id": "nowhere", "name": "Nowhere", "lat": 600, "lon": 10.0}]}}
  `

const open = `"is_installed": true, "is_renting": true, "is_returning": true`

fn status_with(entries: [Str], updated: Str = "1800000000") -> Snapshot {
  stations = entries.map(entry => "\{{entry}}").join(",")
  parse_status(
    "\{\"last_updated\": {updated}, \"data\": \{\"stations\": [{stations}]}}",
    parse_sites(two_sites),
  )
}

fn entry(id: Str, bikes: Str = "3", rest: Str = open) -> Text {
  "\"station_id\": \"{id}\", \"num_bikes_available\": {bikes}, \"num_docks_available\": 4, {rest}"
}

test "version 2 is read, and capacity doesn't make broken docks free" {
  status =
    status_with([entry("a", rest: open + `, "num_bikes_disabled": 5, "num_docks_disabled": 8`)])
  [quay] = status.stations else panic("one station")
  expect status.at == Moment.from_seconds(1_800_000_000) and quay.name == "Quay"
  expect quay.counts == Counts { bikes: 3, docks: 4, broken_bikes: 5, broken_docks: 8 }
}

test "version 1 has numbers for flags" {
  status = status_with([entry("a", rest: `"is_installed": 1, "is_renting": 0, "is_returning": 1`)])
  expect status.stations[0].counts == Counts { bikes: 3, docks: 4, is_renting: false }
}

test "version 3 has vehicles, translated names and written times" {
  counts = `"num_vehicles_available": 2, "num_vehicles_disabled": 1, "num_docks_available": 9`
  status = status_with(["\"station_id\": 7, {counts}, {open}"], `"2027-01-15T09:00:00+01:00"`)
  [mill] = status.stations else panic("one station")
  expect status.at == Moment.from_seconds(1_800_000_000)
  expect mill.id == "7" and mill.name == "Mill"
  expect mill.counts == Counts { bikes: 2, docks: 9, broken_bikes: 1 }
}

test "an entry that can't be used is counted, and the rest are kept" {
  bad = each(
    entry("a", bikes: "-1"),
    entry("a", bikes: "9223372036854775807"),
    entry("a", bikes: "null"),
    entry("a", rest: open + `, "num_bikes_disabled": -2`),
    entry("a", rest: open + `, "last_reported": 1799900000`),
    entry("nowhere"),
    entry("unlisted"),
  )
  status = status_with([entry("7"), bad])
  expect status.left_out == 1
  expect status.stations.map(found => (found.id, found.counts.bikes)) == [("7", 3)]
}

test "entries for one id differ by any field, and not by the order of their fields" {
  (second, left_out) = each(
    (entry("7", bikes: "9"), 2),
    (entry("7", rest: open + `, "legacy_id": 3`), 2),
    (entry("7", rest: `"is_returning": true, "is_renting": true,"is_installed":true`), 0),
  )
  status = status_with([entry("7"), entry("a"), second])
  expect status.left_out == left_out
  expect status.stations.map(found => found.id).join(" ") == if left_out == 0 { "7 a" } else { "a" }
}

test "a station is kept until it has been silent for a day" {
  expect status_with([entry("a", rest: open + `, "last_reported": 1799913600`)]).left_out == 0
  expect status_with([entry("a", rest: open + `, "last_reported": 1799913599`)]).left_out == 1
}

test "a station's time of report is kept, if it's usable" {
  hour_ago: Moment? = Moment.from_seconds(1_799_996_400)
  (written, expected) = each(
    ("1799996400", hour_ago),
    (`"2027-01-15T08:00:00+01:00"`, hour_ago),
    ("null", none),
    (`"lately"`, none),
    ("1799996400000", none),
  )
  status = status_with([entry("a", rest: "{open}, \"last_reported\": {written}")])
  expect status.stations.map(found => found.reported_at) == [expected]
}

test "a station that isn't installed is no fault" {
  status = status_with([entry("a", rest: `"is_installed": false`)])
  expect status.stations.is_empty() and status.left_out == 0
}

test "a document that isn't a feed is refused" {
  expect parse_sites("<html>") fails json.Error { .. }
  expect parse_status(`{"last_updated": 5}`, Directory.new()) fails json.Error { .. }
  expect status_with([], updated: `"noon"`) fails json.Error { path: "last_updated", .. }
}

test "any station's working and broken counts are read as they were published" (counts: Counts) {
  kind = each("bikes", "vehicles")
  fields = """
    "station_id": "a",
    "num_{kind}_available": {counts.bikes}, "num_{kind}_disabled": {counts.broken_bikes},
    "num_docks_available": {counts.docks}, "num_docks_disabled": {counts.broken_docks},
    "is_renting": {counts.is_renting}, "is_returning": {counts.is_returning}
    """
  expect status_with([fields]).stations.map(found => found.counts) == [counts]
}

type UpToTwo = Int where 0 <= it <= 2
type Flaw = sound | no_place | no_count | not_installed

// A real station, and how the feed gives it. One file always lists it, and the other may not.
data Published { id: UpToTwo, flaw: Flaw, repeats: UpToTwo, other_entries: UpToTwo }

test "a station is shown once with its own counts, or not at all if another has its id" (
  drawn: [Published?; 4],
  has_every_site: Bool,
  is_reversed: Bool,
) {
  city = drawn.filter_map(each => each)
  var sites = List<Text>(), counts = List<Text>(), expected = List<(Text, Int)>(), left_out = 0
  for number, real in city {
    site = json.object()
      .put("station_id", real.id)
      .put("name", "s{number}")
      .put("lat", if real.flaw is :no_place { 600 } else { 60 })
      .put("lon", 10)
      .finish()
    bikes = if real.flaw is :no_count { -1 - number } else { number }
    flags = if real.flaw is :not_installed { `"is_installed": false` } else { open }
    (always, maybe) = (real.repeats + 1, real.other_entries)
    sites.grow_by(if has_every_site { always } else { maybe }, site)
    counts.grow_by(
      if has_every_site { maybe } else { always },
      "\{{entry("{real.id}", "{bikes}", flags)}}",
    )

    is_counted = (maybe > 0 or not has_every_site) and real.flaw is not :not_installed
    if city.count(other => other.id == real.id) > 1 {
      left_out += 1
    } else if maybe > 0 and real.flaw is :sound {
      expected.push(("s{number}", number))
    } else if is_counted {
      left_out += 1
    }
  }

  if is_reversed { sites.reverse() }
  status = parse_status(
    "\{\"last_updated\": 5, \"data\": \{\"stations\": [{counts.join(",")}]}}",
    parse_sites("\{\"data\": \{\"stations\": [{sites.join(",")}]}}"),
  )
  expect status.stations.map(found => (found.name, Int(found.counts.bikes))) == expected
  expect status.left_out == left_out
}
