import ./testing/samples { Sketch, city_of, gaining, projected, station_at }

fn describe(city: [Projection]) -> List<Text> {
  ranked(city).map(each => {
    walk = if each.walk is some(to) {
      "{to.meters} m to {city[to.station].station.name}"
    } else {
      "nowhere"
    }

    "{city[each.station].station.name} {each.need.when_out} at {each.from}: {walk}"
  })
}

test "an empty station with a full one around the corner ranks below a remote one" {
  city = [
    projected("corner", 0, 0, 10, gain: -30),
    projected("stocked", 80, 10, 0),
    projected("remote", 1000, 2, 8, gain: -4),
  ]
  expect describe(city) == [
    "remote empty at 23: 920 m to stocked",
    "corner empty at 0: 80 m to stocked",
    "stocked full at 0: 80 m to corner",
  ]
}

test "a neighbor that will have run out too is no help" {
  city = [projected("a", 0, 0, 9), projected("b", 100, 2, 7, gain: -4), projected("c", 700, 5, 5)]
  expect describe(city) == ["a empty at 0: 700 m to c", "b empty at 23: 600 m to c"]
  expect ranked(city).map(each => each.cut_off_from) == [23, 23]
}

test "a neighbor that only runs out after the shortage is over does help" {
  city = [
    projected("a", 0, 0, 9, gain: 4),
    projected("b", 400, 2, 7, gain: -4),
    projected("c", 2000, 5, 5),
  ]

  // The walks tie, and b strands more riders.
  expect describe(city) == ["b empty at 23: 400 m to a", "a empty at 0: 400 m to b"]
  expect ranked(city).all(each => each.cut_off_from is none)
}

test "nobody is sent to broken bikes or a closed station, which isn't ranked itself" {
  var broken = station_at("broken", 50, 0, 5), closed = station_at("closed", 90, 5, 5)
  broken.counts.broken_bikes = 5
  closed.counts.is_renting = false
  city = [
    projected("a", 0, 0, 9),
    gaining(broken, 0),
    gaining(closed, 0),
    projected("c", 700, 5, 5),
  ]
  expect describe(city) == ["a empty at 0: 700 m to c", "broken empty at 0: 650 m to c"]
}

test "having nowhere to go ranks first" {
  city = [projected("a", 0, 0, 1, gain: 4), projected("b", 9000, 0, 9)]
  expect describe(city)
    == ["a empty at 0: nowhere", "b empty at 0: nowhere", "a full at 8: 9000 m to b"]
}

expect describe([]).is_empty()

// The spec's question, asked afresh for every minute. A walk to nowhere is 99,999 m.
fn plain_walks(city: [Projection], at: Size, need: Need) -> List<(Int, Int)> {
  var walks = List<(Int, Int)>()
  for minute in 0..=60 {
    if city[at].forecast.available(need, minute) > 0 { continue }
    stocked = city.filter(other => other.forecast.available(need, minute) > 0)
    distances = stocked.map(other => Int(city[at].station.place.distance_to(other.station.place)))
    walks.push((minute, distances.min() else 99_999))
  }

  walks
}

test "the shortages match a minute-by-minute model" (sketches: List<Sketch>, need: Need) {
  city = city_of(sketches)
  shortages = ranked(city)
  for at, each in city {
    walks = plain_walks(city, at, need)
    found = shortages.filter(shortage => shortage.station == at and shortage.need == need)
    if walks.is_empty() or not each.station.counts.is_open_for(need) {
      expect found.is_empty()
      continue
    }

    expect found.size == 1 and found[0].from == walks[0].0
    expect walks.map(walk => walk.1).max() == (found[0].walk?.meters else 99_999)
    expect found[0].cut_off_from == walks.first_where(walk => walk.1 > 400).map(walk => walk.0)
  }
}
