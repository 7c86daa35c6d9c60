import ./testing/samples { Sketch, city_of, projected }

fn describe(city: [Projection]) -> List<Text> {
  find(city, shortage.ranked(city)).map(each => {
    names = each.members.map(member => city[member].station.name).join(" ")
    "{names} {each.center.need.when_out} at {each.from}, stranding {each.stranded(city)}"
  })
}

test "a neighborhood is lost when its last bike is" {
  city = [
    projected("a", 0, 0, 9, gain: -5),
    projected("b", 300, 2, 7, gain: -4),
    projected("far", 2000, 5, 5),
  ]
  expect describe(city) == ["a b empty at 23, stranding 7"]
}

test "one station that lasts the hour keeps its neighborhood going" {
  expect describe([projected("a", 0, 0, 9, gain: -5), projected("b", 400, 1, 7)]).is_empty()
}

test "a station with no neighbors is a neighborhood, for docks as for bikes" {
  city = [projected("a", 0, 9, 0), projected("b", 401, 5, 5), projected("c", 3000, 0, 5)]
  expect describe(city) == ["c empty at 0, stranding 0", "a full at 0, stranding 0"]
}

test "every alarm is true, and nobody is cut off without one" (sketches: List<Sketch>, need: Need) {
  city = city_of(sketches)
  found = find(city, shortage.ranked(city)).filter(each => each.center.need == need)
  for each in found {
    expect each.members.all(member => city[member].forecast.available(need, each.from) == 0)
  }

  for at, here in city {
    if not here.station.counts.is_open_for(need) { continue }
    nearby = city.filter(other => here.station.place.distance_to(other.station.place) <= 400)
    for minute in 0..=60 {
      if nearby.all(other => other.forecast.available(need, minute) == 0) {
        expect found.any(each => each.members.has(at) and each.from <= minute)
      }
    }
  }
}
