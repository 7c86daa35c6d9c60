// Finds the places where a rider won't be able to get a bike, or a dock, within a short walk.
import ./forecast { Minute }
import ./shortage { Projection, Shortage, nearby_meters }
import ./station { Need }

// A station and all the others near it, which are all out together at minute `from`. `members` are
// positions in the list of projections, and include the center.
pub data Neighborhood { center: Shortage, from: Minute, members: List<Size> }

// Returns the neighborhoods in the order of their centers in `shortages`. Each is around the first
// station to be cut off that's in none yet, so a long chain of them makes several.
pub fn find(city: [Projection], shortages: [Shortage]) -> List<Neighborhood> {
  var cut_off = List<(Minute, Size)>()
  for rank, each in shortages {
    if each.cut_off_from is some(from) { cut_off.push((from, rank)) }
  }

  var found = List<(Size, Neighborhood)>(), covered = Set<(Need, Size)>()
  for (from, rank) in cut_off.sorted() {
    center = shortages[rank]
    if covered.has((center.need, center.station)) { continue }
    members = stations_near(city, center.station)
    for member in members { covered.add((center.need, member)) }
    found.push((rank, Neighborhood { center, from, members }))
  }

  found.sorted_by(each => each.0).map(each => each.1)
}

fn stations_near(city: [Projection], center: Size) -> List<Size> {
  middle = city[center].station.place
  var members = List<Size>()
  for at, each in city {
    if middle.distance_to(each.station.place) <= nearby_meters { members.push(at) }
  }

  members
}

pub fn Neighborhood.stranded(self, city: [Projection]) -> Size {
  @members.sum(member => city[member].forecast.stranded(@center.need))
}
