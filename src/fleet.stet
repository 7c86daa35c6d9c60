// The vans that can be sent, and the file that lists them.
import unicode
import ./place { Place }
import ./station { max_count }

const max_name_characters = 12

// How many bikes a van holds.
pub type VanSize = Int where 1 <= it <= max_count

pub data Van { name: Text, size: VanSize, depot: Place }

// Without a file, any number of vans of one size is assumed.
pub type Fleet = assumed(VanSize) | listed(List<Van>)

pub fn Fleet.named(self) -> [Van] {
  match self {
    :assumed(_) => []
    :listed(vans) => vans
  }
}

pub table Fault | message: LogLine {
  fields        | "expected a name, a number of bikes, a latitude and a longitude"
  bad_name      | "a name has 1 to 12 characters"
  bad_size      | "a van holds a whole number of bikes, from 1 to 1,000,000"
  bad_depot     | "expected a latitude from -90 to 90, and a longitude from -180 to 180"
  repeated_name | "an earlier van has this name"
}

pub type BadFile = bad_line(Size, Fault) | no_vans

// Returns the vans in the file's order.
pub fn parse(contents: Str) -> List<Van> {
  claim if succeeds {
    every i in 0..result.size {
      every j in 0..i { result[j].name != result[i].name }
    }
  }

  var vans = List<Van>()

  // Some editors begin a file with a byte-order mark, which isn't part of the first name.
  for at, line in contents.trim_prefix("\u{feff}").lines() {
    if unicode.trim(line).is_empty() { continue }
    van = parse_van(line) catch fault { fail BadFile.bad_line(at + 1, fault) }
    if vans.any(each => each.name == van.name) { fail BadFile.bad_line(at + 1, :repeated_name) }
    vans.push(van)
  }

  if vans.is_empty() { fail BadFile.no_vans }
  vans
}

fn parse_van(line: Str) -> Van {
  [name, bikes, latitude, longitude] =
    line.split(',').map(field => unicode.trim(field)) else fail Fault.fields
  if not (1 <= unicode.grapheme_count(name) <= max_name_characters) { fail Fault.bad_name }
  size = parse_size(bikes) else fail Fault.bad_size
  depot = parse_place(latitude, longitude) else fail Fault.bad_depot
  Van { name, size, depot }
}

fn parse_size(bikes: Str) -> VanSize? { VanSize.of(try bikes.to_int()) }

fn parse_place(latitude: Str, longitude: Str) -> Place? {
  Place.from_degrees(try latitude.to_float(), try longitude.to_float())
}
