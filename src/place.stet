// Where things are, and how far apart.

const earth_radius_meters = 6_371_000.0

// Meters from the center of the Earth. A distance then takes no trigonometry, and the date line and
// the poles need no special care.
pub type Place { x: F64, y: F64, z: F64 }

// A place as the bits of its numbers, for saving. Unlike floats, these always equal themselves.
pub data Pin { x: u64, y: u64, z: u64 }

// A little more than the Earth is wide.
pub const max_meters = 13_000_000

pub type Meters = Int where 0 <= it <= max_meters

// Returns none if the degrees aren't a latitude and a longitude.
pub fn Place.from_degrees(latitude: F64, longitude: F64) -> Place? {
  if not (-90.0 <= latitude <= 90.0 and -180.0 <= longitude <= 180.0) { return none }
  from_axis = earth_radius_meters * latitude.to_radians().cos()
  Place {
    x: from_axis * longitude.to_radians().cos(),
    y: from_axis * longitude.to_radians().sin(),
    z: earth_radius_meters * latitude.to_radians().sin(),
  }
}

// The place that's this many meters east and north of where the equator meets the prime meridian.
// It's for made-up towns.
pub fn Place.on_grid(east: Int, north: Int) -> Place {
  Place { x: earth_radius_meters, y: F64(east), z: F64(north) }
}

pub fn Place.pin(self) -> Pin { Pin { x: @x.bits(), y: @y.bits(), z: @z.bits() } }

pub fn Pin.place(self) -> Place {
  Place { x: F64.from_bits(@x), y: F64.from_bits(@y), z: F64.from_bits(@z) }
}

// The length of a straight line, which across a city is within a meter of one along the ground.
pub fn Place.distance_to(self, other: Place) -> Meters {
  (dx, dy, dz) = (other.x - @x, other.y - @y, other.z - @z)
  (dx * dx + dy * dy + dz * dz).sqrt().round().to_int_clamped(0, max_meters)
}

// How many meters east and north of this place a nearby one is.
pub fn Place.offset_to(self, other: Place) -> (F64, F64) {
  (dx, dy, dz) = (other.x - @x, other.y - @y, other.z - @z)
  from_axis = (@x * @x + @y * @y).sqrt()
  outward = (@x * dx + @y * dy) / from_axis
  ((@x * dy - @y * dx) / from_axis, (from_axis * dz - @z * outward) / earth_radius_meters)
}
