fn degrees(latitude: F64, longitude: F64) -> Place {
  Place.from_degrees(latitude, longitude) else panic("the tests use real places")
}

test "a hundredth of a degree is 1,112 m northward, and half of that eastward at 60 degrees" {
  expect degrees(60.0, 10.0).distance_to(degrees(60.01, 10.0)) == 1112
  expect degrees(60.0, 10.0).distance_to(degrees(60.0, 10.01)) == 556
}

expect degrees(0.0, 179.999).distance_to(degrees(0.0, -179.999)) == 222
expect Place.on_grid(0, 0).distance_to(Place.on_grid(300, -400)) == 500
expect Place.from_degrees(91.0, 0.0) is none and Place.from_degrees(0.0, -181.0) is none

test "an offset is east and then north, in either hemisphere" {
  latitude = each(60.0, -60.0)
  (east, north) = degrees(latitude, -70.0).offset_to(degrees(latitude + 0.01, -70.01))
  expect east.round() == -556.0 and north.round() == 1112.0
}
