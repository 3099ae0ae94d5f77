fn at(lat: Latitude, lon: Longitude) -> Location { Degrees { lat, lon }.location() }

test "distances match known ones" {
  expect at(0.0, 0.0).meters_to(at(1.0, 0.0)) == 111_195

  // From London to Paris is 344 km.
  expect 343_000 < at(51.5074, -0.1278).meters_to(at(48.8566, 2.3522)) < 344_000
}

test "the short way may cross the date line or a pole" {
  expect at(0.0, 179.5).meters_to(at(0.0, -179.5)) == 111_195
  expect at(89.5, 0.0).meters_to(at(89.5, 180.0)) == 111_195
  expect at(90.0, 0.0).meters_to(at(90.0, 77.0)) == 0
}

test "opposite points are half the world apart" {
  lat = F64(each(0..=90))
  expect 20_015_113 <= at(lat, 0.0).meters_to(at(-lat, 180.0)) <= 20_015_115
}

test "a distance is the same both ways, and no detour is shorter" (
  a: Degrees,
  b: Degrees,
  c: Degrees,
) {
  (from, to, by) = (a.location(), b.location(), c.location())
  expect from.meters_to(from) == 0 and from.meters_to(to) == to.meters_to(from)
  expect from.meters_to(to) <= from.meters_to(by) + by.meters_to(to) + 1  // Each is rounded.
}

test "a stored place is sent back unchanged" (sent: Degrees) {
  expect sent.location().degrees().location() == sent.location()
}
