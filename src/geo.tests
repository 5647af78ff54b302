const santiago = Point { lat: -33_448_900, lon: -70_669_300 }
const concepcion = Point { lat: -36_820_100, lon: -73_044_400 }

test "degrees are read to the nearest millionth, if the place exists" {
  expect Point.from_degrees(-33.44890004, -70.6693) == santiago
  expect Point.from_degrees(-90.1, 0.0) is none
  expect Point.from_degrees(0.0, 180.1) is none
  expect Point.from_degrees(F64.nan(), 0.0) is none
}

test "Concepción is 432 km southwest of Santiago" {
  expect 432_000.0 < santiago.meters_to(concepcion) < 433_000.0
  expect santiago.offset_to(concepcion).direction() == :southwest
  expect concepcion.offset_to(santiago).direction() == :northeast
}

test "any two places are at most half of the way around the Earth apart" (a: Point, b: Point) {
  expect 0.0 <= a.meters_to(b) < 20_016_000.0
}

test "a direction is the nearest point of the compass" {
  expect Offset { east: -1.0, north: 10.0 }.direction() == :north
  expect Offset { east: 10.0, north: -1.0 }.direction() == :east
  expect Offset { east: each(-1.0, 1.0), north: -10.0 }.direction() == :south
  expect Offset { east: -10.0, north: 0.0 }.direction() == :west
  expect Offset { east: -7.0, north: 6.0 }.direction() == :northwest
  expect Offset { east: 7.0, north: -6.0 }.direction() == :southeast
}

test "a square is as wide as it's high, from Arica to Punta Arenas" {
  center = Point { lat: each(-18_480_000, -53_160_000), lon: -70_500_000 }
  square = Bounds.around(center, 500)
  expect 500.0 <= center.meters_to(Point { ..center, lat: square.north }) < 500.2
  expect 500.0 <= center.meters_to(Point { ..center, lon: square.west }) < 500.2
}

test "a rectangle encloses its own corners exactly" (bounds: Bounds) {
  expect Bounds.enclosing(bounds.corners()) == bounds
}
