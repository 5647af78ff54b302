fn shape(corners: [(Int, Int)]) -> Outline {
  Outline.of(corners.map(((lon, lat)) => Point { lat, lon })) else panic("too few corners")
}

fn square(lon: Int, lat: Int, size: Int) -> Bounds {
  Bounds { south: lat, west: lon, north: lat + size, east: lon + size }
}

test "an outline needs three corners" {
  expect Outline.of([Point { lat: 0, lon: 0 }, Point { lat: 1, lon: 1 }]) is none
}

test "the gap in a U is outside it" {
  u = shape([(0, 0), (90, 0), (90, 90), (60, 90), (60, 30), (30, 30), (30, 90), (0, 90)])
  expect u.covers(square(10, 50, 10))
  expect not u.touches(square(40, 50, 10))

  // All four corners of this one are inside, but its middle isn't.
  expect u.touches(square(20, 35, 50)) and not u.covers(square(20, 35, 50))
}

test "a small or thin cloud touches a patch whose corners and center are clear" {
  expect shape([(1, 1), (3, 1), (1, 3)]).touches(square(0, 0, 100))
  expect shape([(-50, 10), (150, 10), (150, 11)]).touches(square(0, 0, 100))
}

test "an outline that goes around twice has no hole" {
  ring = [(0, 0), (90, 0), (90, 90), (0, 90)]
  expect shape([ring[0], ring[1], ring[2], ring[3], ring[0], ring[1], ring[2], ring[3]])
    .covers(square(40, 40, 10))
}

test "an outline can be as large as the map" {
  (east, north) = (180_000_000, 90_000_000)
  expect shape([(-east, -north), (east, -north), (east, north)]).covers(square(1000, -1000, 10))
}

type Small = Int where -12 <= it <= 12
type Span = Int where 0 <= it <= 6

test "a diamond matches its formula" (lon: Small, lat: Small, size: Span, is_reversed: Bool) {
  var corners = [(10, 0), (0, 10), (-10, 0), (0, -10)]
  if is_reversed { corners.reverse() }
  var steps_from_middle = List<Int>()
  for x in lon..=lon + size {
    for y in lat..=lat + size { steps_from_middle.push(x.abs() + y.abs()) }
  }

  patch = square(lon, lat, size)
  expect shape(corners).covers(patch) == steps_from_middle.all(steps => steps < 10)
  expect shape(corners).touches(patch) == steps_from_middle.any(steps => steps <= 10)
}
