import ./samples { heat, hour, place }

test "ground that several cells cover counts once" {
  expect extent([heat(0, 0)]).hectares == 14.0625
  expect extent([heat(0, 0), heat(9, 0)]).hectares == 14.0625
  expect extent([heat(0, 0), heat(0, 375), heat(0, 0, 1000)]).hectares == 3.0 * 14.0625
  expect extent([heat(0, 100), heat(9, 0, 0, :coarse)]).hectares == 100.0
  expect extent([heat(0, 500, 0, :coarse), heat(9, 0, 0, :coarse)]).hectares == 150.0
}

fn advance(fire: [Detection]) -> (Moment, F64, Compass?) {
  :advanced(found) = growth(fire) else panic("it should have grown")
  (found.since, (found.meters / 10.0).round() * 10.0, found.direction)
}

test "one pass shows no growth, and nor does the same heat at another resolution" {
  expect growth([heat(0, 0), heat(0, 400)]) == :one_pass
  expect growth([heat(0, 0), heat(1, 450, 0, :coarse)]) == :no_new_ground(hour(0))
  expect growth([heat(0, 0, 0, :coarse), heat(1, 450)]) == :no_new_ground(hour(0))
}

test "growth is that of the last day, though the fire went another way before" {
  fire = [heat(0, 0), heat(12, 1000), heat(24, 2000), heat(36, 2000, 600), heat(48, 2000, 1200)]
  expect advance(fire) == (hour(24), 1200.0, some(Compass.north))
  expect advance(fire.reversed()) == advance(fire)
}

test "after days of cloud, growth is measured from when the fire was last seen" {
  expect advance([heat(0, 0), heat(120, -600, -800)]) == (hour(0), 1000.0, some(Compass.southwest))
}

test "a fire that spreads evenly has no direction" {
  fire = [heat(0, 0), heat(12, 400), heat(12, -400), heat(12, 0, 400), heat(12, 0, -500)]
  expect advance(fire) == (hour(0), 500.0, none)
}

test "a village's distance is from the edge of the nearest cell, even an old one" {
  fire = [heat(48, 0), heat(0, 1000, 0, :coarse)]
  found = approach(fire, place(5000, 0))
  expect 3498 <= found.meters <= 3500 and found.direction == :east
  expect approach(fire, place(1400, 400)).meters == 0
}

type Nearby = Int where -30_000 <= it <= 30_000

test "a distance agrees with flat geometry to within 0.3%" (east: Nearby, north: Nearby) {
  flat = F64(max(east.abs() - 500, 0)).hypot(F64(max(north.abs() - 500, 0)))
  meters = F64(approach([heat(0, 0, 0, :coarse)], place(east, north)).meters)
  expect (meters - flat).abs() <= 2.0 + flat * 0.003
}

// A position on a ball of radius 1, from its latitude and longitude in radians.
fn in_space(lat: F64, lon: F64) -> [F64; 3] {
  [lat.cos() * lon.cos(), lat.cos() * lon.sin(), lat.sin()]
}

// Tries points all along the cell's edges, and uses none of the program's geometry.
fn slow_meters_between(cell: Detection, village: Point) -> F64 {
  (radius, unit) = (6_371_008.8, 0.000_001.to_radians())
  (lat, lon) = (F64(cell.center.lat) * unit, F64(cell.center.lon) * unit)
  half = (if cell.service == :fine { 187.5 } else { 500.0 }) / radius
  from = in_space(F64(village.lat) * unit, F64(village.lon) * unit)
  var chord = 2.0
  for step in -50..=50 {
    along = F64(step) / 50.0
    for (east, north) in [(along, -1.0), (along, 1.0), (-1.0, along), (1.0, along)] {
      to = in_space(lat + half * north, lon + half * east / lat.cos())
      chord = min(chord, (to[0] - from[0]).hypot(to[1] - from[1]).hypot(to[2] - from[2]))
    }
  }

  2.0 * radius * (chord / 2.0).asin()
}

test "no fire seems farther from a village than it is, from Arica to Punta Arenas" {
  center = Point { lat: each(-18_480_000, -37_000_000, -53_160_000), lon: -71_000_000 }
  cell = Detection { time: hour(0), service: each(:fine, :coarse), center }
  for east in [-1_000_000, -300_000, -20_000, 0, 20_000, 300_000, 1_000_000] {
    for north in [-1_000_000, -20_000, -4000, 0, 4000, 20_000, 1_000_000] {
      village = Point { lat: center.lat + north, lon: center.lon + east }
      is_inside = east == 0 and north.abs() < (if cell.service == :fine { 1686 } else { 4496 })
      truth = if is_inside { 0.0 } else { slow_meters_between(cell, village) }
      expect truth - 2.0 <= F64(approach([cell], village).meters) <= truth
    }
  }
}

test "a fire that runs west into an older one isn't said to be growing east" {
  running = [heat(20, 6000), heat(26, 5000), heat(26, 4000), heat(32, 3000), heat(38, 2000)]
  expect advance(running).2 == Compass.west
  expect advance(running[..] + [heat(0, 0), heat(38, 1100)]).2 == Compass.west
}

type Passes = Int where 4 <= it <= 8
type HoursAgo = Int where 1 <= it <= 60

// It starts at the origin at hour 100, and gains 900 m each way at each pass, 3 hours apart. The
// other fire never moves, and was seen once, before the last pass joined them.
test "a fire grows the way that it ran, whenever the one that it ran into had started" (
  way: Compass,
  passes: Passes,
  other_started: HoursAgo,
) {
  (east, north) = [(0, 1), (1, 1), (1, 0), (1, -1), (0, -1), (-1, -1), (-1, 0), (-1, 1)][Int(way)]
  running = List.filled_by(passes + 1, at => heat(100 + 3 * at, 900 * at * east, 900 * at * north))
  beyond = 900 * passes + 1200
  other = heat(100 + 3 * passes - other_started, beyond * east, beyond * north)

  (_, meters, direction) = advance(running + [other])
  expect direction == way

  // The flat map is centered on whichever fire came first, and `advance` rounds to 10 m.
  expect (meters - F64(900 * passes) * F64(east).hypot(F64(north))).abs() <= 20.0
}

test "heat that jumps ahead is growth that way, whichever side the gap is filled from" {
  filling = each(heat(18, 700), heat(18, 1000), heat(18, 450, 0, :coarse))
  expect advance([heat(0, 0), heat(12, 1800), filling]) == (hour(0), 1800.0, some(Compass.east))
}

test "a long run that's all seen in one pass is measured from the older ground" {
  run = List.filled_by(5, at => heat(12, 0, -1000 * (at + 1)))
  expect advance(run + [heat(0, 0)]) == (hour(0), 5000.0, some(Compass.south))
}
