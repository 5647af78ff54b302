import ./samples { heat, hour, place }

test "ground that several cells cover counts once" {
  expect extent([heat(0, 0)]).hectares == 14.0625
  expect extent([heat(0, 0), heat(9, 0)]).hectares == 14.0625
  expect extent([heat(0, 0), heat(0, 375), heat(0, 0, 1000)]).hectares == 3.0 * 14.0625
  expect extent([heat(0, 100), heat(9, 0, 0, :coarse)]).hectares == 100.0
  expect extent([heat(0, 500, 0, :coarse), heat(9, 0, 0, :coarse)]).hectares == 150.0
}

fn advance(fire: [Detection]) -> (Moment, F64, Compass?) {
  :advanced(found) = growth(fire) else panic("it should have grown")
  (found.since, (found.meters / 10.0).round() * 10.0, found.direction)
}

test "one pass shows no growth, and nor does the same heat at another resolution" {
  expect growth([heat(0, 0), heat(0, 400)]) == :one_pass
  expect growth([heat(0, 0), heat(1, 450, 0, :coarse)]) == :no_new_ground(hour(0))
  expect growth([heat(0, 0, 0, :coarse), heat(1, 450)]) == :no_new_ground(hour(0))
}

test "growth is that of the last day, though the fire went another way before" {
  fire = [heat(0, 0), heat(12, 1000), heat(24, 2000), heat(36, 2000, 600), heat(48, 2000, 1200)]
  expect advance(fire) == (hour(24), 1200.0, some(Compass.north))
  expect advance(fire.reversed()) == advance(fire)
}

test "after days of cloud, growth is measured from when the fire was last seen" {
  expect advance([heat(0, 0), heat(120, -600, -800)]) == (hour(0), 1000.0, some(Compass.southwest))
}

test "a fire that spreads evenly has no direction" {
  fire = [heat(0, 0), heat(12, 400), heat(12, -400), heat(12, 0, 400), heat(12, 0, -500)]
  expect advance(fire) == (hour(0), 500.0, none)
}

test "a village's distance is from the edge of the nearest cell, even an old one" {
  fire = [heat(48, 0), heat(0, 1000, 0, :coarse)]
  found = approach(fire, place(5000, 0))
  expect 3498 <= found.meters <= 3500 and found.direction == :east
  expect approach(fire, place(1400, 400)).meters == 0
}

type Nearby = Int where -30_000 <= it <= 30_000

test "a distance agrees with flat geometry to within 0.3%" (east: Nearby, north: Nearby) {
  flat = F64(max(east.abs() - 500, 0)).hypot(F64(max(north.abs() - 500, 0)))
  meters = F64(approach([heat(0, 0, 0, :coarse)], place(east, north)).meters)
  expect (meters - flat).abs() <= 2.0 + flat * 0.003
}
