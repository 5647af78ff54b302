import ./samples { clear_pass, heat, picture_after, sample_district, square, village_at }
import ./satellite { Pass }

// It's hour 100.
fn threats(villages: [Village], detections: [Detection], passes: [Pass] = []) -> List<Threat> {
  by_urgency(picture_after(100, detections, passes, District { ..sample_district(), villages }))
}

fn at_origin(detections: [Detection], passes: [Pass] = []) -> Threat {
  threats([village_at("Alto", 0, 0)], detections, passes)[0]
}

// A row of cells 1 km apart, from `from` km east to `to` km.
fn row(hours: Int, from: Int, to: Int) -> List<Detection> {
  List.filled_by(to - from + 1, at => heat(hours, 1000 * (from + at)))
}

test "a limit is met by the rounded distance" {
  // A cell's edge is 188 m from its center.
  (east, expected) = each((3280, Level.alert), (3295, :watch), (10_280, :watch), (10_295, :clear))
  expect at_origin([heat(90, east)], [clear_pass(80)]).level == expected
}

test "a gain is over the nearest of the cells that are a day older" {
  expect at_origin(row(50, 7, 9) + row(74, 6, 6)).fires[0].gained == 1000
  expect at_origin(row(20, 8, 9) + row(50, 7, 7) + row(74, 6, 6)).fires[0].gained == 1000
  expect at_origin(row(20, 8, 9) + row(50, 7, 7) + row(73, 6, 6)).fires[0].gained == 2000
  expect at_origin(row(50, 7, 9) + row(74, 10, 10)).fires[0].gained == 0
  expect at_origin(row(20, 6, 7) + row(50, 8, 9) + row(74, 5, 5)).fires[0].gained == 1000
}

test "with no cell a day older, a gain is over the nearest of the fire's first cells" {
  expect at_origin(row(50, 7, 9) + row(73, 6, 6)).fires[0].gained == 1000
  expect at_origin(row(50, 7, 9) + row(73, 10, 10)).fires[0].gained == 0
  expect at_origin([heat(50, 7000), heat(50, 7000, 0, :coarse), heat(51, 6000)]).fires[0].gained
    == 700
}

type Hours = Int where 1 <= it <= 24
type Stride = Int where -1 <= it <= 3

// The fire comes `km` nearer, in one of two lengths of time.
data Leg { km: Stride, hours: [Hours; 2] }

test "a fire that makes the same run sooner never gains less, or gives a lower level" (
  legs: [Leg; 4],
) {
  var slow = row(0, 14, 14), fast = row(0, 14, 14), front = 14, slow_hours = 0, fast_hours = 0
  for leg in legs {
    slow_hours += max(leg.hours[0], leg.hours[1])
    fast_hours += min(leg.hours[0], leg.hours[1])
    (near, far) = (min(front, front - leg.km), max(front, front - leg.km))
    slow.append(row(slow_hours, near, far))
    fast.append(row(fast_hours, near, far))
    front -= leg.km
  }

  (later, sooner) = (at_origin(slow), at_origin(fast))
  expect Int(sooner.level) <= Int(later.level)
  expect sooner.fires.sum(fire => fire.gained) >= later.fires.sum(fire => fire.gained)
}

test "a gain is from rounded distances" {
  // These are 5,092 m and 5,002 m away, and then 5,002 m and 4,992 m.
  expect at_origin([heat(50, 5280), heat(80, 5190)]).fires[0].gained == 0
  expect at_origin([heat(50, 5190), heat(80, 5180)]).fires[0].gained == 100
}

test "another fire's older cells give no gain, and take none away" {
  expect at_origin([heat(50, -9000), heat(80, 5000)]).fires.map(fire => fire.gained) == [0, 0]
  expect at_origin([heat(20, -4000)] + row(50, 7, 7) + row(80, 5, 6)).level == :alert
}

test "a cell that isn't the nearest can raise the alert, if it's within watch_km" {
  // The front came from 12.8 km to 5.8 km in a day, and then crept on.
  found = at_origin(row(20, 13, 13) + row(50, 6, 12) + row(80, 5, 5))
  expect found.level == :alert and found.fires[0].gained == 7000
  expect found.fires[0].live?.gain == 1000

  // It came from 24.8 km to 10.8 km, which is beyond watch_km.
  beyond = at_origin(row(20, 25, 25) + row(50, 11, 24) + row(80, 10, 10))
  expect beyond.level == :watch and beyond.fires[0].gained == 1000
}

test "of live cells that tie when they're rounded, the latest is given" {
  cells = [heat(80, 5000), heat(90, 5050), heat(85, 5020), heat(95, 5100)]
  expect at_origin(cells).fires[0].live?.detection == heat(90, 5050)
}

// Each pass misses one end of a fire at 2 km and 3 km east, so that it goes on with no live cell.
fn passes_by_halves() -> List<Pass> {
  [(10, 800), (40, 800), (50, 4200), (80, 4200)].map(((hours, east)) => Pass {
    ..clear_pass(hours),
    clouds: [square(east, 0, 99)],
  })
}

test "fires are listed by their nearest live cell, with none last, and then by number" {
  others = [heat(81, -9000), heat(82, 0, 6050), heat(83, 0, -6000), heat(84, 0, 11_000)]
  found = at_origin(row(0, 2, 3) + others, passes_by_halves())
  expect found.fires.map(fire => fire.number) == [2, 3, 1, 0]
}

test "villages go by level, then by nearest live cell with none last, then as in the file" {
  villages = [
    village_at("clear", 0, -30_000),
    village_at("unseen", 44_000, 0),
    village_at("passed", 0, 0),
    village_at("tie 1", 7050, 30_000),
    village_at("tie 2", 7000, 30_000),
    village_at("nearer", 5000, 30_000),
    village_at("alert", 0, 31_000),
  ]
  found = threats(villages, row(0, 2, 3) + [heat(90, 0, 30_000)], passes_by_halves())
  expect found.map(each => copy each.name)
    == ["alert", "nearer", "tie 1", "tie 2", "passed", "unseen", "clear"]
}

test "a full view lasts for 24 hours, and one that's just ahead of the clock counts" {
  expect at_origin([], [clear_pass(each(76, 101))]).level == :clear
  expect at_origin([], [clear_pass(75)]).level == :not_seen
}
