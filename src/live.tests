import ./samples { clear_pass, cloudy_pass, heat, picture_after, square }
import ./satellite { Pass, Service }

fn live_cells(detections: [Detection], passes: [Pass]) -> List<Detection> {
  counting_fires(picture_after(100, detections, passes))
    .flat_map(fire => fire.cells.filter(cell => cell.is_live))
    .map(cell => cell.detection)
}

// It hides the cells from 1,000 m east on, and not one at the origin.
fn cloudy_in_the_east(hours: Int, service: Service = :fine) -> Pass {
  Pass { ..clear_pass(hours, service), clouds: [square(2100, 0, 100)] }
}

test "a cell is live until two passes a day apart have seen it cold" {
  fire = [heat(0, 0), heat(0, 1000)]
  expect live_cells(fire, [cloudy_in_the_east(10), cloudy_in_the_east(34)]) == [heat(0, 1000)]
  expect live_cells(fire, [cloudy_in_the_east(10), cloudy_in_the_east(33)]) == fire
  expect live_cells(fire, [cloudy_in_the_east(10), cloudy_pass(34)]) == fire
  awaited = Pass { ..cloudy_in_the_east(34), hot_cells: 1 }
  expect live_cells(fire, [cloudy_in_the_east(10), awaited]) == fire
}

test "a fire that has ended doesn't count" {
  expect counting_fires(picture_after(100, [heat(0, 0)], [clear_pass(10), clear_pass(34)]))
    .is_empty()
}

test "later heat on a cell's ground starts its wait again" {
  fire = [heat(0, 0), heat(0, 1000), heat(20, 100)]
  expect live_cells(fire, [cloudy_in_the_east(10), cloudy_in_the_east(34)]) == fire
}

test "1 km passes only end a 1 km cell if the 375 m service has seen none of its fire" {
  passes = [10, 34].map(hours => cloudy_in_the_east(hours, :coarse))
  (passed, hidden) = (heat(0, 0, 0, :coarse), heat(0, 1000, 0, :coarse))
  expect live_cells([passed, hidden], passes) == [hidden]
  expect live_cells([passed, heat(0, 1000)], passes).has(passed)
}

test "1 km heat only starts a cell's wait again if the 375 m service has seen none of its fire" {
  passes = [10, 34].map(hours => cloudy_in_the_east(hours))
  (passed, again) = (heat(0, 0, 0, :coarse), heat(20, 100, 0, :coarse))
  expect live_cells([passed, heat(0, 1000, 0, :coarse), again], passes).has(passed)
  expect live_cells([passed, heat(0, 1000), again], passes) == [heat(0, 1000), again]
}
