import ./geo { Bounds }
import ./samples { clear_pass, cloudy_pass, square, watched_area }

fn after_reading(passes: [Pass]) -> Logbook {
  var log = Logbook.new()
  for pass in passes { log.take_in_whole(pass.service, [:readable(pass)]) }
  log
}

fn asked_as_far_as(east: Int) -> Pass {
  Pass { ..clear_pass(5), area: Bounds { ..watched_area(), east } }
}

fn other_edges(passes: [Pass]) -> List<Int> {
  after_reading(passes).standing[clear_pass(5).id()].other_counts.map(count => count.area.east)
}

test "a pass keeps one count for each other area, until its view changes" {
  passes = [1, 2, 1, 2, 3].map(east => asked_as_far_as(east))
  expect other_edges(passes) == [1, 2]
  corrected = each(cloudy_pass(5), Pass { ..clear_pass(5), swath: square(0, 0, 9000) })
  expect other_edges(passes + [corrected]).is_empty()
}

test "a feed that breaks off withdraws a pass for which it announces more heat" {
  var log = after_reading([clear_pass(5)])
  corrected = Pass { ..clear_pass(5), hot_cells: 1 }
  log.take_in_part([:readable(corrected)])
  expect log.standing.is_empty()

  // Only the end of its own service's feed lets the correction stand.
  log.take_in_whole(:coarse, [])
  expect log.standing.is_empty()
  log.take_in_whole(:fine, [])
  expect log.standing.values() == [corrected] and log.held.is_empty()
}

test "a new pass stands, even if its feed then breaks off" {
  var log = Logbook.new()
  log.take_in_part([:readable(clear_pass(5))])
  expect log.standing.values() == [clear_pass(5)]
}
