import ./samples { clear_pass, heat, hour, place, watched_area }

test "cells are nearby with up to 1 km of ground between them" {
  expect heat(0, 0).reach().overlaps(heat(0, 1370).reach())
  expect not heat(0, 0).reach().overlaps(heat(0, 1380).reach())
  expect heat(0, 0).reach().overlaps(heat(0, 0, 1680, :coarse).reach())
  expect not heat(0, 0).reach().overlaps(heat(0, 0, 1695, :coarse).reach())
}

test "a survey counts the detections with its pass's service and time, inside its area" {
  detections = [heat(5, 0), heat(5, 400), heat(5, 90_000), heat(5, 0, 0, :coarse), heat(6, 0)]
  found = surveys([clear_pass(7), clear_pass(5)], detections)
  expect found.map(survey => (survey.pass.time, survey.received)) == [(hour(5), 2), (hour(7), 0)]
}

test "a detection that arrives twice doesn't stand in for one that's missing" {
  expect surveys([clear_pass(5)], [heat(5, 0), heat(5, 0)])[0].received == 1
}

test "ground that's no longer watched was only seen if its count has been met" {
  wider = Count { area: Bounds { ..watched_area(), east: -72_000_000 }, hot_cells: 1 }
  pass = Pass { ..clear_pass(5), earlier_counts: [wider] }
  expect not surveys([pass], [])[0].was_asked_about(place(50_000, 0))

  met = surveys([pass], [heat(5, 70_000)])[0]
  expect met.was_asked_about(place(50_000, 0)) and not met.was_asked_about(place(90_000, 0))
}
