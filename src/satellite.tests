import ./samples { clear_pass, heat, hour, place, watched_area }

test "cells are nearby with up to 1 km of ground between them" {
  expect heat(0, 0).reach().overlaps(heat(0, 1370).reach())
  expect not heat(0, 0).reach().overlaps(heat(0, 1380).reach())
  expect heat(0, 0).reach().overlaps(heat(0, 0, 1680, :coarse).reach())
  expect not heat(0, 0).reach().overlaps(heat(0, 0, 1695, :coarse).reach())
}

test "a survey counts the detections with its pass's service and time, inside its area" {
  detections = [heat(5, 0), heat(5, 400), heat(5, 90_000), heat(5, 0, 0, :coarse), heat(6, 0)]
  found = surveys([clear_pass(7), clear_pass(5)], detections)
  expect found.map(survey => (survey.pass.time, survey.received)) == [(hour(5), 2), (hour(7), 0)]
}

test "a detection that arrives twice doesn't stand in for one that's missing" {
  expect surveys([clear_pass(5)], [heat(5, 0), heat(5, 0)])[0].received == 1
}

test "ground that's no longer watched was only seen if its count has been met" {
  wider = Count { area: Bounds { ..watched_area(), east: -72_000_000 }, hot_cells: 1 }
  pass = Pass { ..clear_pass(5), other_counts: [wider] }
  expect not surveys([pass], [])[0].was_asked_about(place(50_000, 0))

  met = surveys([pass], [heat(5, 70_000)])[0]
  expect met.was_asked_about(place(50_000, 0)) and not met.was_asked_about(place(90_000, 0))
}

test "a count that hasn't been met takes nothing from one that has" {
  west = Count { area: Bounds { ..watched_area(), west: -74_000_000 }, hot_cells: 1 }
  east = Count { area: Bounds { ..watched_area(), east: -72_000_000 }, hot_cells: 0 }
  survey = surveys([Pass { ..clear_pass(5), other_counts: [west, east] }], [])[0]
  expect survey.was_asked_about(place(50_000, 0)) and not survey.was_asked_about(place(-50_000, 0))
}

type Line = Int where 0 <= it <= 5
data Box { lats: [Line; 2], lons: [Line; 2] }

fn Box.bounds(self) -> Bounds {
  Bounds.enclosing([0, 1].map(at => Point { lat: @lats[at], lon: @lons[at] }))
}

test "a pass was asked about a patch if it was asked about each point of it" (
  latest: Box,
  others: List<(Box, Bool)>,
  box: Box,
) {
  other_counts = others.map(((each, is_met)) => Count {
    area: each.bounds(),
    hot_cells: if is_met { 0 } else { 1 },
  })

  pass = Pass { ..clear_pass(5), area: latest.bounds(), other_counts }
  (survey, patch) = (copy surveys([pass], [])[0], box.bounds())
  points = List.filled_by(36, at => Point { lat: at / 6, lon: at % 6 })
  expect survey.was_asked_about_all(patch)
    == points.all(point => not patch.has(point) or survey.was_asked_about(point))
}

test "two areas can share a patch, unless there's a gap between them" {
  (gap, is_shared) = each((0, true), (1, true), (2, false))
  east = Count { area: Bounds { ..watched_area(), west: -73_000_000 + gap }, hot_cells: 0 }
  area = Bounds { ..watched_area(), east: -73_000_000 }
  survey = surveys([Pass { ..clear_pass(5), area, other_counts: [east] }], [])[0]
  expect survey.was_asked_about_all(Bounds.around(place(0, 0), 3000)) == is_shared
}
