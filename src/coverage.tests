import ./samples { clear_pass, cloudy_pass, complete, hour, place, square, watched_area }
import ./satellite { Pass }

fn since(passes: [Pass], service: Service = :fine) -> Moment? {
  all_seen_since(complete(passes), watched_area(), service)
}

fn half_cloudy(hours: Int, east: Int) -> Pass {
  Pass { ..clear_pass(hours), clouds: [square(east, 0, 100_000)] }
}

test "passes that each saw a part of the area can see it all between them" {
  expect since([half_cloudy(5, 100_000), cloudy_pass(9)]) is none
  expect since([clear_pass(1), half_cloudy(5, 100_000)]) == hour(1)
  expect since([clear_pass(1), half_cloudy(5, 100_000), half_cloudy(9, -100_000)]) == hour(5)
}

test "a coarser pass doesn't stand in, and nor does one that's missing detections" {
  passes = [clear_pass(1), clear_pass(5, :coarse)]
  expect since(passes) == hour(1) and since(passes, :coarse) == hour(5)
  short = Survey { pass: Pass { ..clear_pass(5), hot_cells: 1 }, received: 0 }
  expect all_seen_since([short], watched_area(), :fine) is none
}

fn full_view(passes: [Pass], east: Int = 0) -> Moment? {
  last_full_view(complete(passes), Bounds.around(place(east, 0), 3000), watched_area())
}

test "the last full view is the latest 375 m pass that saw all of the square" {
  blind = each(
    Pass { ..clear_pass(9), clouds: [square(3400, 3400, 500)] },
    Pass { ..clear_pass(9), clouds: [square(0, 0, 10)] },
    Pass { ..clear_pass(9), swath: square(100, 0, 3050) },
    Pass { ..clear_pass(9), area: Bounds { ..watched_area(), east: place(2900, 0).lon } },
    clear_pass(9, :coarse),
  )
  expect full_view([blind]) is none
  expect full_view([clear_pass(1), clear_pass(5), blind]) == hour(5)
  expect full_view([Pass { ..clear_pass(9), clouds: [square(3600, 0, 500)] }]) == hour(9)
}

test "a full view needs all of its detections, and all of the square in the area" {
  short = Survey { pass: Pass { ..clear_pass(5), hot_cells: 2 }, received: each(0, 1, 3) }
  expect last_full_view([short], Bounds.around(place(0, 0), 3000), watched_area()) is none

  // The area's edge is 44.4 km east.
  wider = Pass { ..clear_pass(5), area: Bounds { ..watched_area(), east: -72_000_000 } }
  expect full_view([wider], east: 41_000) == hour(5) and full_view([wider], east: 42_000) is none
}
