import ./samples { clear_pass, cloudy_pass, complete, hour, square, watched_area }
import ./satellite { Pass }

fn since(passes: [Pass], service: Service = :fine) -> Moment? {
  all_seen_since(complete(passes), watched_area(), service)
}

fn half_cloudy(hours: Int, east: Int) -> Pass {
  Pass { ..clear_pass(hours), clouds: [square(east, 0, 100_000)] }
}

test "passes that each saw a part of the area can see it all between them" {
  expect since([half_cloudy(5, 100_000), cloudy_pass(9)]) is none
  expect since([clear_pass(1), half_cloudy(5, 100_000)]) == hour(1)
  expect since([clear_pass(1), half_cloudy(5, 100_000), half_cloudy(9, -100_000)]) == hour(5)
}

test "a coarser pass doesn't stand in, and nor does one that's missing detections" {
  passes = [clear_pass(1), clear_pass(5, :coarse)]
  expect since(passes) == hour(1) and since(passes, :coarse) == hour(5)
  short = Survey { pass: Pass { ..clear_pass(5), hot_cells: 1 }, received: 0 }
  expect all_seen_since([short], watched_area(), :fine) is none
}
