import ./samples { clear_pass, cloudy_pass, heat, history_of, hour, square }
import ./satellite { Pass }

fn look_at(pass: Pass, fire: [Detection]) -> Look { look(Survey { pass, received: 0 }, fire) }

test "cloud over any of a fire, or over the ground beside it, blocks the pass" {
  fire = [heat(0, 0), heat(0, 1000)]
  expect look_at(Pass { ..clear_pass(9), clouds: [square(each(0, 2100), 0, 50)] }, fire) == :cloudy
  expect look_at(Pass { ..clear_pass(9), clouds: [square(2300, 0, 50)] }, fire) == :quiet
}

test "a pass misses a fire that's partly outside its swath, or outside what it was asked about" {
  fire = [heat(0, 0), heat(0, 1000)]
  expect look_at(Pass { ..clear_pass(9), swath: square(0, 0, 2000) }, fire) == :missed
  expect look_at(clear_pass(9), [heat(0, 90_000)]) == :missed
}

test "the coarse service can only call a fire quiet if the fine one never saw it" {
  expect look_at(clear_pass(9, :coarse), [heat(0, 0, 0, :coarse), heat(0, 0)]) == :too_coarse
  expect look_at(clear_pass(9, each(:coarse, :fine)), [heat(0, 0, 0, :coarse)]) == :quiet
}

test "a pass says nothing until just as many detections have come as it announced" {
  pass = Pass { ..clear_pass(9), hot_cells: 2 }
  expect look(Survey { pass, received: each(0, 1, 3) }, [heat(0, 0)]) == :incomplete
  expect look(Survey { pass, received: 2 }, [heat(0, 0)]) == :quiet
}

test "a fire ends at the first quiet pass that's a day after another" {
  passes = [clear_pass(0), clear_pass(10), clear_pass(33), clear_pass(34), clear_pass(50)]
  expect ended_at([heat(0, 0)], history_of(passes[..3])) is none
  expect ended_at([heat(0, 0)], history_of(passes)) == hour(34)
  expect ended_at([heat(11, 0), heat(0, 0)], history_of(passes)) is none
}

test "years of cloud, or of no passes, leave a fire unseen" {
  fire = [heat(0, 0)]
  expect status(fire, History {}, hour(24)) == :burning
  expect status(fire, History {}, hour(each(25, 90_000))) == :unseen
  expect status(fire, history_of([cloudy_pass(10), cloudy_pass(80_000)]), hour(90_000)) == :unseen
  expect status(fire, history_of([clear_pass(10), cloudy_pass(80_000)]), hour(90_000)) == :quiet
}

// The passes are at hours 10, 34 and 40, and it's now hour 60.
fn status_with(fire: Detection, spot: Detection) -> Status {
  status([fire], history_of([10, 34, 40].map(hours => clear_pass(hours)), [spot]), hour(60))
}

test "heat on a fire's ground starts the count again, even if its pass hasn't been reported" {
  expect status_with(heat(0, 0), heat(each(10, 20, 34), each(0, 180))) == :quiet
  expect status_with(heat(0, 0), heat(each(9, 35), 0)) == :ended(hour(34))
  expect status_with(heat(0, 0), heat(20, 200)) == :ended(hour(34))
}

test "1 km heat is only on the ground of a fire that the 375 m service never saw" {
  expect status_with(heat(0, 0), heat(34, 0, 0, :coarse)) == :ended(hour(34))
  expect status_with(heat(0, 0, 0, :coarse), heat(34, 450, 0, each(:coarse, :fine))) == :quiet
}
