import ./district { Area, District }
import ./record { Record }
import ./samples { clear_pass, deliver, heat, hour, sample_district }
import ./satellite { Detection }

// It's hour 50, and there was a quiet pass at hour 40. The area was read as far east as -72.5.
fn warnings_with(detections: [Detection], east: F64 = -72.5) -> List<Text> {
  var saved = Record.new()
  deliver(edit saved, 50, detections, [clear_pass(40)])
  station = District { ..sample_district(), area: Area { ..sample_district().area, east } }
  warnings(Picture(saved, station, hour(50)), :fine)
}

test "heat from a pass that hasn't been reported is a gap, if it's today's" {
  expect warnings_with([heat(26, each(0, -20_000))])
    == ["hasn't said what its pass of 2027-02-20 23:00 could see"]
  expect warnings_with([heat(25, 0), heat(52, 0), heat(48, 0, 0, :coarse)]).is_empty()
}

test "ground that was added since the last update is a gap" {
  expect warnings_with([], east: -72.4) == ["hasn't yet been asked about all of the area"]
  expect warnings_with([], east: -72.6).is_empty()
}
