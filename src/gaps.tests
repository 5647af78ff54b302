import ./district { District, Site }
import ./record { Record }
import ./samples {
  clear_pass, cloudy_pass, deliver, heat, hour, moved_district, picture_after, sample_district,
}
import ./satellite { Detection, Pass }

// It's hour 50, and there was a quiet pass at hour 40. The area was read as far east as -72.5.
fn warnings_with(detections: [Detection], east: F64 = -72.5) -> List<Text> {
  warnings(picture_after(50, detections, [clear_pass(40)], moved_district(east: east)), :fine)
}

test "heat from a pass that hasn't been reported is a gap, if it's today's" {
  expect warnings_with([heat(26, each(0, -20_000))])
    == ["hasn't said what its pass of 2027-02-20 23:00 could see"]
  expect warnings_with([heat(each(52, 74), 0)]).size == 1
  expect warnings_with([heat(25, 0), heat(75, 0), heat(48, 0, 0, :coarse)]).is_empty()
}

test "ground that was added since the last update is a gap" {
  expect warnings_with([], east: -72.4) == ["hasn't yet been asked about all of the area"]
  expect warnings_with([], east: -72.6).is_empty()
}

test "older gaps are warned of until the area has been seen again" {
  var saved = Record.new()
  short = [5, 10].map(hours => Pass { ..clear_pass(hours), hot_cells: 2 })
  deliver(edit saved, 500, [heat(10, 0), heat(20, 0)], short + [clear_pass(1), cloudy_pass(490)])
  expect warnings(Picture(saved, sample_district(), hour(500)), :fine) == [
    "hasn't said what its pass of 2027-02-20 17:00 could see",
    "has sent 1 of the 2 detections from its pass of 2027-02-20 07:00, and not all of the area "
      + "has been seen since",
  ]

  deliver(edit saved, 500, [], [clear_pass(21)])
  expect warnings(Picture(saved, sample_district(), hour(500)), :fine).is_empty()
}

type Radius = Int where 0 <= it <= 400

test "a changed site is warned of once, and just when an update would put its heat in a fire" (
  radius: Radius,
) {
  var saved = Record.new()
  deliver(edit saved, 50, [heat(40, -20_000), heat(40, -19_700), heat(45, -19_600)])
  site = Site { ..sample_district().industrial_sites[0], name: "Kiln", radius_m: F64(radius) }
  station = District { ..sample_district(), industrial_sites: [site] }
  warning = site_warning_line(Picture(saved, station, hour(50)))
  saved.take_in([], station, hour(50))
  expect warning.count("INCOMPLETE") == saved.book.leads_to.size
}

test "heat that's set aside for another reason needs no site" {
  expect site_warning_line(picture_after(50, [heat(40, 90_000), heat(90, 0)])) == ""
}
