import ./samples { district_file, heat, hour, sample_district, watched_area }

fn reason(detection: Detection) -> Reason? {
  sample_district().reason_to_set_aside(detection, hour(10))
}

test "a cell that touches an industrial site is set aside, whatever its size" {
  expect reason(heat(0, each(-20_000, -19_520))) == :industrial("Pulp mill")
  expect reason(heat(0, -19_500)) is none
  expect reason(heat(0, -19_210, 0, :coarse)) == :industrial("Pulp mill")
  expect reason(heat(0, -19_190, 0, :coarse)) is none
}

test "heat outside the area, or more than an hour ahead of the clock, is set aside" {
  expect sample_district().bounds() == watched_area()
  expect reason(heat(0, 50_000)) == :outside_area
  expect reason(heat(11, 0)) is none
  expect reason(heat(12, 0)) == :in_the_future
}

test "a mistake in the district's file is refused" {
  (right, wrong) = each(
    ("-37.5", "-36.0"),
    ("-36.91007", "-96"),
    ("300", "-1"),
    ("Alto", " "),
    (`"area"`, `"time_zone": "Chile/Atlantis", "area"`),
    ("industrial_sites", "industrial"),
  )
  expect json.decode_strict<District>(district_file.replace(right, wrong)) fails json.Error { .. }
}

fn with_distances(fields: Str) -> District {
  json.decode_strict<District>(district_file.replace(`"area"`, "{fields}, \"area\""))
}

test "the distances are 3 km and 10 km unless the file gives others" {
  expect sample_district().alert_meters() == 3000 and sample_district().watch_meters() == 10_000
  expect with_distances(`"alert_km": 10`).alert_meters() == 10_000
  expect with_distances(`"watch_km": 100`).watch_meters() == 100_000
}

test "distances are refused unless 0 < alert_km <= watch_km <= 100" {
  fields = each(
    `"alert_km": 0`,
    `"alert_km": -1`,
    `"alert_km": 10.01`,
    `"watch_km": 2.99`,
    `"watch_km": 100.01`,
    `"alert_km": 101, "watch_km": 101`,
  )
  expect with_distances(fields) fails json.Error { .. }
}

test "each step of 100 m is kept exactly, and anything less falls short of it" {
  for tenths in 1..=1000 {
    expect whole_meters(F64(tenths) / 10.0) == 100 * tenths
    expect whole_meters(F64(tenths) / 10.0 - 0.0001) == 100 * tenths - 1
  }
}
